// Decides when two names that people typed are the same name.
import unicode

// Two ids, names or topics are the same exactly when their keys are.
pub fn key(name: Str) -> Text {
  var joined = "", previous: Char? = none
  for word in unicode.words(plain(name)) {
    chars = word.char_list()
    if previous is some(last) and needs_spaces(last) and needs_spaces(chars[0]) { joined.push(' ') }
    joined.add(word)
    previous = chars.last()
  }

  joined
}

pub fn looks_empty(text: Str) -> Bool {
  text.chars.all(c => c.is_space() or unicode.is_default_ignorable(c))
}

// A space is all that tells "1 2" from "12", but "J. R. Roy" and "山田 太郎" read the same without.
fn needs_spaces(c: Char) -> Bool {
  not unicode.is_punctuation_or_symbol(c) and unicode.char_width(c) < 2
}

// Takes out the differences that come from case, a keyboard, autocorrect or pasting.
pub fn plain(name: Str) -> Text {
  var visible = ""
  for c in name.chars {
    if not unicode.is_default_ignorable(c) { visible.push_char(plain_char(c)) }
  }

  // Turkish pairs i with İ and ı with I, so only taking all four as one ignores case everywhere.
  unicode.name_key(unicode.nfkc(visible)).replace("ı", "i").replace("i\u{307}", "i")
}

table plain_char(c: Char) -> Char {
  '\u{2018}' or '\u{2019}' or '\u{2bb}' or '\u{2bc}' or '\u{b4}' or '`' => '\''
  '\u{201c}'..='\u{201e}'               => '"'
  '\u{2010}'..='\u{2015}' or '\u{2212}' => '-'
  else                                  => c
}

expect key(" J. R. O\u{2019}Neil\u{200b}  Roy") == "j.r.o'neil roy"
expect key("Bo \u{201c}Doc\u{201d} Li") == key("Bo \"Doc\" Li")
