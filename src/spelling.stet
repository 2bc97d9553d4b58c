// Decides when two names that people typed are the same name.
import text_search
import unicode

// Two ids, names or topics are the same exactly when their keys are.
pub fn key(name: Str) -> Text {
  var joined = "", previous: Char? = none
  for word in unicode.words(plain(name)) {
    chars = word.char_list()
    if previous is some(last) and needs_spaces(last) and needs_spaces(chars[0]) { joined.push(' ') }
    joined.add(word)
    previous = chars.last()
  }

  joined
}

// Returns the last run of letters or digits outside round brackets, plain and without accents. A
// bracket that's never closed runs to the end of the name.
pub fn last_word(name: Str) -> Text? {
  var outside = "", depth = 0
  for c in plain(name).chars {
    if c == '(' { depth += 1 }
    if depth == 0 { outside.push_char(c) } else { outside.push(' ') }
    if c == ')' and depth > 0 { depth -= 1 }
  }

  // A mark, such as an Indian vowel sign, is a part of the letter before it.
  runs = unicode.split_where(outside, c => not is_letter_or_digit(c) and not is_mark(c))
  word = try runs.last_where(run => run.chars.any(c => is_letter_or_digit(c)))
  text_search.fold(word)
}

fn is_letter_or_digit(c: Char) -> Bool { unicode.is_letter(c) or unicode.is_digit(c) }

fn is_mark(c: Char) -> Bool { unicode.category(c) is :nonspacing_mark | :spacing_mark }

pub fn looks_empty(text: Str) -> Bool {
  text.chars.all(c => c.is_space() or unicode.is_default_ignorable(c))
}

// A space is all that tells "1 2" from "12", but "J. R. Roy" and "山田 太郎" read the same without.
fn needs_spaces(c: Char) -> Bool {
  not unicode.is_punctuation_or_symbol(c) and unicode.char_width(c) < 2
}

// Takes out the differences that come from case, a keyboard, autocorrect or pasting.
pub fn plain(name: Str) -> Text {
  var visible = ""
  for c in name.chars {
    if not unicode.is_default_ignorable(c) { visible.push_char(plain_char(c)) }
  }

  // Turkish pairs i with İ and ı with I, so only taking all four as one ignores case everywhere.
  unicode.name_key(unicode.nfkc(visible)).replace("ı", "i").replace("i\u{307}", "i")
}

table plain_char(c: Char) -> Char {
  '\u{2018}' or '\u{2019}' or '\u{2bb}' or '\u{2bc}' or '\u{b4}' or '`' => '\''
  '\u{201c}'..='\u{201e}'               => '"'
  '\u{2010}'..='\u{2015}' or '\u{2212}' => '-'
  else                                  => c
}

expect key(" J. R. O\u{2019}Neil\u{200b}  Roy") == "j.r.o'neil roy"
expect key("Bo \u{201c}Doc\u{201d} Li") == key("Bo \"Doc\" Li")

test "the last word is the last run of letters or digits outside round brackets" {
  expect last_word(each("Lee", "A.Lee", "Mary Roy-Lee", "Ann [Lee]!", "Ann(x)Lee", "Ann) Lee"))
    == "lee"
  expect last_word("Lee {each("(Acme)", "(Acme (UK) Ltd).", "（Acme）", "(a) (b)", "(Acme Ltd")}")
    == "lee"
  expect last_word("Ann Lee PhD") == "phd" and last_word("Team R2") == "r2"
  expect last_word(each("(Lee)", "???", "(Ann) - (Lee)", "? \u{301}")) is none
}

test "last words are compared as names are, and without accents" {
  (a, b) = each(
    ("García", "GARCIA"),
    ("Garci\u{301}a", "Gar\u{ad}cia"),
    ("Wałęsa", "Ｗａｌｅｓａ"),
    ("Nguyễn", "Nguyen"),
    ("Işık", "ISIK"),
    ("O\u{2bc}Neil", "O'Neil"),
    ("Ọ̀ṣúndáre", "Osundare"),
    ("Παππάς", "ΠΑΠΠΑΣ"),
  )
  expect last_word(a) is not none and last_word(a) == last_word(b)
}

test "different last words stay apart in any script" {
  (a, b) = each(("Lee", "McLee"), ("शर्मा", "वर्मा"), ("सुरी", "सरी"), ("김", "기"), ("R2", "R3"))
  expect last_word(a) != last_word(b)
}
