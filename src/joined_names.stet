// Finds the people who may be hidden in one speaker's name, such as "Ann Lee & Bo Chen".
import unicode
import ./spelling

const joining_marks = ",;&/+|•·、\u{60c}\u{61b}"  // The last two are the Arabic , and ;
const joining_words = ["and", "with"]

// Returns the key of each person that the name may stand for. A line break may separate two
// people or just wrap one name, so it's read both ways.
pub fn possible_people(name: Str) -> Set<Text> {
  lines = unicode.split_where(name, c => c is '\t'..='\r' | '\u{2028}' | '\u{2029}')
  Set.of(parts(name) + lines.flat_map(line => parts(line)))
}

fn parts(name: Str) -> List<Text> {
  var found = List<Text>()
  for piece in unicode.split_where(spelling.plain(name), c => joining_marks.chars.has(c)) {
    for words in unicode.words(piece).split_where(word => joining_words.has(word)) {
      if not words.is_empty() { found.push(spelling.key(words.join(" "))) }
    }
  }

  found
}

test "a name is split at whatever joins two people, and nowhere else" {
  expect possible_people("Ann  Lee, Bo, AND Cy").keys() == ["ann lee", "bo", "cy"]
  expect possible_people("Ann Lee\r\nBo").keys() == ["ann lee bo", "ann lee", "bo"]
  expect possible_people("Sandy O'Neil-Witham Jr. (Acme)").size == 1
}
