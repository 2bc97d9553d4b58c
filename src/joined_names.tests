import ./input { complaint }

test "a name is split at whatever joins two people, and nowhere else" {
  expect possible_people("Ann  Lee, Bo, AND Cy").keys() == ["ann lee", "bo", "cy"]
  expect possible_people("Ann Lee\r\nBo").keys() == ["ann lee bo", "ann lee", "bo"]
  expect possible_people("Sandy O'Neil-Witham Jr. (Acme)").size == 1
  expect possible_people(each("Ann (with Bo).", "Ann w/ Bo")).keys() == ["ann", "bo"]
  expect possible_people("Ann W/Bo C").keys() == ["ann w", "bo c"]
}

test "a mention is set off by punctuation that a name can't have inside it" {
  expect possible_mentions("J. O'Neil-Roy").keys() == ["j o neil roy"]
  expect possible_mentions("Ann\u{a0}- Acme").keys() == ["ann acme", "ann", "acme", "acme ann"]
}

// The rest go through `input.read`. They add talks from line 5 on, to a file that has Bo on line 3.

fn may_share_speaker(name: Str, other: Str, other_line: Int) -> Text {
  "talks.csv, line 5: \"{name}\" may have a speaker in common with \"{other}\" on line {other_line}. "
    + "Put a ; between people, and write anyone who's in both the same way. "
    + "If nobody is, write each person on one line, with only spaces inside their name"
}

// Adds two talks with these cells for their speakers.
pub fn complaint_about_speakers(first: Str, second: Str) -> Text {
  complaint(:talks, "D4,Panel,{quoted(first)},60,\nE5,Panel,{quoted(second)},60,")
}

fn quoted(cell: Str) -> Text { "\"{cell.replace("\"", "\"\"")}\"" }

test "a name that hides another talk's speaker is refused" {
  name =
    each("Cy, Bo", "Bo & Cy", "Cy and bo", "CY AND BO", "Cy/Bo", "Cy + Bo", "Cy with Bo", "Bo,")
  expect complaint(:talks, "D4,Panel,\"{name}\",5,") == may_share_speaker(name, "Bo", 3)
  expect complaint(:talks, "D4,Solo,\"Okafor, Cy\",5,") == "none"
}

test "a name that hides a speaker is refused in other scripts too" {
  name = each("Cy\u{60c} Bo", "Cy\u{61b} Bo", "Cy \u{ff06} Bo", "Cy, \u{200e}Bo")
  expect complaint(:talks, "D4,Panel,\"{name}\",5,") == may_share_speaker(name, "Bo", 3)
}

test "two joined names that have a person in common are refused" {
  other = each("Ann Lee, Cy Okafor", "Bo Chen, Ann Lee", "Cy Okafor\nann lee", "Ann Lee & Bo Chen")
  expect complaint_about_speakers("Ann Lee, Bo Chen", other)
    == may_share_speaker("Ann Lee, Bo Chen", tidied(other), 6)
}

test "speakers on two lines of a cell can't hide one who has another talk" {
  cell = "Ann Lee{each("\n", "\r\n", "\r", "\t")}Bo Chen"
  expect complaint_about_speakers(cell, "Ann Lee")
    == may_share_speaker("Ann Lee Bo Chen", "Ann Lee", 6 + cell.count("\n"))
  expect complaint_about_speakers("Ann\nLee, Di", "Ann Lee")
    == may_share_speaker("Ann Lee, Di", "Ann Lee", 7)
}

test "names that can't hide a double booking are accepted" {
  expect complaint_about_speakers("Ann Lee, Bo Chen", each("ann lee,  bo chen", "Cy, Di")) == "none"
  expect complaint_about_speakers("Ann Lee;\nBo Chen", "Ann Lee") == "none"
  expect complaint_about_speakers(each("Ann\nLee", "Mary Ann Lee"), "Ann Lee") == "none"
}

// Each person's given names and surname.
const people: List<(Text, Text)> = [
  ("Ann", "Lee"),
  ("J. R.", "Roy"),
  ("Mary-Jo", "O'Neil"),
  ("Ольга", "Ким"),
  ("山田", "太郎"),
]

// Returns the ways to show where a name begins or ends.
fn edges() -> List<Text> {
  marks = `!"#$%&()*+,/:<=>?[\]^{|}~` + "«»“”•·（）「」【】・、，،→"
  marks.char_list().map(c => "{c}")
    + [" - ", " — ", "\n", "\u{85}", "\u{2028}", " and ", " (with ", " w/ ", ".) ", "', '"]
}

// A cell that names one person, and may have other text before or after that.
data Credit { is_surname_first: Bool, before: u8?, after: u8? }

fn Credit.cell(self, given: Str, surname: Str) -> Text {
  var cell = if @is_surname_first { "{surname}, {given}" } else { "{given} {surname}" }
  if @before is some(at) { cell = "Cy Okafor{edges()[Int(at) % edges().size]}{cell}" }
  if @after is some(at) { cell += "{edges()[Int(at) % edges().size]}Acme" }
  cell
}

test "a speaker who's named in another talk's cell is never taken for somebody else" (
  credit: Credit,
  comes_first: Bool,
) {
  (given, surname) = people[each(0..people.size)]
  (name, cell) = ("{given} {surname}", credit.cell(given, surname))
  (first, second) = if comes_first { (cell, name) } else { (name, cell) }
  refusal = complaint_about_speakers(first, second)
  if cell == name {
    expect refusal == "none"
    return
  }

  // The organizer can only make the names agree if they're shown both, and where they are.
  expect refusal.contains("\"{tidied(first)}\"") and refusal.contains("line 5")
  second_line = 6 + first.count("\n")
  expect refusal.contains("\"{tidied(second)}\"") and refusal.contains("line {second_line}")
}

test "punctuation alone doesn't make two different speakers suspect" (credit: Credit) {
  (given, surname) = people[each(0..people.size)]
  other = each("Ed {surname}", "{given} Moss", "Di {given} {surname}", "Ed Moss-{surname}")
  expect complaint_about_speakers(credit.cell(given, surname), other) == "none"
}

test "speakers may share an employer in brackets, or be told apart by one" {
  other = each("Bo Chen (Acme)", "Ann Lee (Initech)")
  expect complaint_about_speakers("Ann Lee (Acme)", other) == "none"
}

// What a note may be made of. None of these has a space, or is a name in the cells below.
const note_parts: List<Text> = [
  "she",
  "her",
  "and",
  "with",
  "w/",
  "/",
  "&",
  "+",
  ",",
  "|",
  "-",
  ".",
  "?",
  "・",
  "\u{ff0f}",
  "\u{200b}x",
]

// A # stands for the note.
const noted_names: List<Text> = [
  "Ann Lee",
  "Ann Lee #",
  "Bo Chen",
  "Bo Chen#",
  "# Bo Chen",
  "Ann # Lee",
  "Lee, Ann #",
  "Ann Lee # Bo Chen",
  "Ann Lee (Initech)",
  "Ann Lee # (Initech)",
  "Cy (Bo Chen #)",
  "Cy (Bo#)",
  "Bo",
  "Cy#/Bo/Di#",
  "#",
]

// A cell with one or two of those names.
data NotedCell { first: u8, second: (u8, u8)? }

fn NotedCell.text(self, note: Str) -> Text {
  var cell = copy noted_names[Int(@first) % noted_names.size]
  if @second is some((edge, name)) {
    cell += edges()[Int(edge) % edges().size].replace("#", "*")
      + noted_names[Int(name) % noted_names.size]
  }

  cell.replace("#", note)
}

test "a note with no space is accepted and refused just where (Acme) would be" (
  first: NotedCell,
  second: NotedCell,
  start: u8,
  rest: List<u8>,
) {
  inside = ([start] + rest).map(at => note_parts[Int(at) % note_parts.size]).join("")
  note = each("({inside})", "\u{ff08}{inside}\u{ff09}")
  expect complaint_about_speakers(first.text(note), second.text(note)).replace(note, "(Acme)")
    == complaint_about_speakers(first.text("(Acme)"), second.text("(Acme)"))
}

test "a refusal names the first speaker that a name mentions, whatever its note is" {
  note = each("(Acme)", "(shew/)")
  expect complaint_about_speakers(note, "Cy (Bo{note})").contains(`with "Bo" on line 3`)
}

test "brackets with a space inside, or no end, may still hide a speaker" {
  cell = "Ann Lee {each("(Cy / Bo)", "(Cy w/Bo)", "(Cy - Bo)", "(Cy,\u{a0}Bo)", "(Cy/\nBo)", "(Cy/Bo", "Cy/Bo)")}"
  expect complaint(:talks, "D4,Panel,{quoted(cell)},5,") == may_share_speaker(tidied(cell), "Bo", 3)
}

test "a note doesn't hide a speaker whom it names, or a name that differs only in punctuation" {
  (first, second) = each(
    ("Ann Lee (J.Roy)", "J. Roy"),
    ("Ann Lee (Cy&Di)", "Cy & Di"),
    ("Ann Lee (she/her)", "Ann Lee (she, her)"),
    ("Ann Lee (she/her)", "Ann Lee [she/her]"),
    ("Ann Lee (she/her)", "Ann Lee she/her"),
    ("Ann Lee (R&D)", "Ann Lee (R+D)"),
    ("Ann Lee (R&D)", "Ann Lee (R and D)"),
    ("Ann Lee (?)", "Ann Lee (!)"),
    ("Lee, Ann, PhD", "Lee Ann PhD"),
    ("Ann Lee, PhD", "Cy Roe, PhD"),
  )
  expect complaint_about_speakers(first, second).contains("may have a speaker in common")
}
