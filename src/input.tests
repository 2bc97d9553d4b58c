import tasks

// The dates are in 1970, so that the times are small numbers.
fn small_files() -> Files {
  Files {
    talks: """
      id,title,speakers,minutes,topics
      A1,Indexes,Zoë Lee,30,Databases
      B2,Locks,"Bo; ZOE\u{308}  LEE; bo",45,databases; Threads
      C3,Open mic,,10,
      """,
    rooms: "room,seats\nHall,100\n",
    slots: "date,start,end\n1970-01-01,2:00,3:00\n1970-01-01,1:00,2:00\n",
    interests: "attendee,talks\nann,B2; a1\ncy,\nAnn,A1\nann,C3\n",
    availability: "speaker,date,start,end\nbo,1970-01-02,,\nBo,1970-01-01,1:00,1:30\n",
  }
}

// Adds a row to one of the small files, and returns the message with which they're refused.
fn complaint(sheet: Sheet, row: Str) -> Text {
  var files = small_files()
  match sheet {
    :talks => files.talks += "\n{row}"
    :rooms => files.rooms += row
    :slots => files.slots += row
    :interests => files.interests += row
    :availability => files.availability += row
    :program => files.program = "id,date,start,room\n{row}"
  }

  _ = read(files, 5) catch e { return "{e}" }
  "none"
}

test "names match whatever their case, spacing and way of writing accents" {
  conference = read(small_files(), 5)
  expect conference.speakers.map(speaker => speaker.name) == ["Zoë Lee", "Bo"]
  expect conference.topics == ["Databases", "Threads"]
  expect conference.talks[1]
    == Talk { code: "B2", title: "Locks", minutes: 45, speakers: [1, 0], topics: [0, 1] }
}

// Each row has the ways to type one piece of a name, which a reader would take for the same.
const pieces: List<List<Text>> = [
  ["J", "j", "\u{ff2a}"],
  [".", ". ", " .", "\u{ff0e}"],
  ["O", "o"],
  ["'", "\u{2019}", "\u{2018}", "\u{2bc}", "\u{b4}", "`", "\u{ff07}"],
  ["fi", "FI", "Fİ", "\u{fb01}"],
  ["ş", "Ş", "s\u{327}"],
  ["ı", "I"],
  [" ", "  ", "\u{a0}", "\u{3000}"],
  ["Roy", "ROY"],
  ["-", " - ", "\u{2010}", "\u{2011}", "\u{2013}", "\u{2212}"],
  ["ß", "SS"],
  ["山田", " 山田", "山 田"],
]

const invisible_marks: List<Text> = [
  "\u{ad}",
  "\u{200b}",
  "\u{200d}",
  "\u{200e}",
  "\u{202c}",
  "\u{2060}",
  "\u{fe0f}",
  "\u{feff}",
]

// For each piece, which way it's typed and any invisible mark that follows it.
data Typing { choices: [(u8, u8?); 12] }

fn Typing.name(self) -> Text {
  var name = ""
  for at, (way, mark) in @choices {
    name.add(pieces[at][Int(way) % pieces[at].size])
    if mark is some(index) { name.add(invisible_marks[Int(index) % invisible_marks.size]) }
  }

  name
}

test "a name means the same in every file, however it's typed" (first: Typing, second: Typing) {
  (a, b) = (first.name(), second.name())
  var files = Files {
    ..small_files(),
    talks: "id,title,speakers,minutes,topics\n{a},Ants,{a},5,{a}\nB,Bees,{b},5,{b}\n",
    interests: "attendee,talks\n{a},{b}\n{b},B\n",
    availability: "speaker,date,start,end\n{b},1970-01-01,,\n",
  }

  conference = read(files, 5)
  expect conference.talks.all(talk => talk.speakers == [0] and talk.topics == [0])
  expect conference.speakers[0].windows == [Span { start: 0, end: 1440 }]
  expect "{conference.wishlists}" == "[[0, 1]]"
  expect complaint(:rooms, "{a},5\n{b},5").ends_with("is already listed")
  joined = "{b}{each(", ", " and ", "\n", "\u{ff0f}")}Cy"
  expect complaint_about_speakers(a, joined).contains("may have a speaker in common")
}

test "names that a reader can tell apart stay apart" {
  (a, b) = each(("1 2", "12"), ("1.2", "12"), ("Li An", "Lian"), ("C", "C++"), ("Müller", "Muller"))
  expect complaint(:rooms, "{a},5\n{b},5") == "none"
}

fn with_plenary_cell(cell: Str) -> Files {
  talks =
    "id,title,speakers,minutes,topics,Plenary\nA1,Ants,Bo,5,,\nB2,Bees,,5,,{cell}\nC3,Cats,,5,, "
  Files { ..small_files(), talks }
}

test "a talk is a plenary if its cell says yes, and any other word is refused" {
  expect read(small_files(), 5).talks.all(talk => not talk.is_plenary)
  expect read(with_plenary_cell(each("yes", "YES", " Yes ")), 5).talks.map(talk => talk.is_plenary)
    == [false, true, false]

  word = each("no", "y", "true", "yes please")
  message = {
    _ = read(with_plenary_cell(word), 5)
    "none"
  } catch e {
    "{e}"
  }

  expect message == "talks.csv, line 3: plenary must be yes or empty, but is \"{word}\""
}

test "an attendee's rows are joined, and each mark counts once" {
  expect "{read(small_files(), 5).wishlists}" == "[[1, 0, 2], []]"
}

test "slots and windows are put in order, and a window with no times is a whole day" {
  conference = read(small_files(), 5)
  expect conference.slots == [Span { start: 60, end: 120 }, Span { start: 120, end: 180 }]
  expect conference.speakers[0].windows == []
  expect conference.speakers[1].windows
    == [Span { start: 60, end: 90 }, Span { start: 1440, end: 2880 }]
}

type Small = Int where 0 <= it <= 12

test "merged windows cover the same minutes, with gaps between them" (given: List<(Small, Small)>) {
  windows = given.map(((start, extra)) => Span { start, end: start + extra / 3 + 1 })
  joined = merged(windows)
  for i in 1..joined.size { expect joined[i - 1].end < joined[i].start }
  for minute in 0..20 {
    expect joined.any(window => window.start <= minute < window.end)
      == windows.any(window => window.start <= minute < window.end)
  }
}

test "repeated names, numbers out of range and overlapping slots are refused" {
  expect complaint(:talks, "a1,Again,,5,") == `talks.csv, line 5: id "a1" is already listed`
  expect complaint(:talks, "D;4,Odd,,5,") == "talks.csv, line 5: an id can't contain a semicolon"
  minutes = each("0", "1441")
  expect complaint(:talks, "D4,Odd,,{minutes},")
    == "talks.csv, line 5: minutes must be from 1 to 1440, but is \"{minutes}\""
  expect complaint(:rooms, "HALL,5") == `rooms.csv, line 3: room "HALL" is already listed`
  expect complaint(:rooms, "Closet,0") == `rooms.csv, line 3: seats must be at least 1, but is "0"`
  expect complaint(:slots, "1970-01-01,2:59,4:00")
    == "slots.csv, line 4: this overlaps an earlier slot"
}

test "marks with no attendee are refused, even if the cell has an invisible mark" {
  expect complaint(:interests, "\u{200b},A1") == "interests.csv, line 6: attendee is empty"
}

test "a cell that looks empty means what an empty cell does" (marks: List<u8>, emptied: [Bool; 5]) {
  (sheet, cells) = each(
    (Sheet.talks, "D4,Solo,Cy,5,Web"),
    (Sheet.rooms, "Nook,5"),
    (Sheet.slots, "1970-01-02,1:00,2:00"),
    (Sheet.interests, "cy,A1"),
    (Sheet.availability, "Bo,1970-01-03,1:00,2:00"),
    (Sheet.program, "A1,1970-01-01,2:00,Hall"),
  )

  blank = marks.map(at => invisible_marks[Int(at) % invisible_marks.size]).join(" ")
  var empty_row = cells.split(',').map(cell => "{cell}"), blank_row = copy empty_row
  for at in 0..empty_row.size {
    if emptied[at] { (empty_row[at], blank_row[at]) = ("", blank) }
  }

  expect complaint(sheet, blank_row.join(",")) == complaint(sheet, empty_row.join(","))
}

test "a mark or a window for something unknown is refused" {
  expect complaint(:interests, "cy,A1;Z9") == `interests.csv, line 6: no talk has the id "Z9"`
  expect complaint(:availability, "Zoe Lee,1970-01-01,,")
    == `availability.csv, line 4: no talk has the speaker "Zoe Lee"`
  expect complaint(:availability, "Bo,1970-01-01,9:00,")
    == `availability.csv, line 4: end must be a time such as 14:30, but is ""`
}

fn may_share_speaker(name: Str, other: Str, other_line: Int) -> Text {
  "talks.csv, line 5: \"{name}\" may have a speaker in common with \"{other}\" on line {other_line}. "
    + "Put a ; between people, and write anyone who's in both the same way. "
    + "If nobody is, write each person on one line, with only spaces inside their name"
}

// Adds two talks with these cells for their speakers.
fn complaint_about_speakers(first: Str, second: Str) -> Text {
  complaint(:talks, "D4,Panel,{quoted(first)},60,\nE5,Panel,{quoted(second)},60,")
}

fn quoted(cell: Str) -> Text { "\"{cell.replace("\"", "\"\"")}\"" }

test "a name that hides another talk's speaker is refused" {
  name =
    each("Cy, Bo", "Bo & Cy", "Cy and bo", "CY AND BO", "Cy/Bo", "Cy + Bo", "Cy with Bo", "Bo,")
  expect complaint(:talks, "D4,Panel,\"{name}\",5,") == may_share_speaker(name, "Bo", 3)
  expect complaint(:talks, "D4,Solo,\"Okafor, Cy\",5,") == "none"
}

test "a name that hides a speaker is refused in other scripts too" {
  name = each("Cy\u{60c} Bo", "Cy\u{61b} Bo", "Cy \u{ff06} Bo", "Cy, \u{200e}Bo")
  expect complaint(:talks, "D4,Panel,\"{name}\",5,") == may_share_speaker(name, "Bo", 3)
}

test "two joined names that have a person in common are refused" {
  other = each("Ann Lee, Cy Okafor", "Bo Chen, Ann Lee", "Cy Okafor\nann lee", "Ann Lee & Bo Chen")
  expect complaint_about_speakers("Ann Lee, Bo Chen", other)
    == may_share_speaker("Ann Lee, Bo Chen", tidied(other), 6)
}

test "speakers on two lines of a cell can't hide one who has another talk" {
  cell = "Ann Lee{each("\n", "\r\n", "\r", "\t")}Bo Chen"
  expect complaint_about_speakers(cell, "Ann Lee")
    == may_share_speaker("Ann Lee Bo Chen", "Ann Lee", 6 + cell.count("\n"))
  expect complaint_about_speakers("Ann\nLee, Di", "Ann Lee")
    == may_share_speaker("Ann Lee, Di", "Ann Lee", 7)
}

test "names that can't hide a double booking are accepted" {
  expect complaint_about_speakers("Ann Lee, Bo Chen", each("ann lee,  bo chen", "Cy, Di")) == "none"
  expect complaint_about_speakers("Ann Lee;\nBo Chen", "Ann Lee") == "none"
  expect complaint_about_speakers(each("Ann\nLee", "Mary Ann Lee"), "Ann Lee") == "none"
}

// Each person's given names and surname.
const people: List<(Text, Text)> = [
  ("Ann", "Lee"),
  ("J. R.", "Roy"),
  ("Mary-Jo", "O'Neil"),
  ("Ольга", "Ким"),
  ("山田", "太郎"),
]

// Returns the ways to show where a name begins or ends.
fn edges() -> List<Text> {
  marks = `!"#$%&()*+,/:<=>?[\]^{|}~` + "«»“”•·（）「」【】・、，،→"
  marks.char_list().map(c => "{c}")
    + [" - ", " — ", "\n", "\u{85}", "\u{2028}", " and ", " (with ", " w/ ", ".) ", "', '"]
}

// A cell that names one person, and may have other text before or after that.
data Credit { is_surname_first: Bool, before: u8?, after: u8? }

fn Credit.cell(self, given: Str, surname: Str) -> Text {
  var cell = if @is_surname_first { "{surname}, {given}" } else { "{given} {surname}" }
  if @before is some(at) { cell = "Cy Okafor{edges()[Int(at) % edges().size]}{cell}" }
  if @after is some(at) { cell += "{edges()[Int(at) % edges().size]}Acme" }
  cell
}

test "a speaker who's named in another talk's cell is never taken for somebody else" (
  credit: Credit,
  comes_first: Bool,
) {
  (given, surname) = people[each(0..people.size)]
  (name, cell) = ("{given} {surname}", credit.cell(given, surname))
  (first, second) = if comes_first { (cell, name) } else { (name, cell) }
  refusal = complaint_about_speakers(first, second)
  if cell == name {
    expect refusal == "none"
    return
  }

  // The organizer can only make the names agree if they're shown both, and where they are.
  expect refusal.contains("\"{tidied(first)}\"") and refusal.contains("line 5")
  second_line = 6 + first.count("\n")
  expect refusal.contains("\"{tidied(second)}\"") and refusal.contains("line {second_line}")
}

test "punctuation alone doesn't make two different speakers suspect" (credit: Credit) {
  (given, surname) = people[each(0..people.size)]
  other = each("Ed {surname}", "{given} Moss", "Di {given} {surname}", "Ed Moss-{surname}")
  expect complaint_about_speakers(credit.cell(given, surname), other) == "none"
}

test "speakers may share an employer in brackets, or be told apart by one" {
  other = each("Bo Chen (Acme)", "Ann Lee (Initech)")
  expect complaint_about_speakers("Ann Lee (Acme)", other) == "none"
}

// What a note may be made of. None of these has a space, or is a name in the cells below.
const note_parts: List<Text> = [
  "she",
  "her",
  "and",
  "with",
  "w/",
  "/",
  "&",
  "+",
  ",",
  "|",
  "-",
  ".",
  "?",
  "・",
  "\u{ff0f}",
  "\u{200b}x",
]

// A # stands for the note.
const noted_names: List<Text> = [
  "Ann Lee",
  "Ann Lee #",
  "Bo Chen",
  "Bo Chen#",
  "# Bo Chen",
  "Ann # Lee",
  "Lee, Ann #",
  "Ann Lee # Bo Chen",
  "Ann Lee (Initech)",
  "Ann Lee # (Initech)",
  "Cy (Bo Chen #)",
  "Cy (Bo#)",
  "Bo",
  "Cy#/Bo/Di#",
  "#",
]

// A cell with one or two of those names.
data NotedCell { first: u8, second: (u8, u8)? }

fn NotedCell.text(self, note: Str) -> Text {
  var cell = copy noted_names[Int(@first) % noted_names.size]
  if @second is some((edge, name)) {
    cell += edges()[Int(edge) % edges().size].replace("#", "*")
      + noted_names[Int(name) % noted_names.size]
  }

  cell.replace("#", note)
}

test "a note with no space is accepted and refused just where (Acme) would be" (
  first: NotedCell,
  second: NotedCell,
  start: u8,
  rest: List<u8>,
) {
  inside = ([start] + rest).map(at => note_parts[Int(at) % note_parts.size]).join("")
  note = each("({inside})", "\u{ff08}{inside}\u{ff09}")
  expect complaint_about_speakers(first.text(note), second.text(note)).replace(note, "(Acme)")
    == complaint_about_speakers(first.text("(Acme)"), second.text("(Acme)"))
}

test "a refusal names the first speaker that a name mentions, whatever its note is" {
  note = each("(Acme)", "(shew/)")
  expect complaint_about_speakers(note, "Cy (Bo{note})").contains(`with "Bo" on line 3`)
}

test "brackets with a space inside, or no end, may still hide a speaker" {
  cell = "Ann Lee {each("(Cy / Bo)", "(Cy w/Bo)", "(Cy - Bo)", "(Cy,\u{a0}Bo)", "(Cy/\nBo)", "(Cy/Bo", "Cy/Bo)")}"
  expect complaint(:talks, "D4,Panel,{quoted(cell)},5,") == may_share_speaker(tidied(cell), "Bo", 3)
}

test "a note doesn't hide a speaker whom it names, or a name that differs only in punctuation" {
  (first, second) = each(
    ("Ann Lee (J.Roy)", "J. Roy"),
    ("Ann Lee (Cy&Di)", "Cy & Di"),
    ("Ann Lee (she/her)", "Ann Lee (she, her)"),
    ("Ann Lee (she/her)", "Ann Lee [she/her]"),
    ("Ann Lee (she/her)", "Ann Lee she/her"),
    ("Ann Lee (R&D)", "Ann Lee (R+D)"),
    ("Ann Lee (R&D)", "Ann Lee (R and D)"),
    ("Ann Lee (?)", "Ann Lee (!)"),
    ("Lee, Ann, PhD", "Lee Ann PhD"),
    ("Ann Lee, PhD", "Cy Roe, PhD"),
  )
  expect complaint_about_speakers(first, second).contains("may have a speaker in common")
}

const small_program = """
  id,date,start,room,fixed
  A1,1970-01-01,2:00,Hall,yes
  C3,1970-01-01,2:35,Hall,yes
  Z9,,,,
  """

fn damaged(text: Str, position: u16, new_byte: u8?) -> Text {
  var bytes = copy text.bytes
  index = Int(position) % bytes.size
  if new_byte is some(byte) { bytes[index] = byte } else { bytes.truncate(index) }
  bytes.into_text_lossy()
}

test "a damaged file is read or refused, with no panic or hang" (
  sheet: Sheet,
  position: u16,
  new_byte: u8?,
) {
  var files = small_files()
  match sheet {
    :talks => files.talks = damaged(files.talks, position, new_byte)
    :rooms => files.rooms = damaged(files.rooms, position, new_byte)
    :slots => files.slots = damaged(files.slots, position, new_byte)
    :interests => files.interests = damaged(files.interests, position, new_byte)
    :availability => files.availability = damaged(files.availability, position, new_byte)
    :program => files.program = damaged(small_program, position, new_byte)
  }

  tasks.isolated(limits: tasks.Limits { cpu: :total(1s), memory: 1 << 28 }, () => {
    _ = read(files, 5) catch mistake {
      expect mistake.line >= 1
      return
    }
  })
}
