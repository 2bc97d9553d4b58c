import tasks
import ./joined_names { complaint_about_speakers }

// The dates are in 1970, so that the times are small numbers.
fn small_files() -> Files {
  Files {
    talks: """
      id,title,speakers,minutes,topics
      A1,Indexes,Zoë Lee,30,Databases
      B2,Locks,"Bo; ZOE\u{308}  LEE; bo",45,databases; Threads
      C3,Open mic,,10,
      """,
    rooms: "room,seats\nHall,100\n",
    slots: "date,start,end\n1970-01-01,2:00,3:00\n1970-01-01,1:00,2:00\n",
    interests: "attendee,talks\nann,B2; a1\ncy,\nAnn,A1\nann,C3\n",
    availability: "speaker,date,start,end\nbo,1970-01-02,,\nBo,1970-01-01,1:00,1:30\n",
  }
}

// Adds a row to one of the small files, and returns the message with which they're refused.
pub fn complaint(sheet: Sheet, row: Str) -> Text {
  var files = small_files()
  match sheet {
    :talks => files.talks += "\n{row}"
    :rooms => files.rooms += row
    :slots => files.slots += row
    :interests => files.interests += row
    :availability => files.availability += row
    :program => files.program = "id,date,start,room\n{row}"
  }

  _ = read(files, 5) catch e { return "{e}" }
  "none"
}

test "names match whatever their case, spacing and way of writing accents" {
  conference = read(small_files(), 5)
  expect conference.speakers.map(speaker => speaker.name) == ["Zoë Lee", "Bo"]
  expect conference.topics == ["Databases", "Threads"]
  expect conference.talks[1]
    == Talk { code: "B2", title: "Locks", minutes: 45, speakers: [1, 0], topics: [0, 1] }
}

// Each row has the ways to type one piece of a name, which a reader would take for the same.
const pieces: List<List<Text>> = [
  ["J", "j", "\u{ff2a}"],
  [".", ". ", " .", "\u{ff0e}"],
  ["O", "o"],
  ["'", "\u{2019}", "\u{2018}", "\u{2bc}", "\u{b4}", "`", "\u{ff07}"],
  ["fi", "FI", "Fİ", "\u{fb01}"],
  ["ş", "Ş", "s\u{327}"],
  ["ı", "I"],
  [" ", "  ", "\u{a0}", "\u{3000}"],
  ["Roy", "ROY"],
  ["-", " - ", "\u{2010}", "\u{2011}", "\u{2013}", "\u{2212}"],
  ["ß", "SS"],
  ["山田", " 山田", "山 田"],
]

const invisible_marks: List<Text> = [
  "\u{ad}",
  "\u{200b}",
  "\u{200d}",
  "\u{200e}",
  "\u{202c}",
  "\u{2060}",
  "\u{fe0f}",
  "\u{feff}",
]

// For each piece, which way it's typed and any invisible mark that follows it.
data Typing { choices: [(u8, u8?); 12] }

fn Typing.name(self) -> Text {
  var name = ""
  for at, (way, mark) in @choices {
    name.add(pieces[at][Int(way) % pieces[at].size])
    if mark is some(index) { name.add(invisible_marks[Int(index) % invisible_marks.size]) }
  }

  name
}

test "a name means the same in every file, however it's typed" (first: Typing, second: Typing) {
  (a, b) = (first.name(), second.name())
  var files = Files {
    ..small_files(),
    talks: "id,title,speakers,minutes,topics\n{a},Ants,{a},5,{a}\nB,Bees,{b},5,{b}\n",
    interests: "attendee,talks\n{a},{b}\n{b},B\n",
    availability: "speaker,date,start,end\n{b},1970-01-01,,\n",
  }

  conference = read(files, 5)
  expect conference.talks.all(talk => talk.speakers == [0] and talk.topics == [0])
  expect conference.speakers[0].windows == [Span { start: 0, end: 1440 }]
  expect "{conference.wishlists}" == "[[0, 1]]"
  expect complaint(:rooms, "{a},5\n{b},5").ends_with("is already listed")
  joined = "{b}{each(", ", " and ", "\n", "\u{ff0f}")}Cy"
  expect complaint_about_speakers(a, joined).contains("may have a speaker in common")
}

test "names that a reader can tell apart stay apart" {
  (a, b) = each(("1 2", "12"), ("1.2", "12"), ("Li An", "Lian"), ("C", "C++"), ("Müller", "Muller"))
  expect complaint(:rooms, "{a},5\n{b},5") == "none"
}

fn with_plenary_cell(cell: Str) -> Files {
  talks =
    "id,title,speakers,minutes,topics,Plenary\nA1,Ants,Bo,5,,\nB2,Bees,,5,,{cell}\nC3,Cats,,5,, "
  Files { ..small_files(), talks }
}

test "a talk is a plenary if its cell says yes, and any other word is refused" {
  expect read(small_files(), 5).talks.all(talk => not talk.is_plenary)
  expect read(with_plenary_cell(each("yes", "YES", " Yes ")), 5).talks.map(talk => talk.is_plenary)
    == [false, true, false]

  word = each("no", "y", "true", "yes please")
  message = {
    _ = read(with_plenary_cell(word), 5)
    "none"
  } catch e {
    "{e}"
  }

  expect message == "talks.csv, line 3: plenary must be yes or empty, but is \"{word}\""
}

test "an attendee's rows are joined, and each mark counts once" {
  expect "{read(small_files(), 5).wishlists}" == "[[1, 0, 2], []]"
}

test "slots and windows are put in order, and a window with no times is a whole day" {
  conference = read(small_files(), 5)
  expect conference.slots == [Span { start: 60, end: 120 }, Span { start: 120, end: 180 }]
  expect conference.speakers[0].windows == []
  expect conference.speakers[1].windows
    == [Span { start: 60, end: 90 }, Span { start: 1440, end: 2880 }]
}

type Small = Int where 0 <= it <= 12

test "merged windows cover the same minutes, with gaps between them" (given: List<(Small, Small)>) {
  windows = given.map(((start, extra)) => Span { start, end: start + extra / 3 + 1 })
  joined = merged(windows)
  for i in 1..joined.size { expect joined[i - 1].end < joined[i].start }
  for minute in 0..20 {
    expect joined.any(window => window.start <= minute < window.end)
      == windows.any(window => window.start <= minute < window.end)
  }
}

test "repeated names, numbers out of range and overlapping slots are refused" {
  expect complaint(:talks, "a1,Again,,5,") == `talks.csv, line 5: id "a1" is already listed`
  expect complaint(:talks, "D;4,Odd,,5,") == "talks.csv, line 5: an id can't contain a semicolon"
  minutes = each("0", "1441")
  expect complaint(:talks, "D4,Odd,,{minutes},")
    == "talks.csv, line 5: minutes must be from 1 to 1440, but is \"{minutes}\""
  expect complaint(:rooms, "HALL,5") == `rooms.csv, line 3: room "HALL" is already listed`
  expect complaint(:rooms, "Closet,0") == `rooms.csv, line 3: seats must be at least 1, but is "0"`
  expect complaint(:slots, "1970-01-01,2:59,4:00")
    == "slots.csv, line 4: this overlaps an earlier slot"
}

test "marks with no attendee are refused, even if the cell has an invisible mark" {
  expect complaint(:interests, "\u{200b},A1") == "interests.csv, line 6: attendee is empty"
}

test "a cell that looks empty means what an empty cell does" (marks: List<u8>, emptied: [Bool; 5]) {
  (sheet, cells) = each(
    (Sheet.talks, "D4,Solo,Cy,5,Web"),
    (Sheet.rooms, "Nook,5"),
    (Sheet.slots, "1970-01-02,1:00,2:00"),
    (Sheet.interests, "cy,A1"),
    (Sheet.availability, "Bo,1970-01-03,1:00,2:00"),
    (Sheet.program, "A1,1970-01-01,2:00,Hall"),
  )

  blank = marks.map(at => invisible_marks[Int(at) % invisible_marks.size]).join(" ")
  var empty_row = cells.split(',').map(cell => "{cell}"), blank_row = copy empty_row
  for at in 0..empty_row.size {
    if emptied[at] { (empty_row[at], blank_row[at]) = ("", blank) }
  }

  expect complaint(sheet, blank_row.join(",")) == complaint(sheet, empty_row.join(","))
}

test "a mark or a window for something unknown is refused" {
  expect complaint(:interests, "cy,A1;Z9") == `interests.csv, line 6: no talk has the id "Z9"`
  expect complaint(:availability, "Zoe Lee,1970-01-01,,")
    == `availability.csv, line 4: no talk has the speaker "Zoe Lee"`
  expect complaint(:availability, "Bo,1970-01-01,9:00,")
    == `availability.csv, line 4: end must be a time such as 14:30, but is ""`
}

const small_program = """
  id,date,start,room,fixed
  A1,1970-01-01,2:00,Hall,yes
  C3,1970-01-01,2:35,Hall,yes
  Z9,,,,
  """

fn damaged(text: Str, position: u16, new_byte: u8?) -> Text {
  var bytes = copy text.bytes
  index = Int(position) % bytes.size
  if new_byte is some(byte) { bytes[index] = byte } else { bytes.truncate(index) }
  bytes.into_text_lossy()
}

test "a damaged file is read or refused, with no panic or hang" (
  sheet: Sheet,
  position: u16,
  new_byte: u8?,
) {
  var files = small_files()
  match sheet {
    :talks => files.talks = damaged(files.talks, position, new_byte)
    :rooms => files.rooms = damaged(files.rooms, position, new_byte)
    :slots => files.slots = damaged(files.slots, position, new_byte)
    :interests => files.interests = damaged(files.interests, position, new_byte)
    :availability => files.availability = damaged(files.availability, position, new_byte)
    :program => files.program = damaged(small_program, position, new_byte)
  }

  tasks.isolated(limits: tasks.Limits { cpu: :total(1s), memory: 1 << 28 }, () => {
    _ = read(files, 5) catch mistake {
      expect mistake.line >= 1
      return
    }
  })
}
