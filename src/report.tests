import ./attendance
import ./conference { Span, Speaker, Talk }
import ./input { Files }
import ./samples { Few, OneOfEight, Sketch }
import ./search
import ./timetable { Placement }

fn two_days(title: Str = "Indexes", room: Str = "Hall") -> Conference {
  files = Files {
    talks: """
      id,title,speakers,minutes,topics
      A,{title},Ann; Bo,30,Data
      B,Locks,Cy,25,Threads
      C,Crêpes,Di,45,Food
      D,Joins,Ann,30,Data
      E,Marathon,Ed,240,
      """,
    rooms: "room,seats\n{room},10\nNook,1\n",
    slots: "date,start,end\n1970-01-01,9:00,10:00\n1970-01-02,9:00,10:00\n",
    interests: "attendee,talks\np,B;C\nq,B;C\nr,A;C;E\ns,A;B;D\nt,C\n",
    availability: "speaker,date,start,end\n",
  }

  input.read(files, 5) catch e { panic("{e}") }
}

fn at(slot: SlotId, room: RoomId, start: Int, end: Int) -> Placement? {
  Placement { slot, room, time: Span { start, end } }
}

fn by_hand(conference: Conference) -> Program {
  timetable = [
    at(0, 0, 540, 570),
    at(0, 0, 575, 600),
    at(0, 1, 540, 585),
    at(1, 0, 1980, 2010),
    none,
  ]
  Program { timetable, attendance: attendance.estimate(conference.wishlists, timetable) }
}

const expected: [u8] = embed "../test/report.txt"

test "the whole report for a timetable that was made by hand" {
  expect text(two_days(), by_hand(two_days()), 10) == expected.utf8_lossy()
}

test "the clashes past the limit are counted" {
  expect text(two_days(), by_hand(two_days()), 1).contains("Crêpes\n1 clash not shown.\n")
  expect not text(two_days(), by_hand(two_days()), 2).contains("not shown")
}

test "an escape code in a name doesn't reach the terminal" {
  conference = two_days(title: "\u{1b}[2J", room: "\u{1b}[2J")
  expect not text(conference, by_hand(conference), 10).has('\u{1b}')
}

test "a look-alike's name is shown as it is in the sessions" {
  var conference = two_days()
  conference.speakers[0].name = "\u{1b}[2J\u{200e} Di"
  report = text(conference, by_hand(conference), 10)
  expect report.contains("  \u{fffd}[2J Di; Bo  ")
  expect report.contains("\n\"\u{fffd}[2J Di\" (A) and \"Di\" (C) may be one person.\n")
}

fn body_of(report: Str, heading: Str, next_heading: Str) -> Str {
  (before, _) = report.cut_text(next_heading)
  before.cut_text(heading).1 else panic("the report has that section")
}

test "each talk is printed once, either in the grid and a session or as unplaced" (sketch: Sketch) {
  var conference = sketch.conference()
  for id in 0..conference.talks.size { conference.talks[id].code = "<{id}>" }
  program = planner.plan(conference, search.Settings { rounds: 3, seed: 1 })
  report = text(conference, program, 10)
  for id, talk in conference.talks {
    times_placed = Int(program.timetable[id] is not none)
    expect body_of(report, "GRID", "SESSIONS").count(talk.code) == times_placed
    expect body_of(report, "SESSIONS", "WORST").count(talk.code) == times_placed
    expect body_of(report, "UNPLACED", "SUMMARY").count(talk.code) == 1 - times_placed
  }
}

test "a long theme is wrapped to keep the grid narrow" {
  var conference = two_days()
  conference.topics[1] = "Threads, locks and other hazards"
  report = text(conference, by_hand(conference), 10)
  expect report.contains("09:00-10:00     | Data / Threads, locks and  | Food\n")
  expect report.contains("                | other hazards              | C\n")
}

// Each speaker's name, and a label that look-alikes share.
const cast: List<(Text, Int?)> = [
  ("Ann Lee", 1),
  ("A.LEE (Acme)", 1),
  ("Dr. Ann Lée", 1),
  ("Lee Chen", 2),
  ("Bo Chen (with Lee)", 2),
  ("Ann Lee PhD", 3),
  ("(TBA)", none),
  ("(TBA) ?", none),
]

// A talk's speakers, and its start and length in steps of five minutes if it's placed.
data Booking { speakers: Set<OneOfEight>, time: (Few, Few)? }

test "look-alikes with no changeover between their talks are listed in order, and nobody else is" (
  bookings: [Booking; 4],
  changeover: Few,
) {
  var conference = samples.conference([], 1, [10])
  conference.changeover = [0, 1, 5, 6][changeover]
  conference.speakers = cast.map(((name, _)) => Speaker { name })
  for id, booking in bookings {
    speakers = booking.speakers.map(speaker => Size(speaker))
    conference.talks.push(Talk { ..samples.talk(5, speakers), code: "T{9 - id}" })
  }

  timetable = bookings.map(booking => {
    (start, extra) = try booking.time
    at(0, 0, 5 * start, 5 * (start + extra + 1))
  })

  var lines = ""
  for a, first in conference.talks {
    for b, second in conference.talks {
      (some(ours), some(theirs)) = (timetable[a]?.time, timetable[b]?.time) else continue
      has_time = ours.end + conference.changeover <= theirs.start
        or theirs.end + conference.changeover <= ours.start
      if a >= b or has_time { continue }
      for (name, label) in first.speakers.map(speaker => cast[speaker]) {
        for (other, other_label) in second.speakers.map(speaker => cast[speaker]) {
          if name != other and label is not none and label == other_label {
            lines.add(
              "\"{name}\" ({first.code}) and \"{other}\" ({second.code}) may be one person.\n"
            )
          }
        }
      }
    }
  }

  report =
    text(conference, Program { timetable, attendance: attendance.estimate([], timetable) }, 0)
  expect report.contains("SPEAKERS TO CHECK") == not lines.is_empty()
  expect lines.is_empty() or report.contains("\nSPEAKERS TO CHECK\n\n{lines}\nSUMMARY\n")
}
