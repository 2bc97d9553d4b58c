import ./conference { Span, Talk }
import ./interest { Interest }
import ./samples { searched, talk, was_at }
import ./themes
import ./timetable { session_talks }

fn slot_of(timetable: [Placement?], talk: TalkId) -> Int {
  timetable[talk]?.slot else panic("the talk is placed")
}

fn titles(conference: Conference, timetable: [Placement?]) -> List<Text> {
  var found = List<Text>()
  for slot in 0..conference.slots.size {
    for room in 0..conference.rooms.size {
      talks = session_talks(timetable, slot, room)
      if not talks.is_empty() { found.push(themes.title(conference, talks)) }
    }
  }

  found.sorted()
}

test "related talks gather in full sessions, even with no marks and rooms to spare" {
  talks = List.filled_by(8, id => talk(30, [], [id % 4]))
  conference = samples.conference(talks, 3, [10, 10, 10])
  expect titles(conference, searched(conference, each(1..4))) == ["Ants", "Bees", "Cats", "Dogs"]
}

test "sessions with different audiences are set against each other" {
  var conference = samples.conference(List.filled_by(8, id => talk(30, [], [id % 4])), 2, [10, 10])
  conference.wishlists = [[0, 4, 1, 5], [2, 6, 3, 7], [0, 4, 2, 6], [1, 5, 3, 7]]
  timetable = searched(conference, each(1..4))
  expect titles(conference, timetable) == ["Ants", "Bees", "Cats", "Dogs"]
  expect slot_of(timetable, 0) == slot_of(timetable, 3)
  expect Interest(conference.wishlists, 8).clashes(timetable) == []
}

test "popular talks in parallel sessions are given at different times" {
  var conference = samples.conference(List.filled_by(4, id => talk(30, [], [id / 2])), 1, [99, 99])
  conference.wishlists = List.filled(20, copy [Size(0), 2][..]) + [[1], [3], [1], [3]]
  expect Interest(conference.wishlists, 4).clashes(searched(conference, each(1..4))) == []
}

test "two crowds that need the one big room come in different slots" {
  var conference = samples.conference(List.filled(4, talk(65)), 2, [50, 2])
  conference.wishlists = List.filled_by(40, person => copy [Size(person % 2)][..])
  timetable = searched(conference, each(1..4))
  expect slot_of(timetable, 0) != slot_of(timetable, 1)
}

test "a talk waits for its speaker, if that lets a more wanted talk take the slot before" {
  talks = [talk(65, [2]), talk(60, [0, 1]), talk(65, [0, 2])]
  var conference = samples.with_breaks(samples.conference(talks, 2, [10]), 0)
  conference.speakers[1].windows = [Span { start: 65, end: 130 }]
  conference.speakers[2].windows = [Span { start: 0, end: 65 }]
  conference.wishlists = [[1, 2]]
  expect searched(conference, each(1..4)).map(entry => entry?.time.start) == [none, 70, 0]
}

test "the least wanted talk is left out, even if the others overfill the room" {
  var conference = samples.conference(List.filled(3, talk(65)), 2, [1])
  conference.wishlists = [[0, 1, 2], [1, 2], [1, 2]]
  expect searched(conference, each(1..4)).map(entry => entry is none) == [true, false, false]
}

test "talks that fill the grid to the minute are all placed, where first fit leaves some out" {
  var talks = List<Talk>()
  for session in 0..12 {
    first = 14 + session % 5
    second = 17 + session % 7
    talks.extend([talk(first), talk(second), talk(55 - first - second)])
  }

  conference = samples.conference(talks, 4, [10, 10, 10])
  expect searched(conference, 1, rounds: 0).has(none)
  expect not searched(conference, each(1..4)).has(none)
}

test "a talk takes the gap before an old start, unless it would clash there" {
  talks = [
    talk(15, past: was_at(25, 0)),
    talk(20, [], [0], was_at(0, 1)),
    talk(40, [], [0], was_at(25, 1)),
    talk(20),
  ]
  var conference = samples.conference(talks, 1, [10, 10])
  seed = each(1..6)
  expect searched(conference, seed)[3]?.time.start == 0
  conference.wishlists = [[1, 3]]
  expect searched(conference, seed)[3]?.time.start == 45
}
