import ./conference { Conference, Talk }
import ./samples { plenary, talk }

// The talks are P, X and Y, and then any others. P starts out unplaced and Y has no marks. Returns
// each talk's start after the exchanges, given a start and a room for each but P.
fn starts_after(conference: Conference, places: [(Int, Size)]) -> List<Int?> {
  var draft = Draft(conference)
  for at, (start, room) in places {
    time = Span { start, end: start + conference.talks[at + 1].minutes }
    expect draft.insert(at + 1, Placement { slot: start / 100, room, time })
  }

  talks = all_ids(conference.talks.size)
  marks: List<Size> = talks.map(id => if id == 0 { 90 } else if id == 2 { 0 } else { 100 })
  _ = exchange_all(edit draft, marks, talks)
  draft.timetable.map(entry => entry?.time.start)
}

// Speaker 0 can only come to the first slot, and speaker 1 to the second.
fn two_slots(talks: [Talk], seats: [Int]) -> Conference {
  var built = samples.conference(talks, 2, seats)
  for slot, hours in built.slots { built.speakers[slot].windows = [hours] }
  built
}

test "a plenary may make way, but isn't given up or let in" {
  places = [(0, Size(0)), (100, Size(0))]
  expect starts_after(two_slots([talk(65, [0]), plenary(65), talk(65, [1])], [10]), places)
    == [0, 100, none]
  expect starts_after(two_slots([talk(65, [0]), talk(65), plenary(65, [1])], [10]), places)
    == [none, 0, 100]
  expect starts_after(two_slots([plenary(65, [0]), talk(65), talk(65, [1])], [10]), places)
    == [none, 0, 100]
}

test "a plenary that makes way opens the other rooms" {
  var conference = two_slots([talk(65, [0]), plenary(30), talk(65, [1]), talk(30, [2])], [10, 10])
  conference.speakers[2].windows = [conference.slots[0]]
  expect starts_after(conference, [(0, 0), (100, 0), (35, 0)]) == [0, 100, none, 0]
}

test "a talk may need both the time of one that moves and the speaker of one that's given up" {
  talks = [talk(65, [2]), talk(30), talk(30, [2]), talk(30)]
  expect starts_after(samples.conference(talks, 1, [10, 10]), [(0, 0), (0, 1), (35, 1)])
    == [0, 0, none, 35]
}

test "the rest of a session may start later, to let in a talk that's longer than the one given up" {
  var conference = two_slots([talk(65, [0]), talk(40), talk(30, [1]), talk(20, [2])], [10])
  conference.speakers[2].windows = [Span { start: 130, end: 165 }]
  expect starts_after(conference, [(0, 0), (100, 0), (135, 0)]) == [0, 100, none, 145]
}
