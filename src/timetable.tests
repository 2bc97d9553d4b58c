import ./conference { Room }

// Ann gives talks 0 and 1, the second with Bo. Cy gives talk 2, and can only come from 20 to 100.
fn three_talks() -> Conference {
  Conference {
    talks: [half_hour_by([0]), half_hour_by([1, 0]), half_hour_by([2])],
    speakers: [
      Speaker { name: "Ann" },
      Speaker { name: "Bo" },
      Speaker { name: "Cy", windows: [Span { start: 20, end: 100 }] },
    ],
    topics: [],
    rooms: [Room { name: "Hall", seats: 100 }, Room { name: "Studio", seats: 20 }],
    slots: [Span { start: 0, end: 90 }, Span { start: 90, end: 180 }],
    wishlists: [],
    changeover: 5,
  }
}

fn half_hour_by(speakers: [SpeakerId]) -> Talk {
  Talk { code: "", title: "", minutes: 30, speakers, topics: [] }
}

fn at(slot: SlotId, room: RoomId, start: Int, minutes: Int = 30) -> Placement? {
  Placement { slot, room, time: Span { start, end: start + minutes } }
}

fn accepts(timetable: [Placement?]) -> Bool { is_valid(three_talks(), timetable) }

test "every talk has one entry" {
  expect accepts([none, none, none])
  expect not accepts([none, none]) and not accepts([none, none, none, none])
}

test "a talk has its full length, inside a real slot and room" {
  expect accepts([at(0, 1, 60), none, none])
  expect not accepts([each(at(0, 0, 61), at(1, 0, 89), at(2, 0, 0), at(0, 2, 0)), none, none])
  expect not accepts([at(0, 0, 0, minutes: 29), none, none])
}

test "talks in one session have a changeover between them" {
  expect accepts([at(0, 0, 0), none, at(0, 0, 35)])
  expect not accepts([at(0, 0, 0), none, at(0, 0, 34)])
  expect accepts([at(0, 0, 20), none, at(0, 1, 20)])
}

test "a speaker has a changeover to get to another room, even as a second speaker" {
  expect accepts([at(0, 0, 0), at(0, 1, 35), none])
  expect not accepts([at(0, 0, 0), at(0, 1, each(0, 29, 34)), none])
}

test "a speaker has a changeover between slots, even in the same room" {
  room = each(0, 1)
  expect accepts([at(0, 0, 60), at(1, room, 95), none])
  expect not accepts([at(0, 0, 60), at(1, room, each(90, 94)), none])
}

test "talks with no speaker in common need no changeover between slots" {
  expect accepts([at(1, 0, 90), none, at(0, 0, 60)])
}

test "a speaker is available for the whole talk" {
  expect accepts([none, none, at(0, 0, 20)])
  expect not accepts([none, none, each(at(0, 0, 19), at(1, 0, 90))])
}

test "no other room has a talk in a plenary's slot, even at another time" {
  var conference = three_talks()
  conference.talks[each(0, 2)].is_plenary = true
  expect is_valid(conference, [at(0, 0, 0), none, at(0, 0, 35)])
  expect is_valid(conference, [at(1, 1, 90), none, at(0, 0, 60)])
  expect not is_valid(conference, [at(0, 0, 0), none, at(0, 1, each(20, 60))])
}

test "a session lists its own talks, by their start" {
  timetable = [at(0, 0, 40), none, at(0, 1, 0), at(1, 0, 90), at(0, 0, 0)]
  expect session_talks(timetable, 0, 0) == [4, 0] and session_talks(timetable, 1, 1) == []
}
