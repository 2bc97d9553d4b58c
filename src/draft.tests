import ./samples { plenary, talk, was_at }

fn Draft.starts(self) -> List<Int?> {
  @timetable.map(entry => entry.map(placed => placed.time.start))
}

fn Draft.set(edit self, session: SessionId, talks: [TalkId]) -> Bool {
  @change([Lineup { session, talks }]) is not none
}

test "talks follow each other with changeovers, up to the slot's last minute" {
  conference = samples.conference([talk(30), talk(30), talk(31)], 2, [10])
  var draft = Draft(conference)
  expect draft.set(1, [1, 0]) and draft.starts() == [135, 100, none]
  expect draft.spare_minutes(1, [1, 0]) == 0 and draft.spare_minutes(1, []) == 65
  expect not draft.set(1, [2, 0]) and draft.starts() == [135, 100, none]
  expect draft.set(1, [2]) and draft.starts() == [none, none, 100]
}

test "the quick test of a session's time passes a talk that fits, and perhaps one that doesn't" {
  conference = samples.conference([talk(30), talk(30), talk(35), talk(36), talk(65)], 1, [10])
  var draft = Draft(conference)
  expect draft.may_have_time_for(0, 4) and draft.set(0, [0])
  expect draft.may_have_time_for(0, 1) and not draft.may_have_time_for(0, 3)
  expect draft.may_have_time_for(0, 2) and not draft.set(0, [0, 2])
}

test "a talk waits for its speaker to come from another room" {
  conference = samples.conference([talk(30, [0]), talk(30, [1, 0]), talk(1, [0])], 1, [10, 10, 10])
  var draft = Draft(conference)
  expect draft.set(0, [0]) and draft.set(1, [1]) and draft.starts() == [0, 35, none]
  expect not draft.set(2, [2])
}

test "a talk waits until all of its speakers are available together" {
  var conference = samples.conference([talk(10, [0, 1])], 2, [10])
  conference.speakers[0].windows = [Span { start: 0, end: 20 }, Span { start: 40, end: 200 }]
  conference.speakers[1].windows = [Span { start: 15, end: 50 }]
  var draft = Draft(conference)
  expect draft.set(0, [0]) and draft.starts() == [40]
  expect draft.set(0, []) and not draft.set(1, [0])
}

test "a change to two sessions can be taken back exactly" {
  conference = samples.conference([talk(30, [0]), talk(30, [0]), talk(20)], 1, [10, 10])
  var draft = Draft(conference)
  expect draft.set(1, [1]) and draft.set(0, [0])
  before = (draft.timetable, draft.sessions)
  undo = draft.change([Lineup { session: 0, talks: [1] }, Lineup { session: 1, talks: [2, 0] }])
    else panic("the talks fit")
  expect draft.starts() == [35, 0, 0]
  draft.restore(undo)
  expect (draft.timetable, draft.sessions) == before
}

fn at(room: Size, start: Int, minutes: Int = 30) -> Placement {
  Placement { slot: 0, room, time: Span { start, end: start + minutes } }
}

test "a talk can be put in any gap, and taken out again" {
  conference = samples.conference([talk(30, [0]), talk(30), talk(30, [0])], 1, [10, 10])
  var draft = Draft(conference)
  expect draft.insert(0, at(0, 35))
  expect not draft.insert(1, each(at(0, 1), at(1, 36), at(2, 0), at(1, 0, minutes: 29)))
  expect not draft.insert(2, at(1, 1))
  expect draft.insert(1, at(0, 0)) and draft.sessions == [[1, 0], []]
  draft.remove(1)
  expect draft.starts() == [35, none, none] and draft.sessions == [[0], []]
}

test "a talk keeps its old start, and others may use the gap before it" {
  conference = samples.conference([talk(30, past: was_at(30, 0)), talk(25), talk(26)], 1, [10])
  var draft = Draft(conference)
  expect draft.insert(0, at(0, 30))
  expect not draft.set(0, [2, 0]) and not draft.set(0, [0, 1]) and not draft.set(0, [1])
  expect draft.set(0, [1, 0]) and draft.starts() == [30, 0, none]
}

test "a talk that has only its old start may change rooms, until it's back in its old place" {
  conference = samples.conference([talk(30, past: was_at(30, 0))], 1, [10, 10])
  var draft = Draft(conference)
  expect draft.insert(0, at(1, 30))
  expect draft.change([Lineup { session: 1, talks: [] }, Lineup { session: 0, talks: [0] }])
    is not none
  expect draft.change([Lineup { session: 0, talks: [] }, Lineup { session: 1, talks: [0] }]) is none
  expect draft.timetable == [at(0, 30)]
}

test "a plenary needs the other rooms of its slot, and keeps them closed until it leaves" {
  conference = samples.conference([plenary(30), talk(30), talk(30)], 2, [10, 10, 10])
  var draft = Draft(conference)
  expect draft.set(2, [1]) and not draft.set(0, [0]) and not draft.insert(0, at(1, 35))
  expect draft.set(2, [1, 0]) and not draft.set(0, [2]) and not draft.insert(2, at(1, 0))
  expect draft.set(3, [2]) and draft.set(3, [])
  draft.remove(0)
  expect draft.set(0, [2])
}
