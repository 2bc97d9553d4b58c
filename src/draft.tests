import ./samples { talk }

fn Draft.starts(self) -> List<Int?> {
  @timetable.map(entry => entry.map(placed => placed.time.start))
}

fn Draft.set(edit self, session: SessionId, talks: [TalkId]) -> Bool {
  @change([Lineup { session, talks }]) is not none
}

test "talks follow each other with changeovers, up to the slot's last minute" {
  conference = samples.conference([talk(30), talk(30), talk(31)], 2, [10])
  var draft = Draft(conference)
  expect draft.set(1, [1, 0]) and draft.starts() == [135, 100, none]
  expect draft.spare_minutes(1, [1, 0]) == 0 and draft.spare_minutes(1, []) == 65
  expect not draft.set(1, [2, 0]) and draft.starts() == [135, 100, none]
  expect draft.set(1, [2]) and draft.starts() == [none, none, 100]
}

test "a talk waits for its speaker to come from another room" {
  conference = samples.conference([talk(30, [0]), talk(30, [1, 0]), talk(1, [0])], 1, [10, 10, 10])
  var draft = Draft(conference)
  expect draft.set(0, [0]) and draft.set(1, [1]) and draft.starts() == [0, 35, none]
  expect not draft.set(2, [2])
}

test "a talk waits until all of its speakers are available together" {
  var conference = samples.conference([talk(10, [0, 1])], 2, [10])
  conference.speakers[0].windows = [Span { start: 0, end: 20 }, Span { start: 40, end: 200 }]
  conference.speakers[1].windows = [Span { start: 15, end: 50 }]
  var draft = Draft(conference)
  expect draft.set(0, [0]) and draft.starts() == [40]
  expect draft.set(0, []) and not draft.set(1, [0])
}

test "a change to two sessions can be taken back exactly" {
  conference = samples.conference([talk(30, [0]), talk(30, [0]), talk(20)], 1, [10, 10])
  var draft = Draft(conference)
  expect draft.set(1, [1]) and draft.set(0, [0])
  before = (draft.timetable, draft.sessions)
  undo = draft.change([Lineup { session: 0, talks: [1] }, Lineup { session: 1, talks: [2, 0] }])
    else panic("the talks fit")
  expect draft.starts() == [35, 0, 0]
  draft.restore(undo)
  expect (draft.timetable, draft.sessions) == before
}
