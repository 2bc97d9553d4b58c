import ./conference { Span }
import ./samples { plenary, searched, talk }

test "a plenary takes the slot that the other talks can do without" {
  // The others fill two slots of four rooms, and their speakers can't come to the last.
  var conference = samples.conference(
    [plenary(65)] + List.filled_by(8, id => talk(65, [id % 4])),
    3,
    [10, 10, 10, 10],
  )
  for edit speaker in conference.speakers { speaker.windows = [Span { start: 0, end: 165 }] }
  timetable = searched(conference, each(1..4))
  expect not timetable.has(none) and timetable[0]?.slot == 2
}
