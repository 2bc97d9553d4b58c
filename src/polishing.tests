import ./conference { Span }
import ./samples { searched, talk, was_at }

test "of talks that could equally be dropped, the one with the fewest marks is" {
  (loser, seed) = (each(0, 1), each(1..4))
  var conference = samples.conference(List.filled(2, talk(65, past: was_at(0, 0))), 1, [10])
  conference.wishlists = [[1 - loser]]
  expect searched(conference, seed).find(none) == loser
}

test "of talks that could equally move, the one that moves suits the themes" {
  // The new talk can only come first, and the second slot has space beside a talk on one topic.
  topic = each(0, 1)
  talks = [
    talk(30, [], [0], was_at(0, 0)),
    talk(30, [], [1], was_at(35, 0)),
    talk(30, [], [topic], was_at(100, 0)),
    talk(30, [0]),
  ]

  var conference = samples.conference(talks, 2, [10])
  conference.speakers[0].windows = [Span { start: 0, end: 65 }]
  expect searched(conference, each(1..4))[topic]?.time.start == 135
}
