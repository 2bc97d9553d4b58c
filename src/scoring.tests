import ./conference { Past, all_ids }
import ./draft { Lineup }
import ./filling
import ./samples { Sketch, talk, was_at }

// Four talks with two marks each, and two slots of two rooms. Returns the cost of these sessions.
// `past` is the first talk's.
fn cost_of(sessions: [List<TalkId>], seats: [Int] = [9, 9], past: Past = :new) -> Int {
  var conference = samples.conference([0, 0, 1, 1].map(topic => talk(30, [], [topic])), 2, seats)
  conference.wishlists = [[0, 2], [0, 2], [1, 3], [1, 3]]
  conference.talks[0].past = past
  conference.is_revision = past is not :new
  var draft = Draft(conference)
  for session, talks in sessions { expect draft.change([Lineup { session, talks }]) is not none }
  Scorer(conference).cost(draft, all_ids(4))
}

test "each fault adds its own cost" {
  best = cost_of([[0, 1], [], [2, 3]])
  expect cost_of([[0, 1], [2, 3]]) == best + 4 * disappointment
  expect cost_of([[0, 1], [3, 2]]) == best + 4 * room_change
  expect cost_of([[0, 2], [], [1, 3]]) == best + 2 * 2 * disappointment
  expect cost_of([[0], [1], [2, 3]]) == best + disappointment
}

test "only the crowds that miss the big room lack seats" {
  expect cost_of([[0, 1], [], [2, 3]], [1, 9]) == cost_of([[0, 1], [], [2, 3]])
  expect cost_of([[0, 1], [2, 3]], [1, 9]) == cost_of([[0, 1], [2, 3]]) + 2 * disappointment
}

test "a session that keeps its room has that room's seats, and leaves the others the rest" {
  apart: List<List<TalkId>> = [[0, 1], [], [2, 3]]
  expect cost_of(apart, [1, 9], was_at(0, 0)) == cost_of(apart) + 2 * disappointment
  together: List<List<TalkId>> = [[0, 1], [2]]
  expect cost_of(together, [9, 1], was_at(0, 0)) == cost_of(together) + disappointment
}

test "the cost of two sessions changes as the whole draft's does" (sketch: Sketch, a: u8, b: u8) {
  conference = sketch.conference()
  scorer = Scorer(conference)
  var draft = Draft(conference)
  filling.fill_gaps(edit draft, all_ids(conference.talks.size))
  all = all_ids(draft.sessions.size)
  if all.size < 2 { return }
  first = Int(a) % all.size
  second = (first + 1 + Int(b) % (all.size - 1)) % all.size
  rest = scorer.cost(draft, all) - scorer.cost(draft, [first, second])
  _ = draft.change([
    Lineup { session: first, talks: draft.sessions[second].reversed() },
    Lineup { session: second, talks: draft.sessions[first].first_items(1) },
  ])
  expect scorer.cost(draft, all) - scorer.cost(draft, [first, second]) == rest
}
