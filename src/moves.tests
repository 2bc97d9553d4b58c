import ./samples { Sketch, plenary, talk }
import ./timetable { is_valid }

test "a move keeps the draft valid, and changes who's placed only as it says" (
  sketch: Sketch,
  seed: u8,
) {
  conference = sketch.conference()
  var draft = Draft(conference), rng = random.new(seed)
  if draft.sessions.is_empty() or conference.talks.is_empty() { return }
  mover = Mover(conference)
  var is_placed = List.filled(conference.talks.size, false)
  for _ in 0..100 {
    move = mover.propose(draft, rng.below(conference.talks.size), edit rng)
    lineups = if rng.below(2) == 0 {
      move.lineups
    } else {
      draft.with_waiting_sessions(move.lineups)
    }

    if draft.change(lineups) is not none {
      if move.admitted is some(id) { is_placed[id] = true }
      if move.evicted is some(id) { is_placed[id] = false }
    }

    expect is_valid(conference, draft.timetable)
    expect draft.timetable.map(entry => entry is not none) == is_placed
  }
}

test "a plenary can trade its slot for one that's full" {
  conference = samples.conference([plenary(65), talk(65), talk(65)], 2, [10, 10])
  var draft = Draft(conference), rng = random.new(1)
  for id, session in [0, 2, 3] {
    expect draft.change([Lineup { session, talks: [id] }]) is not none
  }

  for _ in 0..100 {
    _ = draft.change(Mover(conference).propose(draft, 0, edit rng).lineups)
    if draft.has_plenary(1) { break }
  }

  expect draft.timetable.map(entry => entry?.slot) == [1, 0, 0]
}
