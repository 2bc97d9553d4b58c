import ./samples { Sketch }
import ./timetable { is_valid }

test "a move keeps the draft valid, and changes who's placed only as it says" (
  sketch: Sketch,
  seed: u8,
) {
  conference = sketch.conference()
  var draft = Draft(conference), rng = random.new(seed)
  if draft.sessions.is_empty() or conference.talks.is_empty() { return }
  mover = Mover(conference)
  var is_placed = List.filled(conference.talks.size, false)
  for _ in 0..100 {
    move = mover.propose(draft, rng.below(conference.talks.size), edit rng)
    lineups = if rng.below(2) == 0 {
      move.lineups
    } else {
      draft.with_waiting_sessions(move.lineups)
    }

    if draft.change(lineups) is not none {
      if move.admitted is some(talk) { is_placed[talk] = true }
      if move.evicted is some(talk) { is_placed[talk] = false }
    }

    expect is_valid(conference, draft.timetable)
    expect draft.timetable.map(entry => entry is not none) == is_placed
  }
}
