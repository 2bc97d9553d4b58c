// Improves a draft by annealing over moves, none of which takes a talk from its old place or start.
import random { Rng }
import ./annealing { Cooling }
import ./conference { TalkId }
import ./draft { Draft, Lineup, SessionId }
import ./moves { Move, Mover }
import ./old_places { is_in_old_place, is_old_start, unsettles_nothing }
import ./revising { priority }
import ./scoring { Scorer }

// This was found by experiment. It's in squared minutes, as the cost of a packing is.
const packing_temperature = 200.0

// Leaves out the talks that are in their old places, since the draft would refuse to move them.
pub fn movable_talks(draft: Draft, talks: [TalkId]) -> List<TalkId> {
  talks.filter(talk => not is_in_old_place(draft.conference, draft.timetable, talk))
}

// Makes space for unplaced talks, by gathering the odd minutes of many sessions into a few.
pub fn pack(edit draft: Draft, movable: [TalkId], rounds: Size, edit rng: Rng) {
  claim unsettles_nothing(draft.conference, old draft.timetable, draft.timetable)

  worths = draft.conference.talks.map(talk => priority(talk))
  annealer = Annealer { mover: Mover(draft.conference), movable, worths }
  for round in 0..rounds {
    if draft.has_placed_all(movable) { return }
    temperature = Cooling.over_moves.temperature(packing_temperature, round, rounds)
    annealer.run_round(edit draft, temperature, edit rng, (trial, sessions) => {
      -sessions.sum(session => trial.free_minutes(session).pow(2))
    })
  }
}

// Improves the themes, clashes and seats, and lets an unplaced talk replace a less wanted one.
pub fn arrange(
  edit draft: Draft,
  scorer: Scorer,
  movable: [TalkId],
  rounds: Size,
  edit rng: Rng,
  first_round: Size = 0,
) {
  claim unsettles_nothing(draft.conference, old draft.timetable, draft.timetable)

  conference = draft.conference
  more_than_any_marks = conference.wishlists.size + 1
  worths = List.filled_by(conference.talks.size, talk => {
    priority(conference.talks[talk]) * more_than_any_marks + scorer.interest.marks[talk]
  })

  annealer = Annealer { mover: Mover(conference), movable, worths }
  for round in first_round..rounds {
    temperature = scoring_temperature(scorer, round, rounds)
    annealer.run_round(edit draft, temperature, edit rng, (trial, sessions) => {
      scorer.cost(trial, sessions)
    })
  }
}

// The temperature for a search whose cost is the scorer's.
pub fn scoring_temperature(scorer: Scorer, round: Int, rounds: Int) -> F64 {
  Cooling.over_moves.temperature(F64(scorer.off_theme) / 2.0, round, rounds)
}

// Gives a talk the gap before one that has its old start, unless its later turn costs less.
pub fn use_earlier_gaps(edit draft: Draft, scorer: Scorer) {
  claim unsettles_nothing(draft.conference, old draft.timetable, draft.timetable)

  for session in 0..draft.sessions.size {
    for later in 1..draft.sessions[session].size {
      if is_at_old_start(draft, draft.sessions[session][later]) { continue }
      for earlier in 0..later {
        if not is_at_old_start(draft, draft.sessions[session][earlier]) { continue }
        var talks = draft.sessions[session]
        talks.insert(earlier, talks.remove(later))
        verdict = try_change(
          edit draft,
          [Lineup { session, talks }],
          cost: (trial, sessions) => scorer.cost(trial, sessions),
          is_acceptable: rise => rise <= 0,
        )

        if verdict is :kept { break }
      }
    }
  }
}

fn is_at_old_start(draft: Draft, talk: TalkId) -> Bool {
  is_old_start(draft.conference.talks[talk], draft.timetable[talk])
}

type Annealer {
  mover: Mover,
  movable: List<TalkId>,
  worths: List<Int>,  // for each of the conference's talks, what it's worth to have it placed
}

// Tries as many moves as there are movable talks. The worth of the placed talks comes first, and
// `cost` only judges the moves that leave it as it is.
fn Annealer.run_round(
  self,
  edit draft: Draft,
  temperature: F64,
  edit rng: Rng,
  cost: fn(Draft, [SessionId]) -> Int,
) {
  claim unsettles_nothing(draft.conference, old draft.timetable, draft.timetable)

  unplaced = @movable.filter(talk => draft.timetable[talk] is none)
  for _ in 0..@movable.size {
    pool = if not unplaced.is_empty() and rng.below(8) == 0 { unplaced[..] } else { @movable[..] }
    move = @mover.propose(draft, pool[rng.below(pool.size)], edit rng)
    gain = @worth_gained(move)
    if gain < 0 or draft.would_overrun(move.lineups) { continue }

    verdict = try_move(edit draft, move.lineups, gain, temperature, edit rng, cost)
    if verdict is not :refused { continue }

    // It doesn't fit as things stand, but it may if later talks wait for their speakers.
    lineups = draft.with_waiting_sessions(move.lineups)
    if lineups.size > move.lineups.size {
      _ = try_move(edit draft, lineups, gain, temperature, edit rng, cost)
    }
  }
}

fn Annealer.worth_gained(self, move: Move) -> Int {
  admitted = move.admitted else return 0
  evicted = move.evicted else return @worths[admitted]
  @worths[admitted] - @worths[evicted]
}

// A move that gains worth is kept whatever it costs.
fn try_move(
  edit draft: Draft,
  lineups: [Lineup],
  gain: Int,
  temperature: F64,
  edit rng: Rng,
  cost: fn(Draft, [SessionId]) -> Int,
) -> Verdict {
  claim unsettles_nothing(draft.conference, old draft.timetable, draft.timetable)

  // `accepts` draws a random number, so asking it second would change the program for each seed.
  try_change(edit draft, lineups, cost, is_acceptable: rise => {
    annealing.accepts(F64(rise), temperature, edit rng) or gain > 0
  })
}

// A change is refused if it would break a rule, and taken back if it costs too much.
pub type Verdict = kept | taken_back | refused

// Makes a change, and asks whether the rise in its sessions' cost is acceptable.
pub fn try_change(
  edit draft: Draft,
  lineups: [Lineup],
  cost: fn(Draft, [SessionId]) -> Int,
  is_acceptable: fn(Int) -> Bool,
) -> Verdict {
  claim unsettles_nothing(draft.conference, old draft.timetable, draft.timetable)
  claim result is :kept or draft.timetable == old draft.timetable

  sessions = lineups.map(lineup => lineup.session)
  before = cost(draft, sessions)
  undo = draft.change(lineups) else return :refused
  if is_acceptable(cost(draft, sessions) - before) { return :kept }
  draft.restore(undo)
  :taken_back
}
