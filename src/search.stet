// Looks for a good timetable by simulated annealing: it makes random moves, and grows steadily less
// willing to keep one that makes things worse.
import parallel
import random { Rng }
import ./annealing { Cooling }
import ./conference { Conference, TalkId, all_ids }
import ./draft { Draft, Lineup, SessionId }
import ./exchanging
import ./filling
import ./mending
import ./moves { Move, Mover }
import ./old_places {
  is_faithful, is_in_old_place, is_old_start, keeps_all_that_could_stay, keeps_promises,
  unsettles_nothing,
}
import ./revising { Upheaval, priority, upheaval }
import ./scoring { Scorer, Standing }
import ./timetable { Placement, leaves_no_gap, obeys_rules }
import ./waiting { Openings }

// In each round, the search tries as many moves as there are talks.
pub data Settings { rounds: Size, seed: Int }

// This is fixed, and not the number of cores, so that every machine prints the same program.
const attempts = 4

// This was found by experiment. It's in squared minutes, as the cost of a packing is.
const packing_temperature = 200.0

// Waiting talks that have only a few gaps to choose from need only a few rounds.
const rounds_per_opening = 500

// `talks` are those that the search may move or place.
type Search { draft: Draft, mover: Mover, talks: List<TalkId> = [], rng: Rng }

type Outcome { timetable: List<Placement?>, standing: Standing }

pub fn best_timetable(conference: Conference, settings: Settings) -> List<Placement?> {
  claim obeys_rules(conference, result) and leaves_no_gap(conference, result)
  claim is_faithful(conference, result)
  claim if settings.rounds == 0 { keeps_all_that_could_stay(conference, result) }

  scorer = Scorer(conference)
  outcomes = parallel.filled_by(attempts, index => {
    attempt(conference, scorer, settings.rounds, random.stream(settings.seed, index))
  })

  best = outcomes.min_by(outcome => outcome.standing) else panic("there's at least one attempt")
  best.timetable
}

fn attempt(conference: Conference, scorer: Scorer, rounds: Size, take rng: Rng) -> Outcome {
  claim obeys_rules(conference, result.timetable) and leaves_no_gap(conference, result.timetable)
  claim is_faithful(conference, result.timetable)
  claim if rounds == 0 { keeps_all_that_could_stay(conference, result.timetable) }

  talks = filling.placeable_talks(conference)
  var search = Search { draft: revising.first_draft(conference), mover: Mover(conference), rng }

  if not search.seat_waiting_talks(scorer, talks, rounds) { search.run(scorer, talks, rounds) }
  search.use_earlier_gaps(scorer)
  filling.fill_gaps(edit search.draft, talks)

  // Saying that the draft is still for this conference keeps the proof of its rules quick.
  prove identical(search.draft.conference, conference)
  standing = scorer.standing(search.draft, all_ids(search.draft.sessions.size))
  Outcome { timetable: search.draft.timetable, standing }
}

// If nothing has to move, and the waiting talks that have a gap can all be placed, then only they
// need any search. Otherwise this changes nothing, and returns false.
fn Search.seat_waiting_talks(edit self, scorer: Scorer, talks: [TalkId], rounds: Size) -> Bool {
  claim unsettles_nothing(@draft.conference, old @draft.timetable, @draft.timetable)

  if upheaval(@draft.conference, @draft.timetable) != Upheaval {} { return false }
  published = copy @draft.timetable
  openings = Openings.find(edit @draft, talks)
  filling.fill_gaps(edit @draft, openings.hopefuls)
  if openings.hopefuls.any(talk => @draft.timetable[talk] is none) {
    @draft.become(published)
    return false
  }

  needed = min(rounds, rounds_per_opening * openings.widest_choice())
  for round in 0..needed {
    temperature = arranging_temperature(scorer, round, needed)
    for talk in openings.hopefuls {
      lineups = openings.propose(@draft, talk, edit @rng)
      if not @overruns(lineups) {
        _ = @try_change(lineups, 0, temperature, (draft, sessions) => scorer.cost(draft, sessions))
      }
    }
  }

  true
}

// The whole search, for a fresh program or any other revision.
fn Search.run(edit self, scorer: Scorer, talks: [TalkId], rounds: Size) {
  proved require is_faithful(@draft.conference, @draft.timetable)
  claim is_faithful(@draft.conference, @draft.timetable)
  claim if rounds == 0 {
    unsettles_nothing(@draft.conference, old @draft.timetable, @draft.timetable)
  }

  for admitted in revising.intakes(@draft.conference, talks) {
    invariant if rounds == 0 {
      unsettles_nothing(@draft.conference, old @draft.timetable, @draft.timetable)
    }

    filling.fill_gaps(edit @draft, admitted)
    @work_on(admitted)
    @choose_slots(admitted, rounds)
    @pack(rounds)

    // Packing may have emptied enough sessions to clear a slot.
    if not @unplaced().is_empty() { @choose_slots(admitted, rounds) }
    @mend(admitted, rounds)
  }

  @arrange(scorer, rounds)

  // No move takes a talk from its old place, or clears a slot for a plenary.
  if not @talks.is_empty()
      and @draft.conference.talks.any(talk => talk.is_plenary or talk.past is :placed(_)) {
    mending.polish(edit @draft, scorer, talks, rounds, edit @rng)
  }

  if rounds > 0 and @draft.conference.talks.all(talk => talk.past is :new) {
    @exchange(scorer, rounds)
  }
}

fn Search.choose_slots(edit self, talks: [TalkId], rounds: Size) {
  proved require keeps_promises(@draft.conference, @draft.timetable)
  claim keeps_promises(@draft.conference, @draft.timetable)
  claim if rounds == 0 {
    unsettles_nothing(@draft.conference, old @draft.timetable, @draft.timetable)
  }

  claim if is_faithful(@draft.conference, old @draft.timetable) {
    is_faithful(@draft.conference, @draft.timetable)
  }

  if @talks.is_empty() or not mending.has_movable_plenary(@draft, talks) { return }
  mending.choose_slots(edit @draft, talks, rounds, edit @rng)
  @work_on(talks)
}

// Takes talks from their old places, where that lessens the upheaval.
fn Search.mend(edit self, talks: [TalkId], rounds: Size) {
  proved require is_faithful(@draft.conference, @draft.timetable)
  claim is_faithful(@draft.conference, @draft.timetable)
  claim if rounds == 0 {
    unsettles_nothing(@draft.conference, old @draft.timetable, @draft.timetable)
  }

  // A talk that was unplaced takes only space that's left over.
  if talks.any(talk => @draft.conference.talks[talk].past is :unplaced) { return }
  if rounds == 0 or not mending.could_help(@draft) { return }
  mending.make_space(edit @draft, talks, rounds, edit @rng)
  if talks.any(talk => @draft.timetable[talk] is none) { @repack(talks, rounds) }
  mending.move_less(edit @draft, talks, rounds, edit @rng)
  @work_on(talks)
}

// A last resort for a tight grid, which may move many talks to place one more.
fn Search.repack(edit self, talks: [TalkId], rounds: Size) {
  proved require keeps_promises(@draft.conference, @draft.timetable)
  claim keeps_promises(@draft.conference, @draft.timetable)

  loose = revising.without_old_places(@draft.conference)
  var search = Search {
    draft: Draft(loose),
    mover: Mover(loose),
    rng: random.new(@rng.below(1 << 40)),
  }

  search.draft.become(@draft.timetable)
  search.work_on(talks)
  search.pack(rounds)
  search.choose_slots(talks, rounds)
  if upheaval(@draft.conference, search.draft.timetable)
      < upheaval(@draft.conference, @draft.timetable) {
    @draft.become(search.draft.timetable)
  }
}

// The draft would refuse to move a talk from its old place, so those are left out.
fn Search.work_on(edit self, talks: [TalkId]) {
  @talks = talks.filter(talk => not is_in_old_place(@draft.conference, @draft.timetable, talk))
}

fn Search.unplaced(self) -> List<TalkId> { @talks.filter(talk => @draft.timetable[talk] is none) }

// Makes space for unplaced talks, by gathering the odd minutes of many sessions into a few.
fn Search.pack(edit self, rounds: Size) {
  claim unsettles_nothing(@draft.conference, old @draft.timetable, @draft.timetable)

  worths = @draft.conference.talks.map(talk => priority(talk))
  for round in 0..rounds {
    if @unplaced().is_empty() { return }
    temperature = Cooling.over_moves.temperature(packing_temperature, round, rounds)
    @run_round(worths, temperature, (draft, sessions) => {
      -sessions.sum(session => draft.free_minutes(session).pow(2))
    })
  }
}

// Improves the themes, clashes and seats, and lets an unplaced talk replace a less wanted one.
fn Search.arrange(edit self, scorer: Scorer, rounds: Size, first_round: Size = 0) {
  claim unsettles_nothing(@draft.conference, old @draft.timetable, @draft.timetable)

  conference = @draft.conference
  more_than_any_marks = conference.wishlists.size + 1
  worths = List.filled_by(conference.talks.size, talk => {
    priority(conference.talks[talk]) * more_than_any_marks + scorer.interest.marks[talk]
  })

  for round in first_round..rounds {
    temperature = arranging_temperature(scorer, round, rounds)
    @run_round(worths, temperature, (draft, sessions) => scorer.cost(draft, sessions))
  }
}

// An exchange has no thought for themes or clashes, so the end of the arranging is repeated after
// it.
fn Search.exchange(edit self, scorer: Scorer, rounds: Size) {
  if not exchanging.exchange_all(edit @draft, scorer.interest.marks, @talks) { return }
  @arrange(scorer, rounds, first_round: rounds - rounds / 4)
  _ = exchanging.exchange_all(edit @draft, scorer.interest.marks, @talks)
}

// Gives a talk the gap before one that has its old start, unless its later turn costs less.
fn Search.use_earlier_gaps(edit self, scorer: Scorer) {
  claim unsettles_nothing(@draft.conference, old @draft.timetable, @draft.timetable)

  for session in 0..@draft.sessions.size {
    for later in 1..@draft.sessions[session].size {
      talk = @draft.sessions[session][later]
      if @has_old_start(talk) { continue }
      for earlier in 0..later {
        if not @has_old_start(@draft.sessions[session][earlier]) { continue }
        var talks = @draft.sessions[session]
        talks.insert(earlier, talks.remove(later))
        _ = @try_change(
          [Lineup { session, talks }],
          0,
          0.0,
          (draft, sessions) => scorer.cost(draft, sessions),
        )
        if @draft.sessions[session][earlier] == talk { break }
      }
    }
  }
}

fn Search.has_old_start(self, talk: TalkId) -> Bool {
  is_old_start(@draft.conference.talks[talk], @draft.timetable[talk])
}

fn arranging_temperature(scorer: Scorer, round: Int, rounds: Int) -> F64 {
  Cooling.over_moves.temperature(F64(scorer.off_theme) / 2.0, round, rounds)
}

// The worth of the placed talks comes first, and `cost` only judges the moves that leave it as is.
fn Search.run_round(
  edit self,
  worths: [Int],
  temperature: F64,
  cost: fn(Draft, [SessionId]) -> Int,
) {
  claim unsettles_nothing(@draft.conference, old @draft.timetable, @draft.timetable)

  unplaced = @unplaced()
  for _ in 0..@talks.size {
    pool = if not unplaced.is_empty() and @rng.below(8) == 0 { unplaced[..] } else { @talks[..] }
    move = @mover.propose(@draft, pool[@rng.below(pool.size)], edit @rng)
    gain = worth_gained(move, worths)
    if gain < 0 or @overruns(move.lineups) { continue }

    if @try_change(move.lineups, gain, temperature, cost) { continue }

    // It doesn't fit as things stand, but it may if later talks wait for their speakers.
    lineups = @draft.with_waiting_sessions(move.lineups)
    if lineups.size > move.lineups.size { _ = @try_change(lineups, gain, temperature, cost) }
  }
}

fn Search.overruns(self, lineups: [Lineup]) -> Bool {
  lineups.any(lineup => @draft.spare_minutes(lineup.session, lineup.talks) < 0)
}

// Makes the change, and takes it back if it costs too much. Returns false if it doesn't fit.
fn Search.try_change(
  edit self,
  lineups: [Lineup],
  gain: Int,
  temperature: F64,
  cost: fn(Draft, [SessionId]) -> Int,
) -> Bool {
  claim unsettles_nothing(@draft.conference, old @draft.timetable, @draft.timetable)

  sessions = lineups.map(lineup => lineup.session)
  before = cost(@draft, sessions)
  undo = @draft.change(lineups) else return false
  is_accepted = annealing.accepts(F64(cost(@draft, sessions) - before), temperature, edit @rng)
  if gain == 0 and not is_accepted { @draft.restore(undo) }
  true
}

fn worth_gained(move: Move, worths: [Int]) -> Int {
  admitted = move.admitted else return 0
  evicted = move.evicted else return worths[admitted]
  worths[admitted] - worths[evicted]
}
