// Looks for a good timetable, by taking a draft through the steps that other modules provide.
import parallel
import random { Rng }
import ./arranging
import ./conference { Conference, TalkId, all_ids }
import ./draft { Draft }
import ./exchanging
import ./filling
import ./mending
import ./old_places { is_faithful, keeps_all_that_could_stay, keeps_promises, unsettles_nothing }
import ./plenary_slots
import ./polishing
import ./revising { upheaval }
import ./scoring { Scorer, Standing }
import ./shaking
import ./timetable { Placement, leaves_no_gap, obeys_rules }
import ./waiting

// In each round, the search tries as many moves as there are talks.
pub data Settings { rounds: Size, seed: Int }

// This is fixed, and not the number of cores, so that every machine prints the same program.
const attempts = 4

// `movable` are the talks that moves are tried for.
type Search { draft: Draft, movable: List<TalkId> = [], rng: Rng }

type Outcome { timetable: List<Placement?>, standing: Standing }

pub fn best_timetable(conference: Conference, settings: Settings) -> List<Placement?> {
  claim obeys_rules(conference, result) and leaves_no_gap(conference, result)
  claim is_faithful(conference, result)
  claim if settings.rounds == 0 { keeps_all_that_could_stay(conference, result) }

  scorer = Scorer(conference)
  outcomes = parallel.filled_by(attempts, index => {
    attempt(conference, scorer, settings.rounds, random.stream(settings.seed, index))
  })

  best = outcomes.min_by(outcome => outcome.standing) else panic("there's at least one attempt")
  best.timetable
}

fn attempt(conference: Conference, scorer: Scorer, rounds: Size, take rng: Rng) -> Outcome {
  claim obeys_rules(conference, result.timetable) and leaves_no_gap(conference, result.timetable)
  claim is_faithful(conference, result.timetable)
  claim if rounds == 0 { keeps_all_that_could_stay(conference, result.timetable) }

  talks = filling.placeable_talks(conference)
  var search = Search { draft: revising.first_draft(conference), rng }

  if not waiting.try_to_seat_all(edit search.draft, scorer, talks, rounds, edit search.rng) {
    search.run(scorer, talks, rounds)
  }

  arranging.use_earlier_gaps(edit search.draft, scorer)
  filling.fill_gaps(edit search.draft, talks)

  // Saying that the draft is still for this conference keeps the proof of its rules quick.
  prove identical(search.draft.conference, conference)
  standing = scorer.standing(search.draft, all_ids(search.draft.sessions.size))
  Outcome { timetable: search.draft.timetable, standing }
}

// The whole search, for a fresh program or any other revision.
fn Search.run(edit self, scorer: Scorer, talks: [TalkId], rounds: Size) {
  proved require is_faithful(@draft.conference, @draft.timetable)
  claim is_faithful(@draft.conference, @draft.timetable)
  claim if rounds == 0 {
    unsettles_nothing(@draft.conference, old @draft.timetable, @draft.timetable)
  }

  for admitted in revising.intakes(@draft.conference, talks) {
    invariant if rounds == 0 {
      unsettles_nothing(@draft.conference, old @draft.timetable, @draft.timetable)
    }

    filling.fill_gaps(edit @draft, admitted)
    @movable = arranging.movable_talks(@draft, admitted)
    @choose_slots(admitted, rounds)
    arranging.pack(edit @draft, @movable, rounds, edit @rng)

    // Packing may have emptied enough sessions to clear a slot.
    if not @draft.has_placed_all(admitted) { @choose_slots(admitted, rounds) }
    @mend(admitted, rounds)
  }

  arranging.arrange(edit @draft, scorer, @movable, rounds, edit @rng)

  // No move takes a talk from its old place, or clears a slot for a plenary.
  if not @movable.is_empty()
      and @draft.conference.talks.any(talk => talk.is_plenary or talk.past is :placed(_)) {
    polishing.polish(edit @draft, scorer, talks, rounds, edit @rng)
  }

  if rounds > 0 and @draft.conference.talks.all(talk => talk.past is :new) {
    @exchange(scorer, rounds)
  }
}

fn Search.choose_slots(edit self, talks: [TalkId], rounds: Size) {
  proved require keeps_promises(@draft.conference, @draft.timetable)
  claim keeps_promises(@draft.conference, @draft.timetable)
  claim if rounds == 0 {
    unsettles_nothing(@draft.conference, old @draft.timetable, @draft.timetable)
  }

  claim if is_faithful(@draft.conference, old @draft.timetable) {
    is_faithful(@draft.conference, @draft.timetable)
  }

  if @movable.is_empty() or not shaking.has_movable_plenary(@draft, talks) { return }
  plenary_slots.choose(edit @draft, talks, rounds, edit @rng)
  @movable = arranging.movable_talks(@draft, talks)
}

// Takes talks from their old places, where that lessens the upheaval.
fn Search.mend(edit self, talks: [TalkId], rounds: Size) {
  proved require is_faithful(@draft.conference, @draft.timetable)
  claim is_faithful(@draft.conference, @draft.timetable)
  claim if rounds == 0 {
    unsettles_nothing(@draft.conference, old @draft.timetable, @draft.timetable)
  }

  // A talk that was unplaced takes only space that's left over.
  if talks.any(talk => @draft.conference.talks[talk].past is :unplaced) { return }
  if rounds == 0 or not mending.could_help(@draft) { return }
  mending.make_space(edit @draft, talks, rounds, edit @rng)
  if not @draft.has_placed_all(talks) { @repack(talks, rounds) }
  mending.move_less(edit @draft, talks, rounds, edit @rng)
  @movable = arranging.movable_talks(@draft, talks)
}

// A last resort for a tight grid, which may move many talks to place one more.
fn Search.repack(edit self, talks: [TalkId], rounds: Size) {
  proved require keeps_promises(@draft.conference, @draft.timetable)
  claim keeps_promises(@draft.conference, @draft.timetable)

  loose = revising.without_old_places(@draft.conference)
  var search = Search { draft: Draft(loose), rng: random.new(@rng.below(1 << 40)) }

  search.draft.become(@draft.timetable)
  search.movable = arranging.movable_talks(search.draft, talks)
  arranging.pack(edit search.draft, search.movable, rounds, edit search.rng)
  search.choose_slots(talks, rounds)
  if upheaval(@draft.conference, search.draft.timetable)
      < upheaval(@draft.conference, @draft.timetable) {
    @draft.become(search.draft.timetable)
  }
}

// An exchange has no thought for themes or clashes, so the end of the arranging is repeated after
// it.
fn Search.exchange(edit self, scorer: Scorer, rounds: Size) {
  if not exchanging.exchange_all(edit @draft, scorer.interest.marks, @movable) { return }
  arranging.arrange(
    edit @draft,
    scorer,
    @movable,
    rounds,
    edit @rng,
    first_round: rounds - rounds / 4,
  )
  _ = exchanging.exchange_all(edit @draft, scorer.interest.marks, @movable)
}
