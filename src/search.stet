// Looks for a good timetable. This module says which steps a draft goes through, and in what order.
// Other modules carry them out, mostly by moves (moves.stet) or shakes (shaking.stet).
import parallel
import random { Rng }
import ./arranging
import ./conference { Conference, TalkId, all_ids }
import ./draft { Draft }
import ./exchanging
import ./filling
import ./mending
import ./old_places { is_faithful, keeps_all_that_could_stay, keeps_promises, unsettles_nothing }
import ./plenary_slots
import ./polishing
import ./revising
import ./scoring { Scorer, Standing }
import ./shaking
import ./timetable { Placement, leaves_no_gap, obeys_rules }
import ./waiting

// In each round, the search tries as many moves as there are talks.
pub data Settings { rounds: Size, seed: Int }

// This is fixed, and not the number of cores, so that every machine prints the same program.
const attempts = 4

// One attempt, while it's under way. Talks are admitted to it by priority, an intake at a time.
// `movable` are the admitted talks that moves are tried for, which leaves out those in their old
// places. It's listed again for each intake, and after shakes, which may change who those are.
type Search {
  draft: Draft,
  scorer: read Scorer,
  placeable: List<TalkId>,  // every talk that some session could hold
  movable: List<TalkId> = [],
  rounds: Size,
  rng: Rng,
}

type Outcome { timetable: List<Placement?>, standing: Standing }

pub fn best_timetable(conference: Conference, settings: Settings) -> List<Placement?> {
  claim obeys_rules(conference, result) and leaves_no_gap(conference, result)
  claim is_faithful(conference, result)
  claim if settings.rounds == 0 { keeps_all_that_could_stay(conference, result) }

  scorer = Scorer(conference)
  outcomes = parallel.filled_by(attempts, index => {
    attempt(conference, scorer, settings.rounds, random.stream(settings.seed, index))
  })

  best = outcomes.min_by(outcome => outcome.standing) else panic("there's at least one attempt")
  best.timetable
}

fn attempt(conference: Conference, scorer: Scorer, rounds: Size, take rng: Rng) -> Outcome {
  claim obeys_rules(conference, result.timetable) and leaves_no_gap(conference, result.timetable)
  claim is_faithful(conference, result.timetable)
  claim if rounds == 0 { keeps_all_that_could_stay(conference, result.timetable) }

  placeable = filling.placeable_talks(conference)
  var search = Search { draft: revising.first_draft(conference), scorer, placeable, rounds, rng }
  search.run()

  // Saying that the draft is still for this conference keeps the proof of its rules quick.
  prove identical(search.draft.conference, conference)
  standing = scorer.standing(search.draft, all_ids(search.draft.sessions.size))
  Outcome { timetable: search.draft.timetable, standing }
}

// Takes the first draft to a finished one. A revision that only has waiting talks to seat needs
// none of the longer searches.
fn Search.run(edit self) {
  proved require is_faithful(@draft.conference, @draft.timetable)
  claim is_faithful(@draft.conference, @draft.timetable)
  claim if @rounds == 0 {
    unsettles_nothing(@draft.conference, old @draft.timetable, @draft.timetable)
  }

  claim every talk in @placeable { filling.is_settled(@draft, talk) }

  if not waiting.try_to_seat_all(edit @draft, @scorer, @placeable, @rounds, edit @rng) {
    if @rounds == 0 {
      @fill_only()
    } else if is_fresh(@draft.conference) {
      @plan_afresh()
    } else {
      @revise()
    }
  }

  arranging.use_earlier_gaps(edit @draft, @scorer)
  filling.fill_gaps(edit @draft, @placeable)
}

// With no rounds, as for `--effort 0`, talks only go into gaps, so none loses its old place.
fn Search.fill_only(edit self) {
  claim unsettles_nothing(@draft.conference, old @draft.timetable, @draft.timetable)

  for admitted in @intakes() { filling.fill_gaps(edit @draft, admitted) }
}

fn Search.plan_afresh(edit self) {
  proved require is_fresh(@draft.conference)
  claim is_faithful(@draft.conference, @draft.timetable)

  for admitted in @intakes() { @let_in(admitted) }
  @arrange()
  @polish()
  @exchange()
}

fn Search.revise(edit self) {
  proved require is_faithful(@draft.conference, @draft.timetable)
  claim is_faithful(@draft.conference, @draft.timetable)

  for admitted in @intakes() {
    @let_in(admitted)
    @mend(admitted)
  }

  @arrange()
  @polish()
}

// This holds even with `--keep`, if the kept file names none of the talks.
fn is_fresh(conference: Conference) -> Bool { conference.talks.all(talk => talk.past is :new) }

fn Search.intakes(self) -> List<List<TalkId>> { revising.intakes(@draft.conference, @placeable) }

// Places as many of the admitted talks as it can.
fn Search.let_in(edit self, admitted: [TalkId]) {
  proved require is_faithful(@draft.conference, @draft.timetable)
  claim is_faithful(@draft.conference, @draft.timetable)

  filling.fill_gaps(edit @draft, admitted)
  @movable = arranging.movable_talks(@draft, admitted)
  @choose_slots(admitted)
  arranging.pack(edit @draft, @movable, @rounds, edit @rng)

  // Packing may have emptied enough sessions to clear a slot.
  if not @draft.has_placed_all(admitted) { @choose_slots(admitted) }
}

fn Search.choose_slots(edit self, admitted: [TalkId]) {
  proved require keeps_promises(@draft.conference, @draft.timetable)
  claim keeps_promises(@draft.conference, @draft.timetable)
  claim if is_faithful(@draft.conference, old @draft.timetable) {
    is_faithful(@draft.conference, @draft.timetable)
  }

  if @has_all_in_old_places() or not shaking.has_movable_plenary(@draft, admitted) { return }
  plenary_slots.choose(edit @draft, admitted, @rounds, edit @rng)
  @movable = arranging.movable_talks(@draft, admitted)
}

fn Search.mend(edit self, admitted: [TalkId]) {
  proved require is_faithful(@draft.conference, @draft.timetable)
  claim is_faithful(@draft.conference, @draft.timetable)

  if not mending.could_help(@draft, admitted) { return }
  mending.mend(edit @draft, admitted, @rounds, edit @rng)
  @movable = arranging.movable_talks(@draft, admitted)
}

fn Search.arrange(edit self, first_round: Size = 0) {
  claim unsettles_nothing(@draft.conference, old @draft.timetable, @draft.timetable)

  arranging.arrange(edit @draft, @scorer, @movable, @rounds, edit @rng, first_round)
}

fn Search.polish(edit self) {
  proved require is_faithful(@draft.conference, @draft.timetable)
  claim is_faithful(@draft.conference, @draft.timetable)

  if @has_all_in_old_places() or not polishing.could_help(@draft.conference) { return }
  polishing.polish(edit @draft, @scorer, @placeable, @rounds, edit @rng)
}

// An exchange has no thought for themes or clashes, so the last quarter of the arranging is
// repeated after it. That may open up more exchanges.
fn Search.exchange(edit self) {
  if not exchanging.exchange_all(edit @draft, @scorer.interest.marks, @placeable) { return }
  @arrange(first_round: @rounds - @rounds / 4)
  _ = exchanging.exchange_all(edit @draft, @scorer.interest.marks, @placeable)
}

// Every admitted talk was in its old place when `movable` was listed, so shakes can't improve on
// it.
fn Search.has_all_in_old_places(self) -> Bool { @movable.is_empty() }
