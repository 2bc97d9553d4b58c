// Takes talks from their old places, where that lessens a revision's upheaval.
import random { Rng }
import ./annealing { Cooling }
import ./arranging
import ./conference { TalkId }
import ./draft { Draft }
import ./old_places { has_no_new_talk, is_old_place, is_old_start, keeps_promises, moves_nothing }
import ./plenary_slots
import ./revising { Losses, Upheaval, upheaval }
import ./shaking { has_movable_plenary, shake_count, shake_or_relocate }

// What the search minds, in units of one moved talk. The numbers were found by experiment. Space is
// made by gathering the odd minutes of many sessions into a few, which raises their squares' sum.
table Aim      | left_out: F64 | squared_spare_minute: F64 | first_temperature: F64 {
  making_space | 10000.0       | 0.1                       | 10.0
  moving_less  | 20.0          | 0.0                       | 1.0
}

// The strain ranks harms as the upheaval does, but by weights. So dropping a talk that had a place
// weighs as much as turning away a few new ones, and a new date or start adds only a fraction to a
// move. The aims give that order, but not the exact numbers.
const dropped_factor = 3.0
const retimed_extra = 0.3

// Says whether taking talks from their old places could do these talks any good.
pub fn could_help(draft: Draft, talks: [TalkId]) -> Bool {
  claim if has_no_new_talk(draft.conference) and moves_nothing(draft.conference, draft.timetable) {
    not result
  }

  // A talk that was unplaced takes only space that's left over.
  talks.all(talk => draft.conference.talks[talk].past is not :unplaced)
    and draft.conference.talks.any(talk => talk.past is :placed(place) and not place.is_fixed)
    and upheaval(draft.conference, draft.timetable) != Upheaval {}
}

// Moves other talks, if that makes space for those of these that are left out. Then it brings as
// many as it can back to their old places, or else to their old starts.
pub fn mend(edit draft: Draft, talks: [TalkId], rounds: Size, edit rng: Rng) {
  proved require keeps_promises(draft.conference, draft.timetable)
  claim keeps_promises(draft.conference, draft.timetable)

  anneal(edit draft, talks, :making_space, rounds, edit rng)
  if not draft.has_placed_all(talks) { repack(edit draft, talks, rounds, edit rng) }
  anneal(edit draft, talks, :moving_less, rounds, edit rng)
}

// A last resort for a tight grid, which may move many talks to place one more.
fn repack(edit draft: Draft, talks: [TalkId], rounds: Size, edit rng: Rng) {
  proved require keeps_promises(draft.conference, draft.timetable)
  claim keeps_promises(draft.conference, draft.timetable)

  loose = revising.without_old_places(draft.conference)
  var trial = Draft(loose), trial_rng = random.new(rng.below(1 << 40))
  trial.become(draft.timetable)
  arranging.pack(edit trial, arranging.movable_talks(trial, talks), rounds, edit trial_rng)
  if has_movable_plenary(trial, talks) {
    plenary_slots.choose(edit trial, talks, rounds, edit trial_rng)
  }

  if upheaval(draft.conference, trial.timetable) < upheaval(draft.conference, draft.timetable) {
    draft.become(trial.timetable)
  }
}

// Anneals over shakes of a trial. The draft only ever takes a trial that has less upheaval.
fn anneal(edit draft: Draft, talks: [TalkId], aim: Aim, rounds: Size, edit rng: Rng) {
  proved require keeps_promises(draft.conference, draft.timetable)
  claim keeps_promises(draft.conference, draft.timetable)

  steps = shake_count(talks, rounds)
  goal = Goal { aim, talks, can_relocate: has_movable_plenary(draft, talks) }
  var least = upheaval(draft.conference, draft.timetable), trial = copy draft
  var accepted = draft.timetable, accepted_rating = goal.rate(draft, least)
  for step in 0..steps {
    if aim is :making_space and draft.has_placed_all(talks) { return }
    shake_or_relocate(edit trial, talks, goal.can_relocate, edit rng)
    trial_upheaval = upheaval(trial.conference, trial.timetable)
    if trial_upheaval < least {
      draft.become(trial.timetable)
      least = trial_upheaval
    }

    rating = goal.rate(trial, trial_upheaval)
    temperature = Cooling.over_shakes.temperature(aim.first_temperature, step, steps)
    if rating.may_replace(accepted_rating, temperature, edit rng) {
      (accepted, accepted_rating) = (trial.timetable, rating)
    } else {
      trial.become(accepted)
    }
  }
}

// Less is better. No gain in strain makes up for more `losses`.
data Rating { losses: Losses, strain: F64 }

fn Rating.may_replace(self, other: Rating, temperature: F64, edit rng: Rng) -> Bool {
  if @losses != other.losses { return @losses < other.losses }
  annealing.accepts(@strain - other.strain, temperature, edit rng)
}

// What one run of annealing rates its trials by.
data Goal { aim: Aim, talks: [TalkId], can_relocate: Bool }

// A relocation may spare a whole slot's talks, which mustn't make up for leaving one out. Where
// there are only shakes, the strain alone counts, so the search may leave a talk out for a while.
fn Goal.rate(self, draft: Draft, its_upheaval: Upheaval) -> Rating {
  Rating {
    losses: if @can_relocate { its_upheaval.losses() } else { Losses {} },
    strain: strain(draft, @talks, @aim),
  }
}

// A smooth stand-in for the upheaval, which lets the search pass through worse drafts.
fn strain(draft: Draft, talks: [TalkId], aim: Aim) -> F64 {
  var total = 0.0
  for id in talks {
    talk = draft.conference.talks[id]
    entry = draft.timetable[id]
    if entry is none {
      total += if talk.past is :new { aim.left_out } else { dropped_factor * aim.left_out }
    } else if talk.past is :placed(_) and not is_old_place(talk, entry) {
      total += if is_old_start(talk, entry) { 1.0 } else { 1.0 + retimed_extra }
    }
  }

  if aim is :moving_less { return total }
  for session in 0..draft.sessions.size {
    total -= aim.squared_spare_minute * F64(draft.free_minutes(session).pow(2))
  }

  total
}
