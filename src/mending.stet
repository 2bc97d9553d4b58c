// Takes talks from their old places, where that lessens a revision's upheaval.
import random { Rng }
import ./annealing { Cooling }
import ./arranging
import ./conference { TalkId }
import ./draft { Draft }
import ./old_places { has_no_new_talk, is_old_place, is_old_start, keeps_promises, moves_nothing }
import ./plenary_slots
import ./revising { Upheaval, upheaval }
import ./shaking { has_movable_plenary, shake_count, shake_or_relocate }

// What the search minds, in units of one moved talk. The numbers were found by experiment. Space is
// made by gathering the odd minutes of many sessions into a few, which raises their squares' sum.
table Aim      | left_out: F64 | squared_spare_minute: F64 | first_temperature: F64 {
  making_space | 10000.0       | 0.1                       | 10.0
  moving_less  | 20.0          | 0.0                       | 1.0
}

const retimed = 0.3

// Says whether taking talks from their old places could do these talks any good.
pub fn could_help(draft: Draft, talks: [TalkId]) -> Bool {
  claim if has_no_new_talk(draft.conference) and moves_nothing(draft.conference, draft.timetable) {
    not result
  }

  // A talk that was unplaced takes only space that's left over.
  talks.all(talk => draft.conference.talks[talk].past is not :unplaced)
    and draft.conference.talks.any(talk => talk.past is :placed(place) and not place.is_fixed)
    and upheaval(draft.conference, draft.timetable) != Upheaval {}
}

// Moves other talks, if that makes space for those of these that are left out. Then it brings as
// many as it can back to their old places, or else to their old starts.
pub fn mend(edit draft: Draft, talks: [TalkId], rounds: Size, edit rng: Rng) {
  proved require keeps_promises(draft.conference, draft.timetable)
  claim keeps_promises(draft.conference, draft.timetable)

  anneal(edit draft, talks, :making_space, rounds, edit rng)
  if not draft.has_placed_all(talks) { repack(edit draft, talks, rounds, edit rng) }
  anneal(edit draft, talks, :moving_less, rounds, edit rng)
}

// A last resort for a tight grid, which may move many talks to place one more.
fn repack(edit draft: Draft, talks: [TalkId], rounds: Size, edit rng: Rng) {
  proved require keeps_promises(draft.conference, draft.timetable)
  claim keeps_promises(draft.conference, draft.timetable)

  loose = revising.without_old_places(draft.conference)
  var trial = Draft(loose), trial_rng = random.new(rng.below(1 << 40))
  trial.become(draft.timetable)
  arranging.pack(edit trial, arranging.movable_talks(trial, talks), rounds, edit trial_rng)
  if has_movable_plenary(trial, talks) {
    plenary_slots.choose(edit trial, talks, rounds, edit trial_rng)
  }

  if upheaval(draft.conference, trial.timetable) < upheaval(draft.conference, draft.timetable) {
    draft.become(trial.timetable)
  }
}

// Anneals over shakes of a trial. The draft only ever takes a trial that has less upheaval.
fn anneal(edit draft: Draft, talks: [TalkId], aim: Aim, rounds: Size, edit rng: Rng) {
  proved require keeps_promises(draft.conference, draft.timetable)
  claim keeps_promises(draft.conference, draft.timetable)

  var least = upheaval(draft.conference, draft.timetable), trial = copy draft
  var accepted = draft.timetable, accepted_strain = strain(draft, talks, aim)
  steps = shake_count(talks, rounds)
  can_relocate = has_movable_plenary(draft, talks)
  for step in 0..steps {
    if aim is :making_space and draft.has_placed_all(talks) { return }
    shake_or_relocate(edit trial, talks, can_relocate, edit rng)
    trial_upheaval = upheaval(trial.conference, trial.timetable)
    (losses, least_losses) = (trial_upheaval.losses(), least.losses())
    if trial_upheaval < least {
      draft.become(trial.timetable)
      least = trial_upheaval
    }

    temperature = Cooling.over_shakes.temperature(aim.first_temperature, step, steps)
    trial_strain = strain(trial, talks, aim)

    // A relocation may spare a whole slot's talks, which mustn't make up for leaving one out.
    is_accepted = if can_relocate and losses != least_losses {
      losses < least_losses
    } else {
      annealing.accepts(trial_strain - accepted_strain, temperature, edit rng)
    }

    if is_accepted {
      (accepted, accepted_strain) = (trial.timetable, trial_strain)
    } else {
      trial.become(accepted)
    }
  }
}

// A smooth stand-in for the upheaval, which lets the search pass through worse drafts.
fn strain(draft: Draft, talks: [TalkId], aim: Aim) -> F64 {
  var total = 0.0
  for id in talks {
    talk = draft.conference.talks[id]
    entry = draft.timetable[id]
    if entry is none {
      total += if talk.past is :new { aim.left_out } else { 3.0 * aim.left_out }
    } else if talk.past is :placed(_) and not is_old_place(talk, entry) {
      total += if is_old_start(talk, entry) { 1.0 } else { 1.0 + retimed }
    }
  }

  if aim is :moving_less { return total }
  for session in 0..draft.sessions.size {
    total -= aim.squared_spare_minute * F64(draft.free_minutes(session).pow(2))
  }

  total
}
