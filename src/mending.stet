// Looks for the revision with the least upheaval, by simulated annealing over shakes. A fresh
// program needs shakes too, to find the best slots for its plenaries.
import random { Rng }
import ./annealing { Cooling }
import ./conference { TalkId, all_ids }
import ./draft { Draft, SessionId }
import ./filling
import ./old_places {
  has_no_new_talk, is_faithful, is_old_place, is_old_start, keeps_promises, moves_nothing,
  unsettles_nothing,
}
import ./revising { LeftOut, Upheaval, left_out, upheaval }
import ./scoring { Scorer }
import ./shaking { movable_plenaries, relocate, shake, slot_load }

// What the search minds, in units of one moved talk. The numbers were found by experiment. Space is
// made by gathering the odd minutes of many sessions into a few, which raises their squares' sum.
table Aim      | left_out: F64 | squared_spare_minute: F64 | first_temperature: F64 {
  making_space | 10000.0       | 0.1                       | 10.0
  moving_less  | 20.0          | 0.0                       | 1.0
}

const retimed = 0.3

// Says whether taking talks from their old places could make the draft any better.
pub fn could_help(draft: Draft) -> Bool {
  claim if has_no_new_talk(draft.conference) and moves_nothing(draft.conference, draft.timetable) {
    not result
  }

  draft.conference.talks.any(talk => talk.past is :placed(place) and not place.is_fixed)
    and upheaval(draft.conference, draft.timetable) != Upheaval {}
}

// A shake takes as long as many moves do.
fn shake_count(talks: [TalkId], rounds: Size) -> Int { rounds * (2 + talks.size / 20) }

// A relocation takes as long as many shakes, so it's that much rarer.
fn shake_or_relocate(edit draft: Draft, talks: [TalkId], can_relocate: Bool, edit rng: Rng) {
  proved require keeps_promises(draft.conference, draft.timetable)
  claim keeps_promises(draft.conference, draft.timetable)

  if can_relocate and rng.below(slot_load(draft.conference)) == 0 {
    relocate(edit draft, talks, edit rng)
  } else {
    shake(edit draft, talks, edit rng)
  }
}

pub fn has_movable_plenary(draft: Draft, talks: [TalkId]) -> Bool {
  not movable_plenaries(draft.conference, talks).is_empty()
}

// What a choice of slots for the plenaries costs. Less is better.
data Price { upheaval: Upheaval, left_out: LeftOut, closed_minutes: Int }

Price is Ordered

fn price(draft: Draft) -> Price {
  slots = draft.conference.slots
  closed = all_ids(slots.size).filter(slot => draft.has_plenary(slot))
  Price {
    upheaval: upheaval(draft.conference, draft.timetable),
    left_out: left_out(draft.conference, draft.timetable),
    closed_minutes: closed.sum(slot => slots[slot].end - slots[slot].start),
  }
}

// Gives the plenaries the slots that the other talks can best do without.
pub fn choose_slots(edit draft: Draft, talks: [TalkId], rounds: Size, edit rng: Rng) {
  proved require keeps_promises(draft.conference, draft.timetable)
  claim keeps_promises(draft.conference, draft.timetable)
  claim if rounds == 0 {
    unsettles_nothing(draft.conference, old draft.timetable, draft.timetable)
  }

  claim if is_faithful(draft.conference, old draft.timetable) {
    is_faithful(draft.conference, draft.timetable)
  }

  var trial = copy draft
  for _ in 0..shake_count(talks, rounds) / slot_load(draft.conference) {
    relocate(edit trial, talks, edit rng)
    if price(trial) <= price(draft) {
      draft.become(trial.timetable)
    } else {
      trial.become(draft.timetable)
    }
  }

  filling.fill_gaps(edit draft, talks)
}

// Moves other talks, if that makes space for those of these that are left out.
pub fn make_space(edit draft: Draft, talks: [TalkId], rounds: Size, edit rng: Rng) {
  proved require keeps_promises(draft.conference, draft.timetable)
  claim keeps_promises(draft.conference, draft.timetable)

  anneal(edit draft, talks, :making_space, rounds, edit rng)
}

// Brings as many talks as it can back to their old places, or else to their old starts.
pub fn move_less(edit draft: Draft, talks: [TalkId], rounds: Size, edit rng: Rng) {
  proved require keeps_promises(draft.conference, draft.timetable)
  claim keeps_promises(draft.conference, draft.timetable)

  anneal(edit draft, talks, :moving_less, rounds, edit rng)
}

// The draft only ever takes a trial that has less upheaval.
fn anneal(edit draft: Draft, talks: [TalkId], aim: Aim, rounds: Size, edit rng: Rng) {
  proved require keeps_promises(draft.conference, draft.timetable)
  claim keeps_promises(draft.conference, draft.timetable)

  var least = upheaval(draft.conference, draft.timetable), trial = copy draft
  var accepted = draft.timetable, accepted_strain = strain(draft, talks, aim)
  steps = shake_count(talks, rounds)
  can_relocate = has_movable_plenary(draft, talks)
  for step in 0..steps {
    if aim is :making_space and draft.has_placed_all(talks) { return }
    shake_or_relocate(edit trial, talks, can_relocate, edit rng)
    trial_upheaval = upheaval(trial.conference, trial.timetable)
    (losses, least_losses) = (trial_upheaval.losses(), least.losses())
    if trial_upheaval < least {
      draft.become(trial.timetable)
      least = trial_upheaval
    }

    temperature = Cooling.over_shakes.temperature(aim.first_temperature, step, steps)
    trial_strain = strain(trial, talks, aim)

    // A relocation may spare a whole slot's talks, which mustn't make up for leaving one out.
    is_accepted = if can_relocate and losses != least_losses {
      losses < least_losses
    } else {
      annealing.accepts(trial_strain - accepted_strain, temperature, edit rng)
    }

    if is_accepted {
      (accepted, accepted_strain) = (trial.timetable, trial_strain)
    } else {
      trial.become(accepted)
    }
  }
}

// A smooth stand-in for the upheaval, which lets the search pass through worse drafts.
fn strain(draft: Draft, talks: [TalkId], aim: Aim) -> F64 {
  var total = 0.0
  for id in talks {
    talk = draft.conference.talks[id]
    entry = draft.timetable[id]
    if entry is none {
      total += if talk.past is :new { aim.left_out } else { 3.0 * aim.left_out }
    } else if talk.past is :placed(_) and not is_old_place(talk, entry) {
      total += if is_old_start(talk, entry) { 1.0 } else { 1.0 + retimed }
    }
  }

  if aim is :moving_less { return total }
  for session in 0..draft.sessions.size {
    total -= aim.squared_spare_minute * F64(draft.free_minutes(session).pow(2))
  }

  total
}

// There may be many ways to have the least upheaval, which differ in who moves or is left out. This
// looks among those that are a few shakes away for better themes, clashes and seats.
pub fn polish(edit draft: Draft, scorer: Scorer, talks: [TalkId], rounds: Size, edit rng: Rng) {
  proved require is_faithful(draft.conference, draft.timetable)
  claim is_faithful(draft.conference, draft.timetable)
  claim if rounds == 0 {
    unsettles_nothing(draft.conference, old draft.timetable, draft.timetable)
  }

  filling.fill_gaps(edit draft, talks)
  var trial = copy draft
  can_relocate = has_movable_plenary(draft, talks)
  for _ in 0..shake_count(talks, rounds) {
    shake_or_relocate(edit trial, talks, can_relocate, edit rng)
    if is_better(trial, draft, scorer) {
      // A talk mustn't be left waiting just to avoid a clash.
      filling.fill_gaps(edit trial, [])
      if is_better(trial, draft, scorer) { draft.become(trial.timetable) }
    }

    if rng.below(2) == 0 { trial.become(draft.timetable) }
  }
}

fn is_better(trial: Draft, draft: Draft, scorer: Scorer) -> Bool {
  proved require identical(trial.conference, draft.conference)
  claim if result
      and has_no_new_talk(draft.conference)
      and moves_nothing(draft.conference, draft.timetable) {
    moves_nothing(draft.conference, trial.timetable)
  }

  if upheaval(trial.conference, trial.timetable) > upheaval(draft.conference, draft.timetable) {
    return false
  }

  var changed = List<SessionId>()
  for talk, entry in trial.timetable {
    if entry == draft.timetable[talk] { continue }
    if entry is some(placed) { changed.push_unique(draft.session_at(placed)) }
    if draft.timetable[talk] is some(placed) { changed.push_unique(draft.session_at(placed)) }
  }

  scorer.standing(trial, changed) < scorer.standing(draft, changed)
}
