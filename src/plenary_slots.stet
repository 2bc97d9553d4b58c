// Gives the plenaries the slots that the other talks can best do without.
import random { Rng }
import ./conference { TalkId, all_ids }
import ./draft { Draft }
import ./filling
import ./old_places {
  has_no_new_talk, is_faithful, keeps_promises, moves_nothing, unsettles_nothing,
}
import ./revising { Shortfall, shortfall }
import ./shaking { relocate, shake_count, slot_load }

// What a choice of slots for the plenaries costs. Less is better.
data Price { shortfall: Shortfall, closed_minutes: Int }

Price is Ordered

fn price(draft: Draft) -> Price {
  slots = draft.conference.slots
  closed = all_ids(slots.size).filter(slot => draft.has_plenary(slot))
  Price {
    shortfall: shortfall(draft.conference, draft.timetable),
    closed_minutes: closed.sum(slot => slots[slot].end - slots[slot].start),
  }
}

fn is_no_dearer(trial: Draft, draft: Draft) -> Bool {
  proved require identical(trial.conference, draft.conference)
  claim if result
      and has_no_new_talk(draft.conference)
      and moves_nothing(draft.conference, draft.timetable) {
    moves_nothing(draft.conference, trial.timetable)
  }

  price(trial) <= price(draft)
}

// Relocates the plenaries at random, and keeps each result whose price is no higher.
pub fn choose(edit draft: Draft, talks: [TalkId], rounds: Size, edit rng: Rng) {
  proved require keeps_promises(draft.conference, draft.timetable)
  claim keeps_promises(draft.conference, draft.timetable)
  claim if rounds == 0 {
    unsettles_nothing(draft.conference, old draft.timetable, draft.timetable)
  }

  claim if is_faithful(draft.conference, old draft.timetable) {
    is_faithful(draft.conference, draft.timetable)
  }

  var trial = copy draft
  for _ in 0..shake_count(talks, rounds) / slot_load(draft.conference) {
    relocate(edit trial, talks, edit rng)
    if is_no_dearer(trial, draft) {
      draft.become(trial.timetable)
    } else {
      trial.become(draft.timetable)
    }
  }

  filling.fill_gaps(edit draft, talks)
}
