// There may be many ways to have the least upheaval, which differ in who moves or is left out, and
// in where the plenaries are. This looks among them for better themes, clashes and seats.
import random { Rng }
import ./conference { Conference, TalkId }
import ./draft { Draft, SessionId }
import ./filling
import ./old_places { has_no_new_talk, is_faithful, moves_nothing, unsettles_nothing }
import ./revising { upheaval }
import ./scoring { Scorer }
import ./shaking { has_movable_plenary, shake_count, shake_or_relocate }

// Shakes can take a talk from its old place or clear a slot for a plenary, which no move can. With
// neither of those to do, they'd add nothing to the arranging.
pub fn could_help(conference: Conference) -> Bool {
  conference.talks.any(talk => talk.is_plenary or talk.past is :placed(_))
}

// Takes on any draft that's a few shakes away and has a better standing.
pub fn polish(edit draft: Draft, scorer: Scorer, talks: [TalkId], rounds: Size, edit rng: Rng) {
  proved require is_faithful(draft.conference, draft.timetable)
  claim is_faithful(draft.conference, draft.timetable)
  claim if rounds == 0 {
    unsettles_nothing(draft.conference, old draft.timetable, draft.timetable)
  }

  filling.fill_gaps(edit draft, talks)
  var trial = copy draft
  can_relocate = has_movable_plenary(draft, talks)
  for _ in 0..shake_count(talks, rounds) {
    shake_or_relocate(edit trial, talks, can_relocate, edit rng)
    if is_better(trial, draft, scorer) {
      // A talk mustn't be left waiting just to avoid a clash.
      filling.fill_gaps(edit trial, [])
      if is_better(trial, draft, scorer) { draft.become(trial.timetable) }
    }

    if rng.below(2) == 0 { trial.become(draft.timetable) }
  }
}

fn is_better(trial: Draft, draft: Draft, scorer: Scorer) -> Bool {
  proved require identical(trial.conference, draft.conference)
  claim if result
      and has_no_new_talk(draft.conference)
      and moves_nothing(draft.conference, draft.timetable) {
    moves_nothing(draft.conference, trial.timetable)
  }

  if upheaval(trial.conference, trial.timetable) > upheaval(draft.conference, draft.timetable) {
    return false
  }

  var changed = List<SessionId>()
  for talk, entry in trial.timetable {
    if entry == draft.timetable[talk] { continue }
    if entry is some(placed) { changed.push_unique(draft.session_at(placed)) }
    if draft.timetable[talk] is some(placed) { changed.push_unique(draft.session_at(placed)) }
  }

  scorer.standing(trial, changed) < scorer.standing(draft, changed)
}
