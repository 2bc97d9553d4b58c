// Places a talk that's left out by giving up a less wanted one, whose place a third talk may take
// to make way. The search's moves can't do that, since the first half of it alone may lose marks.
//
// In an exchange, the holder leaves a vacancy and takes the place of the talk that's given up,
// unless it's that talk itself. A candidate, which was left out, then takes the vacancy.
import ./conference { SlotId, Span, TalkId, all_ids }
import ./draft { Draft, SessionId, could_hold }
import ./filling
import ./timetable { Placement, time_of }

// Goes on until there's no such exchange left, and says whether there was any. It may take any talk
// from its old place, so it's only for a fresh program.
pub fn exchange_all(edit draft: Draft, marks: [Size], talks: [TalkId]) -> Bool {
  ordinary =
    talks.filter(talk => not draft.conference.talks[talk].is_plenary).sorted_by(talk => marks[talk])

  var count = 0
  loop {
    filling.fill_gaps(edit draft, talks)
    count_before = count
    if not draft.has_placed_all(ordinary) {
      for holder in talks {
        if make_way(edit draft, marks, ordinary, holder) { count += 1 }
      }
    }

    if count == count_before { return count > 0 }
  }
}

// What the holder would leave behind: its session, and the slots that are within a changeover of
// it.
data Vacancy { holder: TalkId, session: SessionId, slots: List<SlotId> }

// The talks that are left out, the most wanted first, by whether they'd fit if just the holder
// left.
data Candidates { fitting: List<TalkId> = [], blocked: List<TalkId> = [] }

// Makes the first exchange that works with this holder, and gives up the least wanted talk that it
// can. `ordinary` has the least wanted first.
fn make_way(edit draft: Draft, marks: [Size], ordinary: [TalkId], holder: TalkId) -> Bool {
  vacancy = Vacancy.of(draft, holder) else return false
  replaceable = ordinary.filter(talk => could_replace(draft, holder, talk))
  least_wanted = replaceable.first() else return false
  left_out =
    ordinary.filter(talk => draft.timetable[talk] is none and marks[talk] > marks[least_wanted])
  candidates = Candidates.find(edit draft, vacancy, left_out.reversed())

  for given_up in replaceable {
    worth_trying = candidates.to_try(draft, marks, vacancy, given_up)
    if not worth_trying.is_empty() and try_exchange(edit draft, vacancy, given_up, worth_trying) {
      return true
    }
  }

  false
}

// Returns none if the holder is unplaced.
fn Vacancy.of(draft: Draft, holder: TalkId) -> Vacancy? {
  conference = draft.conference
  held = try draft.timetable[holder]
  slots = all_ids(conference.slots.size).filter(slot => {
    conference.lacks_changeover(conference.slots[slot], held.time)
  })

  Vacancy { holder, session: draft.session_at(held), slots }
}

// A quick test, which rules out most pairs.
fn could_replace(draft: Draft, holder: TalkId, given_up: TalkId) -> Bool {
  place = draft.timetable[given_up] else return false
  session = draft.session_at(place)
  talks = draft.sessions[session]
  growth = draft.conference.talks[holder].minutes - draft.conference.talks[given_up].minutes
  talks.has(holder)
    or (growth <= draft.spare_minutes(session, talks)
      and could_hold(draft.conference, place.slot, holder))
}

// Tries each talk in the vacancy, and leaves the draft as it was.
fn Candidates.find(edit draft: Draft, vacancy: Vacancy, left_out: [TalkId]) -> Candidates {
  before = copy draft.timetable
  draft.remove(vacancy.holder)
  vacated = copy draft.timetable
  var candidates = Candidates {}
  for talk in left_out {
    if take_vacancy(edit draft, vacancy, talk) {
      candidates.fitting.push(talk)
      draft.become(vacated)
    } else {
      candidates.blocked.push(talk)
    }
  }

  draft.become(before)
  candidates
}

// Returns those that are more wanted than the talk that's given up, and may fit once it's gone too.
fn Candidates.to_try(
  self,
  draft: Draft,
  marks: [Size],
  vacancy: Vacancy,
  given_up: TalkId,
) -> List<TalkId> {
  fitting = @fitting.filter(talk => marks[talk] > marks[given_up])
  if not vacancy.is_beside(draft, given_up) { return fitting }
  fitting + @blocked.filter(talk => {
    marks[talk] > marks[given_up] and vacancy.may_open_to(draft, talk, given_up)
  })
}

// Says whether this is another talk within a changeover of the vacancy's slots. No talk that's
// further away can keep a candidate out.
fn Vacancy.is_beside(self, draft: Draft, talk: TalkId) -> Bool {
  conference = draft.conference
  time = time_of(draft.timetable, talk)
  talk != @holder and @slots.any(slot => conference.lacks_changeover(conference.slots[slot], time))
}

// Says whether a blocked talk may have had both the holder and the one that's given up in its way.
fn Vacancy.may_open_to(self, draft: Draft, blocked: TalkId, given_up: TalkId) -> Bool {
  draft.sessions[@session].has(given_up)
    or draft.conference.have_common_speaker(blocked, @holder)
    or draft.conference.have_common_speaker(blocked, given_up)
}

// How the holder takes the other talk's place. The same start shifts no other talk, so it may work
// where another turn in the session doesn't.
type Landing = same_start | any_turn

// Lets in the first of the candidates that fits. If none does, it leaves the draft as it was.
fn try_exchange(
  edit draft: Draft,
  vacancy: Vacancy,
  given_up: TalkId,
  candidates: [TalkId],
) -> Bool {
  before = copy draft.timetable
  place = before[given_up] else panic("only a placed talk is given up")
  for landing in Landing.all {
    draft.remove(given_up)
    draft.remove(vacancy.holder)
    if given_up == vacancy.holder or move_to(edit draft, vacancy.holder, place, landing) {
      for talk in candidates {
        if take_vacancy(edit draft, vacancy, talk) { return true }
      }
    }

    draft.become(before)
  }

  false
}

fn move_to(edit draft: Draft, talk: TalkId, place: Placement, landing: Landing) -> Bool {
  proved require talk < draft.timetable.size and draft.timetable[talk] is none

  match landing {
    :same_start => {
      start = place.time.start
      time = Span { start, end: start + draft.conference.talks[talk].minutes }
      draft.insert(talk, Placement { ..place, time })
    }
    :any_turn => filling.insert_in(edit draft, draft.session_at(place), talk)
  }
}

// Places the talk anywhere that the holder may have kept it from. That's only the holder's session,
// unless they have a speaker in common or the holder closed the other rooms.
fn take_vacancy(edit draft: Draft, vacancy: Vacancy, talk: TalkId) -> Bool {
  require draft.timetable[talk] is none

  conference = draft.conference
  is_any_room = conference.talks[vacancy.holder].is_plenary
    or conference.have_common_speaker(talk, vacancy.holder)
  for slot in vacancy.slots {
    if not draft.speakers_have_time(talk, slot) { continue }
    for session in draft.first_session(slot)..draft.first_session(slot + 1) {
      if (is_any_room or session == vacancy.session)
          and draft.may_have_time_for(session, talk)
          and filling.insert_in(edit draft, session, talk) {
        return true
      }
    }
  }

  false
}
