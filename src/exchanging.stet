// Places a talk that's left out by giving up a less wanted one, whose place a third talk may take
// to make way. The search's moves can't do that, since the first half of it alone may lose marks.
import ./conference { Conference, SlotId, Span, TalkId, all_ids }
import ./draft { Draft, SessionId, could_hold }
import ./filling
import ./timetable { Placement }

// Goes on until there's no such exchange left, and says whether there was any. It may take any talk
// from its old place, so it's only for a fresh program.
pub fn exchange_all(edit draft: Draft, marks: [Size], talks: [TalkId]) -> Bool {
  ordinary =
    talks.filter(talk => not draft.conference.talks[talk].is_plenary).sorted_by(talk => marks[talk])

  var count = 0
  loop {
    filling.fill_gaps(edit draft, talks)
    count_before = count
    if not draft.has_placed_all(ordinary) {
      for holder in talks {
        if make_way(edit draft, marks, ordinary, holder) { count += 1 }
      }
    }

    if count == count_before { return count > 0 }
  }
}

// What a talk would leave behind: its session, and the slots that are within a changeover of it.
data Vacancy { holder: TalkId, session: SessionId, slots: List<SlotId> }

// Looks for an exchange in which the holder makes way for a talk that's left out. The spare is the
// talk that's given up, which may be the holder itself. `ordinary` has the least wanted first.
fn make_way(edit draft: Draft, marks: [Size], ordinary: [TalkId], holder: TalkId) -> Bool {
  conference = draft.conference
  held = draft.timetable[holder] else return false
  spares = ordinary.filter(spare => could_replace(draft, holder, spare))
  least = spares.first() else return false
  left_out = ordinary.filter(talk => draft.timetable[talk] is none)
  wanted = left_out.filter(talk => marks[talk] > marks[least]).reversed()

  slots = all_ids(conference.slots.size).filter(slot => is_near(conference, slot, held.time))
  vacancy = Vacancy { holder, session: draft.session_at(held), slots }
  takers = takers_of(edit draft, vacancy, wanted)

  before = copy draft.timetable
  for spare in spares {
    place = before[spare] else panic("a spare is placed")
    var hopefuls = takers.filter(talk => marks[talk] > marks[spare])

    // A talk may have both of them in its way.
    if spare != holder and slots.any(slot => is_near(conference, slot, place.time)) {
      hopefuls += wanted.filter(talk => {
        marks[talk] > marks[spare]
          and (draft.session_at(place) == vacancy.session
            or share_speakers(conference, talk, holder)
            or share_speakers(conference, talk, spare))
          and not takers.has(talk)
      })
    }

    if hopefuls.is_empty() { continue }

    // Taking the spare's own start shifts no other talk, so it may work where shifting doesn't.
    for is_exact in [true, false] {
      draft.remove(spare)
      draft.remove(holder)
      if spare == holder or move_to(edit draft, holder, place, is_exact) {
        for talk in hopefuls {
          if take_vacancy(edit draft, vacancy, talk) { return true }
        }
      }

      draft.become(before)
    }
  }

  false
}

// A quick test, which rules out most pairs.
fn could_replace(draft: Draft, holder: TalkId, spare: TalkId) -> Bool {
  place = draft.timetable[spare] else return false
  session = draft.session_at(place)
  talks = draft.sessions[session]
  growth = draft.conference.talks[holder].minutes - draft.conference.talks[spare].minutes
  talks.has(holder)
    or (growth <= draft.spare_minutes(session, talks)
      and could_hold(draft.conference, place.slot, holder))
}

// Returns those of the talks that would fit if just the holder left.
fn takers_of(edit draft: Draft, vacancy: Vacancy, talks: [TalkId]) -> List<TalkId> {
  before = copy draft.timetable
  draft.remove(vacancy.holder)
  vacated = copy draft.timetable
  var takers = List<TalkId>()
  for talk in talks {
    if take_vacancy(edit draft, vacancy, talk) {
      takers.push(talk)
      draft.become(vacated)
    }
  }

  draft.become(before)
  takers
}

// Gives an unplaced talk the same room and start, or else any turn in that session.
fn move_to(edit draft: Draft, talk: TalkId, place: Placement, is_exact: Bool) -> Bool {
  proved require talk < draft.timetable.size and draft.timetable[talk] is none

  if not is_exact {
    return filling.insert_in(edit draft, draft.session_at(place), talk)
  }

  start = place.time.start
  time = Span { start, end: start + draft.conference.talks[talk].minutes }
  draft.insert(talk, Placement { ..place, time })
}

// Places the talk anywhere that the holder may have kept it from. That's only the holder's session,
// unless they have a speaker in common or the holder closed the other rooms.
fn take_vacancy(edit draft: Draft, vacancy: Vacancy, talk: TalkId) -> Bool {
  require draft.timetable[talk] is none

  conference = draft.conference
  is_any_room =
    conference.talks[vacancy.holder].is_plenary or share_speakers(conference, talk, vacancy.holder)
  for slot in vacancy.slots {
    if not draft.speakers_have_time(talk, slot) { continue }
    for session in draft.first_session(slot)..draft.first_session(slot + 1) {
      if (is_any_room or session == vacancy.session)
          and draft.spare_minutes(session, draft.sessions[session])
            >= conference.talks[talk].minutes
          and filling.insert_in(edit draft, session, talk) {
        return true
      }
    }
  }

  false
}

// A talk at this time could keep its speakers from some of the slot.
fn is_near(conference: Conference, slot: SlotId, time: Span) -> Bool {
  pause = conference.changeover
  conference.slots[slot].overlaps(Span { start: time.start - pause, end: time.end + pause })
}

fn share_speakers(conference: Conference, a: TalkId, b: TalkId) -> Bool {
  conference.talks[a].speakers.any(speaker => conference.talks[b].speakers.has(speaker))
}
