// Puts talks wherever they fit, with no thought for themes or audiences.
part proofs/filling

import ./conference { Conference, Span, TalkId, all_ids }
import ./draft {
  Draft, Lineup, SessionId, comes_before, could_hold, is_goal, is_running_order, session_of,
}
import ./old_places { unsettles_nothing }
import ./timetable {
  Placement, gaps_match_rules, has_no_gap_for, is_gap_for, obeys_rules, suits_talk,
}

// No slot has enough time when all of the talk's speakers can come.
pub spec fn suits_no_slot(conference: Conference, talk: Int) -> Bool {
  every slot in 0..conference.slots.size {
    every time: Span { not suits_talk(conference, talk, slot, time) }
  }
}

// Returns the number of slots in which the talk could be given if it had a room to itself.
pub fn possible_slots(conference: Conference, talk: TalkId) -> Int {
  claim result >= 0 and (result == 0) == suits_no_slot(conference, talk)

  var count = 0
  for slot in 0..conference.slots.size {
    if could_hold(conference, slot, talk) { count += 1 }
  }

  count
}

// Returns the talks that some session could hold, starting with those that are the hardest to
// place.
pub fn placeable_talks(conference: Conference) -> List<TalkId> {
  claim every talk in 0..conference.talks.size {
    result.has(talk) or conference.rooms.is_empty() or suits_no_slot(conference, talk)
  }

  if conference.rooms.is_empty() { return [] }
  choices = all_ids(conference.talks.size).map(talk => possible_slots(conference, talk))

  all_ids(conference.talks.size)
    .filter(talk => choices[talk] > 0)
    .sorted_by(talk => (choices[talk], -conference.talks[talk].minutes))
}

// Goes on until no gap can hold one of these talks, and no talk could start earlier.
pub fn fill_gaps(edit draft: Draft, talks: [TalkId]) {
  claim unsettles_nothing(draft.conference, old draft.timetable, draft.timetable)
  claim every talk in talks { is_settled(draft, talk) }

  loop {
    before = copy draft.timetable

    // A talk may still be waiting for a speaker whose other talk has since moved.
    for session in 0..draft.sessions.size { close_up(edit draft, session) }

    var has_added = false
    for at, talk in talks {
      invariant has_added or every i in 0..at { is_settled(draft, talks[i]) }

      if draft.timetable[talk] is none and insert_anywhere(edit draft, talk) { has_added = true }
    }

    if not has_added and draft.timetable == before { return }
  }
}

// Starts each of the session's talks as early as it can.
fn close_up(edit draft: Draft, session: SessionId) {
  claim unsettles_nothing(draft.conference, old draft.timetable, draft.timetable)
  claim Draft.change returned some(_)  // So the panic can't happen.

  lineups = [Lineup { session, talks: draft.sessions[session] }]
  _ = draft.change(lineups) else panic("a session's own talks still fit it")
}

pub spec fn is_settled(draft: Draft, talk: TalkId) -> Bool {
  talk < draft.timetable.size
    and (draft.timetable[talk] is not none
      or has_no_gap_for(draft.conference, draft.timetable, talk))
}

// Returns false, and changes nothing, only if the grid has no gap for the talk.
fn insert_anywhere(edit draft: Draft, talk: TalkId) -> Bool {
  proved require talk < draft.timetable.size and draft.timetable[talk] is none
  claim unsettles_nothing(draft.conference, old draft.timetable, draft.timetable)
  claim result
    or (draft.timetable == old draft.timetable
      and has_no_gap_for(draft.conference, old draft.timetable, talk))

  for session in 0..draft.sessions.size {
    invariant draft.timetable == old draft.timetable
    invariant every placed: Placement {
      if is_gap_for(draft.conference, old draft.timetable, talk, placed) {
        session_of(draft.conference, placed) >= session
      }
    }

    if insert_in(edit draft, session, talk) { return true }
  }

  false
}

pub fn insert_in(edit draft: Draft, session: SessionId, talk: TalkId) -> Bool {
  proved require talk < draft.timetable.size and draft.timetable[talk] is none
  claim unsettles_nothing(draft.conference, old draft.timetable, draft.timetable)
  claim result or draft.timetable == old draft.timetable
  claim every placed: Placement {
    if is_gap_in(draft.conference, old draft.timetable, session, talk, placed) { result }
  }

  order = copy draft.sessions[session]
  for position in reverse 0..order.size + 1 {
    invariant draft.timetable == old draft.timetable
    invariant every placed: Placement {
      if is_gap_in(draft.conference, old draft.timetable, session, talk, placed) {
        position_at(old draft.timetable, order, placed.time) < position
      }
    }

    talks = order[..position] + [talk] + order[position..]
    prove every placed: Placement {
      if is_gap_in(draft.conference, old draft.timetable, session, talk, placed)
          and position_at(old draft.timetable, order, placed.time) == position {
        is_goal(
          draft.conference,
          (old draft.timetable).with_item_at(talk, some(placed)),
          old draft.timetable,
          session,
          talks,
        )
      }
    } by {
      gap_makes_goal(
        draft.conference,
        old draft.timetable,
        session,
        order,
        talk,
        placed,
        position,
        talks,
      )
    }

    if draft.spare_minutes(session, talks) < 0 { continue }
    if draft.change([Lineup { session, talks }]) is not none { return true }

    // There's no gap here, but there may be one if later talks wait for their speakers.
    lineups = draft.with_waiting_sessions([Lineup { session, talks }])
    if lineups.size > 1 and draft.change(lineups) is not none { return true }
  }

  false
}
