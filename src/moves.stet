// Proposes small random changes to a draft. None of them lowers the number of placed talks.
import random { Rng }
import ./conference { Conference, SlotId, TalkId, all_ids }
import ./draft { Draft, Lineup, SessionId }

pub data Move {
  lineups: List<Lineup>,
  admitted: TalkId? = none,  // an unplaced talk that gets a place
  evicted: TalkId? = none,   // the talk whose place it takes
}

pub type Mover { talks_by_topic: List<List<TalkId>> }

pub fn Mover.new(conference: Conference) -> Mover {
  var talks_by_topic = List.filled(conference.topics.size, List<TalkId>())
  for id, talk in conference.talks {
    for topic in talk.topics { talks_by_topic[topic].push(id) }
  }

  Mover { talks_by_topic }
}

// Returns a move that involves this talk. It may well not fit.
pub fn Mover.propose(self, draft: Draft, talk: TalkId, edit rng: Rng) -> Move {
  target = @choose_target(draft, talk, edit rng)
  placed = draft.timetable[talk] else return admit(draft, talk, target, edit rng)
  home = draft.session_at(placed)
  position = draft.sessions[home].find(talk) else panic("a placed talk is in its session")
  if target == home {
    reorder(draft, home, position, edit rng)
  } else if draft.conference.talks[talk].is_plenary
      and draft.slot_of(target) != placed.slot
      and rng.below(2) == 0 {
    swap_slots(draft, placed.slot, draft.slot_of(target))
  } else if rng.below(5) == 0 {
    swap_sessions(draft, home, target)
  } else {
    trade_runs(draft, home, position, target, edit rng)
  }
}

// Often aims at a related talk's session, which chance alone would seldom hit in a large grid.
fn Mover.choose_target(self, draft: Draft, talk: TalkId, edit rng: Rng) -> SessionId {
  if rng.below(2) == 0
      and rng.choice(draft.conference.talks[talk].topics) is some(topic)
      and rng.choice(@talks_by_topic[topic]) is some(related)
      and draft.timetable[related] is some(placed) {
    return draft.session_at(placed)
  }

  rng.below(draft.sessions.size)
}

fn admit(draft: Draft, talk: TalkId, session: SessionId, edit rng: Rng) -> Move {
  var talks = draft.sessions[session]
  evicted: TalkId? = if talks.is_empty() or rng.below(2) == 0 {
    none
  } else {
    talks.remove(rng.below(talks.size))
  }

  talks.insert(rng.between(0, talks.size), talk)
  Move { lineups: [Lineup { session, talks }], admitted: talk, evicted }
}

fn reorder(draft: Draft, session: SessionId, position: Int, edit rng: Rng) -> Move {
  var talks = draft.sessions[session]
  talk = talks.remove(position)
  talks.insert(rng.between(0, talks.size), talk)
  Move { lineups: [Lineup { session, talks }] }
}

fn swap_sessions(draft: Draft, first: SessionId, second: SessionId) -> Move {
  Move {
    lineups: [
      Lineup { session: first, talks: draft.sessions[second] },
      Lineup { session: second, talks: draft.sessions[first] },
    ],
  }
}

// A plenary can only enter a busy slot if all of that slot's sessions leave at once.
fn swap_slots(draft: Draft, first: SlotId, second: SlotId) -> Move {
  lineups = all_ids(draft.conference.rooms.size).flat_map(room => {
    swap_sessions(
      draft,
      draft.first_session(first) + room,
      draft.first_session(second) + room,
    ).lineups
  })

  Move { lineups }
}

// Trades the talks from `start` on, or some of them, for a run of the target's, which may be empty.
// Trading runs lets two short talks change places with a long one when both sessions are full.
fn trade_runs(draft: Draft, home: SessionId, start: Int, target: SessionId, edit rng: Rng) -> Move {
  ours = draft.sessions[home]
  theirs = draft.sessions[target]
  end = if rng.below(2) == 0 { start + 1 } else { rng.between(start + 1, ours.size) }
  length = if rng.below(2) == 0 { min(theirs.size, 1) } else { rng.between(0, theirs.size) }
  their_start = rng.between(0, theirs.size - length)
  their_end = their_start + length
  Move {
    lineups: [
      Lineup { session: home, talks: ours[..start] + theirs[their_start..their_end] + ours[end..] },
      Lineup {
        session: target,
        talks: theirs[..their_start] + ours[start..end] + theirs[their_end..],
      },
    ],
  }
}
