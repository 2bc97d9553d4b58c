// A revision in which every old place is kept and no talk is new. All that's left to decide is
// which of the waiting talks go in which gaps.
import random { Rng }
import ./conference { TalkId }
import ./draft { Draft, Lineup, SessionId }

// A gap for a talk, which comes after this many of the session's published talks.
data Opening { session: SessionId, position: Size }

pub type Openings {
  pub readonly hopefuls: List<TalkId>,  // the waiting talks that have any
  by_talk: List<List<Opening>>,
}

// The draft has only the published talks, and is left as it was.
pub fn Openings.find(edit draft: Draft, talks: [TalkId]) -> Openings {
  claim draft.timetable == old draft.timetable

  var by_talk = List.filled(draft.timetable.size, List<Opening>())
  for talk in talks {
    if draft.timetable[talk] is none { by_talk[talk] = openings_for(edit draft, talk) }
  }

  Openings { hopefuls: talks.filter(talk => not by_talk[talk].is_empty()), by_talk }
}

fn openings_for(edit draft: Draft, talk: TalkId) -> List<Opening> {
  claim draft.timetable == old draft.timetable

  var openings = List<Opening>()
  for slot in 0..draft.conference.slots.size {
    invariant draft.timetable == old draft.timetable

    if not draft.speakers_have_time(talk, slot) { continue }
    for session in draft.first_session(slot)..draft.first_session(slot + 1) {
      invariant draft.timetable == old draft.timetable

      order = copy draft.sessions[session]
      if draft.spare_minutes(session, order) < draft.conference.talks[talk].minutes { continue }
      for position in 0..order.size + 1 {
        invariant draft.timetable == old draft.timetable

        talks = order[..position] + [talk] + order[position..]
        undo = draft.change([Lineup { session, talks }]) else continue
        draft.restore(undo)
        openings.push(Opening { session, position })
      }
    }
  }

  openings
}

// The largest number of gaps that any talk has to choose from.
pub fn Openings.widest_choice(self) -> Int { @by_talk.map(openings => openings.size).max() else 0 }

// A move stops unseating other talks once it has this many.
const most_talks_in_a_move = 4

// Sends a hopeful to one of its openings. Those that have been put in that session may be sent on
// in turn, often to the session that the first one left. Every hopeful has to be placed.
pub fn Openings.propose(self, draft: Draft, first: TalkId, edit rng: Rng) -> List<Lineup> {
  var lineups = List<Lineup>(), moving: List<TalkId> = [first]

  // One in another session may be in the way too, if it has the same speaker or is a plenary.
  if rng.below(4) == 0 and rng.choice(@hopefuls) is some(other) { moving.push_unique(other) }
  for talk in moving {
    placed = draft.timetable[talk] else panic("every hopeful is placed")
    at = find_or_add(edit lineups, draft, draft.session_at(placed))
    lineups[at].talks.retain(other => other != talk)
  }

  var sent = 0
  while sent < moving.size {
    talk = moving[sent]
    opening = @choose(talk, if sent > 0 { lineups[0].session } else { none }, edit rng)
    at = find_or_add(edit lineups, draft, opening.session)
    var staying = 0
    for guest in lineups[at].talks.filter(other => not @by_talk[other].is_empty()) {
      if moving.size < most_talks_in_a_move and rng.below(4) > 0 {
        lineups[at].talks.retain(other => other != guest)
        moving.push(guest)
      } else {
        staying += 1
      }
    }

    lineups[at].talks.insert(opening.position + rng.between(0, staying), talk)
    sent += 1
  }

  lineups
}

fn Openings.choose(self, talk: TalkId, favorite: SessionId?, edit rng: Rng) -> Opening {
  openings = @by_talk[talk]
  if rng.below(2) == 0
      and rng.choice(openings.filter(opening => opening.session == favorite)) is some(opening) {
    return opening
  }

  openings[rng.below(openings.size)]
}

// Returns the position of the session's lineup, which starts with the talks that it has now.
fn find_or_add(edit lineups: List<Lineup>, draft: Draft, session: SessionId) -> Size {
  if lineups.find_where(lineup => lineup.session == session) is some(at) { return at }
  lineups.push(Lineup { session, talks: draft.sessions[session] })
  lineups.size - 1
}
