// A revision in which every old place is kept and no talk is new. All that's left to decide is
// which of the waiting talks go in which gaps.
import random { Rng }
import ./annealing
import ./arranging
import ./conference { TalkId }
import ./draft { Draft, Lineup, SessionId }
import ./filling
import ./old_places { unsettles_nothing }
import ./revising { Upheaval, upheaval }
import ./scoring { Scorer }

// Waiting talks that have only a few gaps to choose from need only a few rounds.
const rounds_per_opening = 500

// If nothing has to move, and the waiting talks that have a gap can all be placed, then only they
// need any search. Otherwise this changes nothing, and returns false.
pub fn try_to_seat_all(
  edit draft: Draft,
  scorer: Scorer,
  talks: [TalkId],
  rounds: Size,
  edit rng: Rng,
) -> Bool {
  claim unsettles_nothing(draft.conference, old draft.timetable, draft.timetable)

  if upheaval(draft.conference, draft.timetable) != Upheaval {} { return false }
  published = copy draft.timetable
  openings = Openings.find(edit draft, talks)
  filling.fill_gaps(edit draft, openings.hopefuls)
  if not draft.has_placed_all(openings.hopefuls) {
    draft.become(published)
    return false
  }

  needed = min(rounds, rounds_per_opening * openings.widest_choice())
  for round in 0..needed {
    temperature = arranging.scoring_temperature(scorer, round, needed)
    for talk in openings.hopefuls {
      lineups = openings.propose(draft, talk, edit rng)
      if draft.would_overrun(lineups) { continue }
      _ = arranging.try_change(
        edit draft,
        lineups,
        cost: (trial, sessions) => scorer.cost(trial, sessions),
        is_acceptable: rise => annealing.accepts(F64(rise), temperature, edit rng),
      )
    }
  }

  true
}

// A gap for a talk, which comes after this many of the session's published talks.
data Opening { session: SessionId, position: Size }

type Openings {
  hopefuls: List<TalkId>,  // the waiting talks that have any
  by_talk: List<List<Opening>>,
}

// The draft has only the published talks, and is left as it was.
fn Openings.find(edit draft: Draft, talks: [TalkId]) -> Openings {
  claim draft.timetable == old draft.timetable

  var by_talk = List.filled(draft.timetable.size, List<Opening>())
  for talk in talks {
    if draft.timetable[talk] is none { by_talk[talk] = openings_for(edit draft, talk) }
  }

  Openings { hopefuls: talks.filter(talk => not by_talk[talk].is_empty()), by_talk }
}

fn openings_for(edit draft: Draft, talk: TalkId) -> List<Opening> {
  claim draft.timetable == old draft.timetable

  var openings = List<Opening>()
  for slot in 0..draft.conference.slots.size {
    // Each trial is taken back. Without these three invariants, proving that takes a long search.
    invariant draft.timetable == old draft.timetable

    if not draft.speakers_have_time(talk, slot) { continue }
    for session in draft.first_session(slot)..draft.first_session(slot + 1) {
      invariant draft.timetable == old draft.timetable

      if not draft.may_have_time_for(session, talk) { continue }
      order = copy draft.sessions[session]
      for position in 0..order.size + 1 {
        invariant draft.timetable == old draft.timetable

        talks = order[..position] + [talk] + order[position..]
        undo = draft.change([Lineup { session, talks }]) else continue
        draft.restore(undo)
        openings.push(Opening { session, position })
      }
    }
  }

  openings
}

// The largest number of gaps that any talk has to choose from.
fn Openings.widest_choice(self) -> Int { @by_talk.map(openings => openings.size).max() else 0 }

// A move stops unseating other talks once it has this many.
const most_talks_in_a_move = 4

// Sends a hopeful to one of its openings. Those that have been put in that session may be sent on
// in turn, often to the session that the first one left. Every hopeful has to be placed.
fn Openings.propose(self, draft: Draft, first: TalkId, edit rng: Rng) -> List<Lineup> {
  var lineups = List<Lineup>(), moving: List<TalkId> = [first]

  // One in another session may be in the way too, if it has the same speaker or is a plenary.
  if rng.below(4) == 0 and rng.choice(@hopefuls) is some(other) { moving.push_unique(other) }
  for talk in moving {
    placed = draft.timetable[talk] else panic("every hopeful is placed")
    at = find_or_add(edit lineups, draft, draft.session_at(placed))
    lineups[at].talks.retain(other => other != talk)
  }

  var sent = 0
  while sent < moving.size {
    talk = moving[sent]
    opening = @choose(talk, if sent > 0 { lineups[0].session } else { none }, edit rng)
    at = find_or_add(edit lineups, draft, opening.session)
    var staying = 0
    for guest in lineups[at].talks.filter(other => not @by_talk[other].is_empty()) {
      if moving.size < most_talks_in_a_move and rng.below(4) > 0 {
        lineups[at].talks.retain(other => other != guest)
        moving.push(guest)
      } else {
        staying += 1
      }
    }

    lineups[at].talks.insert(opening.position + rng.between(0, staying), talk)
    sent += 1
  }

  lineups
}

fn Openings.choose(self, talk: TalkId, favorite: SessionId?, edit rng: Rng) -> Opening {
  openings = @by_talk[talk]
  if rng.below(2) == 0
      and rng.choice(openings.filter(opening => opening.session == favorite)) is some(opening) {
    return opening
  }

  openings[rng.below(openings.size)]
}

// Returns the position of the session's lineup, which starts with the talks that it has now.
fn find_or_add(edit lineups: List<Lineup>, draft: Draft, session: SessionId) -> Size {
  if lineups.find_where(lineup => lineup.session == session) is some(at) { return at }
  lineups.push(Lineup { session, talks: draft.sessions[session] })
  lineups.size - 1
}
