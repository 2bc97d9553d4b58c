// Puts talks wherever they fit, with no thought for themes or audiences.
import ./conference { Conference, TalkId, all_ids }
import ./draft { Draft, Lineup, could_hold }

// Returns the number of slots in which the talk could be given if it had a room to itself.
pub fn possible_slots(conference: Conference, talk: TalkId) -> Int {
  all_ids(conference.slots.size).count(slot => could_hold(conference, slot, talk))
}

// Returns the talks that some session could hold, starting with those that are the hardest to
// place.
pub fn placeable_talks(conference: Conference) -> List<TalkId> {
  if conference.rooms.is_empty() { return [] }
  choices = all_ids(conference.talks.size).map(talk => possible_slots(conference, talk))
  all_ids(conference.talks.size)
    .filter(talk => choices[talk] > 0)
    .sorted_by(talk => (choices[talk], -conference.talks[talk].minutes))
}

// Goes on until no gap can hold one of these talks, and no talk could start earlier.
pub fn fill_gaps(edit draft: Draft, talks: [TalkId]) {
  loop {
    before = copy draft.timetable

    // A talk may still be waiting for a speaker whose other talk has since moved.
    for session in 0..draft.sessions.size {
      _ = draft.change([Lineup { session, talks: draft.sessions[session] }])
        else panic("a session's own talks still fit it")
    }

    for talk in talks {
      if draft.timetable[talk] is none { insert_anywhere(edit draft, talk) }
    }

    if draft.timetable == before { return }
  }
}

fn insert_anywhere(edit draft: Draft, talk: TalkId) {
  for session in 0..draft.sessions.size {
    for position in reverse 0..=draft.sessions[session].size {
      var talks = draft.sessions[session]
      talks.insert(position, talk)
      if draft.spare_minutes(session, talks) < 0 { break }
      if draft.change([Lineup { session, talks }]) is not none { return }
    }
  }
}
