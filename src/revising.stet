// Where a revision starts from, and what it seeks before anything else.
import ./conference { Conference, Past, TalkId }
import ./draft { Draft }
import ./old_places {
  is_old_place, is_old_start, keeps_promises, moves_nothing, needs_no_revision, old_placement,
}
import ./timetable { Placement }

// Less is better, and each count outweighs all that come after it.
pub data Upheaval {
  dropped: Int = 0,      // talks that had a place and are left out
  turned_away: Int = 0,  // new talks that are left out
  moved: Int = 0,
  retimed: Int = 0,  // moved talks whose date or start changes
}

pub Upheaval is Ordered

pub fn upheaval(conference: Conference, timetable: [Placement?]) -> Upheaval {
  var total = Upheaval {}
  for id, talk in conference.talks {
    entry = timetable[id]
    match talk.past {
      :placed(_) if entry is none => total.dropped += 1
      :placed(_) => {
        if not is_old_place(talk, entry) { total.moved += 1 }
        if not is_old_start(talk, entry) { total.retimed += 1 }
      }
      :new => if entry is none { total.turned_away += 1 }
      :unplaced => {}
    }
  }

  total
}

// No talk is left out to make space for talks of a lower priority.
pub table priority(past: Past) -> Int {
  :placed(_) => 3
  :new       => 2
  :unplaced  => 1
}

// Returns the talks of the highest priority, then those of the highest two, and so on, so that each
// can get their space before the next are let in.
pub fn intakes(conference: Conference, talks: [TalkId]) -> List<List<TalkId>> {
  var levels = talks.map(talk => priority(conference.talks[talk].past)).sorted()
  levels.dedup()
  levels.reversed()
    .map(level => talks.filter(talk => priority(conference.talks[talk].past) >= level))
}

// Has the fixed talks, and each other talk whose old place is still free after those before it.
pub fn first_draft(conference: Conference) -> Draft {
  claim identical(result.conference, conference)
  claim keeps_promises(conference, result.timetable)
  claim if needs_no_revision(conference) { moves_nothing(conference, result.timetable) }

  var draft = Draft(conference)
  for id, talk in conference.talks {
    if talk.is_fixed() and not put_back(edit draft, id) {
      panic("a promise that can't be kept is refused as it's read")
    }
  }

  for id, talk in conference.talks {
    if not talk.is_fixed() { _ = put_back(edit draft, id) }
  }

  draft
}

// Gives an unplaced talk its old place, if that's a gap.
pub fn put_back(edit draft: Draft, talk: TalkId) -> Bool {
  placed = old_placement(draft.conference, talk) else return false
  draft.insert(talk, placed)
}

// Only promises are remembered. Talks that had a place still come before the others.
pub fn without_old_places(conference: Conference) -> Conference {
  var loose = copy conference
  for edit talk in loose.talks {
    if not talk.is_fixed() {
      talk.past = if talk.past is :placed(_) { :new } else { :unplaced }
    }
  }

  loose
}
