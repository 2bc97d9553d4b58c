// Where a revision starts from, and what it seeks before anything else.
import ./conference { Conference, Talk, TalkId }
import ./draft { Draft }
import ./old_places {
  has_no_new_talk, has_old_place, is_old_place, is_old_start, keeps_all_that_could_stay,
  keeps_places, keeps_promises, moves_nothing, needs_no_revision, old_placement,
}
import ./timetable { Placement, is_gap_for, obeys_rules }

// A count of talks that are left out, in which one plenary outweighs any number of ordinary talks.
pub data LeftOut { plenaries: Int = 0, ordinary: Int = 0 }

pub LeftOut is Ordered

fn LeftOut.add(edit self, talk: Talk) {
  if talk.is_plenary { @plenaries += 1 } else { @ordinary += 1 }
}

fn left_out(conference: Conference, timetable: [Placement?]) -> LeftOut {
  var count = LeftOut {}
  for id, talk in conference.talks {
    if timetable[id] is none { count.add(talk) }
  }

  count
}

// Less is better, and each count outweighs all that come after it.
pub data Upheaval {
  dropped: LeftOut = LeftOut {},      // talks that had a place
  turned_away: LeftOut = LeftOut {},  // new talks
  moved: Int = 0,
  retimed: Int = 0,  // moved talks whose date or start changes
}

pub Upheaval is Ordered

// The part of an upheaval that counts talks left out.
pub data Losses { dropped: LeftOut = LeftOut {}, turned_away: LeftOut = LeftOut {} }

pub Losses is Ordered

pub fn Upheaval.losses(self) -> Losses { Losses { dropped: @dropped, turned_away: @turned_away } }

pub fn upheaval(conference: Conference, timetable: [Placement?]) -> Upheaval {
  claim result >= Upheaval {}
  claim if has_no_new_talk(conference) {
    (result == Upheaval {}) == moves_nothing(conference, timetable)
  }

  var total = Upheaval {}
  for id, talk in conference.talks {
    entry = timetable[id]
    match talk.past {
      :placed(_) if entry is none => total.dropped.add(talk)
      :placed(_) => {
        if not is_old_place(talk, entry) { total.moved += 1 }
        if not is_old_start(talk, entry) { total.retimed += 1 }
      }
      :new => if entry is none { total.turned_away.add(talk) }
      :unplaced => {}
    }
  }

  total
}

// What's sought before anything else, of a fresh program too. Less is better.
pub data Shortfall { upheaval: Upheaval, left_out: LeftOut }

pub Shortfall is Ordered

pub fn shortfall(conference: Conference, timetable: [Placement?]) -> Shortfall {
  Shortfall { upheaval: upheaval(conference, timetable), left_out: left_out(conference, timetable) }
}

// No talk is left out to make space for talks of a lower priority.
pub fn priority(talk: Talk) -> Int {
  // Only the order matters, and that all are above 0, so that placing any talk is a gain. They're
  // two apart so that a plenary ranks above the other talks with its past, but below the next past.
  by_past = match talk.past {
    :placed(_) => 5
    :new => 3
    :unplaced => 1
  }

  by_past + Int(talk.is_plenary)
}

// Returns the talks of the highest priority, then those of the highest two, and so on, so that each
// can get their space before the next are let in.
pub fn intakes(conference: Conference, talks: [TalkId]) -> List<List<TalkId>> {
  var levels = talks.map(talk => priority(conference.talks[talk])).sorted()
  levels.dedup()
  levels.reversed().map(level => talks.filter(talk => priority(conference.talks[talk]) >= level))
}

// Has the fixed talks, and each other talk whose old place is still free after those before it.
// Plenaries go before ordinary talks.
pub fn first_draft(conference: Conference) -> Draft {
  claim identical(result.conference, conference)
  claim keeps_promises(conference, result.timetable)
  claim if needs_no_revision(conference) { moves_nothing(conference, result.timetable) }
  claim keeps_all_that_could_stay(conference, result.timetable)

  var draft = Draft(conference)
  for id, talk in conference.talks {
    invariant every other in 0..conference.talks.size {
      has_old_place(conference, draft.timetable, other)
        == (other < id and conference.talks[other].is_fixed())
    }

    if talk.is_fixed() and not put_back(edit draft, id) {
      panic("a promise that can't be kept is refused as it's read")
    }
  }

  for id, talk in conference.talks {
    if talk.is_plenary and draft.timetable[id] is none { _ = put_back(edit draft, id) }
  }

  for id in 0..conference.talks.size {
    invariant has_all_that_could_stay(conference, draft.timetable, id)
    invariant has_only_old_places(conference, draft.timetable)

    if draft.timetable[id] is none { _ = put_back(edit draft, id) }
  }

  draft
}

// Of the first `count` talks, each is in its old place if it could be.
spec fn has_all_that_could_stay(
  conference: Conference,
  timetable: [Placement?],
  count: Int,
) -> Bool {
  every other: List<Placement?> {
    every talk in 0..count {
      if shows_it_could_stay(conference, other, timetable, talk) {
        has_old_place(conference, timetable, talk)
      }
    }
  }
}

// The other timetable is valid, and has the talk in its old place beside all that are in theirs.
spec fn shows_it_could_stay(
  conference: Conference,
  other: [Placement?],
  timetable: [Placement?],
  talk: Int,
) -> Bool {
  obeys_rules(conference, other)
    and keeps_places(conference, timetable, other)
    and has_old_place(conference, other, talk)
}

spec fn has_only_old_places(conference: Conference, timetable: [Placement?]) -> Bool {
  every talk, entry in timetable { entry is none or has_old_place(conference, timetable, talk) }
}

// Gives an unplaced talk its old place, if that's a gap.
pub fn put_back(edit draft: Draft, talk: TalkId) -> Bool {
  require draft.timetable[talk] is none
  claim draft.timetable == (old draft.timetable).with_item_at(talk, draft.timetable[talk])
  claim if result {
    has_old_place(draft.conference, draft.timetable, talk)
  } else {
    draft.timetable[talk] is none
  }

  claim every same: List<Placement?> {
    if shows_it_could_stay(draft.conference, same, old draft.timetable, talk)
        and has_only_old_places(draft.conference, old draft.timetable) {
      result
    }
  }

  prove every same: List<Placement?> {
    if shows_it_could_stay(draft.conference, same, draft.timetable, talk)
        and has_only_old_places(draft.conference, draft.timetable) {
      same[talk] is some(wanted) and is_gap_for(draft.conference, draft.timetable, talk, wanted)
    }
  } by {
    old_place_is_free(draft.conference, same, draft.timetable, talk)
  }

  placed = old_placement(draft.conference, talk) else return false
  draft.insert(talk, placed)
}

// If some old places are allowed together, then any few of them leave a gap for the next.
proof fn old_place_is_free(
  conference: Conference,
  same: [Placement?],
  timetable: [Placement?],
  talk: TalkId,
) {
  require shows_it_could_stay(conference, same, timetable, talk)
  require obeys_rules(conference, timetable), has_only_old_places(conference, timetable)
  require talk < timetable.size, timetable[talk] is none
  claim same[talk] is some(wanted) and is_gap_for(conference, timetable, talk, wanted)
}

// Forgets every old place but the promises. The other talks each go down in priority, so those
// that had a place still come first.
pub fn without_old_places(conference: Conference) -> Conference {
  claim every timetable: List<Placement?> {
    obeys_rules(result, timetable) == obeys_rules(conference, timetable)
      and keeps_promises(result, timetable) == keeps_promises(conference, timetable)
  }

  var loose = copy conference
  for edit talk in loose.talks {
    if not talk.is_fixed() {
      talk.past = if talk.past is :placed(_) { :new } else { :unplaced }
    }
  }

  loose
}
