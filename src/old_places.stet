// How a timetable compares with the program that's being revised.
import ./conference { Conference, RoomId, Span, Talk, TalkId }
import ./timetable { Placement, obeys_rules }

// The talk has the date and start that it had, in any room and whatever its length is now.
pub spec fn has_old_start(conference: Conference, timetable: [Placement?], talk: Int) -> Bool {
  0 <= talk < conference.talks.size
    and conference.talks[talk].past is :placed(place)
    and timetable.get(talk) is some(some(placed))
    and placed.time.start == place.start
}

pub spec fn has_old_place(conference: Conference, timetable: [Placement?], talk: Int) -> Bool {
  0 <= talk < conference.talks.size
    and conference.talks[talk].past is :placed(place)
    and timetable.get(talk) is some(some(placed))
    and placed.time.start == place.start
    and place.room == some(placed.room)
}

// No talk has lost its old start or its old place.
pub spec fn unsettles_nothing(
  conference: Conference,
  before: [Placement?],
  after: [Placement?],
) -> Bool {
  every talk in 0..conference.talks.size {
    (if has_old_start(conference, before, talk) { has_old_start(conference, after, talk) })
      and if has_old_place(conference, before, talk) { has_old_place(conference, after, talk) }
  }
}

// Each talk that's in its old place in the first timetable is in the second too.
pub spec fn keeps_places(
  conference: Conference,
  first: [Placement?],
  second: [Placement?],
) -> Bool {
  every talk in 0..conference.talks.size {
    if has_old_place(conference, first, talk) { has_old_place(conference, second, talk) }
  }
}

// No talk is out of its old place if it could be there, beside the talks that are in theirs.
pub spec fn keeps_all_that_could_stay(conference: Conference, timetable: [Placement?]) -> Bool {
  every other: List<Placement?> {
    if obeys_rules(conference, other) and keeps_places(conference, timetable, other) {
      keeps_places(conference, other, timetable)
    }
  }
}

// Each fixed talk is exactly where it was promised.
pub spec fn keeps_promises(conference: Conference, timetable: [Placement?]) -> Bool {
  every id, talk in conference.talks {
    if talk.past is :placed(place) and place.is_fixed { has_old_place(conference, timetable, id) }
  }
}

// No talk has been moved or dropped.
pub spec fn moves_nothing(conference: Conference, timetable: [Placement?]) -> Bool {
  every id, talk in conference.talks {
    if talk.past is :placed(_) { has_old_place(conference, timetable, id) }
  }
}

pub spec fn has_no_new_talk(conference: Conference) -> Bool {
  every talk in conference.talks { talk.past is not :new }
}

// No talk is new, and the old places are all still allowed together.
pub spec fn needs_no_revision(conference: Conference) -> Bool {
  has_no_new_talk(conference) and any same: List<Placement?> {
    obeys_rules(conference, same) and moves_nothing(conference, same)
  }
}

// What every draft of a revision owes to the old program.
pub spec fn is_faithful(conference: Conference, timetable: [Placement?]) -> Bool {
  keeps_promises(conference, timetable)
    and if needs_no_revision(conference) { moves_nothing(conference, timetable) }
}

pub fn is_old_start(talk: Talk, entry: Placement?) -> Bool {
  talk.past is :placed(place) and entry is some(placed) and placed.time.start == place.start
}

pub fn is_old_place(talk: Talk, entry: Placement?) -> Bool {
  is_old_start(talk, entry) and talk.past is :placed(place) and place.room == entry?.room
}

pub fn is_in_old_place(conference: Conference, timetable: [Placement?], talk: TalkId) -> Bool {
  claim result == has_old_place(conference, timetable, talk)

  is_old_place(conference.talks[talk], timetable[talk])
}

// Returns the talk's old place, at its present length, if that's still in a room and a slot.
pub fn old_placement(conference: Conference, talk: TalkId) -> Placement? {
  :placed(place) = conference.talks[talk].past else return none
  at_old_start(conference, talk, try place.room)
}

// Returns the place in this room that has the talk's old start, if that's still in a slot.
pub fn at_old_start(conference: Conference, talk: TalkId, room: RoomId) -> Placement? {
  start = try conference.talks[talk].old_start()
  time = Span { start, end: start + conference.talks[talk].minutes }
  slot = try conference.slots.find_where(slot => slot.covers(time))
  Placement { slot, room, time }
}
