// How a timetable compares with the program that's being revised.
import ./conference { Conference, Span, TalkId }
import ./timetable { Placement }

// A place is a date, a start and a room, so the talk's length doesn't matter.
pub spec fn has_old_place(conference: Conference, timetable: [Placement?], talk: Int) -> Bool {
  0 <= talk < conference.talks.size
    and conference.talks[talk].past is :placed(place)
    and timetable.get(talk) is some(some(placed))
    and placed.time.start == place.start
    and place.room == some(placed.room)
}

pub fn is_in_old_place(conference: Conference, timetable: [Placement?], talk: TalkId) -> Bool {
  claim result == has_old_place(conference, timetable, talk)

  :placed(place) = conference.talks[talk].past else return false
  timetable[talk] is some(placed) and placed.time.start == place.start and place.room == placed.room
}

// Returns the talk's old place, at its present length, if that's still in a room and a slot.
pub fn old_placement(conference: Conference, talk: TalkId) -> Placement? {
  :placed(place) = conference.talks[talk].past else return none
  time = Span { start: place.start, end: place.start + conference.talks[talk].minutes }
  slot = try conference.slots.find_where(slot => slot.covers(time))
  Placement { slot, room: try place.room, time }
}
