// How a timetable compares with the program that's being revised.
import ./conference { Conference, Span, TalkId }
import ./timetable { Placement }

pub spec fn was_placed_at(conference: Conference, talk: Int, placed: Placement) -> Bool {
  0 <= talk < conference.talks.size
    and conference.talks[talk].past is :placed(place)
    and placed.time.start == place.start
    and place.room == some(placed.room)
}

// Returns the talk's old place, at its present length, if that's still in a room and a slot.
pub fn old_placement(conference: Conference, talk: TalkId) -> Placement? {
  :placed(place) = conference.talks[talk].past else return none
  time = Span { start: place.start, end: place.start + conference.talks[talk].minutes }
  slot = try conference.slots.find_where(slot => slot.covers(time))
  Placement { slot, room: try place.room, time }
}
