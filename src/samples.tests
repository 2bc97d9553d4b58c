// Conferences for the tests of other modules.
import ./conference { Conference, Room, Span, Speaker, Talk }

pub fn talk(minutes: Int, speakers: [Size] = [], topics: [Size] = []) -> Talk {
  Talk { code: "", title: "", minutes, speakers, topics }
}

// Has slots of 65 minutes, which start at 0, 100 and so on. Each fits two talks of half an hour.
pub fn conference(talks: [Talk], slots: Size, seats: [Int]) -> Conference {
  Conference {
    talks,
    speakers: List.filled(4, Speaker { name: "" }),
    topics: ["Ants", "Bees", "Cats", "Dogs"],
    rooms: seats.map(count => Room { name: "", seats: count }),
    slots: List.filled_by(slots, slot => Span { start: 100 * slot, end: 100 * slot + 65 }),
    wishlists: [],
    changeover: 5,
  }
}
