import ./conference { Past, Span }
import ./samples { talk, was_at }

fn rooms_with(seats: [Int]) -> List<Room> { seats.map(count => Room { name: "", seats: count }) }

// Returns the room that each talk ends up in, given its slot, its room so far and its crowd.
fn rooms_after(seats: [Int], talks: [(Int, Int, Int)], pasts: [Past] = []) -> List<Int> {
  slots: List<Span> = [Span { start: 0, end: 60 }, Span { start: 60, end: 120 }]
  conference = Conference {
    talks: List.filled_by(talks.size, id => talk(60, past: pasts.get(id) else :new)),
    speakers: [],
    topics: [],
    rooms: rooms_with(seats),
    slots,
    wishlists: [],
    changeover: 0,
  }

  timetable = talks.map(((slot, room, _)) => some(Placement { slot, room, time: slots[slot] }))
  crowds = talks.map(((_, _, crowd)) => Size(crowd))
  assign(conference, timetable, crowds).filter_map(entry => entry.map(placed => Int(placed.room)))
}

test "rooms are matched by size, in whatever order they're listed" {
  expect match_by_size([10, 90, 40], rooms_with([50, 20, 300])) == [1, 2, 0]
  expect match_by_size([7, 7, 7], rooms_with([50, 50, 50])) == [0, 1, 2]
}

test "a session moves as a whole, by its fullest talk and not by its total" {
  expect rooms_after([100, 20], [(0, 0, 30), (0, 0, 30), (0, 1, 1), (0, 1, 40)]) == [1, 1, 0, 0]
}

test "each slot is matched by itself" {
  expect rooms_after([20, 100], [(0, 0, 9), (0, 1, 5), (1, 0, 5), (1, 1, 9)]) == [1, 0, 0, 1]
}

test "the smallest room is the one that stays empty" {
  expect rooms_after([20, 100], [(0, each(0, 1), 0)]) == [1]
}

test "a session with a talk in its old place keeps its room, and the others share the rest" {
  talks = [(0, 1, 90), (0, 1, 1), (0, 0, 2), (0, 2, 3)]
  expect rooms_after([100, 20, 50], talks, [:new, was_at(0, 1)]) == [1, 1, 2, 0]
  expect rooms_after([100, 20, 50], talks, [:new, each(was_at(5, 1), was_at(0, 0))]) == [0, 0, 1, 2]
}
