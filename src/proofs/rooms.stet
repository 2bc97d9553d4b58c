// Why moving whole sessions between rooms keeps a timetable's rules.
part of rooms

// Each room's session goes to a real room, and each room gets exactly one.
spec fn is_shuffle(moves: [RoomId], count: Int) -> Bool {
  moves.size == count
    and (every a, room in moves {
      room < count and every b in 0..a { moves[b] != room }
    })
    and (every room in 0..count { moves.has(room) })
}

// `moves` says, for each slot and room, where that session went.
spec fn is_moved(
  after: [Placement?],
  before: [Placement?],
  moves: [List<RoomId>],
  conference: Conference,
) -> Bool {
  moves.size == conference.slots.size
    and (every slot_moves in moves { is_shuffle(slot_moves, conference.rooms.size) })
    and have_same_times(after, before)
    and every talk, entry in before {
      if entry is some(placed) {
        placed.slot < conference.slots.size
          and placed.room < conference.rooms.size
          and is_in_session(after[talk], placed.slot, moves[placed.slot][placed.room])
      }
    }
}

// What `rooms_suit_crowds` asks of one slot, in terms of the sessions before they're moved.
spec fn suits_crowds(
  moves: [RoomId],
  conference: Conference,
  timetable: [Placement?],
  crowds: [Size],
  slot: Int,
) -> Bool {
  is_shuffle(moves, conference.rooms.size)
    and crowds.size == timetable.size
    and (every room in 0..moves.size {
      if keeps_room(conference, timetable, slot, room) { moves[room] == room }
    })
    and every talk, entry in timetable {
      every home in 0..moves.size {
        every room in 0..moves.size {
          if is_in_session(entry, slot, home)
              and draws_fewer(timetable, crowds, slot, room, crowds[talk])
              and not keeps_room(conference, timetable, slot, home)
              and not keeps_room(conference, timetable, slot, room) {
            conference.rooms[moves[room]].seats <= conference.rooms[moves[home]].seats
          }
        }
      }
    }
}

proof fn moving_keeps_rules(
  after: [Placement?],
  before: [Placement?],
  moves: [List<RoomId>],
  conference: Conference,
) {
  require is_moved(after, before, moves, conference), obeys_rules(conference, before)
  claim obeys_rules(conference, after)
}

proof fn moved_rooms_suit_crowds(
  after: [Placement?],
  before: [Placement?],
  moves: [List<RoomId>],
  conference: Conference,
  crowds: [Size],
) {
  require is_moved(after, before, moves, conference), crowds.size == before.size
  require every slot in 0..moves.size {
    suits_crowds(moves[slot], conference, before, crowds, slot)
  }

  claim rooms_suit_crowds(conference, after, crowds)
}

// A gap after the move would have been one before it, in the room that its session came from.
proof fn moving_opens_no_gap(
  after: [Placement?],
  before: [Placement?],
  moves: [List<RoomId>],
  conference: Conference,
) {
  require is_moved(after, before, moves, conference)
  claim if leaves_no_gap(conference, before) { leaves_no_gap(conference, after) }

  prove every talk, entry in after {
    every placed: Placement {
      if entry is none and is_gap_for(conference, after, talk, placed) {
        not leaves_no_gap(conference, before)
      }
    }
  } by {
    if entry is none and is_gap_for(conference, after, talk, placed) {
      prove moves[placed.slot].has(placed.room)
      if moves[placed.slot].find(placed.room) is some(room) {
        prove is_gap_for(conference, before, talk, Placement { ..placed, room })
      }
    }
  }
}

// `matched` shuffles the positions in `shared`, and every other room stays as it is.
proof fn shuffling_some_shuffles_all(moves: [RoomId], shared: [RoomId], matched: [RoomId]) {
  require is_shuffle(matched, shared.size)
  require every at, room in shared {
    room < moves.size and every other in 0..at { shared[other] != room }
  }

  require every room, to in moves {
    to == if shared.find(room) is some(at) { shared[matched[at]] } else { room }
  }

  claim is_shuffle(moves, moves.size)

  prove every at, room in shared {
    shared.find(room) == at and moves[room] == shared[matched[at]]
  }

  prove every room in 0..moves.size { moves.has(room) }
}
