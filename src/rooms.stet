// Gives the bigger crowds the bigger rooms.
part proofs/rooms

import ./conference { Conference, Room, RoomId, SlotId, TalkId, all_ids, are_distinct_ids }
import ./old_places { has_old_place, is_in_old_place }
import ./timetable {
  Placement, have_same_times, is_gap_for, is_in_session, leaves_no_gap, obeys_rules, session_talks,
}

// If a talk draws more people than every talk of another session in its slot, that session doesn't
// have a bigger room. Nor is a bigger room left empty. This leaves out sessions that keep their
// room.
pub spec fn rooms_suit_crowds(
  conference: Conference,
  timetable: [Placement?],
  crowds: [Size],
) -> Bool {
  crowds.size == timetable.size and every talk, entry in timetable {
    if entry is some(placed) {
      placed.room < conference.rooms.size and every room in 0..conference.rooms.size {
        if draws_fewer(timetable, crowds, placed.slot, room, crowds[talk])
            and not keeps_room(conference, timetable, placed.slot, room)
            and not keeps_room(conference, timetable, placed.slot, placed.room) {
          conference.rooms[room].seats <= conference.rooms[placed.room].seats
        }
      }
    }
  }
}

// The session has a talk that's in its old place.
spec fn keeps_room(conference: Conference, timetable: [Placement?], slot: Int, room: Int) -> Bool {
  any talk, entry in timetable {
    is_in_session(entry, slot, room) and has_old_place(conference, timetable, talk)
  }
}

spec fn draws_fewer(
  timetable: [Placement?],
  crowds: [Size],
  slot: Int,
  room: Int,
  limit: Int,
) -> Bool {
  crowds.size == timetable.size and every talk, entry in timetable {
    if is_in_session(entry, slot, room) { crowds[talk] < limit }
  }
}

// A session's room has to hold the crowd at its fullest talk. An empty session has no crowd.
pub fn peak_crowd(talks: [TalkId], crowds: [Size]) -> Size? {
  claim (result is none) == talks.is_empty()
  claim if result is some(peak) {
    (every talk in talks { talk < crowds.size and crowds[talk] <= peak })
      and any talk in talks { crowds[talk] == peak }
  }

  talks.map(talk => crowds[talk]).max()
}

// Moves whole sessions between the rooms of each slot. `crowds` has one number for each talk.
pub fn assign(conference: Conference, timetable: [Placement?], crowds: [Size]) -> List<Placement?> {
  proved require crowds.size == timetable.size
  proved require obeys_rules(conference, timetable)
  claim every talk in 0..timetable.size {
    if has_old_place(conference, timetable, talk) { has_old_place(conference, result, talk) }
  }

  claim never panics
  claim obeys_rules(conference, result) and have_same_times(result, timetable)
  claim rooms_suit_crowds(conference, result, crowds)
  claim if leaves_no_gap(conference, timetable) { leaves_no_gap(conference, result) }

  moves =
    List.filled_by(conference.slots.size, slot => slot_moves(conference, timetable, crowds, slot))

  moved = timetable.map(entry => entry.map(placed => {
    Placement { ..placed, room: moves[placed.slot][placed.room] }
  }))

  proof moving_keeps_rules(moved, timetable, moves, conference)
  proof moving_opens_no_gap(moved, timetable, moves, conference)
  proof moved_rooms_suit_crowds(moved, timetable, moves, conference, crowds)
  moved
}

// Returns the room that each of the slot's sessions should move to.
fn slot_moves(
  conference: Conference,
  timetable: [Placement?],
  crowds: [Size],
  slot: SlotId,
) -> List<RoomId> {
  proved require crowds.size == timetable.size and timetable.size == conference.talks.size
  claim suits_crowds(result, conference, timetable, crowds, slot)

  shared = shared_rooms(conference, timetable, slot)
  peaks = shared.map(room => rank(timetable, crowds, slot, room))
  matched = match_by_size(peaks, shared.map(room => conference.rooms[room]))
  moves: List<RoomId> = List.filled_by(conference.rooms.size, room => {
    if shared.find(room) is some(at) { shared[matched[at]] } else { room }
  })

  proof shuffling_some_shuffles_all(moves, shared, matched)
  moves
}

// Returns the rooms that no session of the slot keeps.
fn shared_rooms(conference: Conference, timetable: [Placement?], slot: SlotId) -> List<RoomId> {
  proved require timetable.size == conference.talks.size
  claim are_distinct_ids(result, conference.rooms.size)
  claim every room in 0..conference.rooms.size {
    result.has(room) == not keeps_room(conference, timetable, slot, room)
  }

  all_ids(conference.rooms.size).filter(room => {
    not session_talks(timetable, slot, room)
      .any(talk => is_in_old_place(conference, timetable, talk))
  })
}

// An empty session ranks below one that nobody marked, so the smallest rooms are left unused.
fn rank(timetable: [Placement?], crowds: [Size], slot: SlotId, room: RoomId) -> Int {
  proved require crowds.size == timetable.size
  claim every talk, entry in timetable {
    if is_in_session(entry, slot, room) { crowds[talk] <= result }
  }

  claim result == -1
    or any talk, entry in timetable { is_in_session(entry, slot, room) and crowds[talk] == result }

  peak_crowd(session_talks(timetable, slot, room), crowds) else -1
}

// Returns a different room for each crowd.
fn match_by_size(crowds: [Int], rooms: [Room]) -> List<RoomId> {
  require crowds.size == rooms.size
  proved require every crowd in crowds { crowd >= -1 }
  claim never panics
  claim result.size == crowds.size and every room in result { room < rooms.size }
  claim every room in 0..rooms.size { result.has(room) }
  claim every a in 0..crowds.size {
    every b in 0..crowds.size {
      (a == b or result[a] != result[b])
        and if crowds[a] > crowds[b] { rooms[result[a]].seats >= rooms[result[b]].seats }
    }
  }

  by_crowd = all_ids(crowds.size).sorted_by(at => -crowds[at])
  prove every at in 0..crowds.size { all_ids(crowds.size)[at] == at and by_crowd.has(at) }
  by_seats = all_ids(rooms.size).sorted_by(room => -rooms[room].seats)
  matched = List.filled_by(
    crowds.size,
    at => by_seats[by_crowd.find(at) else panic("every crowd is ranked")],
  )
  prove every place, at in by_crowd {
    by_crowd.find(at) == place and matched[at] == by_seats[place]
  }

  matched
}
