// Gives the bigger crowds the bigger rooms.
import ./conference { Conference, Room, RoomId, TalkId, all_ids }
import ./timetable { Placement, session_talks }

// A session's room has to hold the crowd at its fullest talk. An empty session has no crowd.
pub fn peak_crowd(talks: [TalkId], crowds: [Size]) -> Size? {
  talks.map(talk => crowds[talk]).max()
}

// Moves whole sessions between the rooms of each slot. `crowds` has one number for each talk.
pub fn assign(conference: Conference, timetable: [Placement?], crowds: [Size]) -> List<Placement?> {
  moves = List.filled_by(conference.slots.size, slot => {
    // An empty session ranks below one that nobody marked, so the smallest rooms are left unused.
    peaks: List<Int> = List.filled_by(conference.rooms.size, room => {
      peak_crowd(session_talks(timetable, slot, room), crowds) else -1
    })

    match_by_size(peaks, conference.rooms)
  })

  timetable.map(entry => entry.map(placed => {
    Placement { ..placed, room: moves[placed.slot][placed.room] }
  }))
}

// Returns a different room for each crowd.
fn match_by_size(crowds: [Int], rooms: [Room]) -> List<RoomId> {
  require crowds.size == rooms.size
  claim result.size == crowds.size and every room in result { room < rooms.size }
  claim every a in 0..crowds.size {
    every b in 0..crowds.size {
      (a == b or result[a] != result[b])
        and if crowds[a] > crowds[b] { rooms[result[a]].seats >= rooms[result[b]].seats }
    }
  }

  by_crowd = all_ids(crowds.size).sorted_by(at => -crowds[at])
  by_seats = all_ids(rooms.size).sorted_by(room => -rooms[room].seats)
  List.filled_by(crowds.size, at => by_seats[by_crowd.find(at) else panic("every crowd is ranked")])
}
