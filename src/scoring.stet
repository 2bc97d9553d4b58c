// Puts a number on how badly a draft arranges the talks that it has placed.
import ./conference { Conference, Room, RoomId, SlotId, TalkId, all_ids }
import ./draft { Draft, SessionId }
import ./interest { Interest }
import ./old_places { is_in_old_place }
import ./revising { Shortfall, shortfall }
import ./themes
import ./timetable { time_of }

// The cost of one person who can't hear a talk that they marked, or finds no seat there.
const disappointment = 4

// The cost of one person whose two talks are in parallel sessions, but don't overlap.
const room_change = 1

pub type Scorer {
  pub readonly interest: Interest,
  rooms: List<RoomId>,  // largest first
  // A talk that's outside its session's theme costs as much as disappointing an average audience.
  pub readonly off_theme: Int,
}

// All that's sought of a program, most important first. Less is better.
pub data Standing { shortfall: Shortfall, unplaced_marks: Int, cost: Int }

pub Standing is Ordered

pub fn Scorer.new(conference: Conference) -> Scorer {
  interest = Interest(conference.wishlists, conference.talks.size)
  average_audience = interest.marks.sum(marks => Int(marks)) / max(conference.talks.size, 1)
  Scorer {
    interest,
    rooms: all_ids(conference.rooms.size).sorted_by(room => -conference.rooms[room].seats),
    off_theme: disappointment * max(average_audience, 1),
  }
}

// Two drafts that differ only in these sessions compare as they would with all of them.
pub fn Scorer.standing(self, draft: Draft, sessions: [SessionId]) -> Standing {
  unplaced = all_ids(draft.timetable.size).filter(talk => draft.timetable[talk] is none)
  Standing {
    shortfall: shortfall(draft.conference, draft.timetable),
    unplaced_marks: unplaced.sum(talk => Int(@interest.marks[talk])),
    cost: @cost(draft, sessions),
  }
}

// Returns every part of the draft's cost that depends on these sessions. So if only they change,
// this changes by as much as the whole draft's cost does.
pub fn Scorer.cost(self, draft: Draft, sessions: [SessionId]) -> Int {
  var total = 0
  for at, session in sessions {
    slot = draft.slot_of(session)
    counted = sessions[..at]
    total += @session_cost(draft.conference, draft.sessions[session])
    for other in draft.first_session(slot)..draft.first_session(slot + 1) {
      if other != session and not counted.has(other) { total += @rivalry(draft, session, other) }
    }

    if counted.all(other => draft.slot_of(other) != slot) { total += @crowding(draft, slot) }
  }

  total
}

// Opening a session costs less than going off theme, so related talks gather and others stay apart.
fn Scorer.session_cost(self, conference: Conference, talks: [TalkId]) -> Int {
  if talks.is_empty() { return 0 }
  @off_theme / 2 + @off_theme * themes.off_theme_count(conference, talks)
}

// The cost of setting two sessions against each other.
fn Scorer.rivalry(self, draft: Draft, first: SessionId, second: SessionId) -> Int {
  var total = 0
  for a in draft.sessions[first] {
    time = time_of(draft.timetable, a)
    for b in draft.sessions[second] {
      weight = if time.overlaps(time_of(draft.timetable, b)) { disappointment } else { room_change }
      total += weight * @interest.marked_both(a, b)
    }
  }

  total
}

// The cost of the seats that a slot will lack once its rooms are given out by size. Marks stand in
// for the crowds, which are too slow to estimate at every step.
fn Scorer.crowding(self, draft: Draft, slot: SlotId) -> Int {
  marks = @interest.marks
  rooms = draft.conference.rooms
  var peaks = List<(Int, SessionId)>(), kept = List<RoomId>(), lacking = 0
  for room in 0..rooms.size {
    session = draft.first_session(slot) + room
    talks = draft.sessions[session]
    if draft.conference.is_revision
        and talks.any(talk => is_in_old_place(draft.conference, draft.timetable, talk)) {
      kept.push(room)
      lacking += @seats_lacking(talks, rooms[room])
      continue
    }

    var peak = 0
    for talk in talks { peak = max(peak, marks[talk]) }

    // A session that fits the smallest room lacks no seats, and ranks below all that might.
    if peak > rooms[@rooms[rooms.size - 1]].seats { peaks.push((peak, session)) }
  }

  peaks.sort_by(((peak, _)) => -peak)
  var rank = 0
  for (_, session) in peaks {
    while kept.has(@rooms[rank]) { rank += 1 }
    lacking += @seats_lacking(draft.sessions[session], rooms[@rooms[rank]])
    rank += 1
  }

  disappointment * lacking
}

fn Scorer.seats_lacking(self, talks: [TalkId], room: Room) -> Int {
  talks.sum(talk => max(@interest.marks[talk] - room.seats, 0))
}
