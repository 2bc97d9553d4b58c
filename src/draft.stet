// A timetable that's being worked on. Its user chooses the talks of each session and their order,
// and the draft works out their times and refuses whatever would break a rule.
import ./conference { Conference, SlotId, Span, TalkId }
import ./timetable { Placement, time_of }

// Sessions are numbered slot by slot, with one for each room.
pub type SessionId = Size

pub type Draft {
  pub readonly conference: read Conference,
  pub readonly timetable: List<Placement?>,
  pub readonly sessions: List<List<TalkId>>,
  talks_by_speaker: List<List<TalkId>>,
}

// The talks that a session should have, in order.
pub data Lineup { session: SessionId, talks: List<TalkId> }

// What some sessions held before a change.
pub type Undo { sessions: List<SessionId>, placements: List<(TalkId, Placement)> }

pub fn Draft.new(conference: Conference) -> Draft {
  var talks_by_speaker = List.filled(conference.speakers.size, List<TalkId>())
  for id, talk in conference.talks {
    for speaker in talk.speakers { talks_by_speaker[speaker].push(id) }
  }

  Draft {
    conference,
    timetable: List<Placement?>.filled(conference.talks.size, none),
    sessions: List.filled(conference.slots.size * conference.rooms.size, List<TalkId>()),
    talks_by_speaker,
  }
}

pub fn Draft.slot_of(self, session: SessionId) -> SlotId { session / @conference.rooms.size }

pub fn Draft.first_session(self, slot: SlotId) -> SessionId { slot * @conference.rooms.size }

pub fn Draft.session_at(self, placed: Placement) -> SessionId {
  @first_session(placed.slot) + placed.room
}

// Returns the minutes that these talks and their changeovers would leave over in a session.
pub fn Draft.spare_minutes(self, session: SessionId, talks: [TalkId]) -> Int {
  slot = @conference.slots[@slot_of(session)]
  changeovers = max(talks.size - 1, 0) * @conference.changeover
  slot.end - slot.start - changeovers - talks.sum(talk => @conference.talks[talk].minutes)
}

// Gives some sessions new lineups, and leaves unplaced any talk that they no longer have. If that
// can't be done, it changes nothing and returns none.
pub fn Draft.change(edit self, lineups: [Lineup]) -> Undo? {
  var undo = Undo { sessions: lineups.map(lineup => lineup.session), placements: [] }
  for session in undo.sessions {
    for talk in @sessions[session] {
      undo.placements.push((talk, @timetable[talk] else panic("a session's talks are placed")))
    }

    @clear(session)
  }

  for lineup in lineups {
    for talk in lineup.talks {
      if not @append(lineup.session, talk) {
        @restore(undo)
        return none
      }
    }
  }

  undo
}

// Takes back the latest change.
pub fn Draft.restore(edit self, undo: Undo) {
  for session in undo.sessions { @clear(session) }
  for (talk, placed) in undo.placements {
    @timetable[talk] = placed
    @sessions[@session_at(placed)].push(talk)
  }
}

fn Draft.clear(edit self, session: SessionId) {
  for talk in @sessions[session] { @timetable[talk] = none }
  @sessions[session].clear()
}

fn Draft.append(edit self, session: SessionId, talk: TalkId) -> Bool {
  require @timetable[talk] is none

  slot = @slot_of(session)
  room_is_free = match @sessions[session].last() {
    some(previous) => time_of(@timetable, previous).end + @conference.changeover
    none => @conference.slots[slot].start
  }

  time = @earliest_time(talk, slot, room_is_free) else return false
  @timetable[talk] = Placement { slot, room: session % @conference.rooms.size, time }
  @sessions[session].push(talk)
  true
}

// Returns the first time in the slot at which all of the talk's speakers are there and free.
fn Draft.earliest_time(self, id: TalkId, slot: SlotId, not_before: Int) -> Span? {
  pause = @conference.changeover
  var start = not_before
  loop {
    time = try earliest_available(@conference, slot, id, start)
    start = time.start
    for speaker in @conference.talks[id].speakers {
      for other in @talks_by_speaker[speaker] {
        busy = @timetable[other] else continue
        is_too_close = time.start < busy.time.end + pause and busy.time.start < time.end + pause
        if busy.slot == slot and is_too_close { start = max(start, busy.time.end + pause) }
      }
    }

    if start == time.start { return time }
  }
}

// Says whether the slot could hold the talk if there were no others.
pub fn could_hold(conference: Conference, slot: SlotId, talk: TalkId) -> Bool {
  earliest_available(conference, slot, talk, conference.slots[slot].start) is not none
}

// Returns the first time in the slot that lies in a window of each of the talk's speakers.
fn earliest_available(conference: Conference, slot: SlotId, id: TalkId, not_before: Int) -> Span? {
  talk = conference.talks[id]
  var start = not_before
  while start + talk.minutes <= conference.slots[slot].end {
    tried = start
    for speaker in talk.speakers {
      start = try earliest_start(conference.speakers[speaker].windows, start, talk.minutes)
    }

    if start == tried { return Span { start, end: start + talk.minutes } }
  }

  none
}

fn earliest_start(windows: [Span], not_before: Int, minutes: Int) -> Int? {
  if windows.is_empty() { return not_before }
  window = try windows.first_where(window => max(window.start, not_before) + minutes <= window.end)
  max(window.start, not_before)
}
