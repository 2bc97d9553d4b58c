// A timetable that's being worked on. Its user chooses the talks of each session and their order,
// and the draft works out their times and refuses whatever would break a rule. A talk that has
// its old start or its old place keeps it, unless it's removed by name.
part proofs/draft

import ./conference { Conference, RoomId, SlotId, Span, Speaker, TalkId }
import ./old_places { has_old_start, is_old_place, is_old_start, unsettles_nothing }
import ./timetable {
  Placement, are_too_close, can_come, gap, gaps_match_rules, is_allowed, is_gap_for, is_in_session,
  is_open_to, obeys_rules, rival_a_plenary, speakers_are_free, suits_talk, time_of,
}

// Sessions are numbered slot by slot, with one for each room.
pub type SessionId = Size

pub type Draft {
  pub readonly conference: read Conference,
  pub readonly timetable: List<Placement?>,
  pub readonly sessions: List<List<TalkId>>,
  talks_by_speaker: List<List<TalkId>>,
}
  claim obeys_rules(@conference, @timetable)
  claim @sessions.size == @conference.slots.size * @conference.rooms.size
  claim every session, talks in @sessions {
    is_running_order(@conference, @timetable, session, talks)
  }
  claim lists_each_speakers_talks(@conference, @talks_by_speaker, @conference.talks.size)

// The talks that a session should have, in order.
pub data Lineup { session: SessionId, talks: List<TalkId> }

// What some sessions held before a change.
pub type Undo {
  pub readonly sessions: List<SessionId>,
  placements: List<(TalkId, Placement)>,
  pub readonly before: ProofOnly<List<Placement?>>,  // the whole timetable
}

pub spec fn session_of(conference: Conference, placed: Placement) -> Int {
  placed.slot * conference.rooms.size + placed.room
}

pub spec fn is_in(
  conference: Conference,
  timetable: [Placement?],
  talk: Int,
  session: Int,
) -> Bool {
  0 <= talk < timetable.size
    and timetable[talk] is some(placed)
    and session_of(conference, placed) == session
}

// The second talk starts at least a changeover after the first one ends.
pub spec fn comes_before(conference: Conference, timetable: [Placement?], a: Int, b: Int) -> Bool {
  0 <= a < timetable.size
    and 0 <= b < timetable.size
    and timetable[a] is some(first)
    and timetable[b] is some(second)
    and first.time.end + conference.changeover <= second.time.start
}

// These are all of the session's talks, in the order that they're given.
pub spec fn is_running_order(
  conference: Conference,
  timetable: [Placement?],
  session: Int,
  talks: [TalkId],
) -> Bool {
  (every talk in talks { is_in(conference, timetable, talk, session) })
    and (every talk in 0..timetable.size {
      if is_in(conference, timetable, talk, session) { talks.has(talk) }
    })
    and every i in 0..talks.size {
      every j in 0..i { comes_before(conference, timetable, talks[j], talks[i]) }
    }
}

// Nothing has changed since the undo was made, other than in its sessions.
pub spec fn Undo.applies_to(self, conference: Conference, timetable: [Placement?]) -> Bool {
  obeys_rules(conference, @before)
    and is_full_record(conference, @placements, @before, @sessions)
    and differ_only_in(conference, timetable, @before, @sessions)
}

pub fn Draft.new(conference: Conference) -> Draft {
  claim identical(result.conference, conference)

  Draft {
    conference,
    timetable: List<Placement?>.filled(conference.talks.size, none),
    sessions: List.filled(conference.slots.size * conference.rooms.size, List<TalkId>()),
    talks_by_speaker: talks_by_speaker(conference),
  }
}

fn talks_by_speaker(conference: Conference) -> List<List<TalkId>> {
  claim lists_each_speakers_talks(conference, result, conference.talks.size)

  var lists = List.filled(conference.speakers.size, List<TalkId>())
  for id, talk in conference.talks {
    for at, speaker in talk.speakers {
      invariant every i in 0..at { lists[talk.speakers[i]].has(id) }

      lists[speaker].push(id)
    }
  }

  lists
}

pub fn Draft.slot_of(self, session: SessionId) -> SlotId { session / @conference.rooms.size }

pub fn Draft.first_session(self, slot: SlotId) -> SessionId { slot * @conference.rooms.size }

pub fn Draft.session_at(self, placed: Placement) -> SessionId {
  @first_session(placed.slot) + placed.room
}

// Returns the minutes that these talks and their changeovers would leave over in a session.
pub fn Draft.spare_minutes(self, session: SessionId, talks: [TalkId]) -> Int {
  claim every goal: List<Placement?> {
    if obeys_rules(@conference, goal) and is_running_order(@conference, goal, session, talks) {
      result >= 0
    }
  } by {
    if obeys_rules(@conference, goal)
        and is_running_order(@conference, goal, session, talks)
        and talks.size > 0 {
      session_fits_slot(@conference, goal, session, talks)
    }
  }

  slot = @conference.slots[@slot_of(session)]
  changeovers = max(talks.size - 1, 0) * @conference.changeover
  slot.end - slot.start - changeovers - talks.sum(talk => @conference.talks[talk].minutes)
}

// A quick test, which only rules sessions out. It ignores the changeover, which the first talk of a
// session doesn't need, and that does no harm because the talk still has to be placed by the rules.
pub fn Draft.may_have_time_for(self, session: SessionId, talk: TalkId) -> Bool {
  @spare_minutes(session, @sessions[session]) >= @conference.talks[talk].minutes
}

// Says whether any of the lineups is too long for its slot, which is quicker than trying them.
pub fn Draft.would_overrun(self, lineups: [Lineup]) -> Bool {
  lineups.any(lineup => @spare_minutes(lineup.session, lineup.talks) < 0)
}

// Returns the minutes that the session has left for more talks. A closed room has none.
pub fn Draft.free_minutes(self, session: SessionId) -> Int {
  talks = @sessions[session]
  if talks.is_empty() and @has_plenary(@slot_of(session)) { return 0 }
  @spare_minutes(session, talks)
}

pub fn Draft.has_placed_all(self, talks: [TalkId]) -> Bool {
  talks.all(talk => @timetable[talk] is not none)
}

pub fn Draft.has_plenary(self, slot: SlotId) -> Bool {
  for session in @first_session(slot)..@first_session(slot + 1) {
    if not @sessions[session].is_empty() { return @is_plenary_session(session) }
  }

  false
}

// Adds the sessions of later slots that may have to wait for the speakers of these lineups, with
// the talks that they have now. Earlier slots come first, so `change` leaves the waiting to the
// later talk.
pub fn Draft.with_waiting_sessions(self, take lineups: List<Lineup>) -> List<Lineup> {
  // A session that waits may hold up another in turn, so the list grows as it's read.
  var all = lineups, at = 0
  while at < all.size {
    for session in @sessions_held_up_by(all[at]) {
      if all.all(lineup => lineup.session != session) {
        all.push(Lineup { session, talks: @sessions[session] })
      }
    }

    at += 1
  }

  all.sort_by(lineup => @slot_of(lineup.session))
  all
}

// Returns the sessions that need one of the lineup's speakers within a changeover of its slot's
// end.
fn Draft.sessions_held_up_by(self, lineup: Lineup) -> List<SessionId> {
  slot = @slot_of(lineup.session)
  end = @conference.slots[slot].end
  next = @conference.slots.get(slot + 1) else return []
  if next.start >= end + @conference.changeover { return [] }

  var sessions = List<SessionId>()
  for talk in lineup.talks {
    for speaker in @conference.talks[talk].speakers {
      for other in @talks_by_speaker[speaker] {
        later = @timetable[other] else continue
        if end <= later.time.start < end + @conference.changeover {
          sessions.push(@session_at(later))
        }
      }
    }
  }

  sessions
}

// The goal is a valid timetable in which the session has these talks, and no other has changed.
pub spec fn is_goal(
  conference: Conference,
  goal: [Placement?],
  timetable: [Placement?],
  session: SessionId,
  talks: [TalkId],
) -> Bool {
  obeys_rules(conference, goal)
    and is_running_order(conference, goal, session, talks)
    and differ_only_in(conference, goal, timetable, [session])
}

// Gives some sessions new lineups, and leaves unplaced any talk that they no longer have. If that
// can't be done, it changes nothing and returns none.
pub fn Draft.change(edit self, lineups: [Lineup]) -> Undo? {
  claim if result is some(undo) {
    undo.applies_to(@conference, @timetable)
  } else {
    @timetable == old @timetable
  }

  claim unsettles_nothing(@conference, old @timetable, @timetable)

  // A change to one session is refused only if no times at all would make it work, short of taking
  // a talk from its old start or place.
  claim every goal: List<Placement?> {
    if lineups.size == 1
        and is_goal(@conference, goal, old @timetable, lineups[0].session, lineups[0].talks)
        and unsettles_nothing(@conference, old @timetable, goal) {
      result is not none
    }
  }

  undo = @empty(lineups.map(lineup => lineup.session))
  spec emptied = @timetable

  prove every goal: List<Placement?> {
    if lineups.size == 1
        and is_goal(@conference, goal, old @timetable, lineups[0].session, lineups[0].talks) {
      is_goal(@conference, goal, emptied, lineups[0].session, lineups[0].talks)
    }
  }

  prove every goal: List<Placement?> {
    if unsettles_nothing(@conference, old @timetable, goal) {
      has_held_starts(@conference, goal, undo)
    }
  }

  for at, lineup in lineups {
    invariant at > 0 or @timetable == emptied
    invariant differ_only_in(@conference, @timetable, undo.before, undo.sessions)
    invariant if at == 1 {
      every talk in lineups[0].talks {
        is_in(@conference, @timetable, talk, lineups[0].session)
          and has_held_start(@conference, @timetable, undo, talk)
      }
    }

    if not @fill(lineup.session, lineup.talks, undo) {
      @restore(undo)
      return none
    }
  }

  prove every goal: List<Placement?> {
    if lineups.size == 1
        and is_goal(@conference, goal, old @timetable, lineups[0].session, lineups[0].talks)
        and unsettles_nothing(@conference, old @timetable, goal) {
      unsettles_nothing(@conference, old @timetable, @timetable)
    }
  } by {
    holding_unsettles_nothing(
      @conference,
      goal,
      @timetable,
      undo,
      lineups[0].session,
      lineups[0].talks,
    )
  }

  if @has_unsettled_a_talk(undo) {
    @restore(undo)
    return none
  }

  undo
}

fn Draft.has_unsettled_a_talk(self, undo: Undo) -> Bool {
  proved require undo.applies_to(@conference, @timetable)
  claim result == not unsettles_nothing(@conference, undo.before, @timetable)

  undo.placements.any(((id, was)) => {
    talk = @conference.talks[id]
    (is_old_start(talk, was) and not is_old_start(talk, @timetable[id]))
      or (is_old_place(talk, was) and not is_old_place(talk, @timetable[id]))
  })
}

// Returns the talk's old start, if it had that before the change.
fn Undo.held_start(self, conference: Conference, talk: TalkId) -> Int? {
  claim (result is not none) == is_held(conference, self, talk)
  claim result is none or result == conference.talks[talk].old_start()

  start = try conference.talks[talk].old_start()
  if @placements.any(((id, was)) => id == talk and was.time.start == start) { start } else { none }
}

// Gives an unplaced talk exactly this place, if it's a gap.
pub fn Draft.insert(edit self, talk: TalkId, placed: Placement) -> Bool {
  require @timetable[talk] is none
  claim result == is_gap_for(@conference, old @timetable, talk, placed)
  claim @timetable
    == if result { (old @timetable).with_item_at(talk, some(placed)) } else { old @timetable }

  if not @is_gap(talk, placed) { return false }
  proof gaps_match_rules(@conference, @timetable, talk, placed)
  session = @session_at(placed)
  position = @sessions[session].find_where(other => {
    time_of(@timetable, other).start >= placed.time.start
  }) else @sessions[session].size

  @timetable[talk] = placed
  @sessions[session].insert(position, talk)
  true
}

fn Draft.is_gap(self, talk: TalkId, placed: Placement) -> Bool {
  claim result == is_gap_for(@conference, @timetable, talk, placed)

  is_allowed(@conference, @conference.talks[talk], placed)
    and @is_open(talk, placed.slot, placed.room)
    and not @sessions[@session_at(placed)].any(other => @is_too_close(talk, placed, other))
    and @after_conflicts(talk, placed.time) == placed.time.start
}

// A plenary's session is the only one in its slot, so it's enough to look at one other session.
fn Draft.is_open(self, talk: TalkId, slot: SlotId, room: RoomId) -> Bool {
  require slot < @conference.slots.size
  claim result == is_open_to(@conference, @timetable, talk, slot, room)

  is_plenary = @conference.talks[talk].is_plenary
  for other in 0..@conference.rooms.size {
    invariant every entry in @timetable {
      if entry is some(busy) and busy.slot == slot { busy.room == room or busy.room >= other }
    }

    rival = @first_session(slot) + other
    if other == room or @sessions[rival].is_empty() { continue }
    prove every id in @sessions[rival] { is_in_session(@timetable[id], slot, other) }
    return not is_plenary and not @is_plenary_session(rival)
  }

  true
}

fn Draft.is_plenary_session(self, session: SessionId) -> Bool {
  @sessions[session].any(talk => @conference.talks[talk].is_plenary)
}

pub fn Draft.is_too_close(self, talk: TalkId, placed: Placement, other: TalkId) -> Bool {
  @timetable[other] is some(busy) and are_too_close(@conference, talk, placed, other, busy)
}

pub fn Draft.is_rival(self, talk: TalkId, placed: Placement, other: TalkId) -> Bool {
  @timetable[other] is some(busy) and rival_a_plenary(@conference, talk, placed, other, busy)
}

// Takes on a timetable that another draft has, or that this one had.
pub fn Draft.become(edit self, goal: [Placement?]) {
  proved require obeys_rules(@conference, goal)
  claim @timetable == goal

  for talk, entry in goal {
    if @timetable[talk] != entry { @remove(talk) }
  }

  for talk, entry in goal {
    if @timetable[talk] is none and entry is some(placed) { _ = @insert(talk, placed) }
  }
}

// Leaves a talk unplaced, and the others where they are.
pub fn Draft.remove(edit self, talk: TalkId) {
  claim @timetable == (old @timetable).with_item_at(talk, none)

  placed = @timetable[talk] else return
  session = @session_at(placed)
  position = @sessions[session].find(talk) else panic("a placed talk is in its session")
  @timetable[talk] = none
  _ = @sessions[session].remove(position)
}

// Leaves the talks of these sessions unplaced.
fn Draft.empty(edit self, take sessions: List<SessionId>) -> Undo {
  claim result.sessions == old sessions and result.before == old @timetable
  claim result.applies_to(@conference, @timetable)
  claim every talk, entry in old @timetable {
    @timetable[talk] == outside(@conference, entry, result.sessions)
  }

  var placements = List<(TalkId, Placement)>()
  for at, session in sessions {
    spec earlier = placements
    record(edit placements, @timetable, @sessions[session])
    proof record_one_more(
      @conference,
      earlier,
      placements,
      old @timetable,
      @timetable,
      sessions[..at],
      session,
      @sessions[session],
    )
    @clear(session)
  }

  Undo { sessions, placements, before: proof_only(old @timetable) }
}

fn record(edit placements: List<(TalkId, Placement)>, timetable: [Placement?], talks: [TalkId]) {
  claim is_recorded(placements, old placements, timetable, talks)

  for talk in talks {
    placements.push((talk, timetable[talk] else panic("a session's talks are placed")))
  }
}

// Takes back the latest change.
pub fn Draft.restore(edit self, undo: Undo) {
  proved require undo.applies_to(@conference, @timetable)
  claim @timetable == undo.before

  for at, session in undo.sessions {
    invariant every talk, entry in old @timetable {
      @timetable[talk] == outside(@conference, entry, undo.sessions[..at])
    }

    @clear(session)
  }

  for at, (talk, placed) in undo.placements {
    // The timetable is always a part of the one from before, so it's valid at every step.
    invariant is_partly_restored(@conference, @timetable, undo, at)

    proof next_can_be_restored(@conference, @timetable, undo, at)
    @put(talk, placed)
  }
}

fn Draft.clear(edit self, session: SessionId) {
  claim @timetable.size == old @timetable.size
  claim every talk, entry in old @timetable {
    @timetable[talk] == if is_in(@conference, old @timetable, talk, session) { none } else { entry }
  }

  for at, talk in @sessions[session] {
    invariant every other, entry in old @timetable {
      @timetable[other] == if @sessions[session][..at].has(other) { none } else { entry }
    }

    @timetable[talk] = none
  }

  @sessions[session].clear()
}

// The talk is unplaced, and could be given here after the rest of the session.
spec fn can_come_last(
  conference: Conference,
  timetable: [Placement?],
  talk: TalkId,
  placed: Placement,
) -> Bool {
  talk < timetable.size
    and timetable[talk] is none
    and placed.room < conference.rooms.size
    and suits_talk(conference, talk, placed.slot, placed.time)
    and speakers_are_free(conference, timetable, talk, placed.time)
    and is_open_to(conference, timetable, talk, placed.slot, placed.room)
    and every entry in timetable {
      if entry is some(busy) and busy.slot == placed.slot and busy.room == placed.room {
        busy.time.end + conference.changeover <= placed.time.start
      }
    }
}

fn Draft.put(edit self, talk: TalkId, placed: Placement) {
  proved require can_come_last(@conference, @timetable, talk, placed)
  claim @timetable == (old @timetable).with_item_at(talk, some(placed))

  // The place is a gap, and filling a gap breaks no rule.
  proof gaps_match_rules(@conference, @timetable, talk, placed)
  session = @session_at(placed)
  @timetable[talk] = placed
  @sessions[session].push(talk)
}

// Adds the talks to the end of a session, and stops at the first that doesn't fit.
fn Draft.fill(edit self, session: SessionId, talks: [TalkId], undo: Undo) -> Bool {
  claim differ_only_in(@conference, @timetable, old @timetable, [session])
  claim every goal: List<Placement?> {
    if is_empty_session(@conference, old @timetable, session)
        and is_goal(@conference, goal, old @timetable, session, talks)
        and has_held_starts(@conference, goal, undo) {
      result
    }
  }

  claim if result {
    every talk in talks {
      is_in(@conference, @timetable, talk, session)
        and has_held_start(@conference, @timetable, undo, talk)
    }
  }

  for at, talk in talks {
    // The talks so far end no later than in any timetable that would do, so the next one still
    // fits.
    invariant every goal: List<Placement?> {
      if is_empty_session(@conference, old @timetable, session)
          and is_goal(@conference, goal, old @timetable, session, talks)
          and has_held_starts(@conference, goal, undo) {
        is_ahead_of(@conference, goal, @timetable, session, talks[..at])
      }
    }

    next = @next_place(session, talk, undo.held_start(@conference, talk))
    prove every goal: List<Placement?> {
      if is_empty_session(@conference, old @timetable, session)
          and is_goal(@conference, goal, old @timetable, session, talks)
          and has_held_starts(@conference, goal, undo) {
        next is not none
          and is_ahead_of(
            @conference,
            goal,
            @timetable.with_item_at(talk, next),
            session,
            talks[..at + 1],
          )
      }
    } by {
      next_of_goal_fits(@conference, goal, @timetable, session, talks, at)
    }

    @put(talk, next else return false)
  }

  true
}

// Returns the first place for the talk after the rest of the session, and at `start` if that's
// given.
fn Draft.next_place(self, session: SessionId, talk: TalkId, start: Int?) -> Placement? {
  require @timetable[talk] is none
  claim if result is some(placed) {
    session_of(@conference, placed) == session
      and can_come_last(@conference, @timetable, talk, placed)
      and (start is none or start == placed.time.start)
  }

  claim every other: Placement {
    if session_of(@conference, other) == session
        and can_come_last(@conference, @timetable, talk, other)
        and (start is none or start == other.time.start) {
      result is some(placed) and placed.time.end <= other.time.end
    }
  }

  slot = @slot_of(session)
  room = session % @conference.rooms.size
  if not @is_open(talk, slot, room) { return none }
  room_is_free = match @sessions[session].last() {
    some(previous) => time_of(@timetable, previous).end + @conference.changeover
    none => @conference.slots[slot].start
  }

  time = try @earliest_time(talk, slot, max(room_is_free, start else room_is_free))
  if start is some(minute) and time.start != minute { return none }
  Placement { slot, room, time }
}

// Says whether an unplaced talk could be given in the slot, if it had a room to itself.
pub fn Draft.speakers_have_time(self, talk: TalkId, slot: SlotId) -> Bool {
  @earliest_time(talk, slot, @conference.slots[slot].start) is not none
}

// Returns the first time in the slot at which all of the talk's speakers are there and free.
fn Draft.earliest_time(self, id: TalkId, slot: SlotId, not_before: Int) -> Span? {
  proved require slot < @conference.slots.size and @conference.slots[slot].start <= not_before
  claim if result is some(time) {
    time.start >= not_before
      and suits_talk(@conference, id, slot, time)
      and speakers_are_free(@conference, @timetable, id, time)
  }

  claim every other: Span {
    if other.start >= not_before
        and suits_talk(@conference, id, slot, other)
        and speakers_are_free(@conference, @timetable, id, other) {
      result is some(time) and time.start <= other.start
    }
  }

  var start = not_before
  loop {
    // No time that would do is ever skipped.
    invariant every other: Span {
      if other.start >= not_before
          and suits_talk(@conference, id, slot, other)
          and speakers_are_free(@conference, @timetable, id, other) {
        start <= other.start
      }
    }

    time = try earliest_available(@conference, slot, id, start)
    start = @after_conflicts(id, time)
    if start == time.start { return time }
  }
}

// Returns the time's own start if the talk's speakers are free for it, and otherwise the minute
// when they're done with the talks that are in the way.
fn Draft.after_conflicts(self, id: TalkId, time: Span) -> Int {
  claim result >= time.start
  claim if result == time.start { speakers_are_free(@conference, @timetable, id, time) }
  claim every later: Span {
    if later.end >= time.end and speakers_are_free(@conference, @timetable, id, later) {
      result <= max(later.start, time.start)
    }
  }

  pause = @conference.changeover
  speakers = @conference.talks[id].speakers
  var start = time.start
  for at, speaker in speakers {
    invariant start >= time.start

    invariant if start == time.start {
      every i in 0..at {
        every other in @talks_by_speaker[speakers[i]] {
          not is_in_the_way(@timetable[other], time, pause)
        }
      }
    }

    spec start_so_far = start
    for done, other in @talks_by_speaker[speaker] {
      invariant start >= start_so_far

      invariant if start == time.start {
        every i in 0..done {
          not is_in_the_way(@timetable[@talks_by_speaker[speaker][i]], time, pause)
        }
      }

      busy = @timetable[other] else continue
      if @conference.lacks_changeover(time, busy.time) { start = max(start, busy.time.end + pause) }
    }
  }

  start
}

// Says whether the slot could hold the talk if there were no others.
pub fn could_hold(conference: Conference, slot: SlotId, talk: TalkId) -> Bool {
  claim result == any time: Span { suits_talk(conference, talk, slot, time) }

  earliest_available(conference, slot, talk, conference.slots[slot].start) is not none
}

// Returns the first time in the slot that lies in a window of each of the talk's speakers.
pub fn earliest_available(
  conference: Conference,
  slot: SlotId,
  id: TalkId,
  not_before: Int,
) -> Span? {
  proved require slot < conference.slots.size and conference.slots[slot].start <= not_before
  claim if result is some(time) {
    time.start >= not_before and suits_talk(conference, id, slot, time)
  }

  claim every other: Span {
    if other.start >= not_before and suits_talk(conference, id, slot, other) {
      result is some(time) and time.start <= other.start
    }
  }

  talk = conference.talks[id]
  var start = not_before
  while start + talk.minutes <= conference.slots[slot].end {
    invariant every other: Span {
      if other.start >= not_before and suits_talk(conference, id, slot, other) {
        start <= other.start
      }
    }

    tried = Span { start, end: start + talk.minutes }
    for speaker in talk.speakers {
      invariant start >= tried.start

      start = try earliest_start(conference.speakers[speaker], start, talk.minutes)
    }

    if start == tried.start { return tried }
  }

  none
}

fn earliest_start(speaker: Speaker, not_before: Int, minutes: Int) -> Int? {
  claim every time: Span {
    if time.start >= not_before and time.end - time.start == minutes and can_come(speaker, time) {
      result is some(start) and start <= time.start
    }
  }

  claim if result is some(start) {
    start >= not_before
      and (speaker.windows.is_empty() or any window in speaker.windows {
        window.start <= start and start + minutes <= window.end
      })
  }

  if speaker.windows.is_empty() { return not_before }
  window =
    try speaker.windows.first_where(window => max(window.start, not_before) + minutes <= window.end)
  max(window.start, not_before)
}
