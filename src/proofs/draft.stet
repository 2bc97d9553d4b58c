// The terms and lemmas that only the proofs in draft.stet use.
part of draft

pub proof fn session_has_one_place(conference: Conference, placed: Placement) {
  require placed.room < conference.rooms.size, placed.slot < conference.slots.size

  about session_of(conference, placed)
  claim 0 <= session_of(conference, placed) < conference.slots.size * conference.rooms.size
  claim session_of(conference, placed) / conference.rooms.size == placed.slot
  claim session_of(conference, placed) % conference.rooms.size == placed.room
}

// It covers the first `count` talks.
spec fn lists_each_speakers_talks(
  conference: Conference,
  lists: [List<TalkId>],
  count: Int,
) -> Bool {
  lists.size == conference.speakers.size
    and (every speaker, talks in lists {
      every talk in talks {
        talk < conference.talks.size and conference.talks[talk].speakers.has(speaker)
      }
    })
    and every id, talk in conference.talks {
      if id < count {
        every speaker in talk.speakers { speaker < lists.size and lists[speaker].has(id) }
      }
    }
}

spec fn is_among(session: Int, sessions: [SessionId]) -> Bool {
  any other in sessions { other == session }
}

// Returns the talk's entry, or none if it's in one of these sessions.
pub spec fn outside(
  conference: Conference,
  entry: Placement?,
  sessions: [SessionId],
) -> Placement? {
  if entry is some(placed) and is_among(session_of(conference, placed), sessions) {
    none
  } else {
    entry
  }
}

pub spec fn differ_only_in(
  conference: Conference,
  a: [Placement?],
  b: [Placement?],
  sessions: [SessionId],
) -> Bool {
  a.size == b.size and every talk in 0..a.size {
    outside(conference, a[talk], sessions) == outside(conference, b[talk], sessions)
  }
}

// The undo has everything that its sessions held, and each session's talks are in order.
spec fn is_full_record(
  conference: Conference,
  placements: [(TalkId, Placement)],
  before: [Placement?],
  sessions: [SessionId],
) -> Bool {
  (every entry in placements {
    entry.0 < before.size
      and before[entry.0] == some(entry.1)
      and is_among(session_of(conference, entry.1), sessions)
  })
    and (every talk in 0..before.size {
      if outside(conference, before[talk], sessions) != before[talk] {
        any entry in placements { entry.0 == talk }
      }
    })
    and every i in 0..placements.size {
      every j in 0..i {
        if session_of(conference, placements[j].1) == session_of(conference, placements[i].1) {
          placements[j].1.time.end + conference.changeover <= placements[i].1.time.start
        }
      }
    }
}

spec fn is_recorded(
  after: [(TalkId, Placement)],
  before: [(TalkId, Placement)],
  timetable: [Placement?],
  talks: [TalkId],
) -> Bool {
  after.size == before.size + talks.size
    and (every i, entry in before { after[i] == entry })
    and every i in before.size..after.size {
      after[i].0 == talks[i - before.size]
        and after[i].0 < timetable.size
        and timetable[after[i].0] == some(after[i].1)
    }
}

proof fn record_one_more(
  conference: Conference,
  earlier: [(TalkId, Placement)],
  placements: [(TalkId, Placement)],
  before: [Placement?],
  now: [Placement?],
  done: [SessionId],
  session: SessionId,
  talks: [TalkId],
) {
  require now.size == before.size,
    every talk, entry in before { now[talk] == outside(conference, entry, done) }
  require is_full_record(conference, earlier, before, done),
    is_recorded(placements, earlier, now, talks)
  require is_running_order(conference, now, session, talks)
  claim is_full_record(conference, placements, before, done + [session])
}

spec fn is_partly_restored(
  conference: Conference,
  timetable: [Placement?],
  undo: Undo,
  count: Int,
) -> Bool {
  timetable.size == undo.before.size
    and 0 <= count <= undo.placements.size
    and every talk, entry in undo.before {
      timetable[talk]
        == if any i in 0..count { undo.placements[i].0 == talk } {
          entry
        } else {
          outside(conference, entry, undo.sessions)
        }
    }
}

proof fn next_can_be_restored(
  conference: Conference,
  timetable: [Placement?],
  undo: Undo,
  at: Size,
) {
  require obeys_rules(conference, undo.before),
    is_full_record(conference, undo.placements, undo.before, undo.sessions)
  require is_partly_restored(conference, timetable, undo, at), at < undo.placements.size
  claim can_come_last(conference, timetable, undo.placements[at].0, undo.placements[at].1)
}

spec fn is_in_the_way(entry: Placement?, time: Span, pause: Int) -> Bool {
  entry is some(busy) and gap(time, busy.time) < pause
}

spec fn is_empty_session(
  conference: Conference,
  timetable: [Placement?],
  session: SessionId,
) -> Bool {
  every talk in 0..timetable.size { not is_in(conference, timetable, talk, session) }
}

// The session has only these talks so far, and none ends later than it does in the goal.
spec fn is_ahead_of(
  conference: Conference,
  goal: [Placement?],
  timetable: [Placement?],
  session: SessionId,
  done: [TalkId],
) -> Bool {
  goal.size == timetable.size and every talk, entry in timetable {
    if entry is some(placed) and session_of(conference, placed) == session {
      (any other in done { other == talk })
        and goal[talk] is some(wanted)
        and placed.time.end <= wanted.time.end
    }
  }
}

// Starting talks as early as they can never takes away the place that the next one has in the goal.
proof fn next_of_goal_fits(
  conference: Conference,
  goal: [Placement?],
  timetable: [Placement?],
  session: SessionId,
  talks: [TalkId],
  at: Size,
) {
  require at < talks.size,
    is_goal(conference, goal, timetable, session, talks),
    obeys_rules(conference, timetable)
  require is_ahead_of(conference, goal, timetable, session, talks[..at])
  claim talks[at] < goal.size
    and goal[talks[at]] is some(wanted)
    and session_of(conference, wanted) == session
    and can_come_last(conference, timetable, talks[at], wanted)
}

// A session's talks and changeovers add up to no more than the time until its last talk ends.
proof fn session_fits_slot(
  conference: Conference,
  timetable: [Placement?],
  session: SessionId,
  talks: [TalkId],
) {
  require obeys_rules(conference, timetable), talks.size > 0
  require every talk in talks { is_in(conference, timetable, talk, session) }
  require every i in 1..talks.size { comes_before(conference, timetable, talks[i - 1], talks[i]) }
  claim timetable[talks[talks.size - 1]] is some(last)
    and conference.slots[last.slot].start
        + talks.sum(talk => conference.talks[talk].minutes)
        + (talks.size - 1) * conference.changeover
      <= last.time.end
  decreases talks.size

  if talks.size > 1 {
    session_fits_slot(conference, timetable, session, talks[..talks.size - 1])
  }
}

// The talk had its old start in one of the sessions that were emptied.
spec fn is_held(conference: Conference, undo: Undo, talk: Int) -> Bool {
  0 <= talk < conference.talks.size
    and conference.talks[talk].past is :placed(place)
    and any entry in undo.placements { entry.0 == talk and entry.1.time.start == place.start }
}

spec fn has_held_start(
  conference: Conference,
  timetable: [Placement?],
  undo: Undo,
  talk: Int,
) -> Bool {
  not is_held(conference, undo, talk) or has_old_start(conference, timetable, talk)
}

spec fn has_held_starts(conference: Conference, timetable: [Placement?], undo: Undo) -> Bool {
  every talk in 0..conference.talks.size { has_held_start(conference, timetable, undo, talk) }
}

// If some times for a lineup unsettle no talk, then nor do any that give the held talks their
// starts.
proof fn holding_unsettles_nothing(
  conference: Conference,
  goal: [Placement?],
  timetable: [Placement?],
  undo: Undo,
  session: SessionId,
  talks: [TalkId],
) {
  require undo.sessions == [session],
    undo.applies_to(conference, timetable),
    obeys_rules(conference, timetable)
  require is_goal(conference, goal, undo.before, session, talks),
    unsettles_nothing(conference, undo.before, goal)
  require every talk in talks {
    is_in(conference, timetable, talk, session)
      and has_held_start(conference, timetable, undo, talk)
  }

  claim unsettles_nothing(conference, undo.before, timetable)
}
