// Why trying each position in a session finds any gap that it has.
part of filling

spec fn is_gap_in(
  conference: Conference,
  timetable: [Placement?],
  session: SessionId,
  talk: TalkId,
  placed: Placement,
) -> Bool {
  is_gap_for(conference, timetable, talk, placed) and session_of(conference, placed) == session
}

// Returns the position in a running order that a talk at this time would have.
spec fn position_at(timetable: [Placement?], order: [TalkId], time: Span) -> Int {
  claim 0 <= result <= order.size

  order.find_where(
    talk => timetable.get(talk) is some(some(placed)) and placed.time.start >= time.start
  ) else order.size
}

// Putting a talk in a gap gives a valid timetable, with that talk added to the session's order.
proof fn gap_makes_goal(
  conference: Conference,
  timetable: [Placement?],
  session: SessionId,
  order: [TalkId],
  talk: TalkId,
  placed: Placement,
  position: Int,
  talks: [TalkId],
) {
  require obeys_rules(conference, timetable),
    is_running_order(conference, timetable, session, order)
  require talk < timetable.size,
    timetable[talk] is none,
    is_gap_in(conference, timetable, session, talk, placed)
  require position == position_at(timetable, order, placed.time),
    talks == order[..position] + [talk] + order[position..]
  claim is_goal(conference, timetable.with_item_at(talk, some(placed)), timetable, session, talks)

  gaps_match_rules(conference, timetable, talk, placed)
  spec goal = timetable.with_item_at(talk, some(placed))

  // The talk comes after those before its position, and before the rest.
  prove every i in 0..position { comes_before(conference, goal, order[i], talk) }
  prove every i in position..order.size { comes_before(conference, goal, talk, order[i]) }
}
