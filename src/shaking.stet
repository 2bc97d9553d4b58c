// Makes one random change to a draft: it forces a talk into a place, and then finds places for the
// talks that were in its way. Unlike a move, this may take a talk from its old place.
import random { Rng }
import ./conference { Conference, Span, TalkId, all_ids }
import ./draft { Draft, SessionId, could_hold, earliest_available }
import ./filling
import ./old_places {
  at_old_start, is_in_old_place, keeps_promises, old_placement, unsettles_nothing,
}
import ./revising { priority, put_back }
import ./timetable { Placement, is_allowed, time_of }

// A shake takes as long as many moves do.
pub fn shake_count(talks: [TalkId], rounds: Size) -> Int { rounds * (2 + talks.size / 20) }

// A relocation takes as long as many shakes, so it's that much rarer.
pub fn shake_or_relocate(edit draft: Draft, talks: [TalkId], can_relocate: Bool, edit rng: Rng) {
  proved require keeps_promises(draft.conference, draft.timetable)
  claim keeps_promises(draft.conference, draft.timetable)

  if can_relocate and rng.below(slot_load(draft.conference)) == 0 {
    relocate(edit draft, talks, edit rng)
  } else {
    shake(edit draft, talks, edit rng)
  }
}

// `talks` are those that may be placed.
fn shake(edit draft: Draft, talks: [TalkId], edit rng: Rng) {
  proved require keeps_promises(draft.conference, draft.timetable)
  claim keeps_promises(draft.conference, draft.timetable)

  conference = draft.conference
  unsettled = talks.filter(talk => not is_in_old_place(conference, draft.timetable, talk))
  left_out = unsettled.filter(talk => draft.timetable[talk] is none)
  displaced = unsettled.filter(talk => conference.talks[talk].past is :placed(_))
  pool = match rng.below(4) {
    0 if not left_out.is_empty() => left_out[..]
    1 if not displaced.is_empty() => displaced[..]
    2 => talks
    else => unsettled[..]
  }

  focus = rng.choice(pool) else return
  if conference.talks[focus].is_fixed() { return }

  // Taking out a few more talks than it has to lets them trade places or shift.
  var waiting = List<TalkId>()
  lift(edit draft, [focus], edit waiting)
  if rng.below(4) == 0 and rng.choice(unsettled) is some(other) {
    lift(edit draft, [other], edit waiting)
  }

  if rng.below(4) == 0 {
    lift(edit draft, copy draft.sessions[rng.below(draft.sessions.size)], edit waiting)
  }

  force(edit draft, focus, edit waiting, edit rng)
  for _ in 0..2 {
    if rng.choice(left_out) is some(talk) { waiting.push_unique(talk) }
  }

  settle_in_chain(edit draft, waiting, edit rng)
}

// A talk that finds no gap may be forced in as well, which makes a chain.
fn settle_in_chain(edit draft: Draft, talks: [TalkId], edit rng: Rng) {
  proved require keeps_promises(draft.conference, draft.timetable)
  claim keeps_promises(draft.conference, draft.timetable)

  var waiting = copy talks, links = rng.below(3)
  loop {
    rng.shuffle(edit waiting)
    waiting = settle(edit draft, waiting, edit rng)
    if links == 0 or waiting.is_empty() { return }
    links -= 1
    force(edit draft, waiting[0], edit waiting, edit rng)
  }
}

pub fn has_movable_plenary(draft: Draft, talks: [TalkId]) -> Bool {
  not movable_plenaries(draft.conference, talks).is_empty()
}

fn movable_plenaries(conference: Conference, talks: [TalkId]) -> List<TalkId> {
  talks.filter(talk => conference.talks[talk].is_plenary and not conference.talks[talk].is_fixed())
}

// About how many talks a slot has, and so how many shakes take as long as one relocation.
pub fn slot_load(conference: Conference) -> Int {
  2 + conference.talks.size / max(conference.slots.size, 1)
}

// A shake of whole slots: it clears one for a plenary, and refills any that the plenary has left.
pub fn relocate(edit draft: Draft, talks: [TalkId], edit rng: Rng) {
  proved require keeps_promises(draft.conference, draft.timetable)
  claim keeps_promises(draft.conference, draft.timetable)

  conference = draft.conference
  var left_out = talks.filter(talk => draft.timetable[talk] is none), waiting = List<TalkId>()
  closed = all_ids(conference.slots.size).filter(slot => draft.has_plenary(slot))
  move_plenaries(edit draft, movable_plenaries(conference, talks), edit waiting, edit rng)

  // The talks that a plenary had displaced can now go back.
  opened = closed.filter(slot => not draft.has_plenary(slot))
  displaced = talks.filter(talk => {
    conference.talks[talk].old_start() is some(start)
      and opened.any(slot => conference.slots[slot].start <= start < conference.slots[slot].end)
  })

  lift(edit draft, displaced, edit waiting)
  rng.shuffle(edit left_out)
  for talk in left_out.first_items(slot_load(conference)) { waiting.push_unique(talk) }
  if rng.below(2) == 0 { rng.shuffle(edit waiting) }
  waiting.sort_by(talk => -priority(conference.talks[talk]))
  put_all_back(edit draft, waiting)
  settle_in_chain(edit draft, settle(edit draft, waiting, edit rng), edit rng)
}

// `settle` would have some of them pass up their old places, which adds up over a whole slot.
fn put_all_back(edit draft: Draft, talks: [TalkId]) {
  claim unsettles_nothing(draft.conference, old draft.timetable, draft.timetable)

  for talk in talks {
    if draft.timetable[talk] is none { _ = put_back(edit draft, talk) }
  }
}

// Gives one of the plenaries a random place, and then finds places for those that it unseats.
fn move_plenaries(
  edit draft: Draft,
  plenaries: [TalkId],
  edit waiting: List<TalkId>,
  edit rng: Rng,
) {
  proved require keeps_promises(draft.conference, draft.timetable)
  claim keeps_promises(draft.conference, draft.timetable)

  var next = rng.choice(plenaries) else return
  if draft.timetable[next] is some(placed) and rng.below(2) == 0 {
    lift(edit draft, copy draft.sessions[draft.session_at(placed)], edit waiting)
  }

  lift(edit draft, [next], edit waiting)
  if rng.below(4) == 0 and rng.choice(plenaries) is some(other) {
    lift(edit draft, [other], edit waiting)
  }

  for _ in 0..rng.between(1, 3) {
    take_slot(edit draft, next, edit waiting, edit rng)
    unseated = waiting.filter(talk => draft.conference.talks[talk].is_plenary)
    next = rng.choice(settle(edit draft, unseated, edit rng)) else return
  }
}

// Like `force`, but it also clears the slot's other rooms. It takes the talks out session by
// session, since in that order they're the likeliest to fit another slot.
fn take_slot(edit draft: Draft, plenary: TalkId, edit waiting: List<TalkId>, edit rng: Rng) {
  proved require keeps_promises(draft.conference, draft.timetable)
  claim keeps_promises(draft.conference, draft.timetable)

  placed = choose_place(draft, plenary, edit rng) else return
  in_the_way = draft.sessions.flat_map(talks => talks.filter(other => {
    draft.is_rival(plenary, placed, other) or draft.is_too_close(plenary, placed, other)
  }))

  lift(edit draft, in_the_way, edit waiting)
  _ = draft.insert(plenary, placed)
}

// Takes out those of the talks that aren't fixed.
fn lift(edit draft: Draft, talks: [TalkId], edit waiting: List<TalkId>) {
  proved require keeps_promises(draft.conference, draft.timetable)
  claim keeps_promises(draft.conference, draft.timetable)

  for talk in talks {
    if draft.conference.talks[talk].is_fixed() { continue }
    draft.remove(talk)
    waiting.push_unique(talk)
  }
}

// Gives an unplaced talk a random place, unless a fixed talk is in the way.
fn force(edit draft: Draft, talk: TalkId, edit waiting: List<TalkId>, edit rng: Rng) {
  proved require keeps_promises(draft.conference, draft.timetable)
  claim keeps_promises(draft.conference, draft.timetable)

  placed = choose_place(draft, talk, edit rng) else return
  in_the_way =
    all_ids(draft.timetable.size).filter(other => draft.is_too_close(talk, placed, other))
  lift(edit draft, in_the_way, edit waiting)
  if rng.below(4) == 0 {
    lift(edit draft, copy draft.sessions[draft.session_at(placed)], edit waiting)
  }

  _ = draft.insert(talk, placed)
}

// Returns the talk's old place, its old start in any room, or a start that's just after another
// talk or at one end of a slot.
fn choose_place(draft: Draft, talk: TalkId, edit rng: Rng) -> Placement? {
  conference = draft.conference
  room = rng.below(conference.rooms.size)
  if rng.below(2) == 0 {
    old_place = if rng.below(2) == 0 { old_placement(conference, talk) } else { none }
    if (old_place else at_old_start(conference, talk, room)) is some(placed)
        and is_allowed(conference, conference.talks[talk], placed) {
      return placed
    }
  }

  first = rng.below(conference.slots.size)
  slot = try all_ids(conference.slots.size)
    .map(step => (first + step) % conference.slots.size)
    .first_where(slot => could_hold(conference, slot, talk))
  hours = conference.slots[slot]
  var starts: List<Int> = [hours.start]
  for other in draft.sessions[draft.first_session(slot) + room] {
    starts.push(time_of(draft.timetable, other).end + conference.changeover)
  }

  start = min(starts[rng.below(starts.size)], hours.end - conference.talks[talk].minutes)
  time = try (earliest_available(conference, slot, talk, start)
    else earliest_available(conference, slot, talk, hours.start))
  Placement { slot, room, time }
}

// Puts talks back in their old places, or else at their old starts, or else anywhere. Returns those
// that are still unplaced.
fn settle(edit draft: Draft, talks: [TalkId], edit rng: Rng) -> List<TalkId> {
  claim unsettles_nothing(draft.conference, old draft.timetable, draft.timetable)

  // Now and then a talk passes up its old place, which may be just what another needs.
  for talk in talks {
    if draft.timetable[talk] is none and rng.below(10) > 0 { _ = put_back(edit draft, talk) }
  }

  for talk in talks {
    if draft.timetable[talk] is none and rng.below(10) > 0 {
      put_at_old_start(edit draft, talk, edit rng)
    }
  }

  for talk in talks {
    if draft.timetable[talk] is none { put_anywhere(edit draft, talk, edit rng) }
  }

  talks.filter(talk => draft.timetable[talk] is none)
}

fn put_at_old_start(edit draft: Draft, talk: TalkId, edit rng: Rng) {
  claim unsettles_nothing(draft.conference, old draft.timetable, draft.timetable)

  rooms = draft.conference.rooms.size
  placed = at_old_start(draft.conference, talk, rng.below(rooms)) else return
  for step in 0..rooms {
    if draft.insert(talk, Placement { ..placed, room: (placed.room + step) % rooms }) { return }
  }
}

fn put_anywhere(edit draft: Draft, talk: TalkId, edit rng: Rng) {
  proved require talk < draft.timetable.size and draft.timetable[talk] is none
  claim unsettles_nothing(draft.conference, old draft.timetable, draft.timetable)

  first = rng.below(draft.sessions.size)
  for step in 0..draft.sessions.size {
    session = (first + step) % draft.sessions.size
    if draft.may_have_time_for(session, talk)
        and could_hold(draft.conference, draft.slot_of(session), talk)
        and filling.insert_in(edit draft, session, talk) {
      return
    }
  }
}
