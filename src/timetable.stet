// Where and when each talk is given, and the rules that a timetable has to obey.
//
// A timetable is a list with one entry for each talk, which is none if the talk is unplaced. So it
// has no way to lose a talk or to place one twice.
import ./conference { Conference, RoomId, SlotId, Span, Speaker, SpeakerId, Talk, TalkId }

// The talks that have the same slot and room make up a session.
pub data Placement { slot: SlotId, room: RoomId, time: Span }

pub spec fn is_during(span: Span, minute: Int) -> Bool { span.start <= minute < span.end }

// Each talk has its full length, in a real room, inside its slot.
pub spec fn talks_fit_slots(conference: Conference, timetable: [Placement?]) -> Bool {
  timetable.size == conference.talks.size and every talk, entry in timetable {
    if entry is some(placed) {
      placed.room < conference.rooms.size
        and placed.slot < conference.slots.size
        and conference.slots[placed.slot].start <= placed.time.start
        and placed.time.end <= conference.slots[placed.slot].end
        and placed.time.end - placed.time.start == conference.talks[talk].minutes
    }
  }
}

// Each talk lies inside a window of each of its speakers who gave any.
pub spec fn speakers_are_available(conference: Conference, timetable: [Placement?]) -> Bool {
  timetable.size == conference.talks.size and every talk, entry in timetable {
    if entry is some(placed) {
      every speaker in conference.talks[talk].speakers {
        speaker < conference.speakers.size and can_come(conference.speakers[speaker], placed.time)
      }
    }
  }
}

pub spec fn can_come(speaker: Speaker, time: Span) -> Bool {
  speaker.windows.size == 0
    or any window in speaker.windows { window.start <= time.start and time.end <= window.end }
}

// There's a changeover between two talks of one session, and between any two of one speaker.
pub spec fn nothing_is_double_booked(conference: Conference, timetable: [Placement?]) -> Bool {
  timetable.size == conference.talks.size and every a in 0..timetable.size {
    every b in 0..a {
      if timetable[a] is some(first) and timetable[b] is some(second) {
        if (first.slot == second.slot and first.room == second.room)
            or share_a_speaker(conference.talks[a], conference.talks[b]) {
          gap(first.time, second.time) >= conference.changeover
        }
      }
    }
  }
}

pub spec fn share_a_speaker(a: Talk, b: Talk) -> Bool {
  any speaker in a.speakers { b.speakers.has(speaker) }
}

pub spec fn gap(a: Span, b: Span) -> Int { max(a.start - b.end, b.start - a.end) }

// No other room has a talk in a plenary's slot.
pub spec fn plenaries_are_alone(conference: Conference, timetable: [Placement?]) -> Bool {
  timetable.size == conference.talks.size and every a in 0..timetable.size {
    every b in 0..a {
      if timetable[a] is some(first) and timetable[b] is some(second) {
        if conference.talks[a].is_plenary or conference.talks[b].is_plenary {
          first.slot != second.slot or first.room == second.room
        }
      }
    }
  }
}

pub spec fn obeys_rules(conference: Conference, timetable: [Placement?]) -> Bool {
  talks_fit_slots(conference, timetable)
    and speakers_are_available(conference, timetable)
    and nothing_is_double_booked(conference, timetable)
    and plenaries_are_alone(conference, timetable)
}

// The talk could be given at this time in this slot, if there were no other talks.
pub spec fn suits_talk(conference: Conference, talk: Int, slot: Int, time: Span) -> Bool {
  0 <= talk < conference.talks.size
    and 0 <= slot < conference.slots.size
    and conference.slots[slot].start <= time.start
    and time.end <= conference.slots[slot].end
    and time.end - time.start == conference.talks[talk].minutes
    and every speaker in conference.talks[talk].speakers {
      speaker < conference.speakers.size and can_come(conference.speakers[speaker], time)
    }
}

// The talk's speakers have no other talk within a changeover of this time.
pub spec fn speakers_are_free(
  conference: Conference,
  timetable: [Placement?],
  talk: Int,
  time: Span,
) -> Bool {
  timetable.size == conference.talks.size
    and 0 <= talk < timetable.size
    and every other, entry in timetable {
      if entry is some(busy) and share_a_speaker(conference.talks[talk], conference.talks[other]) {
        gap(time, busy.time) >= conference.changeover
      }
    }
}

// The slot's other rooms have no plenary, and have no talk at all if this is one.
pub spec fn is_open_to(
  conference: Conference,
  timetable: [Placement?],
  talk: Int,
  slot: Int,
  room: Int,
) -> Bool {
  timetable.size == conference.talks.size
    and 0 <= talk < timetable.size
    and every other, entry in timetable {
      if entry is some(busy) and busy.slot == slot and busy.room != room {
        not conference.talks[talk].is_plenary and not conference.talks[other].is_plenary
      }
    }
}

// The talk could be given here, with no other talk moved.
pub spec fn is_gap_for(
  conference: Conference,
  timetable: [Placement?],
  talk: Int,
  placed: Placement,
) -> Bool {
  placed.room < conference.rooms.size
    and suits_talk(conference, talk, placed.slot, placed.time)
    and speakers_are_free(conference, timetable, talk, placed.time)
    and is_open_to(conference, timetable, talk, placed.slot, placed.room)
    and every entry in timetable {
      if entry is some(busy) and busy.slot == placed.slot and busy.room == placed.room {
        gap(placed.time, busy.time) >= conference.changeover
      }
    }
}

pub spec fn has_no_gap_for(conference: Conference, timetable: [Placement?], talk: Int) -> Bool {
  every placed: Placement { not is_gap_for(conference, timetable, talk, placed) }
}

// No talk is left out while the grid has a gap that could hold it.
pub spec fn leaves_no_gap(conference: Conference, timetable: [Placement?]) -> Bool {
  every talk, entry in timetable {
    if entry is none { has_no_gap_for(conference, timetable, talk) }
  }
}

// The harm that leaving no gap prevents: a talk is turned away while a room stands empty for a slot
// that suits it, no plenary rules that out, and none of its speakers has another talk.
pub proof fn no_empty_room_is_wasted(
  conference: Conference,
  timetable: [Placement?],
  talk: TalkId,
  slot: SlotId,
  room: RoomId,
  time: Span,
) {
  require obeys_rules(conference, timetable), leaves_no_gap(conference, timetable)
  require room < conference.rooms.size, suits_talk(conference, talk, slot, time)
  require every entry in timetable { not is_in_session(entry, slot, room) }
  require is_open_to(conference, timetable, talk, slot, room)
  require every other, details in conference.talks {
    other == talk or not share_a_speaker(conference.talks[talk], details)
  }

  claim timetable[talk] is not none

  prove if timetable[talk] is none {
    is_gap_for(conference, timetable, talk, Placement { slot, room, time })
  }
}

// A gap is just what the rules call for: it's a place where adding the talk breaks none of them.
pub proof fn gaps_match_rules(
  conference: Conference,
  timetable: [Placement?],
  talk: TalkId,
  placed: Placement,
) {
  require obeys_rules(conference, timetable), talk < timetable.size, timetable[talk] is none
  claim if is_gap_for(conference, timetable, talk, placed) {
    obeys_rules(conference, timetable.with_item_at(talk, some(placed)))
  }

  claim if obeys_rules(conference, timetable.with_item_at(talk, some(placed))) {
    is_gap_for(conference, timetable, talk, placed)
  }
}

// The harm that the rules are there to prevent: a speaker is needed in two places, or is rushed.
// Once a talk of theirs has begun, no other needs them until a changeover after its end.
pub proof fn no_speaker_is_rushed(
  conference: Conference,
  timetable: [Placement?],
  speaker: SpeakerId,
  minute: Int,
  a: TalkId,
  b: TalkId,
) {
  require obeys_rules(conference, timetable), a < timetable.size, b < timetable.size
  require conference.talks[a].speakers.has(speaker), conference.talks[b].speakers.has(speaker)
  require timetable[a] is some(first)
    and first.time.start <= minute < first.time.end + conference.changeover
  require timetable[b] is some(second) and is_during(second.time, minute)
  claim a == b
}

// A room needs no changeover between slots, but it still never has two talks at once.
pub proof fn no_room_has_two_talks(
  conference: Conference,
  timetable: [Placement?],
  room: RoomId,
  minute: Int,
  a: TalkId,
  b: TalkId,
) {
  require obeys_rules(conference, timetable), a < timetable.size, b < timetable.size
  require timetable[a] is some(first) and first.room == room and is_during(first.time, minute)
  require timetable[b] is some(second) and second.room == room and is_during(second.time, minute)
  claim a == b
}

// Nobody has to choose between a plenary and another talk: while it's given, nothing else is.
pub proof fn nothing_runs_against_a_plenary(
  conference: Conference,
  timetable: [Placement?],
  minute: Int,
  plenary: TalkId,
  other: TalkId,
) {
  require obeys_rules(conference, timetable), plenary < timetable.size, other < timetable.size
  require conference.talks[plenary].is_plenary
  require timetable[plenary] is some(first) and is_during(first.time, minute)
  require timetable[other] is some(second) and is_during(second.time, minute)
  claim other == plenary
}

// The rules in a form that tests can run.
pub fn is_valid(conference: Conference, timetable: [Placement?]) -> Bool {
  claim result == obeys_rules(conference, timetable)

  if timetable.size != conference.talks.size { return false }
  for talk, entry in timetable {
    placed = entry else continue
    if not is_allowed(conference, conference.talks[talk], placed) { return false }
    for earlier in 0..talk {
      other = timetable[earlier] else continue
      if are_too_close(conference, talk, placed, earlier, other) { return false }
      if rival_a_plenary(conference, talk, placed, earlier, other) { return false }
    }
  }

  true
}

// The two talks need a changeover between them, and these places don't leave one.
pub fn are_too_close(
  conference: Conference,
  a: TalkId,
  first: Placement,
  b: TalkId,
  second: Placement,
) -> Bool {
  is_same_session = first.slot == second.slot and first.room == second.room
  conference.lacks_changeover(first.time, second.time)
    and (is_same_session or conference.have_common_speaker(a, b))
}

// One of the two talks is a plenary, and these places are in different rooms of one slot.
pub fn rival_a_plenary(
  conference: Conference,
  a: TalkId,
  first: Placement,
  b: TalkId,
  second: Placement,
) -> Bool {
  first.slot == second.slot
    and first.room != second.room
    and (conference.talks[a].is_plenary or conference.talks[b].is_plenary)
}

// Checks the rules that don't depend on where the other talks are.
pub fn is_allowed(conference: Conference, talk: Talk, placed: Placement) -> Bool {
  slot = conference.slots.get(placed.slot) else return false
  placed.room < conference.rooms.size
    and slot.covers(placed.time)
    and placed.time.end - placed.time.start == talk.minutes
    and talk.speakers.all(id => {
      speaker = conference.speakers.get(id) else return false
      speaker.windows.is_empty() or speaker.windows.any(window => window.covers(placed.time))
    })
}

pub spec fn is_in_session(entry: Placement?, slot: Int, room: Int) -> Bool {
  entry is some(placed) and placed.slot == slot and placed.room == room
}

// Returns the talks of one session, in the order that they're given.
pub fn session_talks(timetable: [Placement?], slot: SlotId, room: RoomId) -> List<TalkId> {
  claim every talk in 0..timetable.size {
    result.count(t => t == talk) == Int(is_in_session(timetable[talk], slot, room))
  }

  claim every talk in result {
    talk < timetable.size and is_in_session(timetable[talk], slot, room)
  }

  var talks = List<TalkId>()
  for talk, entry in timetable {
    invariant every other in 0..timetable.size {
      talks.count(t => t == other)
        == Int(other < talk and is_in_session(timetable[other], slot, room))
    }

    if entry is some(placed) and placed.slot == slot and placed.room == room { talks.push(talk) }
  }

  talks.sorted_by(talk => time_of(timetable, talk).start)
}

// Says whether the slot has a plenary, and so no use for its other rooms.
pub fn has_plenary(conference: Conference, timetable: [Placement?], slot: SlotId) -> Bool {
  any talk, entry in timetable {
    entry is some(placed) and placed.slot == slot and conference.talks[talk].is_plenary
  }
}

pub fn time_of(timetable: [Placement?], talk: TalkId) -> Span {
  placed = timetable[talk] else panic("only a placed talk is asked for its time")
  placed.time
}

// The same talks are placed, at the same times. Only their rooms may differ.
pub spec fn have_same_times(a: [Placement?], b: [Placement?]) -> Bool {
  a.size == b.size and every talk in 0..a.size {
    if a[talk] is some(first) {
      b[talk] is some(second) and first.slot == second.slot and first.time == second.time
    } else {
      b[talk] is none
    }
  }
}
