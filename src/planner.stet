// Turns a conference into a program.
import ./attendance { Attendance, is_fair_count }
import ./conference { Conference, TalkId }
import ./filling
import ./old_places { keeps_all_that_could_stay, keeps_promises, moves_nothing, needs_no_revision }
import ./rooms { rooms_suit_crowds }
import ./search
import ./timetable { Placement, leaves_no_gap, obeys_rules }

pub data Program { timetable: List<Placement?>, attendance: Attendance }

pub table Obstacle     | message: Str {
  too_long             | "it's longer than any slot"
  speakers_unavailable | "no slot has enough time when all its speakers are available"
  no_space             | "no free time was found in a slot that suits it"
}

pub fn plan(conference: Conference, settings: search.Settings) -> Program {
  claim obeys_rules(conference, result.timetable)
  claim leaves_no_gap(conference, result.timetable)
  claim is_fair_count(result.attendance, conference.wishlists, result.timetable)
  claim rooms_suit_crowds(conference, result.timetable, result.attendance.crowds)
  claim keeps_promises(conference, result.timetable)
  claim if needs_no_revision(conference) { moves_nothing(conference, result.timetable) }
  claim if settings.rounds == 0 { keeps_all_that_could_stay(conference, result.timetable) }

  proposal = search.best_timetable(conference, settings)
  expected = attendance.estimate(conference.wishlists, proposal)
  timetable = rooms.assign(conference, proposal, expected.crowds)

  // Only the rooms have changed, so the crowds that they were matched to are still the right ones.
  proof attendance.rooms_change_no_choice(expected, conference.wishlists, proposal, timetable)
  Program { timetable, attendance: expected }
}

// Says why a talk was left unplaced.
pub fn obstacle(conference: Conference, talk: TalkId) -> Obstacle {
  claim (result == :too_long)
    == every slot in conference.slots { slot.end - slot.start < conference.talks[talk].minutes }
  claim (result == :no_space) == not filling.suits_no_slot(conference, talk)

  if conference.slots.all(slot => slot.end - slot.start < conference.talks[talk].minutes) {
    :too_long
  } else if filling.possible_slots(conference, talk) == 0 {
    :speakers_unavailable
  } else {
    :no_space
  }
}
