// Which talks have gained, lost or changed their places in a revision.
import ./conference { Conference, OldPlace, TalkId }
import ./old_places { has_old_place, is_in_old_place }
import ./timetable { Placement }

pub data Change { talk: TalkId, from: OldPlace?, to: Placement? }

spec fn has_changed(conference: Conference, timetable: [Placement?], talk: Int) -> Bool {
  0 <= talk < timetable.size
    and timetable.size == conference.talks.size
    and (conference.talks[talk].past is :placed(_) or timetable[talk] is not none)
    and not has_old_place(conference, timetable, talk)
}

// Withdrawn talks aren't in the timetable, and so aren't listed here.
pub fn find(conference: Conference, timetable: [Placement?]) -> List<Change> {
  require timetable.size == conference.talks.size
  claim every talk in 0..timetable.size {
    if has_changed(conference, timetable, talk) {
      any change in result { change.talk == talk }
    }
  }

  claim every change in result {
    has_changed(conference, timetable, change.talk)
      and change.to == timetable[change.talk]
      and if conference.talks[change.talk].past is :placed(place) {
        change.from == some(place)
      } else {
        change.from is none
      }
  }

  claim every i in 0..result.size {
    every j in 0..i { result[j].talk < result[i].talk }
  }

  var changes = List<Change>()
  for talk, to in timetable {
    from: OldPlace? = if conference.talks[talk].past is :placed(place) { place } else { none }
    if (from is none and to is none) or is_in_old_place(conference, timetable, talk) { continue }
    changes.push(Change { talk, from, to })
  }

  changes
}
