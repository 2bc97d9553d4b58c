// Estimates who will be at each talk, by walking every attendee through the timetable.
import ./conference { TalkId }
import ./timetable { Placement, have_same_times, time_of }

pub data Attendance {
  itineraries: List<List<TalkId>>,  // the talks that each attendee goes to
  crowds: List<Size>,               // how many people are at each talk
}

// For each set of talks that somebody had to choose among, how far the rotation has come.
type Turns = Map<List<TalkId>, Size>

// A placed talk also overlaps itself.
pub spec fn are_simultaneous(timetable: [Placement?], a: TalkId, b: TalkId) -> Bool {
  timetable.get(a) is some(some(first))
    and timetable.get(b) is some(some(second))
    and max(first.time.start, second.time.start) < min(first.time.end, second.time.end)
}

// The attendee goes only to placed talks that they marked, and to one at a time. They miss a placed
// talk only because they're at another.
pub spec fn is_sensible(itinerary: [TalkId], wishlist: [TalkId], timetable: [Placement?]) -> Bool {
  (every talk in itinerary { wishlist.has(talk) and is_placed(timetable, talk) })
    and is_one_at_a_time(itinerary, timetable)
    and (every talk in wishlist {
      if is_placed(timetable, talk) {
        any chosen in itinerary { are_simultaneous(timetable, talk, chosen) }
      }
    })
}

spec fn is_one_at_a_time(itinerary: [TalkId], timetable: [Placement?]) -> Bool {
  every i in 0..itinerary.size {
    every j in 0..i { not are_simultaneous(timetable, itinerary[i], itinerary[j]) }
  }
}

// Each attendee has one sensible itinerary, and a crowd is the people whose itineraries have its
// talk.
pub spec fn is_fair_count(
  attendance: Attendance,
  wishlists: [List<TalkId>],
  timetable: [Placement?],
) -> Bool {
  attendance.itineraries.size == wishlists.size
    and attendance.crowds.size == timetable.size
    and (every person, itinerary in attendance.itineraries {
      is_sensible(itinerary, wishlists[person], timetable)
    })
    and (every talk, crowd in attendance.crowds {
      crowd == attendance.itineraries.sum(itinerary => itinerary.count(t => t == talk))
    })
}

spec fn is_running(timetable: [Placement?], talk: Int, minute: Int) -> Bool {
  timetable.get(talk) is some(some(placed)) and placed.time.start <= minute < placed.time.end
}

spec fn is_placed(timetable: [Placement?], talk: TalkId) -> Bool {
  timetable.get(talk) is some(some(_))
}

pub fn overlap(timetable: [Placement?], a: TalkId, b: TalkId) -> Bool {
  claim result == are_simultaneous(timetable, a, b)

  timetable[a] is some(first) and timetable[b] is some(second) and first.time.overlaps(second.time)
}

pub fn estimate(wishlists: [List<TalkId>], timetable: [Placement?]) -> Attendance {
  claim is_fair_count(result, wishlists, timetable)

  var turns = Turns(), itineraries = List<List<TalkId>>()
  for wishlist in wishlists {
    itineraries.push(choose_itinerary(wishlist, timetable, edit turns))
  }

  crowds = count_by_talk(itineraries, timetable.size)
  Attendance { itineraries, crowds }
}

// An estimate still holds after sessions have changed rooms.
pub proof fn rooms_change_no_choice(
  attendance: Attendance,
  wishlists: [List<TalkId>],
  before: [Placement?],
  after: [Placement?],
) {
  require is_fair_count(attendance, wishlists, before), have_same_times(after, before)
  claim is_fair_count(attendance, wishlists, after)
}

// The harm that an estimate must never do: at any minute, all the rooms together hold no more
// people than there are.
pub proof fn nobody_is_counted_twice(
  wishlists: [List<TalkId>],
  timetable: [Placement?],
  attendance: Attendance,
  minute: Int,
) {
  require is_fair_count(attendance, wishlists, timetable)
  claim range_list(0, timetable.size).sum(talk => crowd_at(attendance, timetable, talk, minute))
    <= wishlists.size

  // Count the heads person by person, and not room by room.
  spec talks = range_list(0, timetable.size)
  prove every itinerary in attendance.itineraries {
    talks.sum(talk => visits_at(itinerary, timetable, talk, minute)) <= 1
  } by {
    is_in_one_room(itinerary, timetable, minute)
  }

  sum_by_rows_or_columns(
    talks,
    attendance.itineraries,
    (talk, itinerary) => visits_at(itinerary, timetable, talk, minute),
    talk => crowd_at(attendance, timetable, talk, minute),
    itinerary => talks.sum(talk => visits_at(itinerary, timetable, talk, minute)),
  )
}

spec fn crowd_at(attendance: Attendance, timetable: [Placement?], talk: Int, minute: Int) -> Int {
  if is_running(timetable, talk, minute) { attendance.crowds.get(talk) else 0 } else { 0 }
}

spec fn visits_at(itinerary: [TalkId], timetable: [Placement?], talk: Int, minute: Int) -> Int {
  if is_running(timetable, talk, minute) { itinerary.count(t => t == talk) } else { 0 }
}

proof fn is_in_one_room(itinerary: [TalkId], timetable: [Placement?], minute: Int) {
  require is_one_at_a_time(itinerary, timetable)
  claim range_list(0, timetable.size).sum(talk => visits_at(itinerary, timetable, talk, minute))
    == Int(any talk in itinerary { is_running(timetable, talk, minute) })

  if itinerary.last() is some(last) {
    spec rest = itinerary[..itinerary.size - 1]
    is_in_one_room(rest, timetable, minute)
    if is_running(timetable, last, minute) {
      sum_differs_at(
        range_list(0, timetable.size),
        last,
        talk => visits_at(itinerary, timetable, talk, minute),
        talk => visits_at(rest, timetable, talk, minute),
      )
    }
  }
}

// Counts how many of the lists have each talk.
pub fn count_by_talk(lists: [List<TalkId>], talk_count: Size) -> List<Size> {
  claim result.size == talk_count
  claim every talk in 0..talk_count {
    result[talk] == lists.sum(list => list.count(t => t == talk))
  }

  var counts = List.filled(talk_count, Size(0))
  for list in lists {
    for talk in list { counts[talk] += 1 }
  }

  counts
}

fn choose_itinerary(
  wishlist: [TalkId],
  timetable: [Placement?],
  edit turns: Turns,
) -> List<TalkId> {
  claim is_sensible(result, wishlist, timetable)

  var itinerary = List<TalkId>(), remaining = wishlist.filter(talk => timetable[talk] is not none)
  while not remaining.is_empty() {
    invariant every talk in wishlist {
      if is_placed(timetable, talk) and not remaining.has(talk) {
        any heard in itinerary { are_simultaneous(timetable, talk, heard) }
      }
    }

    chosen = choose_next(remaining, timetable, edit turns)
    itinerary.push(chosen)
    remaining.retain(talk => not overlap(timetable, talk, chosen))
  }

  itinerary
}

// Chooses among the talks that are under way when the first of them ends. Marks don't say which one
// a person prefers, so people who face the same choice take its options in rotation.
fn choose_next(talks: [TalkId], timetable: [Placement?], edit turns: Turns) -> TalkId {
  claim talks.has(result)

  first =
    talks.min_by(talk => (time_of(timetable, talk).end, talk)) else panic("there's a talk left")
  options = talks.filter(talk => overlap(timetable, talk, first)).sorted()

  // Each new rotation starts one step later, so that rare choices don't all go to the first option.
  choices_seen = turns.size
  edit turn = turns.get_or_insert(options, choices_seen)
  turn += 1
  options[(turn - 1) % options.size]
}
