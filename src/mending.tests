import ./conference { Conference, Past, Span, Talk }
import ./samples { plenary, searched, talk, was_at }
import ./timetable { Placement, is_valid }

// A revision's four aims as README.md words them, and then the talks that are left out. A plenary
// that's left out weighs more than all the talks together.
fn aims(conference: Conference, timetable: [Placement?]) -> [Int; 5] {
  var counts = [0; 5]
  for id, entry in timetable {
    past = conference.talks[id].past
    weight = if conference.talks[id].is_plenary { conference.talks.size + 1 } else { 1 }
    if entry is none and past is :placed(_) { counts[0] += weight }
    if entry is none and past is :new { counts[1] += weight }
    if entry is none { counts[4] += weight }
    if entry is some(now) and past is :placed(then) {
      if now.time.start != then.start or some(now.room) != then.room { counts[2] += 1 }
      if now.time.start != then.start { counts[3] += 1 }
    }
  }

  counts
}

// Tries every place for the talks from `id` on, at times that are multiples of five.
fn can_beat(
  conference: Conference,
  edit timetable: List<Placement?>,
  id: Int,
  target: [Int; 5],
) -> Bool {
  if aims(conference, timetable[..id])[..] >= target[..] or not is_valid(conference, timetable) {
    return false
  }

  if id == timetable.size { return true }
  for slot, hours in conference.slots {
    for room in 0..conference.rooms.size {
      for start in hours.start..hours.end by 5 {
        timetable[id] = Placement {
          slot,
          room,
          time: Span { start, end: start + conference.talks[id].minutes },
        }

        if can_beat(conference, edit timetable, id + 1, target) { return true }
      }
    }
  }

  timetable[id] = none
  can_beat(conference, edit timetable, id + 1, target)
}

// The search is a heuristic, so these cases come from fixed seeds.
test "a small revision has the least upheaval of any timetable" {
  var rng = random.new(each(0..60))
  talks = List.filled_by(5, _ => {
    past = match rng.below(6) {
      0 => :new
      1 => :unplaced
      else => was_at(65 * rng.below(2) + [0, 0, 20, 35][rng.below(4)], Size(rng.below(2)))
    }

    talk([20, 30, 40, 65][rng.below(4)], [rng.below(4)], past: past)
  })

  conference =
    samples.with_breaks(samples.conference(talks, 2, List.filled(rng.between(1, 2), 10)), 0)
  var empty = List<Placement?>.filled(talks.size, none)
  expect not can_beat(conference, edit empty, 0, aims(conference, searched(conference)))
}

test "with plenaries, no timetable beats a small program or revision on those aims" {
  var rng = random.new(each(0..60))
  is_revision = rng.below(3) > 0
  talks = List.filled_by(5, id => {
    past = match if is_revision { rng.below(6) } else { 0 } {
      0 => :new
      1 => :unplaced
      else => was_at([0, 35, 65][rng.below(3)], Size(rng.below(2)))
    }

    ordinary = talk([30, 30, 40, 65][rng.below(4)], [rng.below(4)], past: past)
    Talk { ..ordinary, is_plenary: id == 0 or rng.below(4) == 0 }
  })

  var conference = samples.conference(talks, 0, [10, 10])
  conference.slots = [Span { start: 0, end: 65 }, Span { start: 65, end: 110 }]
  conference.speakers[0].windows = [conference.slots[rng.below(2)]]
  var empty = List<Placement?>.filled(talks.size, none)
  expect not can_beat(conference, edit empty, 0, aims(conference, searched(conference)))
}

test "a talk that becomes a plenary moves, if that spares the several beside it" {
  talks = [plenary(65, past: was_at(0, 0))] + [1, 2, 3].map(room => talk(65, past: was_at(0, room)))
  timetable = searched(samples.conference(talks, 2, [10, 10, 10, 10]), each(1..4))
  expect timetable.map(entry => entry?.slot) == [1, 0, 0, 0]
}

test "the emptiest slot is cleared for a new plenary, but not for one that was unplaced" {
  past = each(Past.new, Past.unplaced)
  places = [(0, 0), (0, 1), (0, 2), (100, 3), (100, 2), (200, 0), (200, 1), (200, 2)]
  talks = places.map(((start, room)) => talk(65, past: was_at(start, room)))
  conference = samples.conference([plenary(65, past: past)] + talks, 3, [10, 10, 10, 10])
  timetable = searched(conference, each(1..4))
  expect timetable[0]?.slot == if past is :new { 1 } else { none }
  expect aims(conference, timetable)[2] == 2 * Int(past is :new)
}

test "a plenary gives way to a promise in another room, and keeps its start if it can" {
  talks = [plenary(30, past: was_at(0, 0)), talk(30, past: was_at(35, 1, is_fixed: true))]
  timetable = searched(samples.conference(talks, 2, [10, 10]), each(1..4))
  expect timetable.map(entry => (entry?.time.start, entry?.room)) == [(0, 1), (35, 1)]
}

test "a chain of talks moves along, so that none is left out" {
  // Each talk's speaker can come only to its own slot and the next, and the new talk's to the
  // first.
  var conference = samples.conference(
    List.filled_by(3, id => talk(65, [id], past: was_at(100 * id, 0))) + [talk(65, [3])],
    4,
    [10],
  )
  for id in 0..3 {
    conference.speakers[id].windows = [Span { start: 100 * id, end: 100 * id + 165 }]
  }

  conference.speakers[3].windows = [Span { start: 0, end: 65 }]
  expect searched(conference, each(1..4)).map(entry => entry?.slot) == [1, 2, 3, 0]
}

test "talks move to make space for a new one, but not for one that was unplaced" {
  past = each(Past.new, Past.unplaced)
  talks = [talk(30, past: was_at(0, 0)), talk(30, past: was_at(100, 0)), talk(65, past: past)]
  conference = samples.conference(talks, 2, [10])
  timetable = searched(conference)
  expect (timetable[2] is not none) == (past is :new)
  expect aims(conference, timetable)[2] == Int(past is :new)
}

test "a grid is packed to the minute, if that's what it takes to place a new talk" {
  // Every session has five minutes to spare, and the new talk needs them all.
  var talks: List<Talk> = [talk(30)]
  for slot in 0..7 {
    first = [10, 15, 20, 25][slot % 4]
    talks.push(talk(first, past: was_at(100 * slot, 0)))
    talks.push(talk(55 - first, past: was_at(100 * slot + first + 5, 0)))
  }

  expect not searched(samples.conference(talks, 7, [10]), each(1..4)).has(none)
}
