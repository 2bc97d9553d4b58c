import ./conference { Conference, Past, Span, Talk }
import ./filling
import ./samples { Revision, talk, was_at }
import ./search
import ./timetable { Placement, is_valid }

fn revised(conference: Conference, seed: Int = 1) -> List<Placement?> {
  timetable = search.best_timetable(conference, search.Settings { rounds: 300, seed })
  expect is_valid(conference, timetable)
  timetable
}

// The ticket's first four aims, worked out from its words.
fn aims(conference: Conference, timetable: [Placement?]) -> [Int; 4] {
  var counts = [0; 4]
  for id, entry in timetable {
    past = conference.talks[id].past
    if entry is none and past is :placed(_) { counts[0] += 1 }
    if entry is none and past is :new { counts[1] += 1 }
    if entry is some(now) and past is :placed(then) {
      if now.time.start != then.start or some(now.room) != then.room { counts[2] += 1 }
      if now.time.start != then.start { counts[3] += 1 }
    }
  }

  counts
}

// Tries every place for the talks from `id` on, at times that are multiples of five.
fn can_beat(
  conference: Conference,
  edit timetable: List<Placement?>,
  id: Int,
  target: [Int; 4],
) -> Bool {
  if aims(conference, timetable[..id])[..] >= target[..] or not is_valid(conference, timetable) {
    return false
  }

  if id == timetable.size { return true }
  for slot, hours in conference.slots {
    for room in 0..conference.rooms.size {
      for start in hours.start..hours.end by 5 {
        timetable[id] = Placement {
          slot,
          room,
          time: Span { start, end: start + conference.talks[id].minutes },
        }

        if can_beat(conference, edit timetable, id + 1, target) { return true }
      }
    }
  }

  timetable[id] = none
  can_beat(conference, edit timetable, id + 1, target)
}

// The search is a heuristic, so these cases come from fixed seeds.
test "a small revision has the least upheaval of any timetable" {
  var rng = random.new(each(0..60))
  talks = List.filled_by(5, _ => {
    past = match rng.below(6) {
      0 => :new
      1 => :unplaced
      else => was_at(65 * rng.below(2) + [0, 0, 20, 35][rng.below(4)], Size(rng.below(2)))
    }

    talk([20, 30, 40, 65][rng.below(4)], [rng.below(4)], past: past)
  })

  conference =
    samples.with_breaks(samples.conference(talks, 2, List.filled(rng.between(1, 2), 10)), 0)
  var empty = List<Placement?>.filled(talks.size, none)
  expect not can_beat(conference, edit empty, 0, aims(conference, revised(conference)))
}

test "a chain of talks moves along, so that none is left out" {
  // Each talk's speaker can come only to its own slot and the next, and the new talk's to the
  // first.
  var conference = samples.conference(
    List.filled_by(3, id => talk(65, [id], past: was_at(100 * id, 0))) + [talk(65, [3])],
    4,
    [10],
  )
  for id in 0..3 {
    conference.speakers[id].windows = [Span { start: 100 * id, end: 100 * id + 165 }]
  }

  conference.speakers[3].windows = [Span { start: 0, end: 65 }]
  expect revised(conference, each(1..4)).map(entry => entry?.slot) == [1, 2, 3, 0]
}

test "talks move to make space for a new one, but not for one that was unplaced" {
  past = each(Past.new, Past.unplaced)
  talks = [talk(30, past: was_at(0, 0)), talk(30, past: was_at(100, 0)), talk(65, past: past)]
  conference = samples.conference(talks, 2, [10])
  timetable = revised(conference)
  expect (timetable[2] is not none) == (past is :new)
  expect aims(conference, timetable)[2] == Int(past is :new)
}

test "a grid is packed to the minute, if that's what it takes to place a new talk" {
  // Every session has five minutes to spare, and the new talk needs them all.
  var talks: List<Talk> = [talk(30)]
  for slot in 0..7 {
    first = [10, 15, 20, 25][slot % 4]
    talks.push(talk(first, past: was_at(100 * slot, 0)))
    talks.push(talk(55 - first, past: was_at(100 * slot + first + 5, 0)))
  }

  expect not revised(samples.conference(talks, 7, [10]), each(1..4)).has(none)
}

test "a shake breaks no rule and no promise" (revision: Revision, seed: u8) {
  conference = revision.conference()
  var draft = revising.first_draft(conference), rng = random.new(seed)
  first = copy draft.timetable
  for _ in 0..50 {
    shake(edit draft, filling.placeable_talks(conference), edit rng)
    expect is_valid(conference, draft.timetable)
    for id, details in conference.talks {
      expect not details.is_fixed() or draft.timetable[id] == first[id]
    }
  }
}

test "of talks that could equally be dropped, the one with the fewest marks is" {
  (loser, seed) = (each(0, 1), each(1..4))
  var conference = samples.conference(List.filled(2, talk(65, past: was_at(0, 0))), 1, [10])
  conference.wishlists = [[1 - loser]]
  expect revised(conference, seed).find(none) == loser
}

test "of talks that could equally move, the one that moves suits the themes" {
  // The new talk can only come first, and the second slot has space beside a talk on one topic.
  topic = each(0, 1)
  talks = [
    talk(30, [], [0], was_at(0, 0)),
    talk(30, [], [1], was_at(35, 0)),
    talk(30, [], [topic], was_at(100, 0)),
    talk(30, [0]),
  ]

  var conference = samples.conference(talks, 2, [10])
  conference.speakers[0].windows = [Span { start: 0, end: 65 }]
  expect revised(conference, each(1..4))[topic]?.time.start == 135
}
