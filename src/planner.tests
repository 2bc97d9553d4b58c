import random
import ./conference { Past, Span, Speaker, Talk }
import ./old_places { old_placement }
import ./samples { Few, Revision, Sketch, plenary, talk, was_at }
import ./timetable { is_valid, session_talks }

fn quick_plan(conference: Conference) -> Program {
  program = plan(conference, search.Settings { rounds: 10, seed: 1 })
  expect is_valid(conference, program.timetable)
  program
}

fn unplaced(program: Program) -> List<Int> {
  List.filled_by(program.timetable.size, id => id).filter(id => program.timetable[id] is none)
}

// Tries every room and minute for the talk, with no other talk moved.
fn has_gap(conference: Conference, timetable: [Placement?], id: TalkId) -> Bool {
  var trial = copy timetable
  for slot, hours in conference.slots {
    for room in 0..conference.rooms.size {
      for start in hours.start..=hours.end - conference.talks[id].minutes {
        time = Span { start, end: start + conference.talks[id].minutes }
        trial[id] = Placement { slot, room, time }
        if is_valid(conference, trial) { return true }
      }
    }
  }

  false
}

test "no gap in the grid could hold a talk that's left out" (revision: Revision) {
  conference = each(revision.sketch.conference(), revision.conference())
  program = quick_plan(conference)
  for id in unplaced(program) { expect not has_gap(conference, program.timetable, id) }
}

test "no talk could start earlier and keep its turn in its session, unless it has its old start" (
  revision: Revision,
) {
  conference = each(revision.sketch.conference(), revision.conference())
  program = quick_plan(conference)
  for id, entry in program.timetable {
    placed = entry else continue
    if conference.talks[id].old_start() == placed.time.start { continue }
    var timetable = copy program.timetable
    order = session_talks(timetable, placed.slot, placed.room)
    for start in conference.slots[placed.slot].start..placed.time.start {
      time = Span { start, end: start + conference.talks[id].minutes }
      timetable[id] = Placement { ..placed, time }
      expect not is_valid(conference, timetable)
        or session_talks(timetable, placed.slot, placed.room) != order
    }
  }
}

test "within a slot, a bigger crowd never has a smaller room" (sketch: Sketch) {
  conference = sketch.conference()
  program = quick_plan(conference)
  for slot in 0..conference.slots.size {
    var peaks = List.filled(conference.rooms.size, 0)
    for id, entry in program.timetable {
      if entry is some(placed) and placed.slot == slot {
        peaks[placed.room] = max(peaks[placed.room], program.attendance.crowds[id])
      }
    }

    for a, first in conference.rooms {
      for b, second in conference.rooms {
        expect peaks[a] <= peaks[b] or first.seats >= second.seats
      }
    }
  }
}

test "a speaker who can only come to one slot gets it" {
  var conference = samples.conference([talk(65), talk(60, [0])], 2, [10])
  conference.speakers[0].windows = [Span { start: 0, end: 70 }]
  expect quick_plan(conference).timetable.map(entry => entry?.slot) == [1, 0]
}

test "a talk that was placed first waits, so that its speaker's earlier talk can be given" {
  // The later talks have only one slot each, so they're placed first. The second has to wait for
  // speaker 0, and then the third for speaker 2.
  var conference = samples.with_breaks(
    samples.conference([talk(65, [0]), talk(60, [0, 1, 2]), talk(60, [2, 3])], 3, [10]),
    0,
  )
  conference.speakers[1].windows = [Span { start: 65, end: 130 }]
  conference.speakers[3].windows = [Span { start: 130, end: 195 }]
  program = plan(conference, search.Settings { rounds: each(0, 10), seed: 1 })
  expect program.timetable.map(entry => entry?.time.start) == [0, 70, 135]
}

test "a row of talks that fits with some waiting is placed, whichever talk comes first" (
  drawn: [(Few, Set<Few>); 5],
  seed: u8,
) {
  var conference = samples.with_breaks(samples.conference([], drawn.size, [10]), 0)
  var free_at = [0; 4]
  for slot, (spare, speakers) in drawn {
    hours = conference.slots[slot]
    start = max(hours.start, speakers.map(speaker => free_at[speaker]).max() else 0)
    end = hours.end - 2 * spare
    for speaker in speakers { free_at[speaker] = end + conference.changeover }

    // One more speaker ties the talk to its slot.
    conference.speakers.push(Speaker { name: "", windows: [hours] })
    conference.talks.push(talk(end - start, speakers.map(speaker => Size(speaker)) + [4 + slot]))
  }

  var rng = random.new(seed)
  rng.shuffle(edit conference.talks)
  expect unplaced(plan(conference, search.Settings { rounds: each(0, 10), seed })) == []
}

test "a talk that's left out has a reason" {
  var conference = samples.conference([talk(66), talk(30, [0]), talk(65), talk(65)], 1, [10])
  conference.speakers[0].windows = [Span { start: 40, end: 100 }]
  expect unplaced(quick_plan(conference)).map(id => obstacle(conference, id))
    == [:too_long, :speakers_unavailable, :no_space]
}

test "a conference may have no talks, slots or rooms" {
  expect quick_plan(samples.conference([], 2, [10])).timetable == []
  expect unplaced(quick_plan(samples.conference([talk(5)], 0, [10]))) == [0]
  expect unplaced(quick_plan(samples.conference([talk(5)], 1, []))) == [0]
}

test "a fixed talk is where it was promised" (revision: Revision) {
  conference = revision.conference()
  for id, entry in quick_plan(conference).timetable {
    if conference.talks[id].past is :placed(place) and place.is_fixed {
      expect entry?.time.start == place.start and entry?.room == place.room
    }
  }
}

test "withdrawals and new marks move no other talk" (
  sketch: Sketch,
  withdrawn: [Bool; 8],
  marks: List<Set<Few>>,
) {
  before = sketch.conference()
  timetable = quick_plan(before).timetable
  staying = List.filled_by(timetable.size, id => id).filter(id => not withdrawn[id])
  talks = staying.map(id => {
    past = if timetable[id] is some(placed) {
      was_at(placed.time.start, placed.room)
    } else {
      :unplaced
    }

    Talk { ..before.talks[id], past }
  })

  wishlists = marks.map(marked => marked.keys().map(id => Size(id)).filter(id => id < talks.size))
  revised = quick_plan(Conference { ..before, talks, wishlists, is_revision: true }).timetable
  for now, id in staying {
    expect timetable[id] is none or revised[now] == timetable[id]
  }
}

test "space goes first to talks that had a place, then to new ones, whatever their marks" {
  talks = [talk(65, past: :unplaced), talk(65), talk(65, past: was_at(999, 0))]
  slots = each(1, 2)
  var conference = samples.conference(talks, slots, [10])
  conference.wishlists = [[0, 1], [0]]
  expect unplaced(quick_plan(conference)) == [0, 1][..3 - slots]
}

test "no other room has a talk in a plenary's slot" (revision: Revision) {
  conference = each(revision.sketch.conference(), revision.conference())
  timetable = quick_plan(conference).timetable
  for id, entry in timetable {
    if entry is some(placed) and conference.talks[id].is_plenary {
      expect timetable.all(other => other?.slot != placed.slot or other?.room == placed.room)
    }
  }
}

test "a plenary outweighs ordinary talks with the same past, but not one with a stronger claim" {
  pasts = [was_at(999, 0), Past.new, Past.unplaced]
  (ours, theirs) = (each(0..3), each(0..3))
  talks = List.filled(3, talk(65, past: pasts[theirs])) + [plenary(65, past: pasts[ours])]
  var conference = samples.conference(talks, 1, [10, 10, 10])
  conference.wishlists = [[0, 1, 2]]
  expected: List<Int> = if ours <= theirs { [0, 1, 2] } else { [3] }
  expect unplaced(quick_plan(conference)) == expected
}

test "with no search, a plenary still keeps its old place before the talks beside it" {
  talks = [talk(65, past: was_at(0, 0)), plenary(65, past: was_at(0, 1))]
  conference = samples.conference(talks, 1, [10, 10])
  expect unplaced(plan(conference, search.Settings { rounds: 0, seed: 1 })) == [0]
}

test "with no search, of two talks that had one place the earlier stays, unless the other is fixed" {
  is_fixed = each(false, true)
  talks = [plenary(65, past: was_at(0, 0)), talk(65, past: was_at(0, 0, is_fixed))]
  var conference = samples.conference(talks, 1, [10])
  conference.talks[0].is_plenary = each(false, true)
  conference.wishlists = [[1]]
  expect unplaced(plan(conference, search.Settings { rounds: 0, seed: 1 })) == [Int(not is_fixed)]
}

test "with no search, a talk leaves its old place only for another's old place" (
  revision: Revision,
) {
  conference = revision.conference()
  timetable = plan(conference, search.Settings { rounds: 0, seed: 1 }).timetable
  old_places = List.filled_by(timetable.size, id => old_placement(conference, id))
  stayed = List.filled_by(timetable.size, id => if timetable[id] == old_places[id] {
    timetable[id]
  } else {
    none
  })

  for id, entry in old_places {
    var trial = copy stayed
    trial[id] = entry
    expect trial == stayed or not is_valid(conference, trial)
  }
}

test "a lone plenary is left out of a fresh program only if no slot suits it" (sketch: Sketch) {
  var conference = sketch.conference()
  if conference.talks.is_empty() or conference.rooms.is_empty() { return }
  last = conference.talks.size - 1
  for id in 0..=last { conference.talks[id].is_plenary = id == last }
  expect quick_plan(conference).timetable[last] is not none
    or obstacle(conference, last) != :no_space
}

// No ordinary talk that's left out would fit if a less wanted one were given up, and at most one
// other took its room and start. This tries every such three talks.
fn expect_no_better_choice(conference: Conference, timetable: [Placement?]) {
  marks = List.filled_by(timetable.size, id => conference.wishlists.count(list => list.has(id)))
  for given_up, entry in timetable {
    place = entry else continue
    for wanted, details in conference.talks {
      if timetable[wanted] is not none or marks[wanted] <= marks[given_up] { continue }
      if details.is_plenary or conference.talks[given_up].is_plenary { continue }
      for moved in 0..timetable.size {
        if timetable[moved] is none { continue }
        var trial = copy timetable
        end = place.time.start + conference.talks[moved].minutes
        trial[moved] = Placement { ..place, time: Span { start: place.time.start, end } }
        trial[given_up] = none
        expect not (is_valid(conference, trial) and has_gap(conference, trial, wanted))
      }
    }
  }
}

// Has more talks than space, and speakers who are busy or can only come for a while.
fn crowded_conference(seed: Int) -> Conference {
  var rng = random.new(seed)
  var conference = samples.conference([], rng.between(2, 4), List.filled(rng.between(1, 2), 10))
  conference = samples.with_breaks(conference, [0, 3, 35][rng.below(3)])
  lengths = [[65, 65, 65], [30, 30, 65], [15, 25, 40]][rng.below(3)]
  for id in 0..12 {
    first = rng.below(conference.slots.size)
    last = min(first + rng.below(3), conference.slots.size - 1)
    window = Span {
      start: conference.slots[first].start + [0, 0, 20][rng.below(3)],
      end: conference.slots[last].end - [0, 0, 20][rng.below(3)],
    }

    conference.speakers.push(Speaker { name: "", windows: [window] })
    shared = Set.of(List.filled_by(rng.below(3), _ => Size(rng.below(3)))).keys()
    drawn = talk(lengths[rng.below(3)], shared + [4 + id])
    conference.talks.push(Talk { ..drawn, is_plenary: rng.below(15) == 0 })
    for _ in 0..rng.below(8) { conference.wishlists.push([id]) }
  }

  conference
}

test "no talk is left out if giving up a less wanted one, and moving one more, would make space" (
  sketch: Sketch,
  seed: u32,
) {
  conference = each(sketch.conference(), crowded_conference(seed))
  program = plan(conference, search.Settings { rounds: each(1, 30), seed })
  expect_no_better_choice(conference, program.timetable)
}
