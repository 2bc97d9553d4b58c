// Conferences for the tests of other modules, and a quick search of them.
import ./conference { Conference, OldPlace, Past, Room, Span, Speaker, Talk }
import ./old_places { old_placement }
import ./search
import ./timetable { Placement, is_valid }

pub fn talk(
  minutes: Int,
  speakers: [Size] = [],
  topics: [Size] = [],
  take past: Past = :new,
) -> Talk {
  Talk { code: "", title: "", minutes, speakers, topics, past }
}

pub fn plenary(minutes: Int, speakers: [Size] = [], take past: Past = :new) -> Talk {
  Talk { ..talk(minutes, speakers, past: past), is_plenary: true }
}

pub fn was_at(start: Int, room: Size?, is_fixed: Bool = false) -> Past {
  :placed(OldPlace { start, room, room_name: "", is_fixed })
}

// Has slots of 65 minutes, which start at 0, 100 and so on. Each fits two talks of half an hour.
pub fn conference(talks: [Talk], slots: Size, seats: [Int]) -> Conference {
  Conference {
    talks,
    speakers: List.filled(4, Speaker { name: "" }),
    topics: ["Ants", "Bees", "Cats", "Dogs"],
    rooms: seats.map(count => Room { name: "", seats: count }),
    slots: List.filled_by(slots, slot => Span { start: 100 * slot, end: 100 * slot + 65 }),
    wishlists: [],
    changeover: 5,
  }
}

// Moves the slots up, so that there are this many minutes between them.
pub fn with_breaks(conference: Conference, minutes: Size) -> Conference {
  slots = List.filled_by(conference.slots.size, slot => {
    Span { start: (65 + minutes) * slot, end: (65 + minutes) * slot + 65 }
  })

  Conference { ..conference, slots }
}

pub fn searched(conference: Conference, seed: Int = 1, rounds: Size = 300) -> List<Placement?> {
  timetable = search.best_timetable(conference, search.Settings { rounds, seed })
  expect is_valid(conference, timetable)
  timetable
}

// A small conference for generated tests, in which talks often compete for speakers and space.
pub data Sketch {
  talks: [(Few, Set<Few>, Set<Few>)?; 8],  // a length, speakers and topics
  slots: Few,
  breaks: Few,
  seats: [Few?; 3],
  windows: [[Bool; 6]?; 4],  // for each speaker, the 40-minute periods in which they can come
  marks: List<Set<OneOfEight>>,
  changeover: Few,
  plenaries: [OneOfEight; 3]?,  // some may be repeats, or past the last talk
}

pub type Few = Size where it < 4
pub type OneOfEight = Size where it < 8

pub fn Sketch.conference(self) -> Conference {
  talks = @talks.filter_map(entry => entry.map(((length, speakers, topics)) => {
    talk([10, 30, 45, 65][length], ids(speakers), ids(topics))
  }))

  var built = conference(talks, @slots, @seats.filter_map(seats => seats.map(n => Int(n) + 1)))
  built = with_breaks(built, [0, 3, 10, 35][@breaks])
  built.changeover = 5 * @changeover
  built.wishlists = @marks.map(marked => {
    marked.keys().map(id => Size(id)).filter(id => id < talks.size)
  })

  if @plenaries is some(chosen) {
    for id in chosen {
      if id < talks.size { built.talks[id].is_plenary = true }
    }
  }

  for speaker, entry in @windows {
    for period, can_come in entry else continue {
      window = Span { start: 41 * period, end: 41 * period + 40 }
      if can_come { built.speakers[speaker].windows.push(window) }
    }
  }

  built
}

fn ids(set: Set<Few>) -> List<Size> { set.keys().map(id => Size(id)) }

// A sketch in which talks have a past. Their old places may be taken, or no longer allowed.
pub data Revision { sketch: Sketch, pasts: [(Few, Few, OneOfEight, Few); 8] }

pub fn Revision.conference(self) -> Conference {
  var built = @sketch.conference()
  built.is_revision = true
  var promised = List<Placement?>.filled(built.talks.size, none)
  for id in 0..built.talks.size {
    (kind, slot, offset, room) = @pasts[id]
    start = (built.slots.get(slot)?.start else 0) + [0, 0, 0, 5, 15, 20, 35, 50][offset]
    old_room: Size? = if room < built.rooms.size { Size(room) } else { none }
    built.talks[id].past = match kind {
      2 => if offset % 2 == 0 { :new } else { :unplaced }
      else => was_at(start, old_room)
    }

    // A promise that can't be kept is refused as it's read, so that talk isn't fixed.
    if kind < 3 { continue }
    promised[id] = old_placement(built, id) else continue
    if is_valid(built, promised) {
      built.talks[id].past = was_at(start, old_room, is_fixed: true)
    } else {
      promised[id] = none
    }
  }

  built
}
