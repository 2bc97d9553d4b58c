// Builds a Conference from the organizer's files, and refuses files that disagree with each other.
must only panic explicitly

import ./conference {
  Changeover, Conference, Room, Seats, Span, Speaker, Talk, TalkId, TalkMinutes, are_distinct_ids,
  are_in_order, minutes_per_day,
}
import ./joined_names
import ./keeping
import ./sheet { Row, Sheet }
import ./spelling

// The text of each file. `program` is the one to revise, if there is one.
pub data Files {
  talks: Text,
  rooms: Text,
  slots: Text,
  interests: Text,
  availability: Text,
  program: Text? = none,
}

// Numbers names in the order that they first appear, however they're typed.
type Names { ids: Map<Text, Size> = Map(), spellings: List<Text> = [] }
  claim every _, id in @ids { id < @spellings.size }

fn Names.find(self, name: Str) -> Size? { @ids.get(spelling.key(name)) }

fn Names.find_or_add(edit self, name: Str) -> Size {
  claim result < @spellings.size and @spellings.size >= old @spellings.size

  if @find(name) is some(id) { return id }
  id = @spellings.size
  @ids[spelling.key(name)] = id
  @spellings.push(name)
  id
}

// Returns each name's id once.
fn Names.find_or_add_all(edit self, names: [Text]) -> List<Size> {
  claim are_distinct_ids(result, @spellings.size) and @spellings.size >= old @spellings.size

  var ids = List<Size>()
  for name in names { ids.push_unique(@find_or_add(name)) }
  ids
}

// Adds the name that identifies a row, which no earlier row may have.
fn Names.add_new(edit self, row: Row, column: Str) -> Text {
  claim if succeeds { @spellings.size == old @spellings.size + 1 }

  name = row.text(column)
  if @find(name) is not none { fail row.mistake("{column} \"{name}\" is already listed") }
  _ = @find_or_add(name)
  name
}

pub fn read(files: Files, changeover: Changeover) -> Conference {
  var talks = List<Talk>(), codes = Names {}, speakers = Names {}, topics = Names {}
  Sheet.talks.each_row(files.talks, row => {
    invariant codes.spellings.size == talks.size
    invariant every talk in talks { are_distinct_ids(talk.speakers, speakers.spellings.size) }

    talk = Talk {
      code: codes.add_new(row, "id"),
      title: row.text("title"),
      minutes: TalkMinutes.of(row.number("minutes"))
        else fail row.wrong("minutes", "from 1 to {minutes_per_day}"),
      speakers: speakers.find_or_add_all(row.list("speakers")),
      topics: topics.find_or_add_all(row.list("topics")),
      is_plenary: row.is_yes("plenary"),
    }

    if talk.code.has(';') { fail row.mistake("an id can't contain a semicolon") }
    talks.push(talk)
  })

  joined_names.refuse(files.talks)

  // allow(slow-guard): It runs once, and takes less time than reading the files.
  var conference = Conference {
    talks,
    speakers: read_availability(files.availability, speakers),
    topics: topics.spellings,
    rooms: read_rooms(files.rooms),
    slots: read_slots(files.slots),
    wishlists: [],
    changeover,
  }

  if files.program is some(program) { keeping.read(edit conference, program) }
  withdrawn = Set.of(conference.withdrawn.map(talk => spelling.key(talk.code)))
  conference.wishlists = read_interests(files.interests, codes, withdrawn)
  conference
}

fn read_rooms(text: Str) -> List<Room> {
  var rooms = List<Room>(), names = Names {}
  Sheet.rooms.each_row(text, row => {
    name = names.add_new(row, "room")
    seats = Seats.of(row.number("seats")) else fail row.wrong("seats", "at least 1")
    rooms.push(Room { name, seats })
  })

  rooms
}

fn read_slots(text: Str) -> List<Span> {
  claim if succeeds { are_in_order(result) }

  var slots = List<Span>()
  Sheet.slots.each_row(text, row => {
    invariant every i in 0..slots.size {
      every j in 0..i { not slots[i].overlaps(slots[j]) }
    }

    slot = row.span()
    if slots.any(other => other.overlaps(slot)) {
      fail row.mistake("this overlaps an earlier slot")
    }

    slots.push(slot)
  })

  slots.sorted_by(slot => slot.start)
}

// An attendee may have any number of rows, and a repeated mark counts once.
fn read_interests(text: Str, codes: Names, withdrawn: Set<Text>) -> List<List<TalkId>> {
  claim if succeeds {
    every wishlist in result { are_distinct_ids(wishlist, codes.spellings.size) }
  }

  var attendees = Names {}, marks = List<Set<TalkId>>()
  Sheet.interests.each_row(text, row => {
    invariant every marked in marks {
      every talk in marked { talk < codes.spellings.size }
    }

    attendee = attendees.find_or_add(row.text("attendee"))
    marks.grow_to(attendee + 1, Set())
    for code in row.list("talks") {
      if codes.find(code) is some(talk) {
        marks[attendee].add(talk)
      } else if not withdrawn.has(spelling.key(code)) {
        fail row.mistake("no talk has the id \"{code}\"")
      }
    }
  })

  marks.map(marked => marked.keys())
}

// An unknown name is refused, since a misspelled speaker would otherwise be booked at any time.
fn read_availability(text: Str, names: Names) -> List<Speaker> {
  claim if succeeds { result.size == names.spellings.size }

  var windows = List.filled(names.spellings.size, List<Span>())
  Sheet.availability.each_row(text, row => {
    name = row.text("speaker")
    speaker = names.find(name) else fail row.mistake("no talk has the speaker \"{name}\"")
    windows[speaker].push(read_window(row))
  })

  List.filled_by(windows.size, id => Speaker {
    name: names.spellings[id],
    windows: merged(windows[id]),
  })
}

// A row with no start and no end stands for the whole day.
fn read_window(row: Row) -> Span {
  if not (row.cell("start").is_empty() and row.cell("end").is_empty()) { return row.span() }
  Span { start: row.midnight(), end: row.midnight() + minutes_per_day }
}

// Joins the windows that touch or overlap, so that a talk can run from one into the next.
fn merged(windows: [Span]) -> List<Span> {
  claim every i in 0..result.size {
    every j in 0..i { result[j].end < result[i].start }
  }

  // A speaker gains no minute and loses none, and doesn't come to look always available.
  claim every minute: Int { has_minute(result, minute) == has_minute(windows, minute) }
  claim result.is_empty() == windows.is_empty()

  var joined = List<Span>()
  sorted = windows.sorted_by(window => window.start)
  for at, window in sorted {
    invariant every span in joined {
      every later in at..sorted.size { span.start <= sorted[later].start }
    }

    invariant every minute: Int {
      has_minute(joined, minute) == has_minute(sorted[..at], minute)
    }

    if edit joined.last() is some(last) and window.start <= last.end {
      last.end = max(last.end, window.end)
    } else {
      joined.push(window)
    }
  }

  joined
}

spec fn has_minute(spans: [Span], minute: Int) -> Bool {
  any span in spans { span.start <= minute < span.end }
}
