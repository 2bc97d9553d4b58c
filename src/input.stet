// Builds a Conference from the organizer's files, and refuses files that disagree with each other.
import unicode
import ./conference {
  Changeover, Conference, Room, Seats, Span, Speaker, Talk, TalkId, TalkMinutes, minutes_per_day,
}
import ./joined_names { possible_people }
import ./sheet { Row, Sheet, tidied }

// The text of each file.
pub data Files { talks: Text, rooms: Text, slots: Text, interests: Text, availability: Text }

// Numbers names in the order that they first appear, whatever their case.
type Names { ids: Map<Text, Size> = Map(), spellings: List<Text> = [] }

fn Names.find(self, name: Str) -> Size? { @ids.get(unicode.name_key(name)) }

fn Names.find_or_add(edit self, name: Str) -> Size {
  if @find(name) is some(id) { return id }
  id = @spellings.size
  @ids[unicode.name_key(name)] = id
  @spellings.push(name)
  id
}

// Returns each name's id once.
fn Names.find_or_add_all(edit self, names: [Text]) -> List<Size> {
  var ids = List<Size>()
  for name in names { ids.push_unique(@find_or_add(name)) }
  ids
}

// Adds the name that identifies a row, which no earlier row may have.
fn Names.add_new(edit self, row: Row, column: Str) -> Text {
  name = row.text(column)
  if @find(name) is not none { fail row.mistake("{column} \"{name}\" is already listed") }
  _ = @find_or_add(name)
  name
}

pub fn read(files: Files, changeover: Changeover) -> Conference {
  var talks = List<Talk>(), codes = Names {}, speakers = Names {}, topics = Names {}
  Sheet.talks.each_row(files.talks, row => {
    talk = Talk {
      code: codes.add_new(row, "id"),
      title: row.text("title"),
      minutes: TalkMinutes.of(row.number("minutes"))
        else fail row.wrong("minutes", "from 1 to {minutes_per_day}"),
      speakers: speakers.find_or_add_all(row.list("speakers")),
      topics: topics.find_or_add_all(row.list("topics")),
    }

    if talk.code.has(';') { fail row.mistake("an id can't contain a semicolon") }
    talks.push(talk)
  })

  refuse_joined_speakers(files.talks)
  Conference {
    talks,
    speakers: read_availability(files.availability, speakers),
    topics: topics.spellings,
    rooms: read_rooms(files.rooms),
    slots: read_slots(files.slots),
    wishlists: read_interests(files.interests, codes),
    changeover,
  }
}

// "Ann Lee, Bo Chen" reads as one speaker, who could then be set against a talk by "Ann Lee" or by
// "Ann Lee, Cy Okafor". So no two speakers' names may have a person in common.
fn refuse_joined_speakers(talks: Str) {
  var names_by_person = Map<Text, Set<Text>>()
  Sheet.talks.each_row(talks, row => {
    for name in row.list_as_typed("speakers") {
      for person in possible_people(name) {
        names_by_person.get_or_insert(person, Set()).add(unicode.name_key(tidied(name)))
      }
    }
  })

  Sheet.talks.each_row(talks, row => {
    for typed in row.list_as_typed("speakers") {
      name = tidied(typed)
      for person in possible_people(typed) {
        names = names_by_person.get(person) else panic("the first pass saw every name")
        if person != unicode.name_key(name) and names.size > 1 {
          fail row.mistake(
            "\"{name}\" looks like several speakers, who need a ; between them. "
              + "If it's one, write it on one line, with only spaces between its parts"
          )
        }
      }
    }
  })
}

fn read_rooms(text: Str) -> List<Room> {
  var rooms = List<Room>(), names = Names {}
  Sheet.rooms.each_row(text, row => {
    name = names.add_new(row, "room")
    seats = Seats.of(row.number("seats")) else fail row.wrong("seats", "at least 1")
    rooms.push(Room { name, seats })
  })

  rooms
}

fn read_slots(text: Str) -> List<Span> {
  var slots = List<Span>()
  Sheet.slots.each_row(text, row => {
    slot = row.span()
    if slots.any(other => other.overlaps(slot)) {
      fail row.mistake("this overlaps an earlier slot")
    }

    slots.push(slot)
  })

  slots.sorted_by(slot => slot.start)
}

// An attendee may have any number of rows, and a repeated mark counts once.
fn read_interests(text: Str, codes: Names) -> List<List<TalkId>> {
  var attendees = Names {}, marks = List<Set<TalkId>>()
  Sheet.interests.each_row(text, row => {
    attendee = attendees.find_or_add(row.text("attendee"))
    marks.grow_to(attendee + 1, Set())
    for code in row.list("talks") {
      talk = codes.find(code) else fail row.mistake("no talk has the id \"{code}\"")
      marks[attendee].add(talk)
    }
  })

  marks.map(marked => marked.keys())
}

// An unknown name is refused, since a misspelled speaker would otherwise be booked at any time.
fn read_availability(text: Str, names: Names) -> List<Speaker> {
  var speakers = names.spellings.map(name => Speaker { name })
  Sheet.availability.each_row(text, row => {
    name = row.text("speaker")
    speaker = names.find(name) else fail row.mistake("no talk has the speaker \"{name}\"")
    speakers[speaker].windows.push(read_window(row))
  })

  speakers.map(speaker => Speaker { ..speaker, windows: merged(speaker.windows) })
}

// A row with no start and no end stands for the whole day.
fn read_window(row: Row) -> Span {
  if not (row.cell("start").is_empty() and row.cell("end").is_empty()) { return row.span() }
  Span { start: row.midnight(), end: row.midnight() + minutes_per_day }
}

// Joins the windows that touch or overlap, so that a talk can run from one into the next.
fn merged(windows: [Span]) -> List<Span> {
  var joined = List<Span>()
  for window in windows.sorted_by(window => window.start) {
    if edit joined.last() is some(last) and window.start <= last.end {
      last.end = max(last.end, window.end)
    } else {
      joined.push(window)
    }
  }

  joined
}
