// Reads the program that's to be revised, and refuses a promise that can't be kept.
must only panic explicitly

import ./conference { Conference, OldPlace, Past, TalkId, Withdrawn }
import ./old_places { old_placement }
import ./sheet { Row, Sheet }
import ./spelling
import ./timetable { Placement, are_too_close, is_allowed, rival_a_plenary }

type Promise { talk: TalkId, placed: Placement, line: Int }

// Gives each talk its past, and lists those that have been withdrawn.
pub fn read(edit conference: Conference, text: Str) {
  talks = ids_by_key(conference.talks.map(talk => talk.code))
  rooms = ids_by_key(conference.rooms.map(room => room.name))
  var listed = Set<Text>(), promises = List<Promise>()
  conference.is_revision = true
  Sheet.program.each_row(text, row => {
    invariant every _, talk in talks { talk < conference.talks.size }

    code = row.text("id")
    key = spelling.key(code)
    if listed.has(key) { fail row.mistake("id \"{code}\" is already listed") }
    listed.add(key)

    place = read_place(row, rooms)
    if talks.get(key) is some(talk) {
      conference.talks[talk].past = if place is some(old_place) {
        :placed(old_place)
      } else {
        :unplaced
      }

      if row.is_yes("fixed") { promises.push(read_promise(row, conference, talk, promises)) }
    } else if row.is_yes("fixed") {
      fail broken_promise(row, "no talk has that id")
    } else {
      conference.withdrawn.push(Withdrawn { code, place })
    }
  })
}

fn ids_by_key(names: [Text]) -> Map<Text, Size> {
  claim every _, id in result { id < names.size }

  var ids = Map<Text, Size>()
  for id, name in names { ids[spelling.key(name)] = id }
  ids
}

fn read_place(row: Row, rooms: Map<Text, Size>) -> OldPlace? {
  filled = ["date", "start", "room"].count(column => not row.cell(column).is_empty())
  if filled == 0 { return none }
  if filled < 3 {
    fail row.mistake("date, start and room must be all filled in, or all empty")
  }

  room_name = row.cell("room")
  OldPlace {
    start: row.start(),
    room: rooms.get(spelling.key(room_name)),
    room_name,
    is_fixed: row.is_yes("fixed"),
  }
}

fn read_promise(row: Row, conference: Conference, talk: TalkId, earlier: [Promise]) -> Promise {
  proved require talk < conference.talks.size
  proved require every other in earlier { other.talk < conference.talks.size }

  :placed(place) = conference.talks[talk].past else fail broken_promise(row, "it has no place")
  if place.room is none {
    fail broken_promise(row, "no room is called \"{place.room_name}\"")
  }

  placed = old_placement(conference, talk) else fail broken_promise(row, "it isn't inside a slot")
  if not is_allowed(conference, conference.talks[talk], placed) {
    fail broken_promise(row, "a speaker isn't available then")
  }

  for other in earlier {
    code = conference.talks[other.talk].code
    if are_too_close(conference, talk, placed, other.talk, other.placed) {
      fail broken_promise(row, "it's too close to \"{code}\" on line {other.line}")
    }

    if rival_a_plenary(conference, talk, placed, other.talk, other.placed) {
      fail broken_promise(
        row,
        "\"{code}\" on line {other.line} is in another room of its slot, and one of them is a plenary",
      )
    }
  }

  Promise { talk, placed, line: row.line }
}

fn broken_promise(row: Row, reason: Str) -> sheet.Mistake {
  row.mistake("\"{row.cell("id")}\" is fixed, but {reason}")
}
