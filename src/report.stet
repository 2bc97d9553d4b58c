// Writes a program out for the organizer to read.
import printf
import unicode
import unicode/wrapping
import ./changes
import ./clock { day_text, hours_text, start_text }
import ./conference { Conference, OldPlace, RoomId, SlotId, TalkId, all_ids }
import ./interest { Interest }
import ./look_alikes
import ./planner { Program }
import ./rooms { peak_crowd }
import ./themes
import ./timetable { Placement, has_plenary, session_talks, time_of }

const cell_width = 28.0

type Report { conference: read Conference, program: read Program, interest: Interest }

pub fn text(conference: Conference, program: Program, max_clashes: Size) -> Text {
  interest = Interest(conference.wishlists, conference.talks.size)
  report = Report { conference, program, interest }
  var sections: List<Text> = [
    section("GRID", report.grid()),
    section("SESSIONS", report.sessions()),
    section("WORST CLASHES", report.clashes(max_clashes)),
    section("UNPLACED TALKS", report.unplaced()),
  ]

  to_check = report.speakers_to_check()
  if not to_check.is_empty() { sections.push(section("SPEAKERS TO CHECK", to_check)) }
  if conference.is_revision { sections.push(section("CHANGES", report.changes())) }
  sections.push(section("SUMMARY", report.summary()))
  sections.join("\n")
}

fn section(heading: Str, body: Str) -> Text {
  "{heading}\n\n{if body.is_empty() { "None.\n" } else { body }}"
}

// Has a table for each day, with a column for each room and a row for each slot.
fn Report.grid(self) -> Text {
  var days = Map<Text, List<List<Text>>>()
  for slot, hours in @conference.slots {
    edit rows = days.get_or_insert(day_text(hours.start), [
      [day_text(hours.start)]
        + @conference.rooms.map(room => { "| {room.name} ({room.seats.with_noun("seat")})" }),
    ])

    cells = all_ids(@conference.rooms.size).map(room => @grid_cell(slot, room))
    rows.push([""] + cells.map(_ => "|"))
    for line in 0..(cells.map(cell => cell.size).max() else 1) {
      label = if line == 0 { hours_text(hours) } else { "" }
      rows.push([label] + cells.map(cell => if line < cell.size { "| {cell[line]}" } else { "|" }))
    }
  }

  days.map((_, rows) => unicode.format_table(rows, [])).join("\n")
}

// Returns the lines that show a session's theme, talks and biggest crowd.
fn Report.grid_cell(self, slot: SlotId, room: RoomId) -> List<Text> {
  talks = session_talks(@program.timetable, slot, room)
  peak = peak_crowd(talks, @program.attendance.crowds) else return [
    if has_plenary(@conference, @program.timetable, slot) { "(closed)" } else { "(free)" },
  ]

  text = [
    themes.title(@conference, talks),
    talks.map(talk => @conference.talks[talk].code).join(", "),
    ["up to {peak.with_commas()}", @shortage(peak, room)].filter(part => part != "").join(", "),
  ].join("\n")
  wrapping.at_spaces(text, cell_width, word => F64(unicode.display_width(word)))
}

fn Report.shortage(self, crowd: Size, room: RoomId) -> Text {
  missing = crowd - @conference.rooms[room].seats
  if missing > 0 { "{missing.with_noun("seat")} short" } else { "" }
}

// All talks are in one table, so that their columns line up from one session to the next.
fn Report.sessions(self) -> Text {
  var headings = Map<Int, Text>()
  var rows: List<List<Text>> = [["Time", "Talk", "Title", "Speakers", "Marked", "Expected"]]
  for slot, hours in @conference.slots {
    for room in 0..@conference.rooms.size {
      talks = session_talks(@program.timetable, slot, room)
      if talks.is_empty() { continue }
      place = "{day_text(hours.start)} {hours_text(hours)}, {@conference.rooms[room].name}"
      headings[rows.size] = "{place}: {themes.title(@conference, talks)}"
      for talk in talks { rows.push(@talk_row(talk, room)) }
    }
  }

  if headings.is_empty() { return "" }
  var text = ""
  for at, line in unicode.format_table(rows, [:left, :left, :left, :left, :right, :right]).lines() {
    if headings.get(at) is some(heading) { text.add("\n{printf.replace_control_chars(heading)}\n") }
    text.add("  {line}\n")
  }

  text
}

fn Report.talk_row(self, id: TalkId, room: RoomId) -> List<Text> {
  talk = @conference.talks[id]
  crowd = @program.attendance.crowds[id]
  var row: List<Text> = [
    hours_text(time_of(@program.timetable, id)),
    talk.code,
    talk.title,
    @conference.speaker_names(id),
    @interest.marks[id].with_commas(),
    crowd.with_commas(),
  ]

  shortage = @shortage(crowd, room)
  if not shortage.is_empty() { row.push(shortage) }
  row
}

fn Report.clashes(self, max_clashes: Size) -> Text {
  clashes = @interest.clashes(@program.timetable)
  var rows = List<List<Text>>()
  for clash in clashes.first_items(max_clashes) {
    rows.push([clash.people.with_noun("person", "people")] + @clash_side(clash.first))
    rows.push([""] + @clash_side(clash.second))
  }

  var text = unicode.format_table(rows, [:right])
  if clashes.size > max_clashes {
    text.add("{(clashes.size - max_clashes).with_noun("clash", "clashes")} not shown.\n")
  }

  text
}

fn Report.clash_side(self, id: TalkId) -> List<Text> {
  placed = @program.timetable[id] else panic("only placed talks clash")
  [
    "{day_text(placed.time.start)} {hours_text(placed.time)}",
    @conference.rooms[placed.room].name,
    @conference.talks[id].code,
    @conference.talks[id].title,
  ]
}

fn Report.unplaced(self) -> Text {
  var rows = List<List<Text>>()
  for id, talk in @conference.talks {
    if @program.timetable[id] is not none { continue }
    facts = "{talk.minutes} min, {@interest.marks[id].with_noun("mark")}"
    rows.push([talk.code, talk.title, facts, planner.obstacle(@conference, id).message])
  }

  unicode.format_table(rows, [])
}

// It's a table of one column, so that unsafe characters are shown just as they are in SESSIONS.
fn Report.speakers_to_check(self) -> Text {
  var rows = List<List<Text>>()
  for pair in look_alikes.find(@conference, @program.timetable) {
    first = @speaker_and_talk(pair.first, pair.first_speaker)
    second = @speaker_and_talk(pair.second, pair.second_speaker)
    rows.push(["{first} and {second} may be one person."])
  }

  unicode.format_table(rows, [])
}

fn Report.speaker_and_talk(self, id: TalkId, position: Size) -> Text {
  talk = @conference.talks[id]
  "\"{@conference.speakers[talk.speakers[position]].name}\" ({talk.code})"
}

fn Report.changes(self) -> Text {
  var lines = changes.find(@conference, @program.timetable).map(change => {
    code = @conference.talks[change.talk].code
    match (change.from, change.to) {
      (some(from), some(to)) => "{code} moved from {old_place_text(from)} to {@place_text(to)}."
      (none, some(to)) => "{code} added at {@place_text(to)}."
      (some(from), none) => "{code} dropped from {old_place_text(from)}."
      (none, none) => panic("a talk that had no place and has none hasn't changed")
    }
  })

  for talk in @conference.withdrawn {
    if talk.place is some(from) {
      lines.push("{talk.code} withdrawn from {old_place_text(from)}.")
    }
  }

  unicode.format_table(lines.map(line => [line]), [])
}

fn Report.place_text(self, placed: Placement) -> Text {
  when_and_where(placed.time.start, @conference.rooms[placed.room].name)
}

fn old_place_text(place: OldPlace) -> Text { when_and_where(place.start, place.room_name) }

fn when_and_where(start: Int, room: Str) -> Text { "{day_text(start)} {start_text(start)}, {room}" }

fn Report.summary(self) -> Text {
  var placed_talks = 0, lost_to_clashes = 0, crowded_talks = 0
  crowds = @program.attendance.crowds
  for talk, entry in @program.timetable {
    placed = entry else continue
    placed_talks += 1
    lost_to_clashes += @interest.marks[talk] - crowds[talk]
    if crowds[talk] > @conference.rooms[placed.room].seats { crowded_talks += 1 }
  }

  marks = @interest.marks.sum(count => Int(count))
  rows: List<List<Text>> = [
    ["Talks placed", share(placed_talks, @conference.talks.size)],
    ["Attendees", @conference.wishlists.size.with_commas()],
    ["Marks that can be followed", share(crowds.sum(count => Int(count)), marks)],
    ["Marks lost to clashes", lost_to_clashes.with_commas()],
    ["Talks short of seats", crowded_talks.with_commas()],
  ]

  unicode.format_table(rows, [])
}

fn share(part: Int, whole: Int) -> Text { "{part.with_commas()} of {whole.with_commas()}" }
