fn rooms_in(text: Str) -> List<Text> {
  var rooms = List<Text>()
  Sheet.rooms.each_row(text, row => rooms.push("{row.text("room")}={row.number("seats")}"))
  rooms
}

fn complaint(sheet: Sheet, text: Str) -> Text {
  sheet.each_row(text, row => {
    if sheet is :slots { _ = row.span() } else { _ = (row.text("room"), row.number("seats")) }
  }) catch e {
    return "{e}"
  }

  "none"
}

test "a spreadsheet's export is read as it comes" {
  expect rooms_in("\u{feff}Seats,Floor, Room\r\n 80 ,2,\"Main\u{a0} Hall, east\"\r\n,,\r\n")
    == ["Main Hall, east=80"]
  expect rooms_in(each("room;seats\nA,B;5\n", "room\tseats\nA,B\t5")) == ["A,B=5"]
}

test "other columns and blank rows are ignored" {
  text = each(
    "room,seats,Notes,notes\nHall,5,,\n",
    "room,seats,kit (mic; screen; board; lamp)\nHall,5,mic\n",
    "\"Floor\nnumber\";room;seats\n2;Hall;5\n",
    "room\t,\tseats\nHall\t\t5\n",
    ",\nroom,seats\nHall,5\n",
    "room,seats\nHall,5\n \n",
  )
  expect rooms_in(text) == ["Hall=5"]
}

const scraps: List<Text> = ["notes", "Notes", ",", ";", "\t", "|", "\"", "\n", " "]

// A column that the sheet doesn't need, with the same text in its heading and its cells.
data Extra { position: u8, scraps: List<u8> }

test "a table reads the same whatever columns and blank rows are around it" (
  extras: List<Extra>,
  blank_rows: [Bool; 4],
) {
  var rows: List<List<Text>> = [["room", "seats"], ["Hall, east", "80"], ["Nook; top", "5"]]
  for extra in extras {
    text = extra.scraps.map(at => scraps[Int(at) % scraps.size]).join("")
    for edit row in rows { row.insert(Int(extra.position) % (row.size + 1), text) }
  }

  for at, is_blank in reverse blank_rows {
    if is_blank { rows.insert(at, List.filled(at + 1, " ")) }
  }

  var writer = csv.Writer.for_programs(each(',', ';', '\t', '|'))
  for row in rows { writer.write_row(row) }
  expect rooms_in(writer.take_text()) == ["Hall, east=80", "Nook; top=5"]
}

// Writes a sheet's own columns with one more among them, and one row in which every cell says yes.
fn with_heading(sheet: Sheet, heading: Str, position: u8, separator: csv.Separator) -> Text {
  var headings = sheet.columns.words().map(column => copy column)
  headings.insert(Int(position) % (headings.size + 1), heading)
  var writer = csv.Writer.for_programs(separator)
  writer.write_row([" "])
  writer.write_row(headings)
  writer.write_row(headings.map(_ => "yes"))
  writer.take_text()
}

const trimmings: List<Text> = [" ", "\u{200b}", "?", "is", "_", "(y/n)", "s", "2", ",", "\n", "予"]

fn trimming(picks: [u8?]) -> Text {
  picks.filter_map(pick => pick.map(at => trimmings[Int(at) % trimmings.size])).join("")
}

test "a yes is never lost under a heading that has an optional column's name in it" (
  before: [u8?; 2],
  after: [u8?; 2],
  capitals: u8,
  position: u8,
) {
  (owner, separator) = (each(Sheet.talks, Sheet.program), each(separators))
  for column in owner.optional_columns.words() {
    var heading = trimming(before)
    for at, letter in column.bytes {
      heading.push(if (capitals >> (at % 8)) % 2 == 1 { letter.upper_ascii() } else { letter })
    }

    heading.add(trimming(after))
    is_exact = spelling.looks_empty(trimming(before) + trimming(after))
    for sheet in Sheet.all {
      var rows = 0, refused_at: Int? = none
      sheet.each_row(with_heading(sheet, heading, position, separator), row => {
        rows += 1
        expect sheet != owner or row.is_yes(column)
      }) catch e {
        refused_at = e.line
      }

      expect (rows, refused_at) == if sheet == owner and not is_exact { (0, 2) } else { (1, none) }
    }
  }
}

test "other headings are ignored, however close they come" {
  heading = each("keynote", "plenery", "ple nary", "fix", "promised")
  Sheet.talks.each_row(with_heading(:talks, heading, 0, ','), row => {
    expect not row.is_yes("plenary")
  })

  Sheet.program.each_row(with_heading(:program, heading, 0, ','), row => {
    expect not row.is_yes("fixed")
  })
}

const blanks: List<Text> = ["", " ", "\u{a0}\u{200b}"]

// A column that no sheet reads, which may have a heading, and may be filled in each of two rows.
data Spare { position: u8, blank: u8, is_named: Bool, is_filled: [Bool; 2] }

test "a filled cell after the first named column has a heading, or its row is refused" (
  spares: [Spare?; 4],
) {
  sheet = each(Sheet.all)
  var rows = List.filled(3, sheet.columns.words().map(column => copy column))
  for entry in spares {
    spare = entry else continue
    blank = blanks[Int(spare.blank) % blanks.size]
    for at, has_text in [spare.is_named, spare.is_filled[0], spare.is_filled[1]] {
      rows[at].insert(Int(spare.position) % (rows[at].size + 1), if has_text { "x" } else { blank })
    }
  }

  var writer = csv.Writer.for_programs(each(separators)), first_loss: Int? = none
  for index, row in rows {
    writer.write_row(row)
    for at, cell in row {
      follows_a_name = rows[0][..at].any(heading => not blanks.has(heading))
      if cell == "x" and blanks.has(rows[0][at]) and follows_a_name {
        first_loss = first_loss else index + 1
      }
    }
  }

  var refused_at: Int? = none
  sheet.each_row(writer.take_text(), _ => {}) catch e { refused_at = e.line }
  expect refused_at == first_loss
}

test "a list is split at semicolons, even where most rows have one" {
  var lists = List<Text>()
  Sheet.interests.each_row("attendee,talks\nann,a; b;;c;\nbo,\ncy,a;b\n", row => {
    lists.push(row.list("talks").join("|"))
  })

  expect lists == ["a|b|c", "", "a|b"]
}

test "an item that's only an invisible mark isn't an item" {
  Sheet.interests.each_row("attendee,talks\nann,a; \u{200b}\n", row => {
    expect row.list("talks") == ["a"]
  })
}

test "a mistake says where it is" {
  expect complaint(:rooms, each("", ",\n", "name,seats\n"))
    == "rooms.csv, line 1: there's no column called room"
  expect complaint(:rooms, each("\n;\nname;seats\n", "\n\n\"name\";\"size\"\n"))
    == "rooms.csv, line 3: there's no column called room"
  expect complaint(:rooms, "room,seats,Seats\n")
    == "rooms.csv, line 1: there's more than one column called seats"
  expect complaint(:rooms, "room,seats\nA\n")
    == "rooms.csv, line 2: a row has a different number of cells than the header"
  expect complaint(:rooms, "room,seats\nA,1\n\n ,2\n") == "rooms.csv, line 4: room is empty"
  expect complaint(:rooms, "room,seats\nA,many\n")
    == `rooms.csv, line 2: seats must be a whole number, but is "many"`
  expect complaint(:rooms, "room,seats\n\"A,1\n") == "rooms.csv, line 2: a quote isn't closed"
  expect complaint(:rooms, "room,seats\nA,1,200\n").starts_with("rooms.csv, line 2: ")
}

test "a span needs a real date, and has to end after it starts" {
  expect complaint(:slots, "date,start,end\n2027-03-04,9:00,24:00\n") == "none"
  expect complaint(:slots, "date,start,end\n4/3/27,9:00,10:00\n")
    == `slots.csv, line 2: date must be a date such as 2027-03-04, but is "4/3/27"`
  expect complaint(:slots, "date,start,end\n2027-03-04,9am,10:00\n")
    == `slots.csv, line 2: start must be a time such as 14:30, but is "9am"`
  expect complaint(:slots, "date,start,end\n2027-03-04,9:00,9:00\n")
    == `slots.csv, line 2: end must be later than start, but is "9:00"`
}
