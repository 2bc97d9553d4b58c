// Reads the rows of the organizer's CSV files, and says where a mistake is.
import csv
import unicode
import ./clock
import ./conference { Span, minutes_per_day }
import ./spelling

// A file may have its columns in any order, and others beside them.
pub table Sheet | columns: Str                       | optional_columns: Str {
  talks         | "id title speakers minutes topics" | "plenary"
  rooms         | "room seats"                       | ""
  slots         | "date start end"                   | ""
  interests     | "attendee talks"                   | ""
  availability  | "speaker date start end"           | ""
  program       | "id date start room"               | "fixed"
}

pub fn Sheet.file_name(self) -> Text { "{@name}.csv" }

pub data Mistake { sheet: Sheet, line: Int, message: Text }

pub Mistake is Shown {
  fn text(self) -> Text { @in_file(@sheet.file_name()) }
}

pub fn Mistake.in_file(self, name: Str) -> Text { "{name}, line {@line}: {@message}" }

pub type Row { sheet: Sheet, pub readonly line: Int, cells: Map<Text, Text> }

const separators: List<csv.Separator> = [',', ';', '\t', '|']

// This doesn't use csv.named_reader, which refuses a repeated heading even if nobody needs it.
pub fn Sheet.each_row(self, text: Str, visit: fn(Row) fails Mistake) {
  {
    var reader = csv.reader(text, @separator(text))
    _ = next_filled_row(edit reader)
    names = @column_names(reader.row, reader.line)
    while next_filled_row(edit reader) {
      if reader.row.size != names.size {
        fail csv.ParseError { line: reader.line, kind: :wrong_cell_count }
      }

      @refuse_unnamed_cells(names, reader.row, reader.line)
      var cells = Map<Text, Text>()
      for column in @optional_columns.words() { cells[column] = "" }
      for at, name in names { cells[name] = reader.row[at] }
      visit(Row { sheet: self, line: reader.line, cells })
    }
  } catch csv.ParseError(e) {
    fail Mistake { sheet: self, line: e.line, message: "{e.kind.message()}" }
  }
}

// Returns the key of each heading.
fn Sheet.column_names(self, headings: [Text], line: Int) -> List<Text> {
  names = headings.map(heading => spelling.key(heading))
  for column in "{@columns} {@optional_columns}".words() {
    count = names.count(name => name == column)
    if count > 1 or (count == 0 and @columns.words().has(column)) {
      amount = if count == 0 { "no" } else { "more than one" }
      fail Mistake { sheet: self, line, message: "there's {amount} column called {column}" }
    }
  }

  // An optional column would never be missed, so a slip in its heading would go unnoticed.
  for column in @optional_columns.words() {
    at = names.find_where(name => name != column and name.contains(column)) else continue
    message = "\"{tidied(headings[at])}\" must be just {column}, or a heading without that word"
    fail Mistake { sheet: self, line, message }
  }

  names
}

// A list that has spilled out of its cell would be lost. Columns before the first named one may
// hold anything, such as row numbers.
fn Sheet.refuse_unnamed_cells(self, names: [Text], cells: [Text], line: Int) {
  require cells.size == names.size

  var follows_a_name = false
  for at, cell in cells {
    if not names[at].is_empty() {
      follows_a_name = true
    } else if follows_a_name and not spelling.looks_empty(cell) {
      message = "column {at + 1} has \"{tidied(cell)}\", but no heading. "
        + `A list goes in one cell, separated by ";"`
      fail Mistake { sheet: self, line, message }
    }
  }
}

// Returns the separator that finds the most of the sheet's columns. Counting marks wouldn't do,
// since the other headings and the lists may have any of them.
fn Sheet.separator(self, text: Str) -> csv.Separator {
  separators.max_by(separator => {
    var reader = csv.reader(text, separator)
    _ = next_filled_row(edit reader) catch csv.ParseError(_) { return -1 }

    // A key ignores spacing, so a tab that separates cells could pass for part of a heading.
    reader.row.count(name => not name.has('\t') and @columns.words().has(spelling.key(name)))
  }) else panic("there are separators")
}

// Skips the rows of empty cells that spreadsheets leave behind.
fn next_filled_row(edit reader: csv.Reader) -> Bool {
  while reader.next() {
    if reader.row.any(cell => not spelling.looks_empty(cell)) { return true }
  }

  false
}

pub fn Row.mistake(self, message: Str) -> Mistake {
  Mistake { sheet: @sheet, line: @line, message }
}

// Leaves one space between words, whatever was there.
pub fn tidied(text: Str) -> Text { unicode.words(text).join(" ") }

fn Row.cell_as_typed(self, column: Str) -> Str {
  cell = @cells.get(column) else panic("the column is one of the sheet's")
  if spelling.looks_empty(cell) { "" } else { cell }
}

// Returns a cell that may be empty, with its spacing tidied.
pub fn Row.cell(self, column: Str) -> Text { tidied(@cell_as_typed(column)) }

pub fn Row.text(self, column: Str) -> Text {
  text = @cell(column)
  if text.is_empty() { fail @mistake("{column} is empty") }
  text
}

// Returns the items of a cell such as "Ann Lee; Bo Chen".
pub fn Row.list(self, column: Str) -> List<Text> {
  @list_as_typed(column).map(item => tidied(item))
}

// The same items, with any line breaks still in them.
pub fn Row.list_as_typed(self, column: Str) -> List<Str> {
  @cell_as_typed(column)
    .split(';')
    .map(item => unicode.trim(item))
    .filter(item => not spelling.looks_empty(item))
}

pub fn Row.is_yes(self, column: Str) -> Bool {
  word = spelling.key(@cell(column))
  if word != "" and word != "yes" { fail @wrong(column, "yes or empty") }
  word == "yes"
}

pub fn Row.number(self, column: Str) -> Int {
  @cell(column).to_int() else fail @wrong(column, "a whole number")
}

// Reads the columns date, start and end.
pub fn Row.span(self) -> Span {
  midnight = @midnight()
  start = @time("start")
  end = @time("end")
  if end <= start { fail @wrong("end", "later than start") }
  Span { start: midnight + start, end: midnight + end }
}

// Reads the columns date and start.
pub fn Row.start(self) -> Int {
  midnight = @midnight()
  start = @time("start")
  if start == minutes_per_day { fail @wrong("start", "earlier than 24:00") }
  midnight + start
}

// Returns the first minute of the day in the column date.
pub fn Row.midnight(self) -> Int {
  clock.parse_date(@cell("date")) else fail @wrong("date", "a date such as 2027-03-04")
}

fn Row.time(self, column: Str) -> Int {
  clock.parse_time(@cell(column)) else fail @wrong(column, "a time such as 14:30")
}

pub fn Row.wrong(self, column: Str, expected: Str) -> Mistake {
  @mistake("{column} must be {expected}, but is \"{@cell(column)}\"")
}
