// Reads the rows of the organizer's CSV files, and says where a mistake is.
import csv
import unicode
import ./clock
import ./conference { Span }
import ./spelling

// A file may have its columns in any order, and others beside them.
pub table Sheet | columns: Str {
  talks         | "id title speakers minutes topics"
  rooms         | "room seats"
  slots         | "date start end"
  interests     | "attendee talks"
  availability  | "speaker date start end"
}

pub fn Sheet.file_name(self) -> Text { "{@name}.csv" }

pub data Mistake { sheet: Sheet, line: Int, message: Text }

pub Mistake is Shown {
  fn text(self) -> Text { "{@sheet.file_name()}, line {@line}: {@message}" }
}

pub type Row { sheet: Sheet, pub readonly line: Int, cells: Map<Text, Text> }

// Skips the rows of empty cells that spreadsheets leave behind.
pub fn Sheet.each_row(self, text: Str, visit: fn(Row) fails Mistake) {
  (header, _) = text.trim_start().cut('\n')
  {
    var reader = csv.named_reader(text, csv.guess_separator(header))
    reader.rename_columns(name => spelling.key(name))
    for column in @columns.words() {
      if not reader.names.has(column) {
        fail Mistake { sheet: self, line: 1, message: "there's no column called {column}" }
      }
    }

    while reader.next() {
      if reader.row.all(cell => unicode.trim(cell).is_empty()) { continue }
      var cells = Map<Text, Text>()
      for at, name in reader.names { cells[name] = reader.row[at] }
      visit(Row { sheet: self, line: reader.line, cells })
    }
  } catch csv.ParseError(e) {
    fail Mistake { sheet: self, line: e.line, message: "{e.kind.message()}" }
  }
}

pub fn Row.mistake(self, message: Str) -> Mistake {
  Mistake { sheet: @sheet, line: @line, message }
}

// Leaves one space between words, whatever was there.
pub fn tidied(text: Str) -> Text { unicode.words(text).join(" ") }

fn Row.cell_as_typed(self, column: Str) -> Str {
  @cells.get(column) else panic("the column is one of the sheet's")
}

// Returns a cell that may be empty, with its spacing tidied.
pub fn Row.cell(self, column: Str) -> Text { tidied(@cell_as_typed(column)) }

pub fn Row.text(self, column: Str) -> Text {
  text = @cell(column)
  if text.is_empty() { fail @mistake("{column} is empty") }
  text
}

// Returns the items of a cell such as "Ann Lee; Bo Chen".
pub fn Row.list(self, column: Str) -> List<Text> {
  @list_as_typed(column).map(item => tidied(item))
}

// The same items, with any line breaks still in them.
pub fn Row.list_as_typed(self, column: Str) -> List<Str> {
  @cell_as_typed(column)
    .split(';')
    .map(item => unicode.trim(item))
    .filter(item => not spelling.key(item).is_empty())
}

pub fn Row.number(self, column: Str) -> Int {
  @cell(column).to_int() else fail @wrong(column, "a whole number")
}

// Reads the columns date, start and end.
pub fn Row.span(self) -> Span {
  midnight = @midnight()
  start = @time("start")
  end = @time("end")
  if end <= start { fail @wrong("end", "later than start") }
  Span { start: midnight + start, end: midnight + end }
}

// Returns the first minute of the day in the column date.
pub fn Row.midnight(self) -> Int {
  clock.parse_date(@cell("date")) else fail @wrong("date", "a date such as 2027-03-04")
}

fn Row.time(self, column: Str) -> Int {
  clock.parse_time(@cell(column)) else fail @wrong(column, "a time such as 14:30")
}

pub fn Row.wrong(self, column: Str, expected: Str) -> Mistake {
  @mistake("{column} must be {expected}, but is \"{@cell(column)}\"")
}
