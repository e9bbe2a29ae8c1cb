// Reads a dated weather record, from CSV as a spreadsheet saves it.
import csv
import time { Date }
import ./day { OutdoorTemperature, Percent }
import ./season { DayCount, TallyRow, assumed_humidity_percent, max_days }

// A tally with a row for each day, in order from the first date.
pub data Record { first_date: Date, tally: List<TallyRow>, assumed_humidity_days: DayCount }
  where 1 <= tally.size <= max_days and tally.all(row => row.days == 1)

pub fn Record.last_date(self) -> Date {
  @first_date.plus_days(@tally.size - 1) else panic("each day of a record has a date")
}

pub fn Record.has_date(self, date: Date) -> Bool {
  0 <= time.days_between(@first_date, date) < @tally.size
}

pub data Mistake { line: Int, reason: Text }

// Where each column that's read is in a row.
data Columns { count: Int, date: Int, outdoor_c: Int, humidity_percent: Int? }

// What one row says.
data Reading { date: Date, outdoor_c: OutdoorTemperature, humidity_percent: Percent? }

fn Reading.tally_row(self) -> TallyRow {
  humidity_percent = @humidity_percent else assumed_humidity_percent
  TallyRow { outdoor_c: @outdoor_c, days: 1, humidity_percent }
}

// Bytes that aren't UTF-8 are let through, since a column that's ignored may be in any encoding.
pub fn read(source: [u8]) -> Record {
  leniency = csv.Leniency { trim_around_quotes: true }
  text = csv.repair(with_plain_spaces(source.utf8_lossy()), ',', leniency)
  var reader = csv.reader(text, ',')
  if not next_row(edit reader) { fail Mistake { line: 1, reason: "the header is missing" } }
  header_line = reader.line
  columns = read_header(reader.row, header_line)

  var readings = List<Reading>()
  while next_row(edit reader) {
    line = reader.line
    if readings.size == max_days {
      fail Mistake { line, reason: "a record can't have more than {max_days} days" }
    }

    reading = columns.read_day(reader.row, line)
    if readings.last() is some(previous) and time.days_between(previous.date, reading.date) != 1 {
      fail Mistake { line, reason: "date must be the day after {previous.date}" }
    }

    readings.push(reading)
  }

  first = readings.first()
    else fail Mistake { line: header_line, reason: "no day follows the header" }
  Record {
    first_date: first.date,
    tally: readings.map(reading => reading.tally_row()),
    assumed_humidity_days: readings.count(reading => reading.humidity_percent is none),
  }
}

// `trim` and `csv.repair` know only ASCII's spaces, so every other kind is made a plain one. This
// can't change what a cell says, since no name, date or number that's read has a space inside it.
fn with_plain_spaces(text: Str) -> Text {
  var plain = ""
  for character in text.chars {
    is_space = character.is_space() and character is not '\r' | '\n'
    plain.push_char(if is_space { ' ' } else { character })
  }

  plain
}

// Skips rows of empty cells, which is how a spreadsheet saves a blank line.
fn next_row(edit reader: csv.Reader) -> Bool {
  loop {
    has_row = reader.next() catch e { fail Mistake { line: e.line, reason: "{e.kind.message()}" } }
    if not has_row { return false }
    if not reader.row.all(cell => cell.is_blank()) { return true }
  }
}

fn read_header(names: [Text], line: Int) -> Columns {
  Columns {
    count: names.size,
    date: needed_column(names, "date", line),
    outdoor_c: needed_column(names, "outdoor_c", line),
    humidity_percent: find_column(names, "humidity_percent", line),
  }
}

fn needed_column(names: [Text], wanted: Str, line: Int) -> Int {
  find_column(names, wanted, line)
    else fail Mistake { line, reason: "the header must name {wanted}" }
}

fn find_column(names: [Text], wanted: Str, line: Int) -> Int? {
  if names.count(name => name.trim() == wanted) > 1 {
    fail Mistake { line, reason: "the header names {wanted} twice" }
  }

  names.find_where(name => name.trim() == wanted)
}

fn Columns.read_day(self, cells: [Text], line: Int) -> Reading {
  // An extra cell may be half of a number that was written with a comma.
  if cells.size > @count {
    fail Mistake { line, reason: "the row has more cells than the header" }
  }

  date = Date.parse(cell_at(cells, @date))
    else fail Mistake { line, reason: "date must be a real date, written as YYYY-MM-DD" }
  outdoor_c = read_temperature(cell_at(cells, @outdoor_c))
    else fail Mistake { line, reason: "outdoor_c must be a number from -60 to 30" }

  humidity = cell_at(cells, @humidity_percent)
  if humidity.is_empty() { return Reading { date, outdoor_c, humidity_percent: none } }
  humidity_percent = read_percent(humidity)
    else fail Mistake { line, reason: "humidity_percent must be a number from 0 to 100" }
  Reading { date, outdoor_c, humidity_percent }
}

// A spreadsheet may leave off the empty cells at the end of a row.
fn cell_at(cells: [Text], column: Int?) -> Str {
  if column is some(at) and at < cells.size { cells[at].trim() } else { "" }
}

fn read_temperature(cell: Str) -> OutdoorTemperature? { OutdoorTemperature.of(try cell.to_float()) }

fn read_percent(cell: Str) -> Percent? { Percent.of(try cell.to_float()) }
