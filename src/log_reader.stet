// Reads last week's log, which staff may have added to and a spreadsheet may have saved again.
import csv
import time
import ./clocks { WeekStart }
import ./last_week { LastWeek, Row }
import ./sound_codes { Codebook }

pub data Reading {
  last_week: Frozen<LastWeek>,
  undefined_codes: Map<Text, Int>,  // the number of the first row that has each
}

pub data InvalidLog { message: Text }

// A row of the file, with the number that a spreadsheet shows beside it.
data Line { number: Int, cells: List<Text> }

// The position of each column that's read.
data Columns { date: Int, time: Int, category: Int, song_id: Int, artist: Int, sound_code: Int }

// `week` is the start of the new week, so the log has to be of the seven days before it.
pub fn parse(contents: [u8], week: WeekStart, codebook: Codebook) -> Reading {
  claim if succeeds {
    every row in result.last_week.rows { row.is_coded_by(codebook) }
  }

  text = contents.utf8() else fail InvalidLog { message: "the text isn't UTF-8" }
  plain = with_line_feeds(text)
  var reader = csv.reader(plain, ',')
  columns = Columns(next_line(edit reader)?.cells else [])

  var rows = List<Row>(), undefined_codes = Map<Text, Int>(), latest: Moment? = none
  while next_line(edit reader) is some(line) {
    latest = line.air_time(columns, week, not_before: latest)
    row = Row(
      category: unmarked(line.cell(columns.category)),
      song_id: unmarked(line.cell(columns.song_id)),
      artist: unmarked(line.cell(columns.artist)),
      sound_code: unmarked(line.cell(columns.sound_code)),
      codebook,
    )

    if row.sound is none and not row.sound_code.is_blank() {
      _ = undefined_codes.get_or_insert(row.sound_code, line.number)
    }

    rows.push(row)
  }

  Reading { last_week: LastWeek(rows), undefined_codes }
}

// ## Rows and cells

// Ends every row with LF. `csv.repair` would join two rows if only some of them end in a lone CR.
fn with_line_feeds(text: Str) -> Text {
  var parts = List<Text>()
  for part in text.split('"') {
    is_quoted = parts.size % 2 == 1
    parts.push(if is_quoted { copy part } else { part.replace("\r\n", "\n").replace("\r", "\n") })
  }

  parts.join("\"")
}

// Returns the next row that has anything in it.
fn next_line(edit reader: csv.Reader) -> Line? {
  loop {
    has_row = reader.next() catch e {
      fail InvalidLog { message: "row {reader.row_number} isn't CSV: {e.kind.message()}" }
    }

    if not has_row { return none }
    if reader.row.any(cell => not cell.is_empty()) {
      return Line { number: reader.row_number, cells: reader.row }
    }
  }
}

fn Columns.new(headings: [Text]) -> Columns {
  Columns {
    date: find_column(headings, "date"),
    time: find_column(headings, "time"),
    category: find_column(headings, "category"),
    song_id: find_column(headings, "song_id"),
    artist: find_column(headings, "artist"),
    sound_code: find_column(headings, "sound_code"),
  }
}

fn find_column(headings: [Text], name: Str) -> Int {
  at = headings.find(name) else fail InvalidLog { message: "there's no column \"{name}\"" }
  if headings[at + 1..].has(name) {
    fail InvalidLog { message: "there's more than one column \"{name}\"" }
  }

  at
}

// A spreadsheet may leave out the empty cells at the end of a row.
fn Line.cell(self, column: Int) -> Str { @cells.get(column) else "" }

// Takes off the ' that the log puts before a formula. By itself, `unescape_formula` would also take
// one that the log never adds, as in '007. So this checks that the log would have written the cell
// this way, apart from any quotes.
fn unmarked(cell: Str) -> Text {
  if not cell.has('\'') { return cell }

  bare = csv.unescape_formula(cell)
  var writer = csv.Writer.for_people(',')
  writer.write_row([bare])
  is_as_logged = writer.take_text().replace("\"", "") == "{cell.replace("\"", "")}\r\n"
  if is_as_logged { bare } else { cell }
}

// ## Dates and times

// The Moment stands for a time by the wall clock, and is only for putting rows in order.
fn Line.air_time(self, columns: Columns, week: WeekStart, not_before: Moment?) -> Moment {
  (date_cell, time_cell) = (@cell(columns.date), @cell(columns.time))
  dates = possible_dates(date_cell)
  if dates.is_empty() { fail @invalid("the date \"{date_cell}\" can't be read") }

  date = dates.first_where(each => 1 <= week.day_number() - each.day_number() <= 7)
    else fail @invalid("the date \"{date_cell}\" isn't among the seven days before {week}")
  time_of_day = read_time(time_cell) else fail @invalid("the time \"{time_cell}\" can't be read")

  on_air = date.at(time_of_day)
  if not_before is some(earliest) and on_air < earliest {
    fail @invalid("{date_cell} {time_cell} is earlier than the row above it")
  }

  on_air
}

fn Line.invalid(self, problem: Str) -> InvalidLog {
  InvalidLog { message: "row {@number}: {problem}" }
}

// With slashes, the day may be first or second. Those two dates are never in the same week, unless
// they're the same.
fn possible_dates(cell: Str) -> List<time.Date> {
  spellings: List<Text> = if cell.split('/').list() is [first, second, year] {
    (one, other) = (two_digits(first), two_digits(second))
    ["{year}-{one}-{other}", "{year}-{other}-{one}"]
  } else {
    [cell]
  }

  spellings.filter_map(spelling => time.Date.parse(spelling))
}

fn read_time(cell: Str) -> time.TimeOfDay? {
  if cell.has('.') { return none }  // `TimeOfDay.parse` would take a fraction of a second.
  (hour, rest) = cell.cut(':')
  time.TimeOfDay.parse("{two_digits(hour)}:{try rest}")
}

fn two_digits(number: Str) -> Text {
  if number.size == 1 { "0{number}" } else { number }
}
