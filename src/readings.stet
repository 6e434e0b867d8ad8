// A tank's log: a CSV file with the columns `time` and `sg`, and any others.
import csv
import zone { Zone }
import ./times { Minute }
import ./units { Gravity }

const line_breaks = ascii_set("\r\n")
const cell_ends = ascii_set(",\r\n")

// A gravity as it was logged.
pub data Reading { time: Minute, gravity: Gravity }

pub fn Reading.new(time: Minute, gravity: Gravity) -> Reading { Reading { time, gravity } }

// `first_time` is that of the first row, even if that row has no gravity.
pub data TankLog { first_time: Minute?, readings: List<Reading> }

pub data BadLog { line: Int, message: Text }

pub spec fn in_order(readings: [Reading]) -> Bool {
  every later in 0..readings.size {
    every earlier in 0..later { readings[earlier].time <= readings[later].time }
  }
}

// A schedule that starts at `first_time` misses no reading.
pub spec fn has_none_before_first_time(log: TankLog) -> Bool {
  every reading in log.readings { log.first_time is some(first) and first <= reading.time }
}

pub fn read_log(bytes: [u8], local: Zone) -> TankLog {
  claim if succeeds { in_order(result.readings) }
  claim if succeeds { has_none_before_first_time(result) }

  read_csv(read_text(bytes), local) catch csv.ParseError(e) {
    fail BadLog { line: e.line, message: "{e.kind.message()}" }
  }
}

fn read_text(bytes: [u8]) -> Str {
  if bytes.find_invalid_utf8() is some(at) {
    line = 1 + bytes[..at].count(byte => byte == '\n')
    fail BadLog { line, message: "this isn't UTF-8 text" }
  }

  bytes.utf8() else panic("every byte is valid")
}

fn read_csv(text: Str, local: Zone) -> TankLog {
  // A named reader would refuse a name that's repeated among the columns that aren't read.
  var rows = csv.reader(text, ',')
  heading = read_heading(edit rows)
  (log, last_cell) = read_rows(edit rows, heading, local)

  ends_in_gravity = heading.gravity_column == heading.width - 1 and not text.ends_with("\n")
  if ends_in_gravity { last_cell.refuse_if_unfinished() }
  log
}

// How many cells each row has, and which of them are read.
data Heading { width: Size, time_column: Size, gravity_column: Size }

fn read_heading(edit rows: csv.Reader) -> Heading {
  cells: List<Text> = if rows.next() { rows.row } else { [] }
  refuse_hidden_row(cells, rows.line)

  names = cells.map(name => name.trim().lower_ascii())
  Heading {
    width: names.size,
    time_column: find_column(names, "time", rows.line),
    gravity_column: find_column(names, "sg", rows.line),
  }
}

fn find_column(names: [Text], name: Str, line: Int) -> Size {
  if names.count(each => each == name) > 1 {
    fail BadLog { line, message: "two columns have the name {name}" }
  }

  names.find(name)
    else fail BadLog { line, message: "expected a heading with the columns time and sg" }
}

// Also returns the last row's `sg` cell, which is empty if the log has only its heading.
fn read_rows(edit rows: csv.Reader, heading: Heading, local: Zone) -> (TankLog, GravityCell) {
  claim if succeeds { in_order(result.0.readings) }
  claim if succeeds { has_none_before_first_time(result.0) }

  var readings = List<Reading>(), first_time: Minute? = none, previous: Minute = 0
  var gravity_cell = GravityCell { text: "", line: rows.line }
  while rows.next() {
    invariant in_order(readings) and every reading in readings { reading.time <= previous }
    invariant if first_time is some(first) { first <= previous }

    refuse_hidden_row(rows.row, rows.line)
    refuse_wrong_width(rows.row, heading, rows.line)
    gravity_cell.refill(rows.row[heading.gravity_column].trim(), rows.line)

    // A spreadsheet saves an empty row as commas.
    if rows.row.all(cell => cell.is_blank()) { continue }

    time = read_time(rows.row[heading.time_column].trim(), local, previous, rows.line)
    first_time = first_time else time
    previous = time
    if gravity_cell.read() is some(gravity) { readings.push(Reading(time, gravity)) }
  }

  (TankLog { first_time, readings }, gravity_cell)
}

// CSV takes all that's between two ditto marks for one cell, even if it has other rows in it.
inline fn refuse_hidden_row(cells: [Text], line: Int) {
  column = cells.find_where(cell => hides_row(cell)) else return
  complaint = "a quote opens here, and hides what looks like another row"
  fail BadLog {
    line: line + cells[..column].sum(cell => cell.count("\n")),
    message: "{complaint}. If it's a ditto mark, write out what it stands for",
  }
}

// A row is known by its date and time. Only a quoted cell can have a line break.
fn hides_row(cell: Str) -> Bool {
  cell.find_in(line_breaks) is not none
    and cell.split_in(cell_ends).any(part => times.is_date_and_time(part.trim()))
}

fn refuse_wrong_width(cells: [Text], heading: Heading, line: Int) {
  if cells.size != heading.width {
    fail BadLog { line, message: "expected {heading.width} cells, as in the heading" }
  }
}

// A time that goes backward is likely a typo, which sorting the rows would hide.
fn read_time(cell: Str, local: Zone, previous: Minute, line: Int) -> Minute {
  time = times.read(cell, local, previous) catch e { fail BadLog { line, message: e.message } }
  if time < previous {
    fail BadLog { line, message: "this time is before the one above it" }
  }

  time
}

// A row's `sg` cell, without the ASCII spaces around it, so an empty row's may still have others.
// Every gravity needs one decimal, and one that the log ends in needs three.
data GravityCell { text: Text, line: Int }

// Reuses the text's memory, so that a long log needs no allocation for each row.
fn GravityCell.refill(edit self, text: Str, line: Int) {
  @text.clear()
  @text.add(text)
  @line = line
}

fn GravityCell.read(self) -> Gravity? {
  // A row may note only a temperature or a remark. That is no measurement of gravity.
  if @text.is_empty() { return none }

  gravity = units.read_gravity(@text) else fail BadLog {
    line: @line,
    message: "expected a gravity from 0.800 to 1.500, with at most six decimals",
  }

  // A decimal comma ends the cell, so 1,045 comes here as 1. No other whole number is a gravity, so
  // testing for 1 changes no answer. It saves counting the decimals in every row of a long log.
  if gravity == 1 and @count_decimals() < 1 {
    complaint = "this gravity has no decimals, so it may be unfinished or have a decimal comma"
    fail BadLog { line: @line, message: "{complaint}. Write it like 1.045 or 1.000" }
  }

  gravity
}

// If nothing follows the cell, a logger may be partway through it, as at 1.0 on its way to 1.052.
fn GravityCell.refuse_if_unfinished(self) {
  if units.read_gravity(@text) is not none and @count_decimals() < 3 {
    message = "this reading may be unfinished. A line break after it will make it count"
    fail BadLog { line: @line, message }
  }
}

// Counts those of the number written out, so 9.98e-1 has three.
fn GravityCell.count_decimals(self) -> Int {
  lowered = @text.lower_ascii()
  (digits, exponent) = lowered.cut('e')
  fraction = digits.cut('.').1 else ""
  fraction.size - (exponent?.to_int() else 0)
}
