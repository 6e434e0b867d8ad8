// A tank's log: a CSV file with the columns `time` and `sg`, and any others.
import csv
import zone { Zone }
import ./times { Minute }
import ./units { Gravity }

const line_breaks = ascii_set("\r\n")
const cell_ends = ascii_set(",\r\n")

// A gravity as it was logged.
pub data Reading { time: Minute, gravity: Gravity }

pub fn Reading.new(time: Minute, gravity: Gravity) -> Reading { Reading { time, gravity } }

// `first_time` is that of the first row, even if that row has no gravity.
pub data TankLog { first_time: Minute?, readings: List<Reading> }

pub data BadLog { line: Int, message: Text }

pub spec fn in_order(readings: [Reading]) -> Bool {
  every later in 0..readings.size {
    every earlier in 0..later { readings[earlier].time <= readings[later].time }
  }
}

// A schedule that starts at `first_time` misses no reading.
pub spec fn has_none_before_first_time(log: TankLog) -> Bool {
  every reading in log.readings { log.first_time is some(first) and first <= reading.time }
}

pub fn read_log(bytes: [u8], local: Zone) -> TankLog {
  claim if succeeds { in_order(result.readings) }
  claim if succeeds { has_none_before_first_time(result) }

  read_rows(read_text(bytes), local) catch csv.ParseError(e) {
    fail BadLog { line: e.line, message: "{e.kind.message()}" }
  }
}

fn read_text(bytes: [u8]) -> Str {
  if bytes.find_invalid_utf8() is some(at) {
    line = 1 + bytes[..at].count(byte => byte == '\n')
    fail BadLog { line, message: "this isn't UTF-8 text" }
  }

  bytes.utf8() else panic("every byte is valid")
}

fn read_rows(text: Str, local: Zone) -> TankLog {
  claim if succeeds { in_order(result.readings) }
  claim if succeeds { has_none_before_first_time(result) }

  // A named reader would refuse a name that's repeated among the columns that aren't read.
  var rows = csv.reader(text, ',')
  names: List<Text> = if next_row(edit rows) {
    rows.row.map(name => name.trim().lower_ascii())
  } else {
    []
  }

  time_column = find_column(names, "time", rows.line)
  gravity_column = find_column(names, "sg", rows.line)

  var readings = List<Reading>(), first_time: Minute? = none, previous: Minute = 0
  while next_row(edit rows) {
    invariant in_order(readings) and every reading in readings { reading.time <= previous }
    invariant if first_time is some(first) { first <= previous }

    if rows.row.size != names.size {
      fail BadLog { line: rows.line, message: "expected {names.size} cells, as in the heading" }
    }

    // A spreadsheet saves an empty row as commas.
    if rows.row.all(cell => cell.is_blank()) { continue }

    time = read_time(rows.row[time_column].trim(), local, previous, rows.line)
    first_time = first_time else time
    previous = time

    // A row may note only a temperature or a remark. That is no measurement of gravity.
    cell = rows.row[gravity_column].trim()
    if not cell.is_empty() { readings.push(Reading(time, read_gravity(cell, rows.line))) }
  }

  // The reader is still on the last row, which a logger may be partway through writing.
  ends_in_gravity_cell = gravity_column == names.size - 1 and not text.ends_with("\n")
  if ends_in_gravity_cell and is_short_gravity(rows.row[gravity_column].trim()) {
    fail BadLog {
      line: rows.line,
      message: "this reading may be unfinished. A line break after it will make it count",
    }
  }

  TankLog { first_time, readings }
}

// CSV takes all that's between two ditto marks for one cell, even if it has other rows in it.
fn next_row(edit rows: csv.Reader) -> Bool {
  if not rows.next() { return false }

  column = rows.row.find_where(cell => hides_row(cell)) else return true
  complaint = "a quote opens here, and hides what looks like another row"
  fail BadLog {
    line: rows.line + rows.row[..column].sum(cell => cell.count("\n")),
    message: "{complaint}. If it's a ditto mark, write out what it stands for",
  }
}

// Only a quoted cell can have a line break.
fn hides_row(cell: Str) -> Bool {
  cell.find_in(line_breaks) is not none
    and cell.split_in(cell_ends).any(part => times.is_date_and_time(part.trim()))
}

fn is_short_gravity(cell: Str) -> Bool {
  units.read_gravity(cell) is not none and count_decimals(cell) < 3
}

// Counts those of the number written out, so 9.98e-1 has three.
fn count_decimals(gravity: Str) -> Int {
  lowered = gravity.lower_ascii()
  (digits, exponent) = lowered.cut('e')
  fraction = digits.cut('.').1 else ""
  fraction.size - (exponent?.to_int() else 0)
}

fn find_column(names: [Text], wanted: Str, line: Int) -> Size {
  if names.count(name => name == wanted) > 1 {
    fail BadLog { line, message: "two columns have the name {wanted}" }
  }

  names.find(wanted)
    else fail BadLog { line, message: "expected a heading with the columns time and sg" }
}

// A time that goes backward is likely a typo, which sorting the rows would hide.
fn read_time(cell: Str, local: Zone, previous: Minute, line: Int) -> Minute {
  time = times.read(cell, local, previous) catch e { fail BadLog { line, message: e.message } }
  if time < previous {
    fail BadLog { line, message: "this time is before the one above it" }
  }

  time
}

fn read_gravity(cell: Str, line: Int) -> Gravity {
  gravity = units.read_gravity(cell) else fail BadLog {
    line,
    message: "expected a gravity from 0.800 to 1.500, with at most six decimals",
  }

  // A decimal comma ends the cell, so 1,045 comes here as 1. No other whole number is a gravity.
  if gravity == 1 and count_decimals(cell) < 1 {
    complaint = "this gravity has no decimals, so it may be unfinished or have a decimal comma"
    fail BadLog { line, message: "{complaint}. Write it like 1.045 or 1.000" }
  }

  gravity
}
