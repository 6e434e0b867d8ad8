import ./helpers { berlin, refusal_of }

fn read_utc(text: Str) -> TankLog { read_log(text, Zone.new_utc()) }

test "columns are found by name, and a row may have no gravity" {
  log = read_utc(
    "Temp, SG ,Time\r\n18,,1970-01-01 01:00\r\n\r\n,,\r\n"
      + "19, 1.05 , 1970-01-01 02:00:10 \r\n19,1.0495,1970-01-01 02:00:40\r\n"
  )
  expect log.first_time == 60
  expect log.readings == [Reading(120, 1.050), Reading(120, 1.0495)]
}

test "columns that aren't read may share a name" {
  heading = each("time,sg,note,note", "time,sg,Temp,temp", "time,sg, , ")
  expect read_utc("{heading}\n1970-01-01 01:00,1.050,a,b\n").readings == [Reading(60, 1.050)]
}

// A column of a sheet, and the column that the program should take it for.
table Column | heading: Str | role: Str | cell: Str {
  time       | "time"       | "time"    | "1970-01-01 01:00"
  loud_time  | " TIME"      | "time"    | "1970-01-01 01:00"
  sg         | "sg"         | "sg"      | "1.050"
  loud_sg    | "SG "        | "sg"      | "1.050"
  note       | "note"       | "other"   | "\"raised, tasted\""
  loud_note  | "Note"       | "other"   | "1.010"
  second_sg  | "sg2"        | "other"   | "1.020"
  unnamed    | ""           | "other"   | "1970-01-01 02:00"
  blank      | " "          | "other"   | ""
}

type Columns = List<Column> where it.size <= 5

test "a log needs one time and one sg, wherever they are and whatever is beside them" (
  others: Columns,
  time_at: u8,
  sg_at: u8,
) {
  var columns: List<Column> = others
  columns.insert(Int(time_at) % (columns.size + 1), :time)
  columns.insert(Int(sg_at) % (columns.size + 1), :sg)
  heading = columns.map(column => column.heading).join(",")
  row = columns.map(column => column.cell).join(",")

  if others.all(column => column.role == "other") {
    expect read_utc("{heading}\n{row}\n")
      == TankLog { first_time: 60, readings: [Reading(60, 1.050)] }
    expect read_utc("{heading}\n{row},\n") fails BadLog { line: 2, .. }
  } else {
    expect read_utc("{heading}\n{row}\n") fails BadLog { line: 1, .. }
  }
}

expect read_utc("time,sg\n") == TankLog { first_time: none, readings: [] }

test "a mistake is refused, with its line" {
  (text, line, words) = each(
    ("", 1, "expected a heading"),
    ("2027-01-05 08:00,1.050\n", 1, "expected a heading"),
    ("time,sg,SG\n", 1, "name"),
    ("time,sg\n2027-01-05 08:00\n", 2, "cells"),
    ("time,sg\n\nMonday,1.050\n", 3, "expected a date and a time"),
    ("time,sg\n,1.050\n", 2, "expected a date and a time"),
    ("time,sg\n2027-01-05 08:00,1050\n", 2, "expected a gravity"),
    ("time,sg\n2027-01-05 08:00,0\n", 2, "expected a gravity"),
    ("time,sg\n2027-01-05 08:00,\n2027-01-05 07:59,1.050\n", 3, "before the one above"),
  )
  refusal = refusal_of(() => read_utc(text))
  expect refusal.line == line
  expect refusal.message.contains(words)
}

test "a log runs on through the hour that the clocks repeat" {
  log = read_log("time,sg\n2027-10-31 02:45,1.010\n2027-10-31 02:00,1.010\n", berlin())
  expect log.readings[1].time - log.readings[0].time == 15
}

// What a spreadsheet may save between two rows of a log.
table Filler | text: Str                       | lines: Int {
  blank_line | "\n"                            | 1
  empty_row  | ",,\r\n"                        | 1
  reading    | "2027-01-05 08:00,1.050,18°C\n" | 1
  long_note  | "2027-01-05 08:00,,\"raised,\r\nthen tasted\"\r\n" | 2
}

test "a mistake's line is counted through whatever comes before it" (fillers: List<Filler>) {
  mistake = each(
    concat(["2027-01-05 09:00,1.050,18", [0xb0], "C\n"]),
    concat([[0xb0], "\n"]),
    concat(["2027-01-05 09:00,1.050,18", [0xc2]]),
    concat(["2027-01-05 09:00,1050,\n"]),
    concat(["2027-01-05,1.050,\n"]),
    concat(["2027-01-05 09:00,1.050\n"]),
    concat(["2027-01-05 09:00,1.050,\"unclosed\n\n"]),
  )
  before = "\u{feff}time,sg,note\n" + fillers.map(filler => filler.text).join("")
  expect read_utc(before).readings.size == fillers.count(filler => filler is :reading)

  refusal = refusal_of(() => read_log(concat([before, mistake]), Zone.new_utc()))
  expect refusal.line == 2 + fillers.sum(filler => filler.lines)
}

table Note | text: Str {
  blank    | ""
  ditto    | `"`
  quoted   | `"tasted, 1970-01-01 01:00"`
  long     | "\"raised,\ndry hop due 1970-01-05 08:00\n1970-01-06, 08:00\""
}

// The first note is the heading's.
test "no row is lost to the notes beside it, whatever the order of the columns" (notes: [Note; 4]) {
  layout = each("T,G,N", "T,N,G", "G,T,N", "G,N,T", "N,T,G", "N,G,T")
  time = each("1970-01-01 01:00", " 1970-01-01t01:00:30z\t", "1970-W01-4T02:00+01:00")
  line_break = each("\n", "\r\n")
  var text = ""
  for at, note in notes {
    cells = layout.split(',').map(column => match column {
      "T" => if at == 0 { "time" } else { time }
      "G" => if at == 0 { "sg" } else { "1.050" }
      else => note.text
    })

    text.add(cells.join(",") + line_break)
  }

  log = read_utc(text) catch _ {
    expect notes.has(:ditto)
    return
  }

  expect log.readings == List.filled(3, Reading(60, 1.050))
}

test "a time that stands alone in a cell of several lines is refused where the quote opens" {
  time = each("2027-01-06 08:00", " 2027-01-06T08:00Z ", "1969-01-06 08:00")
  note = each("a\n{time},b", "a,{time}\r\nb", "{time}\na", "a\n\n{time}", "a\r{time},b")
  (earlier, line) = each(("", 3), ("\"two\r\nmore\nlines\"", 5))

  // Ditto marks in different columns also give the row the wrong count of cells.
  extra = each("", ",")
  text = "time,a,sg,b\n\n2027-01-05 08:00,{earlier},1.050,\"{note}\"{extra}\n"
  refusal = refusal_of(() => read_utc(text))
  expect refusal.line == line and refusal.message.contains("a quote opens here")
}

// Where a log has its gravity. The other number in a row could pass for one.
table Layout   | heading: Str   | before: Str             | after: Str {
  gravity_last | "time,sg"      | "1970-01-01 01:00,"     | ""
  after_other  | "time,bar,sg"  | "1970-01-01 01:00,1.2," | ""
  before_other | "time,sg,bar"  | "1970-01-01 01:00,"     | ",1.2"
  before_blank | "time,sg,note" | "1970-01-01 01:00,"     | ","
  before_time  | "sg,time"      | ""                      | ",1970-01-01 01:00"
}

fn Layout.row(self, gravity: Str) -> Text { "{@before}{gravity}{@after}" }

type Gravities = List<Gravity> where it.size <= 3

test "wherever a logger has got to, no reading is wrong in its first three decimals" (
  gravities: Gravities,
  layout: Layout,
) {
  line_break = each("\n", "\r\n")
  lines = [copy layout.heading] + gravities.map(gravity => layout.row(units.density_text(gravity)))
  whole = lines.join(line_break) + line_break
  for size in 0..=whole.size {
    so_far = whole.first_bytes(size)
    log = read_utc(so_far) catch _ {
      expect not so_far.ends_with("\n")
      continue
    }

    expect log.readings.size >= so_far.count("\n") - 1
    for at, reading in log.readings {
      expect reading.gravity.units / 1000 == gravities[at].units / 1000
    }
  }
}

test "a gravity with a decimal comma is refused, even if its row has the right count of cells" (
  above: Gravities,
  gravity: Gravity,
) {
  written = units.density_text(gravity).replace(".", ",")
  rows = above.map(earlier => "1970-01-01 01:00,{units.density_text(earlier)},\n")
  below = each("", "\n", "\r\n1970-01-01 02:00,1.050,\n")
  text = "time,sg,note\n{rows.join("")}1970-01-01 01:00,{written}{below}"
  expect refusal_of(() => read_utc(text)).line == above.size + 2
}

test "a gravity of 1 needs a decimal, however it's written and wherever it is" {
  whole = ["1", "1.", "01", "+1", " 1 ", `"1."`, "1e0", "1.E+00", "0.1e1", ".01E2"]
  others = ["1.0", "1.00", "1.000", "+1.0", `" 1.0 "`, "1.0e0", "10e-1", "0.10E1"]
  cell = each(whole[..] + others[..])
  layout = each(Layout.all)
  below = each("", "{layout.row("1.050")}\n")
  text = "{layout.heading}\n{layout.row(cell)}\n{below}"

  if whole.has(cell) {
    expect read_utc(text) fails BadLog { line: 2, .. }
    expect read_utc(text.trim_suffix("\n")) fails BadLog { line: 2, .. }
  } else {
    expect read_utc(text).readings[0] == Reading(60, 1.000)
  }
}

test "a missing line break only matters straight after a gravity of under three decimals" {
  short = ["1.0", "1.05", "0.9", ".99", "+1.05", " 1.05 ", `"1.05"`, "1.05e0", "105E-2"]
  others = ["", " ", "1.000", "1.050", ".998", "1.0521", " 1.052 ", `"1.052"`, "9.98E-01"]
  cell = each(short[..] + others[..])
  layout = each(Layout.all)
  above = "{layout.heading}\n{layout.row("1.06")}\n\n"
  text = above + layout.row(cell)

  if short.has(cell) and layout is :gravity_last | :after_other {
    expect read_utc(text) fails BadLog { line: 4, .. }
  } else {
    expect read_utc(text) == read_utc("{text}\n")
  }

  expect read_utc("{text}\r\n").readings.size == if cell.is_blank() { 1 } else { 2 }
}

expect read_utc("time,sg") == read_utc("time,sg\n")
expect read_utc("time,sg\n1970-01-01 01:00,1.0\n,").readings.size == 1

// Every character that a cell of an empty row may hold. Only a quoted one can have a CR or an LF.
const spaces = " \t\r\n\u{b}\u{c}\u{85}\u{a0}\u{1680}\u{2000}\u{2001}\u{2002}\u{2003}\u{2004}"
  + "\u{2005}\u{2006}\u{2007}\u{2008}\u{2009}\u{200a}\u{200b}\u{200c}\u{200d}\u{2028}\u{2029}"
  + "\u{202f}\u{205f}\u{2060}\u{3000}\u{feff}"

type SpacePosition = Size where it < spaces.char_count()
type Spaces = List<SpacePosition> where it.size <= 3

// The spaces after a cell's value, and any quotes around both.
data Padding { spaces: Spaces, is_quoted: Bool }

fn Padding.pad(self, value: Str) -> Text {
  var cell: Text = value
  for at in @spaces { cell.push_char(spaces.char_list()[at]) }
  if @is_quoted or cell.has('\r') or cell.has('\n') { "\"{cell}\"" } else { cell }
}

// The gravities are written as short as they can be, so some have fewer than three decimals.
fn Layout.log(self, gravities: [Gravity]) -> Text {
  rows = gravities.map(
    gravity => @row(if gravity == 1 { "1.0" } else { gravity.text().without_trailing_zeros() })
  )
  ([copy @heading] + rows).join("\n") + "\n"
}

test "an empty row changes nothing, whatever its spaces and even at the very end" (
  gravities: Gravities,
  cells: [Padding; 3],
) {
  layout = each(Layout.all)
  above = layout.log(gravities)
  row = cells[..layout.heading.count(",") + 1].map(cell => cell.pad("")).join(",")
  line_break = each("", "\n", "\r\n")
  expect read_utc("{above}{row}{line_break}") == read_utc(above)
}

type Outcome = accepted(TankLog) | refused(BadLog)

fn outcome_of(text: Str) -> Outcome {
  :accepted(read_utc(text) catch e { return :refused(e) })
}

test "whatever a log ends in, a line break only changes the answer after a short gravity" (
  gravities: Gravities,
  padding: Padding,
) {
  value = each("1.01", "1.019", "10.1", "")
  layout = each(Layout.all)
  cell = padding.pad(value)
  row = each(layout.row(cell), ",".repeat(layout.heading.count(",")) + cell)
  text = layout.log(gravities) + row

  // A row that has no time, or an unusual space beside its gravity, is refused either way.
  finished = outcome_of("{text}\n")
  if value == "1.01" and layout is :gravity_last | :after_other and finished is :accepted(log) {
    expect log.readings.last() == Reading(60, 1.01)
    refusal = refusal_of(() => read_utc(text))
    expect refusal.line == gravities.size + 2 and refusal.message.contains("may be unfinished")
  } else {
    expect outcome_of(text) == finished
  }
}
