// The quantities on a tag, and how each is written.

pub type Degrees = Decimal(2)
pub type Temperature = Degrees where -999 <= it <= 999

// How far a ramp moves at a time.
pub type Increment = Degrees where 0 < it <= 999

pub table Scale | letter: Str {
  celsius       | "C"
  fahrenheit    | "F"
}

pub type Density = Decimal(6)

// This is wider than any wort or must. It keeps out 1020, degrees Plato and a dead sensor's 0,
// which would end a step at the wrong time if they were compared as gravities.
pub type Gravity = Density where 0.8 <= it <= 1.5

// How far apart two gravities may be, and still count as the same.
pub type Tolerance = Density where 0 <= it <= 0.1

// This is 10,000 years, which is more than lies between any two times that can be written.
pub const longest_span = 5_259_492_000

// A length of time in minutes.
pub type Span = Int where 0 <= it <= longest_span
pub type Period = Span where it > 0

const minutes_per_day = 24 * 60

pub fn read_scale(text: Str) -> Scale? {
  Scale.all.first_where(scale => scale.letter.equals_no_case_ascii(text))
}

pub fn read_temperature(text: Str) -> Temperature? { Temperature.of(try Degrees.read(text)) }
pub fn read_gravity(text: Str) -> Gravity? { Gravity.of(try Density.read(text)) }
pub fn read_tolerance(text: Str) -> Tolerance? { Tolerance.of(try Density.read(text)) }

// The sign before an increment is the ramp's, so it can't have one of its own.
pub fn read_increment(text: Str) -> Increment? {
  if text.starts_with("+") { none } else { Increment.of(try Degrees.read(text)) }
}

// Reads a length of time such as 90m, 48h, 1.5d or 2d4h30m. It has to come to whole minutes.
pub fn read_span(text: Str) -> Span? {
  if text.is_empty() { return none }

  var rest = text, total: Span = 0
  for (letter, minutes) in [("d", minutes_per_day), ("h", 60), ("m", 1)] {
    (number, some(after)) = rest.cut_text(letter) else continue
    total = try Span.of(total + try whole_minutes(number, minutes))
    rest = after
  }

  if rest.is_empty() { total } else { none }
}

// No whole number of minutes needs more decimals than 9m, which is 0.00625d.
type Count = Decimal(5)

fn whole_minutes(number: Str, minutes_each: Int) -> Span? {
  if not number.bytes.all(byte => byte.is_digit() or byte == '.') { return none }

  count = try Count.read(number)
  scaled = try count.units.checked_mul(minutes_each)
  if scaled % 100_000 == 0 { Span.of(scaled / 100_000) } else { none }
}

// Brewers count the first three days in hours, so 48h stays 48h.
pub fn span_text(span: Int) -> Text {
  require span >= 0

  days = if span > 3 * minutes_per_day { span / minutes_per_day } else { 0 }
  minutes = span - days * minutes_per_day
  var text = ""
  if days > 0 { text.add("{days}d") }
  if minutes >= 60 { text.add("{minutes / 60}h") }
  if minutes % 60 > 0 or span == 0 { text.add("{minutes % 60}m") }
  text
}

pub fn degrees_text(degrees: Degrees) -> Text { degrees.text().without_trailing_zeros() }

pub fn Scale.show(self, degrees: Degrees) -> Text { "{degrees_text(degrees)}{@letter}" }

// Gravities are always written with at least three places, as in 1.020.
pub fn density_text(density: Density) -> Text {
  var text = density.text()
  for _ in 0..3 {
    if text.ends_with("0") { _ = text.pop() }
  }

  text
}
