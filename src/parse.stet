// Reads the line on a tag. README.md has the grammar.
import scan { ParseError, Scanner }
import zone { Zone }
import ./schedule { Condition, Hold, Ramp, Schedule, Stability, Step, Work, set_only }
import ./times { Minute }
import ./units { Gravity, Increment, Period, Scale, Span, Temperature, Tolerance }

const letters = ascii_set_where(c => c is 'a'..='z')
const numerals = ascii_set("0123456789.+-")
const span_characters = ascii_set_where(c => c is 'a'..='z' | '0'..='9' | '.')

// Beer freezes below this, so a `drop` with a lower number has to say `to` or `by`.
const lowest_bare_drop_fahrenheit: Temperature = 28

pub fn parse(line: Str, local: Zone = Zone.new_utc()) -> Schedule {
  lowered = line.lower_ascii()
  var parser = Parser { line, scanner: scan.new(lowered) }
  (start, smoothing) = parser.opening(local)
  var steps = List<Step>()
  loop {
    steps.push(parser.step(steps.last()?.final_temperature()))
    has_separator = parser.scanner.eat_token(";")
    if parser.scanner.skip_to_token() is none { break }
    parser.refuse_smoothing("smooth goes before the first step")
    if not has_separator {
      fail parser.scanner.error("expected ; or the end of the line")
    }
  }

  scale = parser.scale else panic("the first step names a scale")
  Schedule { start, smoothing, scale, steps }
}

// `scanner` reads `line` in lower case. `scale` is the one that the line's first temperature names.
type Parser { line: Str, scanner: Scanner, scale: Scale? = none }

// Reads the `from` and the `smooth` that may begin a line, in either order.
fn Parser.opening(edit self, local: Zone) -> (Minute?, Period?) {
  before_start = @smoothing()
  start = @start(local)
  smoothing = before_start else @smoothing()
  @refuse_smoothing("a line can only have one smooth")
  (start, smoothing)
}

// Reads a `smooth 6h;`, if one comes next.
fn Parser.smoothing(edit self) -> Period? {
  if not @keyword("smooth") { return none }

  length = @period()
  @scanner.expect_token(";")
  length
}

fn Parser.refuse_smoothing(edit self, complaint: Str) {
  start = @next_offset()
  if @keyword("smooth") { fail @scanner.error_at(start, complaint) }
}

// Reads a `from 2027-01-05 14:30;`, if one comes next.
fn Parser.start(edit self, local: Zone) -> Minute? {
  if not @keyword("from") { return none }

  at = @next_offset()
  written = @scanner.eat_until(';').trim()
  start = times.read(written, local) catch e { fail @scanner.error_at(at, e.message) }
  @scanner.expect_token(";")
  start
}

fn Parser.step(edit self, previous: Temperature?) -> Step {
  start = @next_offset()
  setting = @setting(previous)
  temperature = setting
    else previous
    else fail @scanner.error_at(start, "the first step needs a temperature, such as 18C")

  if @work(temperature) is some(work) { return Step { temperature, work } }
  if setting is none {
    fail @scanner.error("expected a step, such as 18C, hold 48h, +1/12h to 21 or drop 2")
  }

  Step { temperature, work: set_only }
}

// Reads the `18C` or `drop 2` that may begin a step.
fn Parser.setting(edit self, previous: Temperature?) -> Temperature? {
  if previous is some(current) and @keyword("drop") { return @drop_from(current) }

  start = @next_offset()
  if @is_at_ramp() or not numerals.has(try @scanner.peek_byte()) { return none }

  has_plus = @scanner.rest.starts_with("+")
  temperature = @temperature()
  if not @unit() {
    fail @scanner.error_at(start, "this temperature needs C or F after it")
  }

  if has_plus and previous is not none {
    advice = "Write the temperature that the tank should be at, without the +"
    fail @scanner.error_at(start, "a + here doesn't mean warmer. {advice}")
  }

  temperature
}

fn Parser.drop_from(edit self, current: Temperature) -> Temperature {
  start = @next_offset()
  is_relative = @keyword("by")
  is_bare = not is_relative and not @keyword("to")
  amount = @temperature()
  _ = @unit()

  if is_bare and @scale == :fahrenheit and amount < lowest_bare_drop_fahrenheit {
    to = units.degrees_text(amount)
    by = units.degrees_text(amount.abs())
    advice = "Write drop to {to} if you mean it, or else drop by {by}"
    fail @scanner.error_at(start, "that would freeze the beer. {advice}")
  }

  target = if is_relative { current - amount } else { amount }
  if target > current {
    fail @scanner.error_at(start, "that isn't a drop from {units.degrees_text(current)}")
  }

  Temperature.of(target) else fail @scanner.error_at(start, "that drops below -999")
}

fn Parser.work(edit self, temperature: Temperature) -> Work? {
  if @is_at_ramp() { return :ramp(@ramp(temperature)) }
  if @keyword("hold") or @keyword("for") { return :hold(@hold()) }
  if @keyword("until") { return :hold(Hold { until: @condition() }) }
  none
}

fn Parser.hold(edit self) -> Hold {
  if @keyword("until") { return Hold { until: @condition() } }
  if @keyword("stable") {
    stability = @stability()
    return Hold { length: stability.period, until: :stable(stability) }
  }

  length = @span()
  if not @keyword("and") { return Hold { length } }

  @expect_keyword("until", "expected until, and a condition")
  Hold { length, until: @condition() }
}

fn Parser.condition(edit self) -> Condition {
  if @keyword("stable") { return :stable(@stability()) }

  @expect_keyword("sg", "expected a condition, such as SG<1.020 or stable 48h")
  if @scanner.eat_token("<=") { return :at_most(@gravity()) }
  if @scanner.eat_token("<") { return :below(@gravity()) }
  fail @scanner.error("expected < or <=, since gravity falls")
}

fn Parser.stability(edit self) -> Stability {
  var stability = Stability { period: @period() }
  if @keyword("within") { stability.tolerance = @tolerance() }
  if @keyword("gap") { stability.max_gap = @period() }
  stability
}

// Both `-1C` and `-1C/12h` can begin a step, and only the slash tells them apart.
fn Parser.is_at_ramp(self) -> Bool {
  var ahead = copy @scanner
  if ahead.eat_word(numerals).is_empty() { return false }
  _ = eat_scale(edit ahead)
  ahead.eat_token("/")
}

fn Parser.ramp(edit self, from: Temperature) -> Ramp {
  start = @next_offset()
  is_rising = @scanner.eat("+")
  if not is_rising and not @scanner.eat("-") {
    fail @scanner.error("a ramp begins with + or -, as in +1/12h to 21")
  }

  increment = @number(units.read_increment, "expected a change of 0.01 to 999 degrees")
  _ = @unit()
  @scanner.expect_token("/")
  interval = @period()
  @expect_keyword("to", "expected the ramp's target, as in +1/12h to 21")
  target = @temperature()
  _ = @unit()
  if target == from or is_rising != (target > from) {
    direction = if is_rising { "rise" } else { "fall" }
    route = "from {units.degrees_text(from)} to {units.degrees_text(target)}"
    fail @scanner.error_at(start, "a ramp can't {direction} {route}")
  }

  if not @keyword("next") {
    return Ramp { increment, interval, first_wait: interval, target }
  }

  @expect_keyword("in", "expected the wait for the next move, as in next in 5h")
  Ramp { increment, interval, first_wait: @period(), target }
}

// Reads a C or an F if one comes next, and returns whether it did.
fn Parser.unit(edit self) -> Bool {
  start = @next_offset()
  scale = eat_scale(edit @scanner) else return false
  if @scale is some(first) and first != scale {
    fail @scanner.error_at(start, "a line can't mix C and F")
  }

  @scale = scale
  true
}

fn eat_scale(edit scanner: Scanner) -> Scale? {
  _ = scanner.eat_token("°")
  if scanner.eat_keyword("c", letters) { return :celsius }
  if scanner.eat_keyword("f", letters) { return :fahrenheit }
  none
}

fn Parser.temperature(edit self) -> Temperature {
  @number(
    units.read_temperature,
    "expected a temperature from -999 to 999, with at most two decimals",
  )
}

fn Parser.gravity(edit self) -> Gravity {
  @number(units.read_gravity, "expected a gravity from 0.800 to 1.500, such as 1.020")
}

fn Parser.tolerance(edit self) -> Tolerance {
  @number(units.read_tolerance, "expected a difference in gravity from 0 to 0.100, such as 0.002")
}

fn Parser.number<T>(edit self, convert: fn(Str) -> T?, complaint: Str) -> T {
  start = @next_offset()
  convert(@scanner.eat_word(numerals)) else fail @scanner.error_at(start, complaint)
}

fn Parser.span(edit self) -> Span {
  start = @next_offset()
  word = @scanner.eat_word(span_characters)
  if could_be_months(@line.bytes[start..@scanner.offset()]) {
    advice = "Write m for minutes, or else days, as in 30d"
    fail @scanner.error_at(start, "a capital M could mean a month. {advice}")
  }

  units.read_span(word)
    else fail @scanner.error_at(start, "expected a time in whole minutes, such as 48h or 2d4h30m")
}

fn could_be_months(length: [u8]) -> Bool {
  number = length.strip_suffix("M") else return false
  number.any(byte => byte.is_digit()) and number.all(byte => byte.is_digit() or byte == '.')
}

fn Parser.period(edit self) -> Period {
  start = @next_offset()
  Period.of(@span()) else fail @scanner.error_at(start, "this has to be at least a minute")
}

fn Parser.keyword(edit self, word: Str) -> Bool { @scanner.eat_keyword(word, letters) }

fn Parser.expect_keyword(edit self, word: Str, complaint: Str) {
  if not @keyword(word) { fail @scanner.error(complaint) }
}

// Skips spaces, and returns where the next token begins.
fn Parser.next_offset(edit self) -> Size {
  _ = @scanner.skip_to_token()
  @scanner.offset()
}
