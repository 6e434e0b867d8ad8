import ./helpers { refusal_of }

fn steps_of(line: Str) -> List<Step> { parse(line).steps }

test "the spec's tag" {
  rise = Ramp { increment: 1, interval: 720, first_wait: 720, target: 21 }
  settle = Hold { length: 2880, until: :stable(Stability { period: 2880 }) }
  expect steps_of("18C until SG<1.020; +1/12h to 21; hold stable 48h; drop 2") == [
    Step { temperature: 18, work: :hold(Hold { until: :below(1.020) }) },
    Step { temperature: 18, work: :ramp(rise) },
    Step { temperature: 21, work: :hold(settle) },
    Step { temperature: 2, work: :hold(Hold { length: 0, until: none }) },
  ]
}

test "a step's options" {
  strict = Stability { period: 1440, tolerance: 0.0005, max_gap: 360 }
  expect steps_of("9C hold 1h and until stable 1d within .0005 gap 6h")[0].work
    == :hold(Hold { length: 60, until: :stable(strict) })
  expect steps_of("9C until SG<=1.01")[0].work == :hold(Hold { until: :at_most(1.010) })
  expect steps_of("9C -0.5/1d to -1 next in 5m")[0].work
    == :ramp(Ramp { increment: 0.5, interval: 1440, first_wait: 5, target: -1 })
  expect parse("64F").scale == :fahrenheit
}

expect parse("From 1970-01-01T02:05Z ; 18C").start == 125
expect parse("18C").start is none
expect parse("smooth 6h; 18C").smoothing == 360
expect parse("smooth 1m; 18C").smoothing == 1
expect parse("18C").smoothing is none

test "other spellings" {
  (other, usual) = each(
    (" 18 °c  UNTIL sg < 1.02 ; ", "18C until SG<1.020"),
    ("18C hold until SG<1.020", "18C until SG<1.020"),
    ("18C for 2d", "18C hold 48h"),
    ("18C; drop 2", "18C; 2C"),
    ("18C; drop to -1C hold 1d", "18C; -1C hold 1d"),
    ("18C; drop by 2", "18C; 16C"),
    ("18C; drop 18", "18C; 18C"),
    ("18C; +1/1h to 21; drop by 2", "18C; +1/1h to 21; 19C"),
    ("18C; -1C/1d to 4C", "18C; 18C -1/24h to 4"),
    ("18C hold stable 2d", "18C hold 2d and until stable 2d within 0.001 gap 36h"),
    (" SMOOTH 0.25d ; 18C", "smooth 6h; 18C"),
    ("smooth 6h; from 2027-01-05 14:30; 18C", "from 2027-01-05 14:30; smooth 6h; 18C"),
  )
  expect parse(other) == parse(usual)
}

test "a mistake is refused, with its column" {
  (line, column, words) = each(
    ("", 1, "first step needs a temperature"),
    ("hold 2d", 1, "first step needs a temperature"),
    ("+1/12h to 21", 1, "first step needs a temperature"),
    ("from Monday; 18C", 6, "expected a date and a time"),
    ("from 2027-01-05 14:30", 22, "expected"),
    ("from 2027-01-05 14:30; hold 2d", 24, "first step needs a temperature"),
    ("18 hold 2d", 1, "needs C or F"),
    ("18.125C", 1, "at most two decimals"),
    ("1000C", 1, "from -999 to 999"),
    ("18C; 60F", 8, "can't mix"),
    ("18C; drop 35F", 13, "can't mix"),
    ("18C; +1F/12h to 21", 8, "can't mix"),
    ("18C; +1/12h to 70F", 18, "can't mix"),
    ("18C;; drop 2", 5, "expected a step"),
    ("18C; crash", 6, "expected a step"),
    ("18C hold 2d drop 2", 13, "expected ;"),
    ("18C hold 2d until SG<1.020", 13, "expected ;"),
    ("18C hold 2d and SG<1.020", 17, "expected until"),
    ("18C hold 48", 10, "expected a time"),
    ("18C hold M", 10, "expected a time"),
    ("18C hold stable 0h", 17, "at least a minute"),
    ("18C hold stable 2d within 2", 27, "a difference in gravity"),
    ("18C until done", 11, "expected a condition"),
    ("18C until SG>1.020", 13, "expected < or <="),
    ("18C until SG<1020", 14, "expected a gravity"),
    ("18C; drop 20", 11, "isn't a drop from 18"),
    ("20F; drop 25", 11, "drop by 25"),
    ("64F; drop 2C", 12, "can't mix"),
    ("18C; drop by -1", 11, "isn't a drop from 18"),
    ("-9C; drop by 999", 11, "below -999"),
    ("18C; 1/12h to 21", 6, "begins with + or -"),
    ("18C; -+1/12h to 12", 7, "expected a change"),
    ("18C; +0/12h to 21", 7, "expected a change"),
    ("18C; +1/0h to 21", 9, "at least a minute"),
    ("18C; +1/12h", 12, "the ramp's target"),
    ("18C; +1/12h to 17", 6, "can't rise from 18 to 17"),
    ("18C; -1/12h to 21", 6, "can't fall from 18 to 21"),
    ("18C; +1/12h to 18", 6, "can't rise from 18 to 18"),
    ("18C; -1/12h to 18", 6, "can't fall from 18 to 18"),
    ("18C; +1/12h to 21 next 5h", 24, "as in next in 5h"),
    ("smooth; 18C", 7, "expected a time"),
    ("smooth 18C", 8, "expected a time"),
    ("smooth 0m; 18C", 8, "at least a minute"),
    ("smooth 6h 18C", 11, "expected"),
    ("smooth 6h;", 11, "first step needs a temperature"),
    ("smooth 6h; smooth 6h; 18C", 12, "only have one smooth"),
    ("smooth 6h; from 2027-01-05 14:30; smooth 2h; 18C", 35, "only have one smooth"),
    ("from 2027-01-05 14:30; smooth 6h; smooth 2h; 18C", 35, "only have one smooth"),
    ("from 2027-01-05 14:30; smooth 6h; from 2027-01-05 14:30; 18C", 35, "needs a temperature"),
    ("18C; smooth 6h; drop 2", 6, "goes before the first step"),
    ("18C smooth 6h until SG<1.020", 5, "goes before the first step"),
    ("18C until SG<1.020 smooth 6h", 20, "goes before the first step"),
    ("smooth 6h; 18C; drop 2; smooth", 25, "goes before the first step"),
  )
  refusal = refusal_of(() => parse(line))
  expect refusal.column == column and refusal.message.contains(words)
}

test "each number takes only the signs that make sense there" {
  (before, after, allowed): (Str, Str, List<Text>) = each(
    ("", "5C", ["", "+", "-"]),
    ("9C; drop ", "5", ["", "+", "-"]),
    ("9C; drop by ", "5", ["", "+"]),
    ("9C; ", "1/12h to 12", ["+"]),
    ("9C ", "1/12h to 5", ["-"]),
    ("9C -1/12h to ", "5", ["", "+", "-"]),
    ("9C -1/", "12h to 5", [""]),
    ("9C -1/12h to 5 next in ", "1h", [""]),
    ("9C hold ", "1h", [""]),
    ("9C until SG<", "1.020", ["", "+"]),
    ("9C until stable 2d within ", "0.002", ["", "+"]),
    ("9C until stable 2d gap ", "1d", [""]),
    ("smooth ", "6h; 9C", [""]),
  )
  signs = "{each("", "+", "-")}{each("", "+", "-")}"
  if allowed.has(signs) {
    expect parse("{before}{signs}{after}") succeeds
  } else {
    expect parse("{before}{signs}{after}") fails ParseError { .. }
  }
}

type Hundredths = Int where -1000 <= it <= 4000

test "a drop only goes below 28F if it says to or by" (drawn: Hundredths) {
  number = units.Degrees.units(each(drawn, 2799, 2800))
  letter = each("F", "C")
  word = each("", "to ", "by ")
  unit = each("", letter, " °{letter}")
  (earlier, later) = each(("", ""), ("+1/1h to 70; 64{letter} hold 1d; ", " for 2d; 64{letter}"))
  before = "64{letter}; {earlier}drop "
  line = "{before}{word}{number}{unit}{later}"

  if letter == "F" and word == "" and number < 28 {
    refusal = refusal_of(() => parse(line))
    expect refusal.offset == before.size
    expect refusal.message.contains("drop to {units.degrees_text(number)} ")
    expect refusal.message.ends_with("drop by {units.degrees_text(number.abs())}")
  } else if word == "by " and number < 0 {
    expect parse(line) fails ParseError { .. }
  } else {
    target = if word == "by " { 64 - number } else { number }
    expect parse(line) == parse("64{letter}; {earlier}{target}{letter}{later}")
  }
}

test "a later step that begins with + warms the tank by that much, or is refused" (
  amount: Increment,
) {
  letter = each("F", "C")
  before = each(
    "64{letter};",
    "smooth 6h; +64{letter} until SG<1.020; ",
    "-1{letter}; +1/1h to +70; drop to +64;\n\t",
  )
  unit = each("", letter, " °{letter}")
  work = each("", " hold 2d", " until SG<1.020", " -1/12h to 0", "/12h to 999", " / 1d to 999")
  steps = steps_of("{before}+{amount}{unit}{work}") catch e {
    expect e.offset == before.size and not work.ends_with("999")
    if unit != "" {
      expect e.message.contains("without the +")
      expect steps_of("{before}{amount}{unit}{work}").last()?.temperature == amount
    }

    return
  }

  step = steps[steps.size - 1]
  expect step.temperature == 64 and step.final_temperature() > 64
  expect step.work is :ramp(ramp) and ramp.increment == amount
}

test "a capital M is only minutes after days or hours, wherever the length is" (count: u16) {
  (before, after) = each(
    ("smooth ", "; 9C"),
    ("9°C HOLD ", ""),
    ("9C; drop 2 for ", " and until SG<1.020"),
    ("9C hold stable ", "; 2C"),
    ("9C until stable ", " within 0.002"),
    ("9C until stable 2d gap ", ""),
    ("9C -1/", " to 5"),
    ("9C -1/12h to 5 next in ", ""),
  )
  minutes = Int(count) + 1
  for number in ["{count}", "0{count}", "{count}.", "{count}.0", "{count}.5", ".5"] {
    refusal = refusal_of(() => parse("{before}{number}M{after}"))
    expect refusal.offset == before.size and refusal.message.contains("month")
  }

  (larger, more) = each(("1H", 60), ("1h", 60), ("2D", 2880), ("0d0h", 0))
  expect parse("{before}{larger}{minutes}M{after}") == parse("{before}{minutes + more}m{after}")
}

test "a damaged line is read or refused, and never crashes" (at: u8, cut: u8, patch: Text) {
  line = "18C until SG<1.020; +1/12h to 21 next in 1h; hold stable 48h within 0 gap 1d; drop 2"
  kept = Int(at) % line.size
  _ = parse(line.first_bytes(kept) + patch + line.last_bytes(Int(cut) % line.size)) catch _ {
    return
  }
}
