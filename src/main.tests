// These tests run the real main on a simulated machine.
import clock { FakeClock }
import server/scenarios { CommandResult, run_command }
import ./helpers { berlin_rule }

pub const tag = "'18C until SG<1.020; +1/12h to 21; hold stable 48h; drop 2'"

const in_berlin = "TZ={berlin_rule}"

const tank_log = """
  time,sg
  2027-01-01 08:00,1.052
  2027-01-02 08:00,1.038
  2027-01-03 08:00,1.020
  2027-01-03 20:00,1.018
  2027-01-04 20:00,1.013
  2027-01-05 20:00,1.011
  2027-01-06 20:00,1.010
  2027-01-07 20:00,1.010
  """

pub fn with_tool(scene: fn()) {
  scenarios.run(main, autostart: false, files: [("tank.csv", tank_log)], scene)
}

pub fn prints(text: Str) -> CommandResult { CommandResult { stdout: "{text}\n" } }

pub fn refuses(message: Str) -> CommandResult {
  CommandResult { exit_code: 1, stderr: "ferment: {message}\n" }
}

test "explains the spec's tag" with scenarios {
  expected = """
    1. Hold 18C until SG is below 1.020.
    2. Raise 18C to 21C, by 1C every 12h. This takes 36h.
    3. Hold 21C for at least 48h, and until SG has been stable for 48h (within 0.001, no gap over 36h).
    4. Drop to 2C.
    """
  with_tool(() => { expect run_command("explain {tag}") == prints(expected) })
}

test "explains the other kinds of step" with scenarios {
  line =
    "'from 2027-01-05T08:00; -1F; 64F hold 14d; until SG<=1.0105; -2.5/1d to 58 next in 90m; 58F'"
  expected = """
    From 2027-01-05 08:00:
    1. Set -1F.
    2. Hold 64F for 14d.
    3. Hold 64F until SG is 1.0105 or below.
    4. Lower 64F to 58F, by 2.5F every 24h, the first time after 1h30m. This takes 49h30m.
    5. Set 58F.
    """
  with_tool(() => { expect run_command("explain {line}") == prints(expected) })
}

test "explains a Fahrenheit line in Celsius" with scenarios {
  line = "'64F until SG<1.020; +1/12h to 70; hold 2d; drop by 35'"
  expected = """
    1. Hold 17.8C until SG is below 1.020.
    2. Raise 17.8C to 21.1C, by 0.56C every 12h. This takes 72h.
    3. Hold 21.1C for 48h.
    4. Drop to 1.7C.
    """
  with_tool(() => {
    expect run_command("explain {line} --scale C") == prints(expected)
  })
}

test "explains a line in the scale that's asked for, in either case" with scenarios {
  (line, scale, expected) = each(
    (
      "32.09F hold 1h; drop to 31.95; drop to 31.91",
      "c",
      "1. Hold 0.1C for 1h.\n2. Drop to 0C.\n3. Drop to -0.1C.",
    ),
    (
      "18.25C hold 3d; -0.25/6h to 17; drop -1",
      "F",
      """
        1. Hold 64.9F for 72h.
        2. Lower 64.9F to 62.6F, by 0.45F every 6h. This takes 30h.
        3. Drop to 30.2F.
        """,
    ),
    (
      "64.25F hold 3d; -0.25/6h to 63",
      "F",
      "1. Hold 64.25F for 72h.\n2. Lower 64.25F to 63F, by 0.25F every 6h. This takes 30h.",
    ),
    ("999C", "f", "1. Set 1830.2F."),
  )
  with_tool(() => {
    expect run_command("explain '{line}' --scale {scale}") == prints(expected)
  })
}

test "the words and times go by the tag's numbers, and not the rounded ones" with scenarios {
  line = "'65F +1/12h to 66; +0.01/1h to 66.02; drop by 0.01'"
  expected = """
    1. Raise 18.3C to 18.9C, by 0.56C every 12h. This takes 12h.
    2. Raise 18.9C to 18.9C, by 0.01C every 1h. This takes 2h.
    3. Drop to 18.9C.
    """
  with_tool(() => {
    expect run_command("explain {line} --scale C") == prints(expected)
  })
}

test "any other scale is a wrong command" with scenarios {
  command =
    each("explain {tag}", "explain 'hold x'", "follow {tag} tank.csv", "remaining {tag} tank.csv")
  scale = each("K", "''", "CF", "celsius", "°C")
  with_tool(() => {
    expect run_command("{command} --scale {scale}")
      == CommandResult { exit_code: 2, stderr: "ferment: --scale: expected C or F\n" }
  })
}

test "a line is refused in its own numbers, whatever the scale" with scenarios {
  command = "explain '{each("64F hold 3d; drop 2", "64F; +1/12h to 60", "64F; drop 70")}'"
  with_tool(() => {
    refusal = run_command(command)
    expect refusal.exit_code == 1
    expect run_command("{command} --scale C") == refusal
  })
}

test "the help shows --scale" with scenarios {
  command = each("", "explain", "follow", "remaining")
  with_tool(() => {
    expect run_command("{command} --help").stdout.contains("--scale")
  })
}

test "follows the spec's tag through a log" with scenarios {
  expected = """
    At 2027-01-04 14:37: step 2 of 4. The tank should be at 19C.
    It goes to 20C in 5h23m. The ramp ends in 17h23m.
    The last reading was SG 1.018, at 2027-01-03 20:00 (18h37m ago).
    Left out: 4 later readings.

    Step  State  Began             Plan
    1     done   2027-01-01 08:00  Hold 18C until SG is below 1.020.
    2     now    2027-01-03 20:00  Raise 18C to 21C, by 1C every 12h. This takes 36h.
    3     ahead  -                 Hold 21C for at least 48h, and until SG has been stable for 48h (within 0.001, no gap over 36h).
    4     ahead  -                 Drop to 2C.

    Remaining:
    from 2027-01-04 14:37; 19C +1/12h to 21 next in 5h23m; hold stable 48h; drop to 2
    """
  with_tool(() => {
    expect run_command("follow {tag} tank.csv --at '2027-01-04 14:37'") == prints(expected)
  })
}

test "writes what remains of the spec's tag" with scenarios {
  (at, left) = each(
    ("2027-01-03 19:59", "18C until SG<1.020; +1/12h to 21; hold stable 48h; drop to 2"),
    ("2027-01-04 14:37", "19C +1/12h to 21 next in 5h23m; hold stable 48h; drop to 2"),
    ("2027-01-06 06:01", "21C hold 25h59m and until stable 48h; drop to 2"),
    ("2027-01-07 19:59", "21C until stable 48h; drop to 2"),
    ("2027-01-07 20:00", "2C"),
  )
  with_tool(() => {
    expect run_command("remaining {tag} tank.csv --at '{at}'") == prints("from {at}; {left}")
  })
}

const short_log = "time,sg\n2027-01-01 08:00,1.050\n2027-01-03 20:00,1.018\n"

test "follows a Celsius line in Fahrenheit" with scenarios {
  expected = """
    At 2027-01-04 14:37: step 2 of 4. The tank should be at 66.2F.
    It goes to 68F in 5h23m. The ramp ends in 17h23m.
    The last reading was SG 1.018, at 2027-01-03 20:00 (18h37m ago).

    Step  State  Began             Plan
    1     done   2027-01-01 08:00  Hold 64.4F until SG is below 1.020.
    2     now    2027-01-03 20:00  Raise 64.4F to 69.8F, by 1.8F every 12h. This takes 36h.
    3     ahead  -                 Hold 69.8F for at least 48h, and until SG has been stable for 48h (within 0.001, no gap over 36h).
    4     ahead  -                 Drop to 35.6F.

    Remaining:
    from 2027-01-04 14:37; 66.2F +1.8/12h to 69.8 next in 5h23m; hold stable 48h; drop to 35.6
    """
  with_tool(() => {
    expect run_command("follow {tag} - --at '2027-01-04 14:37' --scale F", input: short_log)
      == prints(expected)
  })
}

test "follows a Fahrenheit line in Celsius" with scenarios {
  line = "'64F until SG<1.020; 68F hold 48h; drop to 41'"
  expected = """
    At 2027-01-04 14:37: step 2 of 3. The tank should be at 20C.
    The hold ends in 29h23m.
    The last reading was SG 1.018, at 2027-01-03 20:00 (18h37m ago).

    Step  State  Began             Plan
    1     done   2027-01-01 08:00  Hold 17.8C until SG is below 1.020.
    2     now    2027-01-03 20:00  Hold 20C for 48h.
    3     ahead  -                 Drop to 5C.

    Remaining:
    from 2027-01-04 14:37; 20C hold 29h23m; drop to 5
    """
  with_tool(() => {
    expect run_command("follow {line} - --scale C --at '2027-01-04 14:37'", input: short_log)
      == prints(expected)
  })
}

test "writes what remains in Celsius, in the same words" with scenarios {
  (line, left) = each(
    (
      "smooth 6h; 68F hold 24h; -9/12h to 32; until stable 24h",
      "smooth 6h; 15C -5/12h to 0 next in 10h45m; until stable 24h",
    ),
    ("64F +1/12h to 67; until SG<1.020; drop 35", "19.4C until SG<1.020; drop to 1.7"),
    ("64.01F hold 2d; drop 64; 64.02F hold 1d", "17.8C hold 10h45m; drop to 17.8; 17.8C hold 24h"),
    ("18.25C +0.01/1d to 19", "18.26C +0.01/24h to 19 next in 10h45m"),
    ("64F", "17.8C"),
  )
  with_tool(() => {
    expect run_command("remaining '{line}' - --at '2027-01-02 21:15' --scale C", input: short_log)
      == prints("from 2027-01-02 21:15; {left}")
  })
}

test "a remaining line that rounding would change stays in the tag's scale" with scenarios {
  arguments = "'65F +1/12h to 66; drop 35' - --at '2027-01-01 09:00' --scale C"
  left = "from 2027-01-01 09:00; 65F +1/12h to 66 next in 11h; drop to 35"
  expected = """
    At 2027-01-01 09:00: step 1 of 2. The tank should be at 18.3C.
    It goes to 18.9C in 11h. The ramp ends in 11h.
    The last reading was SG 1.050, at 2027-01-01 08:00 (1h ago).
    Left out: 1 later reading.

    Step  State  Began             Plan
    1     now    2027-01-01 08:00  Raise 18.3C to 18.9C, by 0.56C every 12h. This takes 12h.
    2     ahead  -                 Drop to 1.7C.

    Remaining:
    {left}
    """
  stderr = "ferment: the remaining line stays in F, since it wouldn't be the same schedule in C. "
    + "Follow it with --scale C\n"
  with_tool(() => {
    expect run_command("remaining {arguments}", input: short_log)
      == CommandResult { ..prints(left), stderr }
    expect run_command("follow {arguments}", input: short_log)
      == CommandResult { ..prints(expected), stderr }
  })
}

test "samples count as stable up to 36h apart, unless the tag has its own gap" with scenarios {
  usual = "20C until stable 48h; 10C hold 1d; drop 2"
  daily: List<Text> = ["01 08:00", "02 08:05", "03 08:10"]
  (line, days, at, left): (Str, List<Text>, Str, Str) = each(
    (usual, daily, "2027-01-03 09:00", "10C hold 23h10m; drop to 2"),
    (
      usual,
      ["01 08:00", "02 20:01", "03 08:01", "04 20:01"],
      "2027-01-04 21:01",
      "10C hold 23h; drop to 2",
    ),
    (
      "20C until stable 48h gap 24h; 15C until stable 72h gap 36h; drop 2",
      daily,
      "2027-01-03 09:00",
      "20C until stable 48h gap 24h; 15C until stable 72h; drop to 2",
    ),
  )
  log = "time,sg\n" + days.map(day => "2027-01-{day},1.010\n").join("")
  with_tool(() => {
    expect run_command("remaining '{line}' - --at '{at}'", input: log)
      == prints("from {at}; {left}")
  })
}

test "a smoothed line judges smoothed SGs, and hands its smoothing over" with scenarios {
  (line, rows, at, left): (Str, List<Text>, Str, Str) = each(
    (
      "smooth 2h; 18C until SG<1.020; 20C hold 1d; drop 2",
      ["07:59,1.019", "09:00,1.019", "10:00,1.018", "11:00,1.021"],
      "2027-01-01 12:00",
      "smooth 2h; 18C until SG<1.020; 20C hold 24h; drop to 2",
    ),
    (
      "smooth 2h; 18C until SG<1.020; 20C hold 1d; drop 2",
      ["07:59,1.019", "09:00,1.019", "10:00,1.018", "11:00,1.019"],
      "2027-01-01 12:00",
      "smooth 2h; 20C hold 23h; drop to 2",
    ),
    (
      "smooth 6h; 18C until SG<=1.020; 20C hold 1d; drop 2",
      ["08:00,1.020", "09:00,1.019", "10:00,1.021", "11:00,1.020", "12:00,1.019"],
      "2027-01-01 12:30",
      "smooth 6h; 20C hold 22h30m; drop to 2",
    ),
    (
      "from 2027-01-01 09:10; smooth 6h; 18C until SG<1.020; 20C hold 1d; drop 2",
      ["07:00,1.022", "08:00,1.021", "09:00,1.019", "10:00,1.018", "11:00,1.019"],
      "2027-01-01 12:30",
      "smooth 6h; 20C hold 22h30m; drop to 2",
    ),
    (
      "smooth 2h; 20C until stable 3h; 10C hold 1d; drop 2",
      ["08:00,1.010", "09:00,1.011", "10:00,1.010", "11:00,1.013", "12:00,0.990", "13:00,1.011"],
      "2027-01-01 14:00",
      "smooth 2h; 10C hold 23h; drop to 2",
    ),
    (
      "smooth 1h; 18C until SG<=1.020; drop 2",
      ["08:00,1.021", "08:15,1.020", "08:30,1.020"],
      "2027-01-01 08:30",
      "2C",
    ),
  )
  log = "time,sg\n" + rows.map(row => "2027-01-01 {row}\n").join("")
  with_tool(() => {
    expect run_command("remaining '{line}' - --at '{at}'", input: log)
      == prints("from {at}; {left}")
  })
}

test "a sensor's time in sanitizer doesn't end the new batch's first step" with scenarios {
  line = "'from 2027-01-03 12:00; smooth 6h; 18C until SG<1.020; drop 2'"
  rows = ["11:15,1.000", "11:30,1.000", "11:45,1.000", "12:00,1.052", "12:15,1.052"]
  log = "time,sg\n" + rows.map(row => "2027-01-03 {row}\n").join("")
  at = each("2027-01-03 12:00", "2027-01-03 12:20")
  with_tool(() => {
    expect run_command("remaining {line} - --at '{at}'", input: log)
      == prints("from {at}; smooth 6h; 18C until SG<1.020; drop to 2")
  })
}

test "explains a smoothed line" with scenarios {
  expected = """
    From 2027-01-01 08:00:
    1. Hold 18C until SG is below 1.020.
    2. Drop to 2C.
    SG is the median of the last 6h of readings.
    """
  with_tool(() => {
    expect run_command("explain 'smooth 360m; from 2027-01-01 08:00; 18C until SG<1.020; drop 2'")
      == prints(expected)
  })
}

test "follow shows a wild reading as it was logged, and then its smoothed SG" with scenarios {
  log = """
    time,sg
    2027-01-01 08:00,1.050
    2027-01-01 08:15,1.049
    2027-01-01 08:30,1.048
    2027-01-01 08:40,
    2027-01-01 08:45,1.012
    2027-01-01 09:15,1.047
    """
  expected = """
    At 2027-01-01 09:00: step 1 of 2. The tank should be at 18C.
    The hold ends at the first reading that meets its condition.
    The last reading was SG 1.012, at 2027-01-01 08:45 (15m ago).
    Its smoothed SG is 1.049, the median of 4 readings in 1h.
    Left out: 1 later reading.

    Step  State  Began             Plan
    1     now    2027-01-01 08:00  Hold 18C until SG is below 1.020.
    2     ahead  -                 Drop to 2C.

    Remaining:
    from 2027-01-01 09:00; smooth 1h; 18C until SG<1.020; drop to 2
    """
  line = "'smooth 1h; 18C until SG<1.020; drop 2'"
  with_tool(() => {
    expect run_command("follow {line} - --at '2027-01-01 09:00'", input: log) == prints(expected)
  })
}

test "a reading with no smoothed SG doesn't add to the steady time" with scenarios {
  rows = ["08", "09", "10", "11", "20"].map(hour => "2027-01-01 {hour}:00,1.010\n")
  log = "time,sg\n{rows.join("")}"
  expected = """
    At 2027-01-01 21:00: step 1 of 2. The tank should be at 20C.
    The hold ends at the first reading that meets its condition.
    Readings have been steady for 1h, and 6h is needed.
    A smoothed SG is needed within 26h, or the count begins again.
    The last reading was SG 1.010, at 2027-01-01 20:00 (1h ago).
    It has no smoothed SG, which takes 3 readings in 2h.

    Step  State  Began             Plan
    1     now    2027-01-01 08:00  Hold 20C until SG has been stable for 6h (within 0.001, no gap over 36h).
    2     ahead  -                 Drop to 2C.

    Remaining:
    from 2027-01-01 21:00; smooth 2h; 20C until stable 6h; drop to 2
    """
  line = "'smooth 2h; 20C until stable 6h; drop 2'"
  with_tool(() => {
    expect run_command("follow {line} - --at '2027-01-01 21:00'", input: log) == prints(expected)
  })
}

test "a late entry takes effect by handing over again from the older line" with scenarios {
  older = "18C until SG<1.020; drop 2"
  newer = "from 2027-01-02 09:00; 18C until SG<1.020; drop to 2"
  log = "time,sg\n2027-01-01 08:00,1.052\n"
  with_late_entry = "{log}2027-01-02 08:00,1.019\n"
  at = "--at '2027-01-02 09:00'"
  with_tool(() => {
    expect run_command("remaining '{older}' - {at}", input: log) == prints(newer)
    expect run_command("remaining '{newer}' - {at}", input: with_late_entry) == prints(newer)
    expect run_command("remaining '{older}' - {at}", input: with_late_entry)
      == prints("from 2027-01-02 09:00; 2C")
  })
}

test "a hold runs by the clock, with the log on standard input" with scenarios {
  with_tool(() => {
    empty = "time,sg\n"
    start = times.text(times.minute_of(Clock.now()) - 61, Zone.new_utc())
    result = run_command("remaining 'from {start}; 18C hold 2h' -", input: empty)
    expect result.stdout.ends_with("; 18C hold 59m\n")
  })
}

test "a hold keeps its length when the clocks change" with scenarios {
  line = "'from 2027-03-27 12:00; 18C hold 48h'"
  with_tool(() => {
    expect run_command("{in_berlin} remaining {line} tank.csv --at 2027-03-28T12:00")
      == prints("from 2027-03-28 12:00; 18C hold 25h")
  })
}

test "a hold ends on time, after handovers around a change of the clocks" with scenarios {
  (start, handovers, last_minute, end) = each(
    (
      "2027-03-27 12:00",
      [("2027-03-28 01:59", "34h1m"), ("2027-03-28 03:00", "34h"), ("2027-03-28 04:00", "33h")],
      "2027-03-29 12:59",
      "2027-03-29 13:00",
    ),
    (
      "2027-10-30 12:00",
      [
        ("2027-10-31 02:30+02:00", "33h30m"),
        ("2027-10-31 02:30+01:00", "32h30m"),
        ("2027-10-31 03:00", "32h"),
      ],
      "2027-11-01 10:59",
      "2027-11-01 11:00",
    ),
  )
  with_tool(() => {
    var line = "from {start}; 18C hold 48h; drop 2"
    for (at, left) in handovers[..] + [(last_minute, "1m")] {
      next = "from {at}; 18C hold {left}; drop to 2"
      expect run_command("{in_berlin} remaining '{line}' tank.csv --at '{at}'") == prints(next)
      line = next
    }

    expect run_command("{in_berlin} remaining '{line}' tank.csv --at '{end}'")
      == prints("from {end}; 2C")
  })
}

test "a handover in a repeated hour, where the clocks are a whole day ahead of UTC" with scenarios {
  far_east = "TZ=AAA-23BBB,M3.5.0,M10.5.0/3"
  line = "'from 2027-10-31 01:30; 18C hold 2h'"
  with_tool(() => {
    expect run_command("{far_east} remaining {line} tank.csv --at '2027-10-31 02:30'")
      == prints("from 2027-10-30 02:30Z; 18C hold 1h")
  })
}

test "explain and follow show the cellar's clock, and count real minutes" with scenarios {
  line = "'from 2027-10-31 01:30; 18C until SG<1.020; hold stable 2h gap 30m'"
  log = "time,sg\n2027-10-31 02:40,1.020\n2027-10-31 02:20,1.019\n"
  expected = """
    At 2027-10-31 03:00: step 2 of 2. The tank should be at 18C.
    The hold has at least 1h20m to go.
    Readings have been steady for 0m, and 2h is needed.
    The count began again at 2027-10-31 02:20+01:00, after a gap of 40m.
    A reading is 10m overdue, so the count will begin again.
    The last reading was SG 1.019, at 2027-10-31 02:20+01:00 (40m ago).

    Step  State  Began                   Plan
    1     done   2027-10-31 01:30        Hold 18C until SG is below 1.020.
    2     now    2027-10-31 02:20+01:00  Hold 18C for at least 2h, and until SG has been stable for 2h (within 0.001, no gap over 30m).

    Remaining:
    from 2027-10-31 03:00; 18C hold 1h20m and until stable 2h gap 30m
    """
  with_tool(() => {
    expect run_command("{in_berlin} explain {line}").stdout.starts_with("From 2027-10-31 01:30:\n")
    expect run_command("{in_berlin} follow {line} - --at '2027-10-31 03:00'", input: log)
      == prints(expected)
  })
}

test "a refusal shows the cellar's clock too" with scenarios {
  command = "{in_berlin} remaining 18C tank.csv --at '2027-01-01 07:59'"
  with_tool(() => {
    expect run_command(command)
      == refuses("at 2027-01-01 07:59, the schedule hasn't begun. It starts at 2027-01-01 08:00")
  })
}

const wrong_clock = "this computer's clock is wrong: the year has to be from 1970 to 9998"

test "a clock before 1970 is refused, unless --at gives the time" with scenarios {
  with_tool(() => {
    scenarios.move_clock(Moment.from_seconds(-60) - Clock.now())
    expect run_command("remaining 18C tank.csv")
      == CommandResult { exit_code: 2, stderr: "ferment: {wrong_clock}\n" }
    expect run_command("remaining 18C tank.csv --at '2027-01-02 08:00'")
      == prints("from 2027-01-02 08:00; 18C")
  })
}

// A simulated machine's clock can't be moved this far.
test "a clock after 9998 is refused" with Clock = FakeClock { ms: 4_222_846_080 * 60_000 } {
  expect read_now(When { at: none }, Zone.new_utc()) fails misuse(wrong_clock)
}

test "help, and a wrong command" with scenarios {
  with_tool(() => {
    expect run_command("--help").stdout.contains("explain")
    expect run_command("brew").exit_code == 2
    expect run_command("remaining 18C missing.csv").exit_code == 2
    expect run_command("remaining 18C tank.csv --at noon").exit_code == 2
    expect run_command("TZ=Nowhere/Land explain 18C").exit_code == 2
  })
}
