// These tests run the real main on a simulated machine. This file has each command's main job, and
// what stops a command from running. Each other subject has a file, such as main_refusals.tests.
import clock { FakeClock }
import server/scenarios { CommandResult, run_command }

pub const tag = "'18C until SG<1.020; +1/12h to 21; hold stable 48h; drop 2'"

const tank_log = """
  time,sg
  2027-01-01 08:00,1.052
  2027-01-02 08:00,1.038
  2027-01-03 08:00,1.020
  2027-01-03 20:00,1.018
  2027-01-04 20:00,1.013
  2027-01-05 20:00,1.011
  2027-01-06 20:00,1.010
  2027-01-07 20:00,1.010
  """

pub fn with_tool(scene: fn()) {
  scenarios.run(main, autostart: false, files: [("tank.csv", tank_log)], scene)
}

pub fn prints(text: Str) -> CommandResult { CommandResult { stdout: "{text}\n" } }

pub fn refuses(message: Str) -> CommandResult {
  CommandResult { exit_code: 1, stderr: "ferment: {message}\n" }
}

test "explains the spec's tag" with scenarios {
  expected = """
    1. Hold 18C until SG is below 1.020.
    2. Raise 18C to 21C, by 1C every 12h. This takes 36h.
    3. Hold 21C for at least 48h, and until SG has been stable for 48h (within 0.001, no gap over 36h).
    4. Drop to 2C.
    """
  with_tool(() => { expect run_command("explain {tag}") == prints(expected) })
}

test "explains the other kinds of step" with scenarios {
  line =
    "'from 2027-01-05T08:00; -1F; 64F hold 14d; until SG<=1.0105; -2.5/1d to 58 next in 90m; 58F'"
  expected = """
    From 2027-01-05 08:00:
    1. Set -1F.
    2. Hold 64F for 14d.
    3. Hold 64F until SG is 1.0105 or below.
    4. Lower 64F to 58F, by 2.5F every 24h, the first time after 1h30m. This takes 49h30m.
    5. Set 58F.
    """
  with_tool(() => { expect run_command("explain {line}") == prints(expected) })
}

test "explains a line that's spelled loosely" with scenarios {
  line = "'12°c for 1.5d; -4/1d to 1 next in 90m; hold until sg<=1.0105;'"
  expected = """
    1. Hold 12C for 36h.
    2. Lower 12C to 1C, by 4C every 24h, the first time after 1h30m. This takes 49h30m.
    3. Hold 1C until SG is 1.0105 or below.
    """
  with_tool(() => { expect run_command("explain {line}") == prints(expected) })
}

test "follows the spec's tag through a log" with scenarios {
  expected = """
    At 2027-01-04 14:37: step 2 of 4. The tank should be at 19C.
    It goes to 20C in 5h23m. The ramp ends in 17h23m.
    The last reading was SG 1.018, at 2027-01-03 20:00 (18h37m ago).
    Left out: 4 later readings.

    Step  State  Began             Plan
    1     done   2027-01-01 08:00  Hold 18C until SG is below 1.020.
    2     now    2027-01-03 20:00  Raise 18C to 21C, by 1C every 12h. This takes 36h.
    3     ahead  -                 Hold 21C for at least 48h, and until SG has been stable for 48h (within 0.001, no gap over 36h).
    4     ahead  -                 Drop to 2C.

    Remaining:
    from 2027-01-04 14:37; 19C +1/12h to 21 next in 5h23m; hold stable 48h; drop to 2
    """
  with_tool(() => {
    expect run_command("follow {tag} tank.csv --at '2027-01-04 14:37'") == prints(expected)
  })
}

test "writes what remains of the spec's tag" with scenarios {
  (at, left) = each(
    ("2027-01-03 19:59", "18C until SG<1.020; +1/12h to 21; hold stable 48h; drop to 2"),
    ("2027-01-04 14:37", "19C +1/12h to 21 next in 5h23m; hold stable 48h; drop to 2"),
    ("2027-01-06 06:01", "21C hold 25h59m and until stable 48h; drop to 2"),
    ("2027-01-07 19:59", "21C until stable 48h; drop to 2"),
    ("2027-01-07 20:00", "2C"),
  )
  with_tool(() => {
    expect run_command("remaining {tag} tank.csv --at '{at}'") == prints("from {at}; {left}")
  })
}

test "samples count as stable up to 36h apart, unless the tag has its own gap" with scenarios {
  usual = "20C until stable 48h; 10C hold 1d; drop 2"
  daily: List<Text> = ["01 08:00", "02 08:05", "03 08:10"]
  (line, days, at, left): (Str, List<Text>, Str, Str) = each(
    (usual, daily, "2027-01-03 09:00", "10C hold 23h10m; drop to 2"),
    (
      usual,
      ["01 08:00", "02 20:01", "03 08:01", "04 20:01"],
      "2027-01-04 21:01",
      "10C hold 23h; drop to 2",
    ),
    (
      "20C until stable 48h gap 24h; 15C until stable 72h gap 36h; drop 2",
      daily,
      "2027-01-03 09:00",
      "20C until stable 48h gap 24h; 15C until stable 72h; drop to 2",
    ),
  )
  log = "time,sg\n" + days.map(day => "2027-01-{day},1.010\n").join("")
  with_tool(() => {
    expect run_command("remaining '{line}' - --at '{at}'", input: log)
      == prints("from {at}; {left}")
  })
}

test "follow says where a gap broke the count, and that a reading is overdue" with scenarios {
  line = "'20C hold stable 48h; drop 2'"
  log = "time,sg\n2027-01-01 08:00,1.011\n2027-01-03 08:00,1.010\n2027-01-04 08:00,1.010\n"
  expected = """
    At 2027-01-05 21:00: step 1 of 2. The tank should be at 20C.
    The hold ends at the first reading that meets its condition.
    Readings have been steady for 24h, and 48h is needed.
    The count began again at 2027-01-03 08:00, after a gap of 48h.
    A reading is 1h overdue, so the count will begin again.
    The last reading was SG 1.010, at 2027-01-04 08:00 (37h ago).

    Step  State  Began             Plan
    1     now    2027-01-01 08:00  Hold 20C for at least 48h, and until SG has been stable for 48h (within 0.001, no gap over 36h).
    2     ahead  -                 Drop to 2C.

    Remaining:
    from 2027-01-05 21:00; 20C until stable 48h; drop to 2
    """
  with_tool(() => {
    expect run_command("follow {line} - --at '2027-01-05 21:00'", input: log) == prints(expected)
  })
}

test "a spreadsheet's log starts at its first row, and its seconds don't count" with scenarios {
  line = "'18C hold 1d and until SG<1.020; 20C hold 1d; drop 2'"
  log = "Temp,SG,Time\r\n18,,2027-01-01 08:00:40\r\n,,\r\n"
    + "18,1.015,2027-01-02T07:59\r\n18,1.015,2027-01-02 08:00:10\r\n"
  with_tool(() => {
    expect run_command("remaining {line} - --at '2027-01-02 09:00'", input: log)
      == prints("from 2027-01-02 09:00; 20C hold 23h; drop to 2")
  })
}

test "a late entry takes effect by handing over again from the older line" with scenarios {
  older = "18C until SG<1.020; drop 2"
  newer = "from 2027-01-02 09:00; 18C until SG<1.020; drop to 2"
  log = "time,sg\n2027-01-01 08:00,1.052\n"
  with_late_entry = "{log}2027-01-02 08:00,1.019\n"
  at = "--at '2027-01-02 09:00'"
  with_tool(() => {
    expect run_command("remaining '{older}' - {at}", input: log) == prints(newer)
    expect run_command("remaining '{newer}' - {at}", input: with_late_entry) == prints(newer)
    expect run_command("remaining '{older}' - {at}", input: with_late_entry)
      == prints("from 2027-01-02 09:00; 2C")
  })
}

const wrong_clock = "this computer's clock is wrong: the year has to be from 1970 to 9998"

test "a clock before 1970 is refused, unless --at gives the time" with scenarios {
  with_tool(() => {
    scenarios.move_clock(Moment.from_seconds(-60) - Clock.now())
    expect run_command("remaining 18C tank.csv")
      == CommandResult { exit_code: 2, stderr: "ferment: {wrong_clock}\n" }
    expect run_command("remaining 18C tank.csv --at '2027-01-02 08:00'")
      == prints("from 2027-01-02 08:00; 18C")
  })
}

// A simulated machine's clock can't be moved this far.
test "a clock after 9998 is refused" with Clock = FakeClock { ms: 4_222_846_080 * 60_000 } {
  expect read_now(When { at: none }, Zone.new_utc()) fails misuse(wrong_clock)
}

test "help, and a wrong command" with scenarios {
  with_tool(() => {
    expect run_command("--help").stdout.contains("explain")
    expect run_command("brew").exit_code == 2
    expect run_command("remaining 18C missing.csv").exit_code == 2
    expect run_command("remaining 18C tank.csv --at noon").exit_code == 2
    expect run_command("TZ=Nowhere/Land explain 18C").exit_code == 2
  })
}
