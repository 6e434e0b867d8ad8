// What the commands say of a line or a log that they can't follow, and the near misses that they
// accept. The tests of lines come first.
import server/scenarios { run_command }
import ./main { prints, refuses, with_tool }

test "points at a mistake in the line" with scenarios {
  expected = """
    a ramp can't rise from 18 to 12
      18°C; +1/12h to 12
            ^
    """
  with_tool(() => {
    expect run_command("explain '18°C; +1/12h to 12'") == refuses(expected)
  })
}

test "points at a mistake that comes after a tab or a line break" with scenarios {
  space = each("\t", "\n", "\r")
  message = "expected a time in whole minutes, such as 48h or 2d4h30m"
  with_tool(() => {
    expect run_command("explain '18C;{space}hold x'")
      == refuses("{message}\n  18C; hold x\n            ^")
    expect run_command("explain '18C; hold{space}'")
      == refuses("{message}\n  18C; hold \n            ^")
  })
}

test "a refused line can't hide its own caret with a terminal's codes" with scenarios {
  message = "expected a step, such as 18C, hold 48h, +1/12h to 21 or drop 2"
  with_tool(() => {
    expect run_command("explain '18C; \u{1b}[8mhold 2d'")
      == refuses("{message}\n  18C; \u{fffd}[8mhold 2d\n       ^")
  })
}

test "points at a smooth that's among the steps" with scenarios {
  expected = """
    smooth goes before the first step
      18C until SG<1.020; smooth 6h; drop 2
                          ^
    """
  with_tool(() => {
    expect run_command("explain '18C until SG<1.020; smooth 6h; drop 2'") == refuses(expected)
  })
}

test "a low drop in Fahrenheit has to say to or by" with scenarios {
  refusal = """
    that would freeze the beer. Write drop to 2 if you mean it, or else drop by 2
      64F hold 3d; drop 2
                        ^
    """
  explanation = """
    1. Hold 64F for at least 48h, and until SG has been stable for 48h (within 0.001, no gap over 36h).
    2. Drop to 62F.
    3. Drop to 28F.
    4. Drop to 27F.
    """
  with_tool(() => {
    expect run_command("explain '64F hold stable 48h; drop by 2; drop 28; drop to 27'")
      == prints(explanation)
    expect run_command("explain '64F hold 3d; drop 2'") == refuses(refusal)
  })
}

test "a later step can't begin with a + temperature" with scenarios {
  expected = """
    a + here doesn't mean warmer. Write the temperature that the tank should be at, without the +
      64F until SG<1.020; +4F hold 2d
                          ^
    """
  with_tool(() => {
    expect run_command("explain '64F until SG<1.020; +4F hold 2d'") == refuses(expected)
  })
}

test "1M could be a month" with scenarios {
  expected = """
    a capital M could mean a month. Write m for minutes, or else days, as in 30d
      2C hold 1M; 10C
              ^
    """
  with_tool(() => {
    expect run_command("explain '2C hold 1M; 10C'") == refuses(expected)
  })
}

test "a + or an M is allowed where it can only mean one thing" with scenarios {
  line = "'+18C until SG<1.020; -1C HOLD 1H30M; +1/12h to +2; 4C hold 1m'"
  expected = """
    1. Hold 18C until SG is below 1.020.
    2. Hold -1C for 1h30m.
    3. Raise -1C to 2C, by 1C every 12h. This takes 36h.
    4. Hold 4C for 1m.
    """
  with_tool(() => { expect run_command("explain {line}") == prints(expected) })
}

test "a line can't be followed before its from, even if the log has begun" with scenarios {
  line = "'from 2027-01-02 08:00; 18C hold 1d'"
  with_tool(() => {
    expect run_command("follow {line} tank.csv --at '2027-01-02 07:59'")
      == refuses("at 2027-01-02 07:59, the schedule hasn't begun. It starts at 2027-01-02 08:00")
  })
}

test "refuses a log that it can't follow" with scenarios {
  command = "remaining 18C - --at '2027-01-02 08:00'"
  with_tool(() => {
    expect run_command(command, input: "time,sg\n2027-01-01 08:00,12.5\n") == refuses(
      "line 2 of the log: expected a gravity from 0.800 to 1.500, with at most six decimals"
    )
    expect run_command(command, input: [0xff])
      == refuses("line 1 of the log: this isn't UTF-8 text")
    latin1 = concat(["time,sg,note\n2027-01-01 08:00,1.050,\n2027-01-01 09:00,,18", [0xb0], "C\n"])
    expect run_command(command, input: latin1)
      == refuses("line 3 of the log: this isn't UTF-8 text")
    expect run_command(command, input: "time,sg\n") == refuses(
      "the log has no rows, so begin the line with its start, as in 'from 2027-01-02 08:00; ...'"
    )
    expect run_command(command, input: "time,sg\n2027-01-02 08:01,1.050\n")
      == refuses("at 2027-01-02 08:00, the schedule hasn't begun. It starts at 2027-01-02 08:01")
  })
}

test "a half-written reading is refused, whatever time is asked about" with scenarios {
  arguments = "'18C until SG<1.020; drop 2' - --at '{each("2027-01-01 09:00", "2027-01-01 08:00")}'"
  log = "time,sg\n2027-01-01 08:00,1.052\n2027-01-01 08:15,1.0"
  command = each("remaining", "follow")
  with_tool(() => {
    expect run_command("{command} {arguments}", input: log) == refuses(
      "line 3 of the log: this reading may be unfinished. A line break after it will make it count"
    )
  })
}

test "of a log's mistakes, the one that's read first is reported" with scenarios {
  log = "time,sg\n2027-01-02 08:00,1.050\n2027-01-01 08:00,1\n2027-01-03 08:00,1.0"
  command = "remaining '18C until SG<1.020; drop 2' - --at '2027-01-03 09:00'"
  with_tool(() => {
    expect run_command(command, input: log)
      == refuses("line 3 of the log: this time is before the one above it")
  })
}

test "a short reading counts if a line break, a row or a cell comes after it" with scenarios {
  (at, log) = each(
    ("2027-01-01 09:00", "time,sg\n2027-01-01 08:00,1.052\n2027-01-01 08:15,1.0\n"),
    (
      "2027-01-04 09:00",
      "time,sg\n2027-01-01 08:00,1.052\n2027-01-03 08:00,1.03\n2027-01-04 08:00,1.019",
    ),
    ("2027-01-05 09:00", "time,sg,note\n2027-01-01 08:00,1.052,pitched\n2027-01-05 08:00,1.01,"),
  )
  with_tool(() => {
    expect run_command("remaining '18C until SG<1.020; drop 2' - --at '{at}'", input: log)
      == prints("from {at}; 2C")
  })
}

test "a log may end in an empty row that has an invisible space" with scenarios {
  command = "remaining '18C until SG<1.020; drop 2' - --at '2027-01-03 08:00'"
  above = "time,sg\n2027-01-01 08:00,1.050\n"
  with_tool(() => {
    expect run_command(command, input: "{above},\u{a0}")
      == prints("from 2027-01-03 08:00; 18C until SG<1.020; drop to 2")
    expect run_command(command, input: "{above}2027-01-02 08:00,1.01\n,\u{feff}")
      == prints("from 2027-01-03 08:00; 2C")
  })
}

test "follow skips a last, empty row whose invisible space is quoted" with scenarios {
  command = "follow '18C until SG<1.020; drop 2' - --at '2027-01-03 08:00'"
  log = "time,note,sg\r\n2027-01-01 08:00,pitched,1.050\r\n2027-01-02 08:00,,1.018\r\n"
    + ",,\"\u{2003}\""
  expected = """
    At 2027-01-03 08:00: finished. The tank should be at 2C.
    The last reading was SG 1.018, at 2027-01-02 08:00 (24h ago).

    Step  State  Began             Plan
    1     done   2027-01-01 08:00  Hold 18C until SG is below 1.020.
    2     done   2027-01-02 08:00  Drop to 2C.

    Remaining:
    from 2027-01-03 08:00; 2C
    """
  with_tool(() => { expect run_command(command, input: log) == prints(expected) })
}

test "an invisible space neither hides a refusal nor changes it" with scenarios {
  (rows, message) = each(
    (
      ",\u{a0}",
      "the log has no rows, so begin the line with its start, as in 'from 2027-01-03 08:00; ...'",
    ),
    (
      "2027-01-01 08:00,1.050\n,\u{a0}\n2027-01-02 08:00,1.01",
      "line 4 of the log: this reading may be unfinished. A line break after it will make it count",
    ),
    (
      "2027-01-01 08:00,1.050\n2027-01-02 08:00,\u{a0}",
      "line 3 of the log: expected a gravity from 0.800 to 1.500, with at most six decimals",
    ),
  )
  command = "remaining '18C until SG<1.020; drop 2' - --at '2027-01-03 08:00'"
  with_tool(() => {
    expect run_command(command, input: "time,sg\n{rows}") == refuses(message)
  })
}

test "a decimal comma isn't read as 1.000" with scenarios {
  log = """
    time,sg,note
    2027-01-01 08:00,1.050,pitched
    2027-01-02 08:00,1,045
    2027-01-03 08:00,1.038,
    """
  at = each("2027-01-03 09:00", "2027-01-01 09:00")
  with_tool(() => {
    expect run_command("remaining '18C until SG<1.020; drop 2' - --at '{at}'", input: log)
      == refuses(
        "line 3 of the log: this gravity has no decimals, so it may be unfinished or have a "
          + "decimal comma. Write it like 1.045 or 1.000"
      )
  })
}

test "ditto marks can't hide a row" with scenarios {
  line = "'18C until SG<1.020; 20C hold 24h; drop 2'"
  log = """
    time,note,sg
    2027-01-01 08:00,ok,1.050
    2027-01-02 08:00,",1.030
    2027-01-03 08:00,",1.015
    """
  with_tool(() => {
    expect run_command("remaining {line} - --at '2027-01-03 09:00'", input: log) == refuses(
      "line 3 of the log: a quote opens here, and hides what looks like another row. "
        + "If it's a ditto mark, write out what it stands for"
    )
  })
}

test "a note may mention a time, or be just a time on one line" with scenarios {
  line = "'18C until SG<1.005; 20C hold 24h; drop 2'"
  log = """
    time,sg,note
    2027-01-01 08:00,1.05,"pitched,
    dry hop due 2027-01-05 08:00"
    2027-01-05 08:00,1.012,"2027-01-05 09:00"
    2027-01-09 08:00,1.0,
    """
  with_tool(() => {
    expect run_command("remaining {line} - --at '2027-01-09 09:00'", input: log)
      == prints("from 2027-01-09 09:00; 20C hold 23h; drop to 2")
  })
}
