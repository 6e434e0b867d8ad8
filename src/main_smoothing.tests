// The commands, on a line that begins with `smooth`.
import server/scenarios { run_command }
import ./main { prints, with_tool }

test "explains a smoothed line" with scenarios {
  expected = """
    From 2027-01-01 08:00:
    1. Hold 18C until SG is below 1.020.
    2. Drop to 2C.
    SG is the median of the last 6h of readings.
    """
  with_tool(() => {
    expect run_command("explain 'smooth 360m; from 2027-01-01 08:00; 18C until SG<1.020; drop 2'")
      == prints(expected)
  })
}

test "a smoothed line judges smoothed SGs, and hands its smoothing over" with scenarios {
  (line, rows, at, left): (Str, List<Text>, Str, Str) = each(
    (
      "smooth 2h; 18C until SG<1.020; 20C hold 1d; drop 2",
      ["07:59,1.019", "09:00,1.019", "10:00,1.018", "11:00,1.021"],
      "2027-01-01 12:00",
      "smooth 2h; 18C until SG<1.020; 20C hold 24h; drop to 2",
    ),
    (
      "smooth 2h; 18C until SG<1.020; 20C hold 1d; drop 2",
      ["07:59,1.019", "09:00,1.019", "10:00,1.018", "11:00,1.019"],
      "2027-01-01 12:00",
      "smooth 2h; 20C hold 23h; drop to 2",
    ),
    (
      "smooth 6h; 18C until SG<=1.020; 20C hold 1d; drop 2",
      ["08:00,1.020", "09:00,1.019", "10:00,1.021", "11:00,1.020", "12:00,1.019"],
      "2027-01-01 12:30",
      "smooth 6h; 20C hold 22h30m; drop to 2",
    ),
    (
      "from 2027-01-01 09:10; smooth 6h; 18C until SG<1.020; 20C hold 1d; drop 2",
      ["07:00,1.022", "08:00,1.021", "09:00,1.019", "10:00,1.018", "11:00,1.019"],
      "2027-01-01 12:30",
      "smooth 6h; 20C hold 22h30m; drop to 2",
    ),
    (
      "smooth 2h; 20C until stable 3h; 10C hold 1d; drop 2",
      ["08:00,1.010", "09:00,1.011", "10:00,1.010", "11:00,1.013", "12:00,0.990", "13:00,1.011"],
      "2027-01-01 14:00",
      "smooth 2h; 10C hold 23h; drop to 2",
    ),
    (
      "smooth 1h; 18C until SG<=1.020; drop 2",
      ["08:00,1.021", "08:15,1.020", "08:30,1.020"],
      "2027-01-01 08:30",
      "2C",
    ),
  )
  log = "time,sg\n" + rows.map(row => "2027-01-01 {row}\n").join("")
  with_tool(() => {
    expect run_command("remaining '{line}' - --at '{at}'", input: log)
      == prints("from {at}; {left}")
  })
}

test "a sensor's time in sanitizer doesn't end the new batch's first step" with scenarios {
  line = "'from 2027-01-03 12:00; smooth 6h; 18C until SG<1.020; drop 2'"
  rows = ["11:15,1.000", "11:30,1.000", "11:45,1.000", "12:00,1.052", "12:15,1.052"]
  log = "time,sg\n" + rows.map(row => "2027-01-03 {row}\n").join("")
  at = each("2027-01-03 12:00", "2027-01-03 12:20")
  with_tool(() => {
    expect run_command("remaining {line} - --at '{at}'", input: log)
      == prints("from {at}; smooth 6h; 18C until SG<1.020; drop to 2")
  })
}

test "follow shows a wild reading as it was logged, and then its smoothed SG" with scenarios {
  log = """
    time,sg
    2027-01-01 08:00,1.050
    2027-01-01 08:15,1.049
    2027-01-01 08:30,1.048
    2027-01-01 08:40,
    2027-01-01 08:45,1.012
    2027-01-01 09:15,1.047
    """
  expected = """
    At 2027-01-01 09:00: step 1 of 2. The tank should be at 18C.
    The hold ends at the first reading that meets its condition.
    The last reading was SG 1.012, at 2027-01-01 08:45 (15m ago).
    Its smoothed SG is 1.049, the median of 4 readings in 1h.
    Left out: 1 later reading.

    Step  State  Began             Plan
    1     now    2027-01-01 08:00  Hold 18C until SG is below 1.020.
    2     ahead  -                 Drop to 2C.

    Remaining:
    from 2027-01-01 09:00; smooth 1h; 18C until SG<1.020; drop to 2
    """
  line = "'smooth 1h; 18C until SG<1.020; drop 2'"
  with_tool(() => {
    expect run_command("follow {line} - --at '2027-01-01 09:00'", input: log) == prints(expected)
  })
}

test "a reading with no smoothed SG doesn't add to the steady time" with scenarios {
  rows = ["08", "09", "10", "11", "20"].map(hour => "2027-01-01 {hour}:00,1.010\n")
  log = "time,sg\n{rows.join("")}"
  expected = """
    At 2027-01-01 21:00: step 1 of 2. The tank should be at 20C.
    The hold ends at the first reading that meets its condition.
    Readings have been steady for 1h, and 6h is needed.
    A smoothed SG is needed within 26h, or the count begins again.
    The last reading was SG 1.010, at 2027-01-01 20:00 (1h ago).
    It has no smoothed SG, which takes 3 readings in 2h.

    Step  State  Began             Plan
    1     now    2027-01-01 08:00  Hold 20C until SG has been stable for 6h (within 0.001, no gap over 36h).
    2     ahead  -                 Drop to 2C.

    Remaining:
    from 2027-01-01 21:00; smooth 2h; 20C until stable 6h; drop to 2
    """
  line = "'smooth 2h; 20C until stable 6h; drop 2'"
  with_tool(() => {
    expect run_command("follow {line} - --at '2027-01-01 21:00'", input: log) == prints(expected)
  })
}

test "a high reading can't end a step on a low median, or undo one later" with scenarios {
  rows = ["08:00,1.019", "09:00,1.018", "10:00,1.030", "10:30,1.017", "11:00,1.040"]
  log = "time,sg\n" + rows.map(row => "2027-01-01 {row}\n").join("")
  expected = """
    At 2027-01-01 11:15: finished. The tank should be at 1.7C.
    The last reading was SG 1.040, at 2027-01-01 11:00 (15m ago).
    Its smoothed SG is 1.030, the median of 4 readings in 2h.

    Step  State  Began             Plan
    1     done   2027-01-01 08:00  Hold 17.8C until SG is below 1.020.
    2     done   2027-01-01 10:30  Drop to 1.7C.

    Remaining:
    from 2027-01-01 11:15; 1.7C
    """
  line = "'smooth 2h; 64F until SG<1.020; drop to 35'"
  with_tool(() => {
    expect run_command("follow {line} - --at '2027-01-01 11:15' --scale C", input: log)
      == prints(expected)
  })
}
