// The commands, with --scale.
import server/scenarios { CommandResult, run_command }
import ./main { prints, tag, with_tool }

test "explains a Fahrenheit line in Celsius" with scenarios {
  line = "'64F until SG<1.020; +1/12h to 70; hold 2d; drop by 35'"
  expected = """
    1. Hold 17.8C until SG is below 1.020.
    2. Raise 17.8C to 21.1C, by 0.56C every 12h. This takes 72h.
    3. Hold 21.1C for 48h.
    4. Drop to 1.7C.
    """
  with_tool(() => {
    expect run_command("explain {line} --scale C") == prints(expected)
  })
}

test "explains a line in the scale that's asked for, in either case" with scenarios {
  (line, scale, expected) = each(
    (
      "32.09F hold 1h; drop to 31.95; drop to 31.91",
      "c",
      "1. Hold 0.1C for 1h.\n2. Drop to 0C.\n3. Drop to -0.1C.",
    ),
    (
      "18.25C hold 3d; -0.25/6h to 17; drop -1",
      "F",
      """
        1. Hold 64.9F for 72h.
        2. Lower 64.9F to 62.6F, by 0.45F every 6h. This takes 30h.
        3. Drop to 30.2F.
        """,
    ),
    (
      "64.25F hold 3d; -0.25/6h to 63",
      "F",
      "1. Hold 64.25F for 72h.\n2. Lower 64.25F to 63F, by 0.25F every 6h. This takes 30h.",
    ),
    ("999C", "f", "1. Set 1830.2F."),
  )
  with_tool(() => {
    expect run_command("explain '{line}' --scale {scale}") == prints(expected)
  })
}

test "the words and times go by the tag's numbers, and not the rounded ones" with scenarios {
  line = "'65F +1/12h to 66; +0.01/1h to 66.02; drop by 0.01'"
  expected = """
    1. Raise 18.3C to 18.9C, by 0.56C every 12h. This takes 12h.
    2. Raise 18.9C to 18.9C, by 0.01C every 1h. This takes 2h.
    3. Drop to 18.9C.
    """
  with_tool(() => {
    expect run_command("explain {line} --scale C") == prints(expected)
  })
}

test "any other scale is a wrong command" with scenarios {
  command =
    each("explain {tag}", "explain 'hold x'", "follow {tag} tank.csv", "remaining {tag} tank.csv")
  scale = each("K", "''", "CF", "celsius", "°C")
  with_tool(() => {
    expect run_command("{command} --scale {scale}")
      == CommandResult { exit_code: 2, stderr: "ferment: --scale: expected C or F\n" }
  })
}

test "a line is refused in its own numbers, whatever the scale" with scenarios {
  command = "explain '{each("64F hold 3d; drop 2", "64F; +1/12h to 60", "64F; drop 70")}'"
  with_tool(() => {
    refusal = run_command(command)
    expect refusal.exit_code == 1
    expect run_command("{command} --scale C") == refusal
  })
}

test "the help shows --scale" with scenarios {
  command = each("", "explain", "follow", "remaining")
  with_tool(() => {
    expect run_command("{command} --help").stdout.contains("--scale")
  })
}

const short_log = "time,sg\n2027-01-01 08:00,1.050\n2027-01-03 20:00,1.018\n"

test "follows a Celsius line in Fahrenheit" with scenarios {
  expected = """
    At 2027-01-04 14:37: step 2 of 4. The tank should be at 66.2F.
    It goes to 68F in 5h23m. The ramp ends in 17h23m.
    The last reading was SG 1.018, at 2027-01-03 20:00 (18h37m ago).

    Step  State  Began             Plan
    1     done   2027-01-01 08:00  Hold 64.4F until SG is below 1.020.
    2     now    2027-01-03 20:00  Raise 64.4F to 69.8F, by 1.8F every 12h. This takes 36h.
    3     ahead  -                 Hold 69.8F for at least 48h, and until SG has been stable for 48h (within 0.001, no gap over 36h).
    4     ahead  -                 Drop to 35.6F.

    Remaining:
    from 2027-01-04 14:37; 66.2F +1.8/12h to 69.8 next in 5h23m; hold stable 48h; drop to 35.6
    """
  with_tool(() => {
    expect run_command("follow {tag} - --at '2027-01-04 14:37' --scale F", input: short_log)
      == prints(expected)
  })
}

test "follows a Fahrenheit line in Celsius" with scenarios {
  line = "'64F until SG<1.020; 68F hold 48h; drop to 41'"
  expected = """
    At 2027-01-04 14:37: step 2 of 3. The tank should be at 20C.
    The hold ends in 29h23m.
    The last reading was SG 1.018, at 2027-01-03 20:00 (18h37m ago).

    Step  State  Began             Plan
    1     done   2027-01-01 08:00  Hold 17.8C until SG is below 1.020.
    2     now    2027-01-03 20:00  Hold 20C for 48h.
    3     ahead  -                 Drop to 5C.

    Remaining:
    from 2027-01-04 14:37; 20C hold 29h23m; drop to 5
    """
  with_tool(() => {
    expect run_command("follow {line} - --scale C --at '2027-01-04 14:37'", input: short_log)
      == prints(expected)
  })
}

test "writes what remains in Celsius, in the same words" with scenarios {
  (line, left) = each(
    (
      "smooth 6h; 68F hold 24h; -9/12h to 32; until stable 24h",
      "smooth 6h; 15C -5/12h to 0 next in 10h45m; until stable 24h",
    ),
    ("64F +1/12h to 67; until SG<1.020; drop 35", "19.4C until SG<1.020; drop to 1.7"),
    ("64.01F hold 2d; drop 64; 64.02F hold 1d", "17.8C hold 10h45m; drop to 17.8; 17.8C hold 24h"),
    ("18.25C +0.01/1d to 19", "18.26C +0.01/24h to 19 next in 10h45m"),
    ("64F", "17.8C"),
  )
  with_tool(() => {
    expect run_command("remaining '{line}' - --at '2027-01-02 21:15' --scale C", input: short_log)
      == prints("from 2027-01-02 21:15; {left}")
  })
}

test "a drop and a setting are still written when rounding leaves them no change" with scenarios {
  line = "'50.05F hold 2d; drop by 0.05; 50.02F hold 1d'"
  with_tool(() => {
    expect run_command("remaining {line} - --at '2027-01-01 09:00' --scale C", input: short_log)
      == prints("from 2027-01-01 09:00; 10C hold 47h; drop to 10; 10C hold 24h")
  })
}

const stays_in_fahrenheit = "ferment: the remaining line stays in F, "
  + "since it wouldn't be the same schedule in C. Follow it with --scale C\n"

test "a remaining line that rounding would change stays in the tag's scale" with scenarios {
  arguments = "'65F +1/12h to 66; drop 35' - --at '2027-01-01 09:00' --scale C"
  left = "from 2027-01-01 09:00; 65F +1/12h to 66 next in 11h; drop to 35"
  expected = """
    At 2027-01-01 09:00: step 1 of 2. The tank should be at 18.3C.
    It goes to 18.9C in 11h. The ramp ends in 11h.
    The last reading was SG 1.050, at 2027-01-01 08:00 (1h ago).
    Left out: 1 later reading.

    Step  State  Began             Plan
    1     now    2027-01-01 08:00  Raise 18.3C to 18.9C, by 0.56C every 12h. This takes 12h.
    2     ahead  -                 Drop to 1.7C.

    Remaining:
    {left}
    """
  with_tool(() => {
    expect run_command("remaining {arguments}", input: short_log)
      == CommandResult { ..prints(left), stderr: stays_in_fahrenheit }
    expect run_command("follow {arguments}", input: short_log)
      == CommandResult { ..prints(expected), stderr: stays_in_fahrenheit }
  })
}

test "a line also stays in the tag's scale partway through its ramp" with scenarios {
  arguments = "'64F +1/12h to 70; hold 2d' - --at '2027-01-01 21:00' --scale C"
  left = "from 2027-01-01 21:00; 65F +1/12h to 70 next in 11h; hold 48h"
  with_tool(() => {
    expect run_command("remaining {arguments}", input: short_log)
      == CommandResult { ..prints(left), stderr: stays_in_fahrenheit }
  })
}
