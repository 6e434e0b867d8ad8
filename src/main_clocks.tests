// The commands, by the computer's clock and when the cellar's clocks change.
import zone { Zone }
import server/scenarios { run_command }
import ./helpers { berlin_rule }
import ./main { prints, refuses, with_tool }
import ./times

const in_berlin = "TZ={berlin_rule}"

test "a hold runs by the clock, with the log on standard input" with scenarios {
  with_tool(() => {
    empty = "time,sg\n"
    start = times.text(times.minute_of(Clock.now()) - 61, Zone.new_utc())
    result = run_command("remaining 'from {start}; 18C hold 2h' -", input: empty)
    expect result.stdout.ends_with("; 18C hold 59m\n")
  })
}

test "a hold keeps its length when the clocks change" with scenarios {
  line = "'from 2027-03-27 12:00; 18C hold 48h'"
  with_tool(() => {
    expect run_command("{in_berlin} remaining {line} tank.csv --at 2027-03-28T12:00")
      == prints("from 2027-03-28 12:00; 18C hold 25h")
  })
}

test "a hold ends on time, after handovers around a change of the clocks" with scenarios {
  (start, handovers, last_minute, end) = each(
    (
      "2027-03-27 12:00",
      [("2027-03-28 01:59", "34h1m"), ("2027-03-28 03:00", "34h"), ("2027-03-28 04:00", "33h")],
      "2027-03-29 12:59",
      "2027-03-29 13:00",
    ),
    (
      "2027-10-30 12:00",
      [
        ("2027-10-31 02:30+02:00", "33h30m"),
        ("2027-10-31 02:30+01:00", "32h30m"),
        ("2027-10-31 03:00", "32h"),
      ],
      "2027-11-01 10:59",
      "2027-11-01 11:00",
    ),
  )
  with_tool(() => {
    var line = "from {start}; 18C hold 48h; drop 2"
    for (at, left) in handovers[..] + [(last_minute, "1m")] {
      next = "from {at}; 18C hold {left}; drop to 2"
      expect run_command("{in_berlin} remaining '{line}' tank.csv --at '{at}'") == prints(next)
      line = next
    }

    expect run_command("{in_berlin} remaining '{line}' tank.csv --at '{end}'")
      == prints("from {end}; 2C")
  })
}

test "a handover in a repeated hour, where the clocks are a whole day ahead of UTC" with scenarios {
  far_east = "TZ=AAA-23BBB,M3.5.0,M10.5.0/3"
  line = "'from 2027-10-31 01:30; 18C hold 2h'"
  with_tool(() => {
    expect run_command("{far_east} remaining {line} tank.csv --at '2027-10-31 02:30'")
      == prints("from 2027-10-30 02:30Z; 18C hold 1h")
  })
}

test "explain and follow show the cellar's clock, and count real minutes" with scenarios {
  line = "'from 2027-10-31 01:30; 18C until SG<1.020; hold stable 2h gap 30m'"
  log = "time,sg\n2027-10-31 02:40,1.020\n2027-10-31 02:20,1.019\n"
  expected = """
    At 2027-10-31 03:00: step 2 of 2. The tank should be at 18C.
    The hold has at least 1h20m to go.
    Readings have been steady for 0m, and 2h is needed.
    The count began again at 2027-10-31 02:20+01:00, after a gap of 40m.
    A reading is 10m overdue, so the count will begin again.
    The last reading was SG 1.019, at 2027-10-31 02:20+01:00 (40m ago).

    Step  State  Began                   Plan
    1     done   2027-10-31 01:30        Hold 18C until SG is below 1.020.
    2     now    2027-10-31 02:20+01:00  Hold 18C for at least 2h, and until SG has been stable for 2h (within 0.001, no gap over 30m).

    Remaining:
    from 2027-10-31 03:00; 18C hold 1h20m and until stable 2h gap 30m
    """
  with_tool(() => {
    expect run_command("{in_berlin} explain {line}").stdout.starts_with("From 2027-10-31 01:30:\n")
    expect run_command("{in_berlin} follow {line} - --at '2027-10-31 03:00'", input: log)
      == prints(expected)
  })
}

test "a refusal shows the cellar's clock too" with scenarios {
  command = "{in_berlin} remaining 18C tank.csv --at '2027-01-01 07:59'"
  with_tool(() => {
    expect run_command(command)
      == refuses("at 2027-01-01 07:59, the schedule hasn't begun. It starts at 2027-01-01 08:00")
  })
}
