// These tests run the real main on a simulated machine.
import server/scenarios { CommandResult, run_command }

const tag = "'18C until SG<1.020; +1/12h to 21; hold stable 48h; drop 2'"

fn with_tool(scene: fn()) { scenarios.run(main, autostart: false, scene) }

fn prints(text: Str) -> CommandResult { CommandResult { stdout: "{text}\n" } }

fn refuses(message: Str) -> CommandResult {
  CommandResult { exit_code: 1, stderr: "ferment: {message}\n" }
}

test "explains the spec's tag" with scenarios {
  expected = """
    1. Hold 18C until SG is below 1.020.
    2. Raise 18C to 21C, by 1C every 12h. This takes 36h.
    3. Hold 21C for at least 48h, and until SG has been stable for 48h (within 0.001, no gap over 24h).
    4. Drop to 2C.
    """
  with_tool(() => { expect run_command("explain {tag}") == prints(expected) })
}

test "explains the other kinds of step" with scenarios {
  line =
    "'from 2027-01-05T08:00; -1F; 64F hold 14d; until SG<=1.0105; -2.5/1d to 58 next in 90m; 58F'"
  expected = """
    From 2027-01-05 08:00:
    1. Set -1F.
    2. Hold 64F for 14d.
    3. Hold 64F until SG is 1.0105 or below.
    4. Lower 64F to 58F, by 2.5F every 24h, the first time after 1h30m. This takes 49h30m.
    5. Set 58F.
    """
  with_tool(() => { expect run_command("explain {line}") == prints(expected) })
}

test "points at a mistake in the line" with scenarios {
  expected = """
    a ramp can't rise from 18 to 12
      18°C; +1/12h to 12
            ^
    """
  with_tool(() => {
    expect run_command("explain '18°C; +1/12h to 12'") == refuses(expected)
  })
}

test "help, and a wrong command" with scenarios {
  with_tool(() => {
    expect run_command("--help").stdout.contains("explain")
    expect run_command("brew").exit_code == 2
  })
}
