// The command line. Only this module reaches outside the program.
import cli
import io
import printf
import scan
import system
import zone { Zone }
import ./explain
import ./parse
import ./readings
import ./report
import ./schedule { Schedule }
import ./tank { RemainingLine, Tank }
import ./times { Minute }
import ./units { Scale }

// Reads a tank's temperature schedule, such as
// '18C until SG<1.020; +1/12h to 21; hold stable 48h; drop 2'.
data Options {
  scale: Text?,  // show temperatures in C or F, whichever the line is in
  command: Command,
}

type Command =
  | explain(line: Text)                               // say what each step of the line means
  | follow(line: Text, log: cli.FileOrDash, When)     // report where the tank is, from its CSV log
  | remaining(line: Text, log: cli.FileOrDash, When)  // print a line for the work that remains

data When {
  at: Text?,  // a time such as '2027-01-05 14:30', in place of the present
}

Options is cli.Cli { scale as "--scale SCALE", command as "COMMAND" }
When is cli.Cli { at as "--at TIME" }

// The note is for standard error, so that the output can still be used as a line.
type Answer { output: Text, note: Text? = none }

// Why the command has no answer.
type Refusal { exit_code: u8, message: Text }

// The line or the log can't be followed.
fn mistake(take message: Text) -> Refusal { Refusal { exit_code: 1, message } }

// The command itself is wrong, or its file can't be read.
fn misuse(take message: Text) -> Refusal { Refusal { exit_code: 2, message } }

fn main() -> u8 {
  options = cli.read<Options>("ferment") catch e { return cli.report(e) }
  local = zone.local(system.time_zone()) catch e { return complain(2, "{e}") }
  answer = run(options, local) catch e { return complain(e.exit_code, e.message) }
  io.write_stdout(answer.output) catch e { return complain(3, "the output was lost: {e}") }
  if answer.note is some(note) { io.print_error("ferment: {note}") }
  0
}

fn run(options: Options, local: Zone) -> Answer {
  wanted = read_scale(options)
  match options.command {
    :explain(line) => Answer { output: explain.explain(read_line(line, local), local, wanted) }
    :follow(line, log, when) => {
      state = read_tank(line, log, when, local)
      remaining = state.remaining_line(local, wanted)
      Answer {
        output: report.report(state, remaining, local, wanted),
        note: scale_note(remaining, wanted),
      }
    }
    :remaining(line, log, when) => {
      state = read_tank(line, log, when, local)
      remaining = state.remaining_line(local, wanted)
      Answer { output: "{remaining.text}\n", note: scale_note(remaining, wanted) }
    }
  }
}

// Says so if the remaining line isn't in the scale that was asked for.
fn scale_note(remaining: RemainingLine, wanted: Scale?) -> Text? {
  scale = try wanted
  if remaining.scale == scale { return none }

  kept = "the remaining line stays in {remaining.scale.letter}"
  reason = "it wouldn't be the same schedule in {scale.letter}"
  "{kept}, since {reason}. Follow it with --scale {scale.letter}"
}

fn read_scale(options: Options) -> Scale? {
  units.read_scale(try options.scale) else fail misuse("--scale: expected C or F")
}

fn read_tank(line: Str, file: cli.FileOrDash, when: When, local: Zone) -> Tank {
  plan = read_line(line, local)
  log = readings.read_log(read_bytes(file), local) catch readings.BadLog(e) {
    fail mistake("line {e.line} of the log: {e.message}")
  }

  now = read_now(when, local)
  Tank.at(now, plan, log) catch e { fail mistake(why_not_started(e, now, local)) }
}

fn why_not_started(reason: tank.NotStarted, now: Minute, local: Zone) -> Text {
  at = times.text(now, local)
  match reason {
    :no_start => "the log has no rows, so begin the line with its start, as in 'from {at}; ...'"
    :starts_at(start) =>
      "at {at}, the schedule hasn't begun. It starts at {times.text(start, local)}"
  }
}

fn read_bytes(file: cli.FileOrDash) -> List<u8> {
  io.reader_or_stdin(file.path()).read_all() catch e { fail misuse("{e}") }
}

fn read_now(when: When, local: Zone) -> Minute {
  if when.at is some(written) {
    return times.read(written, local) catch e { fail misuse("--at: {e.message}") }
  }

  times.minute_of(Clock.now()) catch e {
    fail misuse("this computer's clock is wrong: {e.message}")
  }
}

fn read_line(line: Str, local: Zone) -> Schedule {
  parse.parse(line, local) catch e { fail mistake(pointing_at(line, e)) }
}

// Shows the message, and then the line with a caret under the mistake. Tabs and line breaks are
// shown as spaces, so that the whole line is there and the caret lines up.
fn pointing_at(line: Str, error: scan.ParseError) -> Text {
  var shown = ""
  for character in line.chars {
    shown.push_char(if character.is_space() { ' ' } else { character })
  }

  indent = " ".repeat(line.first_bytes(error.offset).char_count())
  "{error.message}\n  {printf.replace_control_chars(shown)}\n  {indent}^"
}

fn complain(exit_code: u8, message: Str) -> u8 {
  io.print_error("ferment: {message}")
  exit_code
}
