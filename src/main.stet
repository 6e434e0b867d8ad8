// The command line. Only this module reaches outside the program.
import cli
import io
import scan
import system
import zone { Zone }
import ./explain
import ./parse
import ./schedule { Schedule }

// Reads a tank's temperature schedule, such as
// '18C until SG<1.020; +1/12h to 21; hold stable 48h; drop 2'.
type Command =
  | explain(line: Text)  // say what each step of the line means

Command is cli.Cli

// The line or the log can't be followed.
type Mistake { message: Text }

fn main() -> u8 {
  command = cli.read<Command>("ferment") catch e { return cli.report(e) }
  local = zone.local(system.time_zone()) catch e { return report(2, "{e}") }
  output = run(command, local) catch mistake { return report(1, mistake.message) }
  io.write_stdout(output) catch e { return report(3, "the output was lost: {e}") }
  0
}

fn run(command: Command, local: Zone) -> Text {
  match command {
    :explain(line) => explain.explain(read_line(line, local), local)
  }
}

fn read_line(line: Str, local: Zone) -> Schedule {
  parse.parse(line, local) catch e { fail Mistake { message: pointing_at(line, e) } }
}

// Shows the message, and then the line with a caret under the mistake.
fn pointing_at(line: Str, mistake: scan.ParseError) -> Text {
  shown = line.lines().get(mistake.line - 1) else ""
  "{mistake.message}\n  {shown.replace("\t", " ")}\n  {" ".repeat(mistake.column - 1)}^"
}

fn report(exit_code: u8, message: Str) -> u8 {
  io.print_error("ferment: {message}")
  exit_code
}
