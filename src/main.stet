// labels compare TEMPLATE...
//
// Reads the files that the command line names, prints the answers and chooses the exit code.
import cli
import io
import printf
import system
import ./compare

// Checks shelf label templates.
type Command =
  | compare(templates: Templates)  // compare every box with the old reader's

type Templates = List<cli.File> where it.size > 0

Command is cli.Cli

// If a run has several outcomes, the highest code wins.
const all_clean: u8 = 0
const bad_input: u8 = 2
const readers_disagree: u8 = 3

type Stopped { exit_code: u8, message: Text }

// Templates and product lists are other people's text, which mustn't control the terminal.
fn print(line: Str) { Console.print(printf.replace_control_chars(line)) }

fn read_file(file: cli.File) -> List<u8> {
  io.read(file.path()) catch e {
    fail Stopped { exit_code: bad_input, message: "{e.unquoted()}" }
  }
}

fn run_compare(templates: [cli.File]) -> u8 {
  var exit_code = all_clean
  for file in templates {
    comparison = compare.both_readers(read_file(file))
    print("{file}")
    for line in comparison.report() { print("  {line}") }
    if comparison.by_new is :refused(_) { exit_code = max(exit_code, bad_input) }
    if not comparison.is_same() { exit_code = readers_disagree }
  }

  exit_code
}

fn run(command: Command) -> u8 {
  match command {
    :compare(templates) => run_compare(templates)
  }
}

fn main() -> u8 {
  command = cli.read<Command>("labels") catch e { return cli.report(e) }
  run(command) catch e {
    io.report(e.exit_code, "labels: {system.unquoted_line(e.message)}")
  }
}
