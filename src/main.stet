// The command. Only this module reaches the outside world.
import cli
import io
import system
import ./generator { Library }
import ./network { Faults, Percent }
import ./playback { Style }
import ./script
import ./simulation { Conditions }

// Simulates library desks that merge their scans into one loan history for each copy.
data Options { command: Command }

type Command =
  | run(scenario: cli.FileOrDash, Run)  // play a scenario (- for stdin), and print the loans
  | generate(Library)                   // print a random scenario

data Run {
  overdue: Bool,          // list just the copies that are still out after their due date
  seed: Int = 1,          // the same seed gives the same faults
  loss: Percent = 10,     // the chance that a message is lost
  repeats: Percent = 10,  // the chance that a message arrives twice
  delay: u16 = 30,        // the longest that a message takes
  crashes: Percent = 5,   // the chance that a desk crashes before it saves what it just received
}

Options is cli.Cli { command as "COMMAND" }

Run is cli.Cli {
  loss as "--loss PERCENT",
  repeats as "--repeats PERCENT",
  delay as "--delay MINUTES",
  crashes as "--crashes PERCENT"
}

fn run(file: cli.FileOrDash, options: Run) -> u8 {
  bytes = io.reader_or_stdin(file.path()).read_all() catch e { return io.report(2, "loans: {e}") }
  text = bytes.utf8() else return io.report(1, "loans: the scenario isn't UTF-8")
  scenario = script.parse(text) catch e {
    return io.report(1, "loans: line {e.line}: {system.unquoted_line(e.message)}")
  }

  faults = Faults { loss: options.loss, repeats: options.repeats, max_delay: options.delay }
  conditions = Conditions { seed: options.seed, faults, crashes: options.crashes }
  style: Style = if options.overdue { :chase_list } else { :full_report }
  print(add => playback.write_reports(scenario, conditions, style, add))
}

fn print(fill: fn(fn([u8]) fails io.Error) fails io.Error) -> u8 {
  io.with_stdout(fill) catch e { return io.report(3, "loans: output was lost: {e}") }
  0
}

fn main() -> u8 {
  options = cli.read<Options>("loans") catch e { return cli.report(e) }
  match options.command {
    :run(file, settings) => run(file, settings)
    :generate(library) => print(add => add(script.format(generator.scenario_for(library))))
  }
}
