// cast-days [FILE] [-o CHART.svg] [--swaps N] [--list]
import cli
import io
import system
import ./chart
import ./input
import ./listing
import ./plan { Plan, SwapCount }
import ./warnings

// Draws each actor's working, waiting and released days, and what they cost, as an SVG chart.
data Options {
  file: cli.File?,       // the production, in JSON; standard input if it's left out
  out: cli.File?,        // where to save the chart; standard output if it's left out
  swaps: SwapCount = 1,  // plan up to this many swaps
  list: Bool,            // print the plan as text, and make the chart only if -o is given
}

Options is cli.Cli {
  file as "FILE", out as "-o --out CHART", swaps as "--swaps N"
}

table Trouble | exit_code: u8 {
  invalid     | 1
  unreadable  | 2
  unwritten   | 3
}

data Failure { trouble: Trouble, message: Text }

fn unreadable(cause: io.Error) -> Failure { Failure { trouble: :unreadable, message: "{cause}" } }

fn unwritten(what: Str, cause: io.Error) -> Failure {
  Failure { trouble: :unwritten, message: "the {what} wasn't written: {cause}" }
}

// Standard input is a file too, after `< FILE`.
fn source_stat(options: Options) -> io.Stat? {
  if options.file is some(file) { return io.stat(file.path()) }
  if Stdin.stat_file() is :ok(stat) { stat } else { none }
}

fn check_output(options: Options) {
  out = options.out else return
  input_stat = source_stat(options) catch e { fail unreadable(e) }
  output_stat = io.stat(out.path()) catch e { fail unwritten("chart", e) }
  if (input_stat, output_stat) is (some(source), some(target)) and source.is_same_file(target) {
    fail Failure { trouble: :unreadable, message: "the chart would overwrite the schedule" }
  }
}

fn run(options: Options) {
  check_output(options)
  source = io.reader_or_stdin(options.file?.path()).read_all() catch e { fail unreadable(e) }
  schedule = input.read_schedule(source) catch e {
    fail Failure { trouble: :invalid, message: e.message }
  }

  concerns = warnings.find(schedule)
  for concern in concerns {
    Log.line("cast-days: warning: {system.unquoted_line(concern)}")
  }

  plan = Plan.of(schedule, options.swaps)
  if options.out is not none or not options.list {
    image = chart.draw(plan, concerns)
    io.save_or_print(options.out?.path(), add => add(image)) catch e { fail unwritten("chart", e) }
  }

  if options.list {
    io.write_stdout(listing.text(plan)) catch e { fail unwritten("list", e) }
  }
}

fn main() -> u8 {
  options = cli.read<Options>("cast-days") catch e { return cli.report(e) }
  run(options) catch failure {
    return io.report(
      failure.trouble.exit_code,
      "cast-days: {system.unquoted_line(failure.message)}",
    )
  }

  0
}
