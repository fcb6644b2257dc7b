// cast-days [FILE] [-o CHART.svg] [--swaps N] [--list] [--revised FILE]
import cli
import file_details
import io
import system
import ./chart
import ./input
import ./listing
import ./plan { Plan, SwapCount }
import ./revision
import ./sniff
import ./warnings

// Draws each actor's working, waiting and released days, and what they cost, as an SVG chart.
data Options {
  file: cli.File?,       // the production, in JSON; standard input if it's left out
  out: cli.File?,        // where to save the chart; standard output if it's left out
  swaps: SwapCount = 1,  // plan up to this many swaps
  list: Bool,            // print the plan as text, and make the chart only if -o is given
  revised: cli.File?,    // where to save the schedule with the plan made
}

Options is cli.Cli {
  file as "FILE", out as "-o --out CHART", swaps as "--swaps N", revised as "--revised FILE"
}

table Output | noun: Str {
  chart      | "chart"
  revised    | "revised schedule"
  list       | "list"
}

table Trouble     | exit_code: u8 {
  invalid         | 1
  unreadable      | 2
  would_overwrite | 2
  unwritten       | 3
}

data Failure { trouble: Trouble, message: Text }

fn unreadable(cause: io.Error) -> Failure { Failure { trouble: :unreadable, message: "{cause}" } }

fn would_overwrite(output: Output, what: Str) -> Failure {
  Failure { trouble: :would_overwrite, message: "the {output.noun} would overwrite {what}" }
}

fn unwritten(output: Output, cause: io.Error) -> Failure {
  Failure { trouble: :unwritten, message: "the {output.noun} wasn't written: {cause}" }
}

fn refuse_output_onto_input(options: Options, output: Output, path: Path?) {
  out = path else return
  input_stat = stat_of_input(options) catch e { fail unreadable(e) }
  output_stat = io.stat(out) catch e { fail unwritten(output, e) }
  if (input_stat, output_stat) is (some(source), some(target)) and source.is_same_file(target) {
    fail would_overwrite(output, "the schedule")
  }
}

// Standard input is a file too, after `< FILE`.
fn stat_of_input(options: Options) -> io.Stat? {
  if options.file is some(file) { return io.stat(file.path()) }
  if Stdin.stat_file() is :ok(stat) { stat } else { none }
}

fn refuse_chart_onto_revised(options: Options) {
  (some(out), some(revised)) = (options.out, options.revised) else return
  is_shared = is_one_file(out.path(), revised.path()) catch e { fail unwritten(:revised, e) }
  if is_shared { fail would_overwrite(:chart, "the revised schedule") }
}

// Neither file has to exist yet, and either name may be a link to where the other will be saved.
fn is_one_file(first: Path, second: Path) -> Bool {
  if io.stat(first) is not none or io.stat(second) is not none {
    return io.is_same_file(first, second)
  }

  one = file_details.resolve_link(first)
  other = file_details.resolve_link(second)
  io.is_within(one, other) and io.is_within(other, one)
}

// A pipe hides which file the schedule came from, and other schedules matter as much.
fn refuse_chart_onto_any_schedule(options: Options) {
  out = options.out else return

  // Whether a file that can't be read may be replaced is left to the save.
  is_schedule = sniff.looks_like_schedule(out.path()) catch _ { false }
  if is_schedule { fail would_overwrite(:chart, "a schedule") }
}

fn run(options: Options) {
  // A refused run changes no file.
  claim if fails Failure { trouble: :invalid | :unreadable | :would_overwrite, .. } {
    io.save_or_print never called
  }

  claim never uses files except [files.read, io.save_or_print]

  // Naming one file twice is a mistake in the command line, so it's refused before any reading.
  refuse_output_onto_input(options, :chart, options.out?.path())
  refuse_output_onto_input(options, :revised, options.revised?.path())
  refuse_chart_onto_revised(options)

  source = io.reader_or_stdin(options.file?.path()).read_all() catch e { fail unreadable(e) }
  schedule = input.read_schedule(source) catch e {
    fail Failure { trouble: :invalid, message: e.message }
  }

  // This one only guesses, from how the file begins. It comes last, so that it never hides a
  // refusal that can say exactly what's wrong.
  refuse_chart_onto_any_schedule(options)

  concerns = warnings.find(schedule)
  for concern in concerns {
    Log.line("cast-days: warning: {system.unquoted_line(concern)}")
  }

  plan = Plan.of(schedule, options.swaps)
  if options.revised is some(file) {
    io.save_or_print(file.path(), add => add(revision.text(source, plan))) catch e {
      fail unwritten(:revised, e)
    }
  }

  if options.out is not none or not options.list {
    image = chart.draw(plan, concerns)
    io.save_or_print(options.out?.path(), add => add(image)) catch e { fail unwritten(:chart, e) }
  }

  if options.list {
    io.write_stdout(listing.text(plan)) catch e { fail unwritten(:list, e) }
  }
}

fn main() -> u8 {
  options = cli.read<Options>("cast-days") catch e { return cli.report(e) }
  run(options) catch failure {
    return io.report(
      failure.trouble.exit_code,
      "cast-days: {system.unquoted_line(failure.message)}",
    )
  }

  0
}
