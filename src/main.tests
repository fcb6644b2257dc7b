// These tests run the real main on a simulated machine.
import server/scenarios { CommandResult, check_all_or_nothing, read_file, run_command }

const sample: Str = embed "../test/data/two-actors.json"

fn with_tool(scene: fn()) {
  scenarios.run(main, autostart: false, files: [("in", sample), ("old.svg", "old")], scene)
}

test "the same chart is printed or saved, from a file or standard input" with scenarios {
  with_tool(() => {
    printed = run_command("in")
    expect printed.exit_code == 0 and printed.stdout.starts_with("<svg ")
    expect printed.stdout.contains("Over 2 shooting days the cast costs $2,010.10")
    expect run_command("", input: sample) == printed
    expect run_command("in -o old.svg") == CommandResult { stderr: printed.stderr }
    expect read_file("old.svg") == printed.stdout
  })
}

test "a clash is marked on the chart, and reported there and on standard error" with scenarios {
  with_tool(() => {
    printed = run_command("in")
    expect printed.stderr == """
      cast-days: warning: Bo has to travel on 2027-03-01, but is unavailable
      cast-days: warning: Bo has to travel on 2027-03-03, but is unavailable

      """
    expect printed.stdout.contains("Warning: Bo has to travel on 2027-03-03, but is unavailable.")
    expect printed.stdout.count(`class="clash"`) == 2
    expect printed.stdout.count(`class="absent"`) == 2
  })
}

test "a warning is one line, whatever is in a name" with scenarios {
  with_tool(() => {
    printed = run_command("", input: sample.replace("Bo", `B\no\u001b[8m`))
    expect printed.stderr == """
      cast-days: warning: B\\x0ao\\x1b[8m has to travel on 2027-03-01, but is unavailable
      cast-days: warning: B\\x0ao\\x1b[8m has to travel on 2027-03-03, but is unavailable

      """
  })
}

test "each kind of trouble has its exit code, and leaves the files alone" with scenarios {
  with_tool(() => {
    expect run_command("-o old.svg", input: "\{}")
      == CommandResult { exit_code: 1, stderr: "cast-days: \"cast\": is needed\n" }
    expect run_command("x")
      == CommandResult { exit_code: 2, stderr: "cast-days: \"x\": no such file or folder\n" }
    expect run_command("in -o in") == CommandResult {
      exit_code: 2,
      stderr: "cast-days: the chart would overwrite the schedule\n",
    }

    expect run_command("in -o nowhere/chart.svg").exit_code == 3
    expect read_file("in") == sample and read_file("old.svg") == "old"
  })
}

test "whatever fails, the saved chart is the old one or the new one" with scenarios {
  with_tool(() => check_all_or_nothing("in -o old.svg"))
}
