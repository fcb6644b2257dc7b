// These tests run the real main on a simulated machine.
import json
import server/scenarios {
  CommandResult, check_all_or_nothing, main_host, read_file, read_file_bytes, run_command,
  write_file,
}
import ./answers { no_swap, on_no_day, one_swap, refusal, too_long, warned }
import ./productions { anns_shoot, seven_days, travel, two_actors, with_fields }

fn with_tool(scene: fn()) {
  scenarios.run(
    main,
    autostart: false,
    files: [("in", two_actors), ("seven", seven_days), ("old.svg", "old"), ("old.json", "old")],
    scene,
  )
}

fn files_on_disk() -> Map<Text, List<u8>> {
  var files = Map<Text, List<u8>>()
  main_host().edit_disk(disk => { files = disk.files })
  files
}

// Runs a command that mustn't create, change or remove any file.
fn run_harmlessly(arguments: Str, input: Str = "") -> CommandResult {
  before = files_on_disk()
  answer = run_command(arguments, input)
  expect before.has("in") and files_on_disk() == before
  answer
}

type Encoding = plain | utf8 | utf16_le | utf16_be

// All but plain text begins with a byte-order mark.
fn encoded(text: Str, encoding: Encoding) -> List<u8> {
  marked = "\u{feff}{text}"
  match encoding {
    :plain => copy text.bytes
    :utf8 => copy marked.bytes
    :utf16_le => marked.char_list().flat_map(c => copy u16(Int(c)).le_bytes()[..])
    :utf16_be => marked.char_list().flat_map(c => copy u16(Int(c)).be_bytes()[..])
  }
}

const two_swaps = """
  Now: $7,300.00
  1. Swap 2027-03-02 and 2027-03-09 to save $1,650.00
  2. Swap 2027-03-03 and 2027-03-04 to save $550.00
  After: $5,100.00, saving $2,200.00

  """

const cheapest_gaps = `"cheapest_gaps": true`

// Going home and back costs $800, and is allowed in a gap of three days.
const may_go_home = `"release_gap": 3, ` + travel(1, "400")

// Ann works on either side of a four-day Easter break.
fn easter(fields: Str = cheapest_gaps) -> Text {
  anns_shoot(
    "1* 2*",
    "1 _ _ _ _ 2",
    start: 25,
    wait_rate: "300",
    terms: may_go_home,
    fields: fields,
  )
}

// --- The command line ---

test "the same chart is printed or saved, from a file or standard input" with scenarios {
  with_tool(() => {
    printed = run_command("in")
    expect printed.exit_code == 0 and printed.stdout.starts_with("<svg ")
    expect printed.stdout.contains("Over 2 shooting days the cast costs $2,010.10")
    expect run_command("", input: two_actors) == printed
    expect run_command("in -o old.svg") == CommandResult { stderr: printed.stderr }
    expect read_file("old.svg") == printed.stdout
  })
}

test "--swaps takes a whole number from 1 up, and is 1 if it's left out" with scenarios {
  with_tool(() => {
    expect run_command("--swaps 2", input: seven_days).stdout
      .contains(">Make 2 swaps to save $2,200.00<")
    expect run_command("--swaps 1", input: seven_days) == run_command("", input: seven_days)
    for count in ["0", "-1", "1.5", "two", ""] {
      refused = run_command("in --swaps {count}")
      expect refused.exit_code == 2 and refused.stdout == "" and refused.stderr.contains("--swaps")
    }
  })
}

test "--list prints the plan, and the chart is made only with -o" with scenarios {
  with_tool(() => {
    listed = CommandResult { stdout: two_swaps }
    expect run_command("--swaps 2 --list", input: seven_days) == listed
    expect run_command("--swaps 2 --list -o new.svg", input: seven_days) == listed
    expect read_file("new.svg") == run_command("--swaps 2", input: seven_days).stdout
  })
}

test "a currency can't add a line or an escape to the list" with scenarios {
  with_tool(() => {
    source = seven_days.replace(`"days":`, `"currency": "\n\u001b", "days":`)
    expect run_command("--swaps 2 --list", input: source).stdout
      == two_swaps.replace("$", "\u{fffd}\u{fffd}")
  })
}

test "each kind of trouble has its exit code, and leaves the files alone" with scenarios {
  with_tool(() => {
    expect run_command("-o old.svg", input: "\{}") == refusal(1, `"cast": is needed`)
    expect run_command("x") == refusal(2, `"x": no such file or folder`)
    expect run_command("in -o in") == refusal(2, "the chart would overwrite the schedule")
    expect run_command("in -o nowhere/chart.svg").exit_code == 3
    expect read_file("in") == two_actors and read_file("old.svg") == "old"
  })
}

// --- Reading a schedule ---

test "a rate of 1.200 is refused, and not paid as 1.20" with scenarios {
  with_tool(() => {
    expect run_command("--list", input: anns_shoot(work_rate: "1.200"))
      == refusal(1, `"cast[0].contract.work_rate": must have at most 2 digits after the point`)
  })
}

test "Turkish names are matched in capitals, and two that differ only by a dot are doubled"
    with scenarios {
  with_tool(() => {
    source = """
      \{"cast": [\{"name": "Ayşe Yılmaz", "contract": \{"work_rate": 900, "wait_rate": 450}},
        \{"name": "İpek", "contract": \{"work_rate": 600, "wait_rate": 300}}],
      "locations": [\{"name": "Işıklar", "unavailable": ["2027-03-02"]}],
      "scenes": [\{"id": "1", "cast": ["AYŞE YILMAZ", "ipek"]}, \{"id": "2", "cast": []},
        \{"id": "3", "cast": ["Ayşe Yılmaz"], "location": "IŞIKLAR"}],
      "days": [\{"date": "2027-03-01", "scenes": ["1"], "locked": true},
        \{"date": "2027-03-02", "scenes": ["2"]}, \{"date": "2027-03-03", "scenes": ["3"]}]}
      """
    expect run_command("--list", input: source) == no_swap("$2,850.00")
    chart = run_command("", input: source).stdout
    expect chart.contains(">Ayşe Yılmaz<") and chart.contains(">İpek<")

    doubled = """
      \{"cast": [\{"name": "Sıla", "contract": \{"work_rate": 900, "wait_rate": 450}},
        \{"name": "Sila", "contract": \{"work_rate": 900, "wait_rate": 450}}],
      "scenes": [\{"id": "1", "cast": ["SILA"]}], "days": [\{"date": "2027-03-01", "scenes": ["1"]}]}
      """
    expect run_command("--list", input: doubled) == refusal(1, `"Sila" is in the cast twice`)
  })
}

test "a slip in a year or in the travel days is refused, and no chart is made" with scenarios {
  with_tool(() => {
    expect run_command("-o old.svg", input: anns_shoot().replace("2027-03-03", "2072-03-03"))
      == too_long("2027-03-01", "2072-03-03", 16_440)
    expect run_command("", input: anns_shoot().replace("2027-03-03", "2072-03-03"))
      == too_long("2027-03-01", "2072-03-03", 16_440)
    expect run_command("-o new.svg", input: anns_shoot().replace("2027-03-02", "9027-03-02"))
      == too_long("2027-03-01", "9027-03-02", 2_556_699)
    expect run_command("", input: anns_shoot(terms: travel(20_000, "100")))
      == too_long("1972-05-28", "2081-12-04", 40_003)
    expect read_file("old.svg") == "old" and read_file("new.svg") is none
  })
}

test "the calendar may have 1830 dates, counting the room for travel" with scenarios {
  with_tool(() => {
    source = anns_shoot(terms: travel(1, "100"))
    expect run_command("-o new.svg", input: source.replace("2027-03-03", "2032-03-01"))
      == CommandResult {}
    expect read_file("new.svg") is some(chart) and chart.contains(">March 2032</text>")
    expect run_command("-o old.svg", input: source.replace("2027-03-03", "2032-03-02"))
      == too_long("2027-02-28", "2032-03-03", 1831)
  })
}

test "a cheapest_gaps that isn't true or false is refused, as a lock is" with scenarios {
  with_tool(() => {
    for value in [`"yes"`, `"true"`, "1", "null"] {
      lock = run_command("--list", input: easter().replace(`["1"]`, `["1"], "locked": ` + value))
      expect lock.exit_code == 1
      expect run_command("--list", input: easter(`"cheapest_gaps": ` + value)) == CommandResult {
        exit_code: 1,
        stderr: lock.stderr.replace("days[0].locked", "cheapest_gaps"),
      }
    }
  })
}

// --- Gaps ---

test "in one gap, each actor is released or held by their own contract" with scenarios {
  with_tool(() => {
    source = """
      \{"cast": [
        \{"name": "Ann", "contract": \{"work_rate": 900, "wait_rate": 450, "release_gap": 4,
          "travel": \{"days": 1, "rate": 100}}},
        \{"name": "Bo", "contract": \{"work_rate": 600, "wait_rate": 300, "release_gap": 5}},
        \{"name": "Cy", "contract": \{"work_rate": 400, "wait_rate": 100, "release_gap": 1,
          "travel": \{"days": 2, "rate": 50}, "pays_days_off": true}}],
      "scenes": [\{"id": "1", "cast": ["Ann", "Bo", "Cy"]}, \{"id": "2", "cast": []},
        \{"id": "3", "cast": []}, \{"id": "4", "cast": ["Ann", "Bo", "Cy"]}],
      "days": [\{"date": "2027-03-09", "scenes": ["4"], "locked": true},
        \{"date": "2027-03-05", "scenes": ["2"]},
        \{"date": "2027-03-04", "scenes": ["1"], "locked": true},
        \{"date": "2027-03-08", "scenes": ["3"]}]}
      """
    expect run_command("--list", input: source) == no_swap("$5,400.00")
  })
}

test "cheapest_gaps holds an actor over a break, and is false if it's left out" with scenarios {
  with_tool(() => {
    expect run_command("--list", input: easter()) == no_swap("$2,600.00")
    expect run_command("", input: easter()).stdout
      .contains(">Held on a day off, unpaid: 4 days from Fri 26 Mar, $0.00<")

    turned_off = easter(`"cheapest_gaps": false`)
    expect run_command("--list", input: turned_off) == no_swap("$3,400.00")
    expect run_command("", input: easter(fields: "")) == run_command("", input: turned_off)
  })
}

test "each actor takes their own cheaper way over paid days off, to the cent" with scenarios {
  with_tool(() => {
    source = """
      \{"cheapest_gaps": true, "cast": [
        \{"name": "Ann", "contract": \{"work_rate": 900, "wait_rate": 300, "release_gap": 3,
          "travel": \{"days": 1, "rate": 400}, "pays_days_off": true}},
        \{"name": "Bo", "contract": \{"work_rate": 600, "wait_rate": 199.99, "release_gap": 3,
          "travel": \{"days": 1, "rate": 400}, "pays_days_off": true}}],
      "scenes": [\{"id": "1", "cast": ["Ann", "Bo"]}, \{"id": "2", "cast": ["Ann", "Bo"]}],
      "days": [\{"date": "2027-03-25", "scenes": ["1"]}, \{"date": "2027-03-30", "scenes": ["2"]}]}
      """
    expect run_command("--list", input: source) == no_swap("$6,199.96")
  })
}

test "each of an actor's gaps is decided by itself" with scenarios {
  with_tool(() => {
    source = anns_shoot(
      "1*",
      "1! . _ _ . 1! . . . _ _ 1!",
      start: 4,
      wait_rate: "300",
      terms: may_go_home,
      fields: cheapest_gaps,
    )
    expect run_command("--list", input: source) == no_swap("$4,900.00")
  })
}

test "a tie goes home on an unavailable date, and only a trip that's made is warned of"
    with scenarios {
  with_tool(() => {
    tied = anns_shoot(
      "1*",
      "1! . . . . _ _ 1!",
      wait_rate: "200",
      terms: may_go_home,
      unavailable: ["2027-03-02"],
      fields: cheapest_gaps,
    )
    warning = warned("Ann has to travel on 2027-03-02, but is unavailable")
    expect run_command("--list", input: tied) == no_swap("$3,400.00", stderr: warning)
    expect run_command("--list", input: tied.replace(": 200,", ": 199.99,")) == no_swap("$3,399.96")
  })
}

test "the two ways through a gap are compared at the largest rate that's accepted" with scenarios {
  with_tool(() => {
    source = anns_shoot(
      "1* 2*",
      "1! . . . 2",
      work_rate: "0",
      wait_rate: `"13176245766935393.01"`,
      terms: `"release_gap": 3, ` + travel(1, "1"),
      fields: cheapest_gaps,
    )
    write_file("plan.json", source)
    expect run_command("plan.json --list")
      == one_swap("$4.00", "2027-03-02 and 2027-03-05", "$2.00", after: "$2.00")
  })
}

// --- Swaps ---

test "of two swaps that save the same, the earlier is listed" with scenarios {
  with_tool(() => {
    write_file("plan.json", anns_shoot("1* 2 3 4*", "1 2 3 4"))
    expect run_command("plan.json --list")
      == one_swap("$2,700.00", "2027-03-01 and 2027-03-03", "$900.00", after: "$1,800.00")
  })
}

test "a listed day with no scenes is paid and swapped, at rates written in other ways"
    with scenarios {
  with_tool(() => {
    source = anns_shoot(days: "1! . 2 3", start: 6, work_rate: "1.200e3", wait_rate: `"450.5"`)
    write_file("plan.json", source)
    expect run_command("plan.json --list")
      == one_swap("$3,301.00", "2027-03-07 and 2027-03-09", "$901.00", after: "$2,400.00")
  })
}

test "a swap may hold an actor on an unavailable date, but not have them work or travel on it"
    with scenarios {
  with_tool(() => {
    source =
      anns_shoot("1* 2 3 4*", "1 2 3 4", terms: travel(1, "100"), unavailable: ["2027-03-02"])
    write_file("plan.json", source)
    expect run_command("plan.json --list --swaps 5")
      == one_swap("$2,900.00", "2027-03-03 and 2027-03-04", "$450.00", after: "$2,450.00")
  })
}

test "a plan goes round an actor's and a location's unavailable dates" with scenarios {
  with_tool(() => {
    pier = `{"name": "The pier", "unavailable": ["2027-03-02/2027-03-03", "2026-03-05"]}`
    placed = with_fields(
      with_fields(seven_days, "2", `"location": "Studio"`),
      "4",
      `"location": "the PIER"`,
    )
    source = placed
      .replace(`"name": "Bo"`, `"name": "Bo", "unavailable": ["2027-03-09"]`)
      .replace(`"days":`, `"locations": [` + pier + `, {"name": "Studio"}], "days":`)
    expect run_command("--swaps 10 --list", input: source) == CommandResult {
      stdout: """
        Now: $7,300.00
        1. Swap 2027-03-03 and 2027-03-09 to save $1,550.00
        2. Swap 2027-03-02 and 2027-03-03 to save $300.00
        After: $5,450.00, saving $1,850.00

        """,
      stderr: warned("The pier is unavailable on 2026-03-05, which is far from the shoot"),
    }
  })
}

test "a plan follows the cheaper ways, and the revised schedule keeps the field" with scenarios {
  with_tool(() => {
    source = """
      \{"cheapest_gaps": true, "cast": [
        \{"name": "Ann", "unavailable": ["2027-03-26"], "contract": \{"work_rate": 900,
          "wait_rate": 300, "release_gap": 3, "travel": \{"days": 1, "rate": 400}}},
        \{"name": "Bo", "contract": \{"work_rate": 600, "wait_rate": 150, "release_gap": 3,
          "travel": \{"days": 1, "rate": 250}}},
        \{"name": "Cy", "contract": \{"work_rate": 400, "wait_rate": 100, "release_gap": 1}}],
      "scenes": [\{"id": "1", "cast": ["Ann", "Bo"]}, \{"id": "2", "cast": ["Ann", "Cy"]},
        \{"id": "3", "cast": ["Ann", "Cy"]}, \{"id": "4", "cast": ["Bo", "Cy"]},
        \{"id": "5", "cast": ["Cy"]}, \{"id": "6", "cast": ["Ann"]}],
      "days": [\{"date": "2027-03-22", "scenes": ["1"], "locked": true},
        \{"date": "2027-03-23", "scenes": ["2"]}, \{"date": "2027-03-24", "scenes": ["3"]},
        \{"date": "2027-03-25", "scenes": ["4"]}, \{"date": "2027-03-30", "scenes": ["5"]},
        \{"date": "2027-03-31", "scenes": ["6"]}]}
      """
    expect run_command("--swaps 10 --list --revised new.json", input: source) == CommandResult {
      stdout: """
        Now: $8,600.00
        1. Swap 2027-03-23 and 2027-03-25 to save $300.00
        2. Swap 2027-03-30 and 2027-03-31 to save $300.00
        After: $8,000.00, saving $600.00

        """,
    }

    expect run_command("new.json --list") == no_swap("$8,000.00")
    expect read_file("new.json") is some(saved) and saved.contains(`"cheapest_gaps": true`)
  })
}

// --- Orders ---

test "a plan keeps its scenes in order, and an unknown scene is refused" with scenarios {
  with_tool(() => {
    source = with_fields(with_fields(seven_days, "6", `"after": ["3"]`), "7", `"after": ["4"]`)
    expect run_command("--swaps 10 --list", input: source) == CommandResult {
      stdout: """
        Now: $7,300.00
        1. Swap 2027-03-03 and 2027-03-05 to save $800.00
        2. Swap 2027-03-08 and 2027-03-09 to save $350.00
        3. Swap 2027-03-05 and 2027-03-08 to save $550.00
        After: $5,600.00, saving $1,700.00

        """,
    }

    expect run_command("--list", input: with_fields(seven_days, "7", `"after": ["44"]`))
      == refusal(1, "scene 7 comes after scene 44, which isn't in the scenes")
  })
}

test "no swap is listed if the only one would move a scene whose order stays broken"
    with scenarios {
  with_tool(() => {
    source = anns_shoot("1* 2 3* 4", "1,4! 2 3 4!", after: [("2", "4")])
    expect run_command("--swaps 5 --list", input: source)
      == no_swap("$2,250.00", stderr: warned("scene 2 starts before scene 4 is finished"))
  })
}

test "other trouble may stay, and an order on one date or on none stops nothing" with scenarios {
  with_tool(() => {
    unplaced = anns_shoot(
      "1* 2 3* 4 9",
      "1! 2 4,3",
      after: [("2", "9"), ("3", "1"), ("4", "3")],
      wait_rate: "450.5",
      fields: `"currency": "£", "locations": [{"name": "The pier", "unavailable": ["2027-03-01"]}]`,
    )
    source = with_fields(unplaced, "1", `"location": "The pier"`)
    expect run_command("--list", input: source) == one_swap(
      "£2,250.50",
      "2027-03-02 and 2027-03-03",
      "£450.50",
      after: "£1,800.00",
      stderr: on_no_day(["9"]) + warned("scene 1 is on 2027-03-01, but The pier is unavailable"),
    )
  })
}

test "no swap leaves a scene that's on no day without a possible date" with scenarios {
  with_tool(() => {
    source = anns_shoot("1* 2 3 4*", "1! 2 4", after: [("3", "2"), ("4", "3")])
    expect run_command("--list", input: source) == no_swap("$2,250.00", stderr: on_no_day(["3"]))
  })
}

test "an order passes through several scenes on no day, and is saved as written" with scenarios {
  with_tool(() => {
    scenes = "1* 2 3A 3B 4* 5"
    after: List<(Str, Str)> = [("3A", "2"), ("3B", "3A"), ("4", "3B")]
    source = anns_shoot(scenes, "1! 2 5 4", after: after)
    expect run_command("--list --swaps 10 --revised new.json", input: source)
      == one_swap(
        "$2,700.00",
        "2027-03-03 and 2027-03-04",
        "$450.00",
        after: "$2,250.00",
        stderr: on_no_day(["3A", "3B"]),
      )

    wanted = anns_shoot(scenes, "1! 2 4 5", after: after)
    expect read_file("new.json") is some(saved) and json.equals(saved, wanted)
  })
}

// --- Warnings ---

test "a clash is marked on the chart, and reported there and on standard error" with scenarios {
  with_tool(() => {
    printed = run_command("in")
    expect printed.stderr == """
      cast-days: warning: Bo has to travel on 2027-03-01, but is unavailable
      cast-days: warning: Bo has to travel on 2027-03-03, but is unavailable

      """
    expect printed.stdout.contains("Warning: Bo has to travel on 2027-03-03, but is unavailable.")
    expect printed.stdout.count(`class="clash"`) == 2
    expect printed.stdout.count(`class="absent"`) == 2
  })
}

test "a warning is one line, whatever is in a name" with scenarios {
  with_tool(() => {
    printed = run_command("", input: two_actors.replace("Bo", `B\no\u001b[8m`))
    expect printed.stderr == """
      cast-days: warning: B\\x0ao\\x1b[8m has to travel on 2027-03-01, but is unavailable
      cast-days: warning: B\\x0ao\\x1b[8m has to travel on 2027-03-03, but is unavailable

      """
  })
}

test "an unavailable date in the wrong year is reported, and the advice stays" with scenarios {
  with_tool(() => {
    warning = "Ann is unavailable on 2026-03-02, which is far from the shoot"
    printed = run_command("", input: anns_shoot(unavailable: ["2026-03-02"]))
    expect printed.exit_code == 0 and printed.stderr == warned(warning)
    expect printed.stdout.contains(">Warning: {warning}.<")
    expect printed.stdout.contains(">Swap shooting days 1 and 2 to save $450.00<")
  })
}

test "the first far-off entry is named, the rest are counted, and nearer ones pass" with scenarios {
  with_tool(() => {
    // The calendar is 2027-02-27 to 2027-03-05, so the two spans are just 180 days from it.
    edges = ["2026-01-01/2026-08-31", "2027-09-01/2028-12-31", "2027-09-02"]
    expect run_command("-o new.svg", input: anns_shoot(terms: travel(2, "100"), unavailable: edges))
      == CommandResult {
        stderr: warned("Ann is unavailable on 2027-09-02, which is far from the shoot"),
      }

    several = ["2027-04-01", "2028-03-01/2028-03-05", "2026-09-01", "2026-03-02"]
    expect run_command("-o new.svg", input: anns_shoot(unavailable: several)) == CommandResult {
      stderr: warned(
        "Ann is unavailable on 2028-03-01/2028-03-05 and 2 more, which are far from the shoot"
      ),
    }
  })
}

test "a broken order through a circle of scenes on no day is warned of" with scenarios {
  with_tool(() => {
    source = anns_shoot("1* 2 3 4* 6", "1! 4 2", after: [
      ("3", "6"),
      ("3", "4"),
      ("4", "3"),
      ("6", "3"),
      ("6", "2"),
    ])
    broken = warned("scene 4 starts before scene 2 is finished")
    expect run_command("--list", input: source)
      == no_swap("$1,800.00", stderr: on_no_day(["3", "6"]) + broken)
  })
}

// --- Saving files ---

test "the revised schedule carries on from where the plan stopped" with scenarios {
  with_tool(() => {
    expect run_command("seven --swaps 2 --list --revised new.json -o new.svg")
      == CommandResult { stdout: two_swaps }
    expect run_command("new.json --swaps 10 --list")
      == one_swap("$5,100.00", "2027-03-04 and 2027-03-09", "$400.00", after: "$4,700.00")
  })
}

test "an empty plan is saved too, and the chart is still printed" with scenarios {
  with_tool(() => {
    printed = run_command("in")
    expect printed.stdout.contains(">No swap saves money<")
    expect run_command("in --revised old.json") == printed and run_command("old.json") == printed
  })
}

test "whatever fails, the saved chart is the old one or the new one" with scenarios {
  with_tool(() => check_all_or_nothing("in -o old.svg"))
}

test "whatever fails, the revised schedule is the old one or the new one" with scenarios {
  with_tool(() => check_all_or_nothing("seven --swaps 2 --list --revised old.json"))
}

// --- What an output may replace ---

test "trouble with the revised schedule has its exit code, and writes nothing" with scenarios {
  with_tool(() => {
    expect run_command("seven --list --revised ./seven -o old.svg")
      == refusal(2, "the revised schedule would overwrite the schedule")

    for name in ["old.svg", "new.svg"] {
      expect run_command("seven -o {name} --revised ./{name}")
        == refusal(2, "the chart would overwrite the revised schedule")
    }

    expect run_command("seven --list -o old.svg --revised nowhere/new.json") == refusal(
      3,
      `the revised schedule wasn't written: "nowhere/new.json": no such file or folder`,
    )

    expect run_command("--revised old.json -o old.svg", input: "\{}").exit_code == 1
    expect read_file("seven") == seven_days and read_file("new.svg") is none
    expect read_file("old.svg") == "old" and read_file("old.json") == "old"
  })
}

test "nothing is listed or saved if the outputs share a name, or the first can't be saved"
    with scenarios {
  with_tool(() => {
    write_file("plan.json", anns_shoot("1* 2 3 4*", "1 2 3 4"))
    expect run_harmlessly("plan.json --list -o out --revised ./out")
      == refusal(2, "the chart would overwrite the revised schedule")
    expect run_harmlessly("plan.json --list -o chart.svg --revised nowhere/new.json") == refusal(
      3,
      `the revised schedule wasn't written: "nowhere/new.json": no such file or folder`,
    )
  })
}

test "a chart replaces a chart, but not a schedule that's piped in or any other" with scenarios {
  with_tool(() => {
    spared = refusal(2, "the chart would overwrite a schedule")
    source = anns_shoot(days: "1! 2 3", wait_rate: "450.50")
    other = "\u{feff}\n  {seven_days}"
    write_file("plan.json", source)
    write_file("other.json", other)
    write_file("chart.svg", "<svg xmlns=\"http://www.w3.org/2000/svg\"/>\n")

    expect run_command("-o plan.json", input: source) == spared
    expect run_command("plan.json --list -o other.json") == spared
    expect read_file("plan.json") == source and read_file("other.json") == other
    expect run_command("plan.json --list -o chart.svg")
      == one_swap("$2,250.50", "2027-03-02 and 2027-03-03", "$450.50", after: "$1,800.00")
  })
}

test "the chart replaces a file just when its text doesn't begin with a brace" with scenarios {
  encoding = each(Encoding.all)
  space = each("", "\r\n\t ", "\u{a0}\u{3000}".repeat(2000))
  source = anns_shoot()
  text = each(source, "\{", "\{ not JSON", "", "[\{}]", "<svg>\{", "\u{7b7b}")
  old_file = encoded("{space}{text}", encoding)
  with_tool(() => {
    write_file("out", old_file)
    answer = run_command("-o out --revised old.json", input: source)
    if text.starts_with("\{") {
      expect answer == refusal(2, "the chart would overwrite a schedule")
      expect read_file_bytes("out") == old_file and read_file("old.json") == "old"
    } else {
      expect answer == CommandResult {}
        and read_file("out") == run_command("", input: source).stdout
    }
  })
}

test "a file that can't be read isn't taken for a schedule" with scenarios {
  with_tool(() => {
    main_host().edit_disk(disk => {
      with Fs, Disk, FileInfo, FileControl = edit disk { file_details.chmod("seven", 0o200) }
    })

    expect run_command("-o seven", input: anns_shoot()) == CommandResult {}
  })
}

test "any other refusal keeps its words when -o names a schedule" with scenarios {
  with_tool(() => {
    expect run_command("in -o seven --revised in")
      == refusal(2, "the revised schedule would overwrite the schedule")
    expect run_command("in -o seven --revised seven")
      == refusal(2, "the chart would overwrite the revised schedule")
    expect run_command("x -o seven") == refusal(2, `"x": no such file or folder`)
    expect run_command("-o seven", input: "\{}") == refusal(1, `"cast": is needed`)
    expect read_file("in") == two_actors and read_file("seven") == seven_days
  })
}

test "a mistake in the schedule is reported before an -o that names another schedule"
    with scenarios {
  with_tool(() => {
    write_file("plan.json", anns_shoot("1* 2 3 4*", "1 2 3 4", terms: travel(1, `"1.200"`)))
    write_file("old.json", anns_shoot("1* 2 3 4*", "1 2 3 4"))
    expect run_harmlessly("plan.json --list -o old.json")
      == refusal(1, `"cast[0].contract.travel.rate": must have at most 2 digits after the point`)
  })
}
