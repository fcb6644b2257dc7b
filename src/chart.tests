import ./input
import ./input/production { Invalid }
import ./plan { SwapCount }
import ./productions { pier, salt_harbor, seven_days }

fn chart_of(source: Str, swaps: SwapCount = 1) -> Text {
  draw(Plan.of(input.read_schedule(source), swaps), [])
}

fn between(text: Str, start: Str, end: Str) -> List<Str> {
  text.split_text(start).list()[1..].map(rest => rest.cut_text(end).0)
}

// Adds up the amounts that are the whole text of an element.
fn cents_in(svg: Str) -> Int {
  between(svg, ">$", "<").sum(amount => {
    (whole, cents) = amount.cut('.')
    "{whole.replace(",", "")}{cents else "00"}".to_int() else panic("that's an amount")
  })
}

fn total_in(row: Str) -> Int { cents_in(between(row, "class='end total'", "\n")[0]) }

test "the totals are the sums of the amounts that are written on the bars" {
  svg = chart_of(salt_harbor).cut_text("class='subheading'").0
  rows = between(svg, `<g class="actor"`, "\n</g>")
  expect rows.size == 8
  for row in rows {
    expect between(row, "<g class=", "</g>").sum(cents_in) == total_in(row)
  }

  expect total_in(between(svg, `<g class="totals"`, "</g>")[0]) == rows.sum(total_in)

  // Worked by hand: 5 days at 1,246.50, 1 waiting at 623.25, and 4 traveling at 400.
  expect total_in(rows[3]) == 845_575
}

test "markup in a name is drawn as text" {
  svg = chart_of(salt_harbor.replace("Mara Quinn", `<b>A & \u0001B`))
  expect svg.contains(">&lt;b&gt;A &amp; \u{fffd}B</text>")
}

test "the calendar names its months, numbers its shooting days and marks the locked ones" {
  svg = chart_of(salt_harbor)
  months = between(svg, "class='month'", "</text>").filter_map(text => text.cut('>').1)
  expect months == ["Feb", "March 2027"]

  shoots = between(svg, "<g><title>", "</g>")
  expect shoots.size == 17
  expect shoots[7].starts_with("Day 8: scenes 12A, 15, 22<")
  locked = shoots.filter(shoot => shoot.contains("padlock")).map(shoot => shoot.cut(':').0)
  expect locked == ["Day 1", "Day 9", "Day 10", "Day 17"]
}

// Worked by hand: Edith stops waiting 6 days at 1,600, and Colm waits 2 more at 490.
test "the swap says what moves, and redraws just the rows that change" {
  advice =
    chart_of(salt_harbor).cut_text("class='subheading'").1 else panic("there's always advice")
  expect advice.contains(">Swap shooting days 4 and 8 to save $8,620.00<")
  expect advice.contains(">From Thu 4 Mar to Wed 10 Mar: scene 7.<")
  expect advice.contains(">From Wed 10 Mar to Thu 4 Mar: scenes 12A, 15, 22.<")

  rows = between(advice, `<g class="actor"`, "\n</g>")
  expect rows.map(total_in) == [2_227_500, 1_280_000, 686_000]
  for row in rows {
    expect between(row, "<g class=", "</g>").sum(cents_in) == total_in(row)
  }

  expect rows[1].contains(">−$9,600.00<") and rows[2].contains(">+$980.00<")
  expect total_in(between(advice, `<g class="totals"`, "</g>")[0]) == 10_883_075 - 862_000
}

test "a longer plan lists each swap, and redraws the rows and scenes once, as it leaves them" {
  (top, some(advice)) = chart_of(seven_days, swaps: 5).cut_text("class='subheading'")
    else panic("there's always advice")
  expect top.contains("the cast costs $7,300.00")
  expect advice.contains(">Make 3 swaps to save $2,600.00<")
  expect between(advice, "class='summary'", "<").filter_map(text => text.cut('>').1) == [
    "1. Swap Tue 2 Mar (scene 2) and Tue 9 Mar (scene 7) to save $1,650.00.",
    "2. Swap Wed 3 Mar (scene 3) and Thu 4 Mar (scene 4) to save $550.00.",
    "3. Swap Thu 4 Mar (scene 3) and Tue 9 Mar (scene 2) to save $400.00.",
  ]
  expect between(advice, ": scene ", "<") == ["1", "7", "4", "2", "5", "6", "3"]
  expect between(advice, `<g class="actor"`, "\n</g>").map(total_in) == [270_000, 120_000, 80_000]
  expect total_in(between(advice, `<g class="totals"`, "</g>")[0]) == 470_000
  expect top.count("class='swapped'") == 4 and advice.count("class='swapped'") == 4
}

test "a plan of one swap is drawn the same, however many were asked for" {
  var source: Text = seven_days
  for id in 2..=5 {
    source = source.replace("[\"{id}\"]", "[\"{id}\"], \"locked\": true")
  }

  expect chart_of(source).contains(">Swap shooting days 6 and 7 to save $350.00<")
  expect chart_of(source, swaps: 9) == chart_of(source)
}

test "the chart says so when no swap helps" {
  svg = chart_of(
    salt_harbor
      .replace(`, "locked": true`, "")
      .replace(`"scenes": ["`, `"locked": true, "scenes": ["`)
  )
  expect svg.contains(">No swap saves money<") and not svg.contains("class='swapped'")
  expect svg.contains(
    ">No two unlocked days with available actors are cheaper the other way round.<"
  )
}

test "the chart doesn't blame the actors when a location or an order rules out the saving" {
  only_location = pier.replace(`, "after": ["3", "1"]`, "")
  only_order = pier
    .replace(`, "location": "CAFE\u0301"`, "")
    .replace(`, "location": " the PIER", "after": ["3", "1"]`, "")
    .replace(`"id": "3"`, `"id": "3", "after": ["4"]`)
  expect chart_of(each(only_location, only_order)).contains(
    ">No two unlocked days with available actors and locations, and with their scenes in order, are cheaper the other way round.<"
  )
}

// Four days at this rate come to within 3 cents of the largest Int.
test "the largest rate that's accepted is charted to the cent, and one more is refused" {
  source =
    `{"cast": [{"name": "Al", "contract": {"work_rate": 0, "wait_rate": 23058430092136939.51}}],`
      + `"scenes": [{"id": "1", "cast": ["Al"]}], "days": [`
      + `{"date": "2027-03-01", "scenes": ["1"]}, {"date": "2027-03-02", "scenes": []},`
      + `{"date": "2027-03-03", "scenes": []}, {"date": "2027-03-04", "scenes": ["1"]}]}`
  expect chart_of(source)
    .contains(">Swap shooting days 1 and 3 to save $46,116,860,184,273,879.02<")
  expect chart_of(source.replace(".51", ".52")) fails Invalid {
    message: "the rates are too large to add up",
  }
}

// Chromium draws this name 214 pixels wide, and it starts 32 from the edge.
test "a name in Cyrillic capitals ends before the first day" {
  svg = chart_of(salt_harbor.replace("Mara Quinn", "МИХАИЛ ЖУЖЕМИШКОВ-ЩУКИН"))
  expect between(svg, "class='day-off' x='", "'")[0].to_int() is some(left) and left >= 32 + 214
}

test "a chart that ends with its first month still gives the year" {
  source = `{"cast": [], "scenes": [], "days": [{"date": "2027-03-30", "scenes": []}]}`
  expect chart_of(source).contains(">March 2027</text>")
}
