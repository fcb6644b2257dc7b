import ./input

const example: Str = embed "../examples/salt-harbor.json"

fn chart_of(source: Str) -> Text { draw(input.read_schedule(source), []) }

fn between(text: Str, start: Str, end: Str) -> List<Str> {
  text.split_text(start).list()[1..].map(rest => rest.cut_text(end).0)
}

// Adds up the amounts that are the whole text of an element.
fn cents_in(svg: Str) -> Int {
  between(svg, ">$", "<").sum(amount => {
    (whole, cents) = amount.cut('.')
    "{whole.replace(",", "")}{cents else "00"}".to_int() else panic("that's an amount")
  })
}

fn total_in(row: Str) -> Int { cents_in(between(row, "class='end total'", "\n")[0]) }

test "the totals are the sums of the amounts that are written on the bars" {
  svg = chart_of(example)
  rows = between(svg, `<g class="actor"`, "\n</g>")
  expect rows.size == 8
  for row in rows {
    expect between(row, "<g class=", "</g>").sum(cents_in) == total_in(row)
  }

  expect total_in(between(svg, `<g class="totals"`, "</g>")[0]) == rows.sum(total_in)

  // Worked by hand: 5 days at 1,246.50, 1 waiting at 623.25, and 4 traveling at 400.
  expect total_in(rows[3]) == 845_575
}

test "markup in a name is drawn as text" {
  svg = chart_of(example.replace("Mara Quinn", `<b>A & \u0001B`))
  expect svg.contains(">&lt;b&gt;A &amp; \u{fffd}B</text>")
}

test "the calendar names its months, numbers its shooting days and marks the locked ones" {
  header = between(chart_of(example), `<g class="calendar"`, "\n</g>")[0]
  months = between(header, `class="month"`, "</text>").filter_map(text => text.cut('>').1)
  expect months.filter(month => not month.is_empty()) == ["Feb", "March 2027"]

  shoots = between(header, "<g><title>", "</g>")
  expect shoots.size == 17
  expect shoots[7].starts_with("Day 8: scenes 12A, 15, 22<")
  locked = shoots.filter(shoot => shoot.contains("padlock")).map(shoot => shoot.cut(':').0)
  expect locked == ["Day 1", "Day 9", "Day 10", "Day 17"]
}
