// How amounts and dates are written on the chart.
import time
import zone

type Amount = Decimal(2)

pub fn money(currency: Str, cents: Int) -> Text {
  sign = if cents < 0 { "−" } else { "" }
  "{sign}{currency}{Amount.units(cents).abs().text().with_commas()}"
}

pub fn short_money(currency: Str, cents: Int) -> Text { money(currency, cents).trim_suffix(".00") }

pub fn day_count(days: Int) -> Text { days.with_noun("day", "days") }

pub fn scenes(ids: [Text]) -> Text {
  match ids {
    [] => "no scenes"
    [id] => "scene {isolated(id)}"
    else => "scenes {ids.map(isolated).join(", ")}"
  }
}

// Unicode's marks for text that's laid out by itself, from the left, as an id is under its date.
const start_isolate = '\u{2066}'
const end_isolate = '\u{2069}'

// Keeps an id from changing places with the text around it.
fn isolated(id: Text) -> Text {
  if not id.chars.any(can_change_direction) { return id }

  // The id's own marks mustn't end its isolate early, or leave it open.
  var text = "{start_isolate}", depth = 0
  for c in id.chars {
    if c == end_isolate and depth == 0 { continue }
    text.push_char(c)
    match c {
      '\u{2066}'..='\u{2068}' => depth += 1
      '\u{2069}' => depth -= 1
      '\u{85}' | '\u{2029}' => {  // A new paragraph ends every isolate.
        text.push_char(start_isolate)
        depth = 0
      }
      else => {}
    }
  }

  text + "{end_isolate}".repeat(depth + 1)
}

fn can_change_direction(c: Char) -> Bool {
  match c {
    // The blocks that Unicode keeps for scripts that are written from the right.
    '\u{590}'..='\u{8ff}' | '\u{fb1d}'..='\u{fdff}' | '\u{fe70}'..='\u{fefe}' => true
    '\u{10800}'..='\u{10fff}' | '\u{1e800}'..='\u{1efff}' => true
    // Marks that set a direction.
    '\u{200f}' | '\u{202a}'..='\u{202e}' | '\u{2066}'..='\u{2069}' => true
    else => false
  }
}

pub fn date(pattern: Str, day: time.Date) -> Text { zone.format(pattern, day.start_of_day()) }

pub fn short_date(day: time.Date) -> Text { date("%a %-d %b", day) }

expect money("$", 123_456_705) == "$1,234,567.05"
expect money("£", -7) == "−£0.07"
expect short_money("$", 10_000) == "$100" and short_money("$", 10_050) == "$100.50"
expect day_count(1) == "1 day" and day_count(0) == "0 days"
expect scenes(["7א", "8é"]) == "scenes \u{2066}7א\u{2069}, 8é"
