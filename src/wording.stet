// How amounts and dates are written on the chart.
import time
import zone

type Amount = Decimal(2)

pub fn money(currency: Str, cents: Int) -> Text {
  sign = if cents < 0 { "−" } else { "" }
  "{sign}{currency}{Amount.units(cents).abs().text().with_commas()}"
}

pub fn short_money(currency: Str, cents: Int) -> Text { money(currency, cents).trim_suffix(".00") }

pub fn day_count(days: Int) -> Text { days.with_noun("day", "days") }

pub fn scenes(ids: [Text]) -> Text {
  match ids {
    [] => "no scenes"
    [id] => "scene {id}"
    else => "scenes {ids.join(", ")}"
  }
}

pub fn date(pattern: Str, day: time.Date) -> Text { zone.format(pattern, day.start_of_day()) }

pub fn short_date(day: time.Date) -> Text { date("%a %-d %b", day) }

expect money("$", 123_456_705) == "$1,234,567.05"
expect money("£", -7) == "−£0.07"
expect short_money("$", 10_000) == "$100" and short_money("$", 10_050) == "$100.50"
expect day_count(1) == "1 day" and day_count(0) == "0 days"
