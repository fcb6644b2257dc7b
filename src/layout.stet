// Where things go across the page: the names, then a column for each day, then the costs.
import unicode
import ./contract { Status }
import ./schedule { Schedule }
import ./wording

pub const margin = 32
pub const row_height = 38
pub const caption_size = 9

// The columns of figures beside the bars.
pub table Column | heading: Str {
  work           | "Working"
  travel         | "Travel"
  wait           | "Waiting"
  released       | "Released"
  total          | "Total"
}

pub type Layout {
  names_width: Int,
  pub readonly day_width: Int,
  day_count: Size,
  column_width: Int,
}

// `largest` is the largest amount that the columns have to hold.
pub fn Layout.of(schedule: Schedule, largest: Int) -> Layout {
  widest_name = schedule.actors
      .map(actor => max(text_width(actor.name, 13), text_width(actor.role, 11)))
      .max()
    else 0

  // A day is wide enough for any day's pay, so that each bar can show its cost in full.
  widest_rate = schedule.actors
      .flat_map(actor => Status.all.map(status => actor.contract.rate(status)))
      .map(rate => text_width(wording.short_money(schedule.currency, rate), caption_size))
      .max()
    else 0

  Layout {
    names_width: max(widest_name, 110) + 16,
    day_width: max(widest_rate + 6, 32),
    day_count: schedule.days.size,
    column_width: max(text_width(wording.money(schedule.currency, largest), 13), 64) + 16,
  }
}

pub fn Layout.day_left(self, day: Int) -> Int { margin + @names_width + day * @day_width }
pub fn Layout.day_middle(self, day: Int) -> Int { @day_left(day) + @day_width / 2 }

pub fn Layout.column_right(self, column: Column) -> Int {
  @day_left(@day_count) + (Int(column) + 1) * @column_width
}

pub fn Layout.right(self) -> Int { @column_right(:total) }

// The viewer chooses the font, so this is an estimate, in pixels, that errs on the wide side.
pub fn text_width(text: Str, font_size: Int) -> Int {
  var hundredths = 0
  for c in text.chars { hundredths += char_width(c) }
  (hundredths * font_size).ceil_div(100)
}

// Returns hundredths of the font's size, for the widest of a kind of character, in bold.
fn char_width(c: Char) -> Int {
  if unicode.char_width(c) == 0 { return 0 }  // such as an accent on the letter before
  match c {
    ' ' | ',' | '.' | 'I' | 'i' | 'j' | 'l' => 30
    '-' | 'f' | 'r' | 't' => 40
    '0'..='9' | '$' | '£' | '€' | '¥' => 58
    'M' | 'W' | 'm' | 'w' | '%' | '@' => 102
    'A'..='Z' | '&' => 78
    '!'..='~' => 62
    else => if unicode.is_lower(c) { 98 } else if unicode.is_upper(c) { 110 } else { 126 }
  }
}

// Cuts the text short, with an ellipsis, if it's wider than `width` pixels.
pub fn shortened(text: Str, font_size: Int, width: Int) -> Text {
  if text_width(text, font_size) <= width { return text }

  var kept = ""
  for letter in unicode.graphemes(text) {
    if text_width("{kept}{letter}…", font_size) > width { break }
    kept.add(letter)
  }

  "{kept}…"
}

expect shortened("12A", 9, 32) == "12A" and shortened("104-12A", 9, 32) == "104-…"
