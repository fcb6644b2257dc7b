// Lays out the days across the page and the actors' rows down it, for the given schedule or the
// revised one.
import markup
import ./bars
import ./calendar
import ./layout { Layout, margin, row_height }
import ./page { Page }
import ./row { Row }
import ./schedule { Schedule, cast_pay }

// How far a heading's baseline is above the bottom of the dates or scenes that it's beside.
const heading_rise = 8

// How far the note's baseline is below the top of the totals.
const note_drop = 37

// `change` is how much the plan has added to the row's total.
pub data ActorRow { actor: Size, row: read Row, change: Int = 0 }
pub data Totals { everyone: read Row, change: Int = 0, note: Text? = none }

pub data Grid {
  schedule: read Schedule,
  heading: Text? = none,  // beside the dates
  tinted_days: List<Size>,
  shows_scenes: Bool = true,
  rows: List<ActorRow>,
  totals: Totals,
}

pub fn Grid.add_to(self, edit page: Page, layout: Layout) {
  proved require every shown in @rows { @schedule.is_row_of(shown.actor, shown.row) }
  proved require @totals.everyone.bands.sum(band => band.cost)
    == cast_pay(@schedule.actors, @schedule.days)

  // The columns go first, so that they're behind the rest. They end above the totals.
  scenes_height = if @shows_scenes { calendar.shoots_height(@schedule) } else { 0 }
  top = page.bottom
  bottom = top + calendar.dates_height + scenes_height + @rows.size * row_height
  page.add(calendar.columns(layout, @schedule, top, bottom))
  for day in @tinted_days {
    page.add(calendar.column(layout, "swapped", day, top, bottom))
  }

  page.add(calendar.dates(layout, @schedule, top), height: calendar.dates_height)
  if @heading is some(heading) {
    page.add(label("heading", heading, page.bottom - heading_rise))
  }

  if @shows_scenes {
    page.add(calendar.shoots(layout, @schedule, page.bottom), height: scenes_height)
  }

  page.add(bars.headings(layout, page.bottom - heading_rise))

  for shown in @rows {
    drawn = bars.actor_row(layout, @schedule, shown.actor, shown.row, page.bottom, shown.change)
    page.add(drawn, height: row_height)
  }

  if @totals.note is some(note) { page.add(label("note", note, page.bottom + note_drop)) }
  totals = bars.totals_row(layout, @schedule, @totals.everyone, page.bottom, @totals.change)
  page.add(totals, height: row_height)
}

// It's in line with the actors' names.
fn label(kind: Str, text: Str, y: Int) -> Html {
  "<text class='{kind}' x='{margin}' y='{y}'>{text}</text>"
}
