// Draws the suggested swap: what moves, what it saves, and the rows that it changes.
import markup
import ./bars
import ./layout { Layout, margin, row_height }
import ./calendar
import ./page { Page }
import ./row { Row }
import ./schedule { Schedule }
import ./search { Suggestion, is_best }
import ./swap { Swap }
import ./wording

pub fn add_no_swap(edit page: Page, schedule: Schedule) {
  is_bound = schedule.scenes.any((_, scene) => scene.location is not none or scene.after.size > 0)
  needs = if is_bound { " and locations, and with their scenes in order," } else { "" }
  page.add_line(:subheading, "No swap saves money")
  page.add_line(
    :summary,
    "No two unlocked days with available actors{needs} are cheaper the other way round.",
  )
}

pub fn add_swap(edit page: Page, layout: Layout, before: Schedule, suggestion: Suggestion) {
  proved require is_best(before, suggestion)

  swap = suggestion.swap
  after = swap.applied_to(before)
  old_rows = before.rows()
  new_rows = after.rows()
  everyone = Row.joined(new_rows)

  days = "days {before.shooting_number(swap.first)} and {before.shooting_number(swap.second)}"
  saving = wording.money(before.currency, suggestion.saving)
  page.add_line(:subheading, "Swap shooting {days} to save {saving}")
  page.add_line(:summary, move(before, swap.first, swap.second))
  page.add_line(:summary, move(before, swap.second, swap.first))

  changed = List.filled_by<Size>(new_rows.size, actor => actor)
    .filter(actor => new_rows[actor] != old_rows[actor])

  page.add(arrow(layout, swap, page.bottom + 28), height: 28)
  top = page.bottom
  bottom = top + calendar.dates_height + changed.size * row_height
  page.add(calendar.columns(layout, after, top, bottom))
  page.add(highlights(layout, swap, top, bottom))
  page.add(calendar.dates(layout, after, top), height: calendar.dates_height)
  page.add("<text class='heading' x='{margin}' y='{page.bottom - 8}'>After the swap</text>")
  page.add(bars.headings(layout, page.bottom - 8))
  for actor in changed {
    row = new_rows[actor]
    change = row.total() - old_rows[actor].total()
    page.add(bars.actor_row(layout, after, actor, row, page.bottom, change), height: row_height)
  }

  totals = bars.totals_row(layout, after, everyone, page.bottom, -suggestion.saving)
  page.add("<text class='note' x='{margin}' y='{page.bottom + 37}'>with unchanged rows</text>")
  page.add(totals, height: row_height)
}

fn move(schedule: Schedule, source: Size, target: Size) -> Text {
  shoot = schedule.days[source] else panic("only shooting days are swapped")
  from = wording.short_date(schedule.date(source))
  to = wording.short_date(schedule.date(target))
  "From {from} to {to}: {wording.scenes(shoot.scenes)}."
}

// Tints the two days' columns.
pub fn highlights(layout: Layout, swap: Swap, top: Int, bottom: Int) -> Html {
  Html.join(
    [swap.first, swap.second].map(day => calendar.column(layout, "swapped", day, top, bottom))
  )
}

// Joins the tops of the two columns, which begin at `y`.
fn arrow(layout: Layout, swap: Swap, y: Int) -> Html {
  left = layout.day_middle(swap.first)
  right = layout.day_middle(swap.second)
  """
    <path class="arrow" d="M{left} {y - 7}v-3q0-7 7-7H{right - 7}q7 0 7 7v3"/>
    <path class="arrowhead" d="M{left - 5} {y - 8}h10l-5 7zM{right - 5} {y - 8}h10l-5 7z"/>

    """
}
