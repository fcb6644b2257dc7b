// Draws the plan: what moves, what it saves, and the rows that it changes.
import markup
import ./bars
import ./layout { Layout, margin, row_height }
import ./calendar
import ./page { Page }
import ./plan { Plan }
import ./row { Row }
import ./schedule { Schedule }
import ./search { Suggestion, is_best }
import ./swap { Swap }
import ./wording

pub fn add_no_swap(edit page: Page, schedule: Schedule) {
  is_bound = schedule.scenes.any((_, scene) => scene.location is not none or scene.after.size > 0)
  needs = if is_bound { " and locations, and with their scenes in order," } else { "" }
  page.add_line(:subheading, "No swap saves money")
  page.add_line(
    :summary,
    "No two unlocked days with available actors{needs} are cheaper the other way round.",
  )
}

pub fn add_swap(edit page: Page, layout: Layout, before: Schedule, suggestion: Suggestion) {
  proved require is_best(before, suggestion)

  swap = suggestion.swap
  days = "days {before.shooting_number(swap.first)} and {before.shooting_number(swap.second)}"
  saving = wording.money(before.currency, suggestion.saving)
  page.add_line(:subheading, "Swap shooting {days} to save {saving}")
  page.add_line(:summary, move(before, swap.first, swap.second))
  page.add_line(:summary, move(before, swap.second, swap.first))
  page.add(arrow(layout, swap, page.bottom + 28), height: 28)
}

// Each swap is listed with the scenes that the swaps before it have left on its two days.
pub fn add_swaps(edit page: Page, plan: Plan) {
  total = wording.money(plan.given.currency, plan.saving())
  page.add_line(:subheading, "Make {plan.steps.size} swaps to save {total}")

  var schedule = plan.given
  for at, step in plan.steps {
    days = "{day_with_scenes(schedule, step.swap.first)} and {day_with_scenes(schedule, step.swap.second)}"
    saving = wording.money(schedule.currency, step.saving)
    page.add_line(:summary, "{at + 1}. Swap {days} to save {saving}.")
    schedule.swap_shoots(step.swap.first, step.swap.second)
  }

  page.add("", height: 16)
}

// Redraws the rows that the whole plan changes. After several swaps, it shows the scenes too.
pub fn add_changed_rows(edit page: Page, layout: Layout, plan: Plan) {
  after = plan.revised
  old_rows = plan.given.rows()
  new_rows = after.rows()
  everyone = Row.joined(new_rows)
  changed = List.filled_by<Size>(new_rows.size, actor => actor)
    .filter(actor => new_rows[actor] != old_rows[actor])

  is_run = plan.steps.size > 1
  label = if is_run { "After the swaps" } else { "After the swap" }
  shoots_height = if is_run { calendar.shoots_height(after) } else { 0 }

  top = page.bottom
  bottom = top + calendar.dates_height + shoots_height + changed.size * row_height
  page.add(calendar.columns(layout, after, top, bottom))
  page.add(highlights(layout, plan, top, bottom))
  page.add(calendar.dates(layout, after, top), height: calendar.dates_height)
  page.add("<text class='heading' x='{margin}' y='{page.bottom - 8}'>{label}</text>")
  if is_run {
    page.add(calendar.shoots(layout, after, page.bottom), height: shoots_height)
  }

  page.add(bars.headings(layout, page.bottom - 8))
  for actor in changed {
    row = new_rows[actor]
    change = row.total() - old_rows[actor].total()
    page.add(bars.actor_row(layout, after, actor, row, page.bottom, change), height: row_height)
  }

  totals = bars.totals_row(layout, after, everyone, page.bottom, -plan.saving())
  page.add("<text class='note' x='{margin}' y='{page.bottom + 37}'>with unchanged rows</text>")
  page.add(totals, height: row_height)
}

fn move(schedule: Schedule, source: Size, target: Size) -> Text {
  from = wording.short_date(schedule.date(source))
  to = wording.short_date(schedule.date(target))
  "From {from} to {to}: {scenes_on(schedule, source)}."
}

fn day_with_scenes(schedule: Schedule, day: Size) -> Text {
  "{wording.short_date(schedule.date(day))} ({scenes_on(schedule, day)})"
}

fn scenes_on(schedule: Schedule, day: Size) -> Text {
  shoot = schedule.days[day] else panic("only shooting days are swapped")
  wording.scenes(shoot.scenes)
}

// Tints the columns of the days whose scenes end up different.
pub fn highlights(layout: Layout, plan: Plan, top: Int, bottom: Int) -> Html {
  Html.join(plan.changed_days().map(day => calendar.column(layout, "swapped", day, top, bottom)))
}

// Joins the tops of the two columns, which begin at `y`.
fn arrow(layout: Layout, swap: Swap, y: Int) -> Html {
  left = layout.day_middle(swap.first)
  right = layout.day_middle(swap.second)
  """
    <path class="arrow" d="M{left} {y - 7}v-3q0-7 7-7H{right - 7}q7 0 7 7v3"/>
    <path class="arrowhead" d="M{left - 5} {y - 8}h10l-5 7zM{right - 5} {y - 8}h10l-5 7z"/>

    """
}
