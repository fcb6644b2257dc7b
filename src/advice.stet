// Draws the plan: what moves, what it saves, and the rows that it changes.
import markup
import ./grid { ActorRow, Grid, Totals }
import ./layout { Layout }
import ./page { Page }
import ./plan { Plan }
import ./row { Row }
import ./schedule { Schedule }
import ./search { Suggestion, is_best }
import ./swap { Swap }
import ./wording

pub fn add_no_swap(edit page: Page, schedule: Schedule) {
  is_bound = schedule.scenes.any((_, scene) => scene.location is not none or scene.after.size > 0)
  needs = if is_bound { " and locations, and with their scenes in order," } else { "" }
  page.add_line(:subheading, "No swap saves money")
  page.add_line(
    :summary,
    "No two unlocked days with available actors{needs} are cheaper the other way round.",
  )
}

pub fn add_swap(edit page: Page, layout: Layout, before: Schedule, suggestion: Suggestion) {
  proved require is_best(before, suggestion)

  swap = suggestion.swap
  days = "days {before.shooting_number(swap.first)} and {before.shooting_number(swap.second)}"
  saving = wording.money(before.currency, suggestion.saving)
  page.add_line(:subheading, "Swap shooting {days} to save {saving}")
  page.add_line(:summary, move(before, swap.first, swap.second))
  page.add_line(:summary, move(before, swap.second, swap.first))
  page.add(arrow(layout, swap, page.bottom + 28), height: 28)
}

// Each swap is listed with the scenes that the swaps before it have left on its two days.
pub fn add_swaps(edit page: Page, plan: Plan) {
  total = wording.money(plan.given.currency, plan.saving())
  page.add_line(:subheading, "Make {plan.steps.size} swaps to save {total}")

  var schedule = plan.given
  for at, step in plan.steps {
    days = "{day_with_scenes(schedule, step.swap.first)} and {day_with_scenes(schedule, step.swap.second)}"
    saving = wording.money(schedule.currency, step.saving)
    page.add_line(:summary, "{at + 1}. Swap {days} to save {saving}.")
    schedule.swap_shoots(step.swap.first, step.swap.second)
  }

  page.add_space(16)
}

// Redraws the rows that the whole plan changes. After several swaps, it shows the scenes too.
pub fn add_changed_rows(edit page: Page, layout: Layout, plan: Plan) {
  old_rows = plan.given.rows()
  new_rows = plan.revised.rows()
  everyone = Row.joined(new_rows)
  changed = List.filled_by<Size>(new_rows.size, actor => actor)
    .filter(actor => new_rows[actor] != old_rows[actor])

  is_run = plan.steps.size > 1
  grid = Grid {
    schedule: plan.revised,
    heading: if is_run { "After the swaps" } else { "After the swap" },
    tinted_days: plan.changed_days(),
    shows_scenes: is_run,
    rows: changed.map(actor => ActorRow {
      actor,
      row: new_rows[actor],
      change: new_rows[actor].total() - old_rows[actor].total(),
    }),
    totals: Totals { everyone, change: -plan.saving(), note: "with unchanged rows" },
  }

  grid.add_to(edit page, layout)
}

fn move(schedule: Schedule, source: Size, target: Size) -> Text {
  from = wording.short_date(schedule.date(source))
  to = wording.short_date(schedule.date(target))
  "From {from} to {to}: {scenes_on(schedule, source)}."
}

fn day_with_scenes(schedule: Schedule, day: Size) -> Text {
  "{wording.short_date(schedule.date(day))} ({scenes_on(schedule, day)})"
}

fn scenes_on(schedule: Schedule, day: Size) -> Text {
  shoot = schedule.days[day] else panic("only shooting days are swapped")
  wording.scenes(shoot.scenes)
}

// Joins the tops of the two columns, which begin at `y`.
fn arrow(layout: Layout, swap: Swap, y: Int) -> Html {
  left = layout.day_middle(swap.first)
  right = layout.day_middle(swap.second)
  """
    <path class="arrow" d="M{left} {y - 7}v-3q0-7 7-7H{right - 7}q7 0 7 7v3"/>
    <path class="arrowhead" d="M{left - 5} {y - 8}h10l-5 7zM{right - 5} {y - 8}h10l-5 7z"/>

    """
}
