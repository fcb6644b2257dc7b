// Puts the whole chart together as an SVG image.
import ./advice
import ./calendar
import ./grid { ActorRow, Grid, Totals }
import ./layout { Layout }
import ./legend
import ./page { Page }
import ./plan { Plan }
import ./row { Row }
import ./schedule { Schedule }
import ./search
import ./wording

pub fn draw(plan: Plan, warnings: [Text]) -> Text {
  // The chart only says that no swap saves money if none does.
  claim before advice.add_no_swap(_, _) { search.is_best(plan.given, none) }

  schedule = plan.given
  rows = schedule.rows()
  everyone = Row.joined(rows)
  layout = Layout.of(schedule, everyone.total())

  var page = Page.new(layout.right())
  page.add_line(:title, schedule.title)
  page.add_line(:summary, summary(schedule, everyone))
  page.add(calendar.months(layout, schedule, page.bottom + 38), height: 44)

  grid = Grid {
    schedule,
    tinted_days: plan.changed_days(),
    rows: List.filled_by(rows.size, actor => ActorRow { actor, row: rows[actor] }),
    totals: Totals { everyone },
  }

  grid.add_to(edit page, layout)
  legend.add_to(edit page)
  for warning in warnings { page.add_line(:warning, "Warning: {warning}.") }

  match plan.steps {
    [] => advice.add_no_swap(edit page, schedule)
    [only] => advice.add_swap(edit page, layout, schedule, only)
    else => advice.add_swaps(edit page, plan)
  }

  if not plan.steps.is_empty() { advice.add_changed_rows(edit page, layout, plan) }

  page.svg(schedule.title)
}

fn summary(schedule: Schedule, everyone: Row) -> Text {
  shoots = schedule.days.count(day => day is not none).with_noun("shooting day", "shooting days")
  total = wording.money(schedule.currency, everyone.total())
  waiting = wording.money(schedule.currency, everyone.cost(:wait))
  "Over {shoots} the cast costs {total}, of which {waiting} pays for waiting."
}
