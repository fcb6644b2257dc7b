// Draws an actor's row: their name, a bar for each band, and the figures at the side.
import markup
import ./contract { Status }
import ./layout { Column, Layout, caption_size, margin, row_height, text_width }
import ./row { Band, Row }
import ./schedule { Schedule, cast_pay }
import ./wording

// The height also tells the statuses apart, so that the chart still reads in black and white.
data Look { label: Str, height: Int }

table look(status: Status) -> Look {
  :work     => Look { label: "Working", height: 26 }
  :travel   => Look { label: "Travel", height: 18 }
  :wait     => Look { label: "Waiting", height: 18 }
  :rest     => Look { label: "Held on a day off, unpaid", height: 6 }
  :released => Look { label: "Released", height: 14 }
  :off      => Look { label: "Not engaged", height: 0 }
}

// `change` is how much a swap has added to the total.
pub fn actor_row(
  layout: Layout,
  schedule: Schedule,
  actor: Size,
  row: Row,
  top: Int,
  change: Int,
) -> Html {
  // No row is drawn beside another actor's name, or under another schedule's dates.
  proved require schedule.is_row_of(actor, row)

  person = schedule.actors[actor]
  name_y = if person.role.is_empty() { 24 } else { 17 }
  bars = row.bands.filter(band => band.status != :off).map(band => bar(layout, schedule, band))
  """
    <g class="actor" transform="translate(0 {top})">
    <text class="name" x="{margin}" y="{name_y}">{person.name}</text>
    <text class="note" x="{margin}" y="31">{person.role}</text>
    {absences(layout, schedule, actor)}{bars}{figures(layout, schedule.currency, row, change)}{rule(layout, row_height)}
    </g>

    """
}

pub fn totals_row(
  layout: Layout,
  schedule: Schedule,
  everyone: Row,
  top: Int,
  change: Int,
) -> Html {
  // The total leaves nobody out, and isn't another schedule's.
  proved require everyone.bands.sum(band => band.cost) == cast_pay(schedule.actors, schedule.days)

  """
    <g class="totals" transform="translate(0 {top})">
    {rule(layout, 0)}<text class="name" x="{margin}" y="24">Whole cast</text>
    {figures(layout, schedule.currency, everyone, change)}</g>

    """
}

pub fn headings(layout: Layout, y: Int) -> Html {
  Html.join(Column.all.map<Html>(column => """
    <text class="heading end" x="{layout.column_right(column)}" y="{y}">{column.heading}</text>

    """))
}

pub fn label(status: Status) -> Str { look(status).label }

pub fn swatch(status: Status, width: Int) -> Html {
  "<g class='{status.name}'>{shape(status, 0, 0, width)}</g>"
}

fn rule(layout: Layout, y: Int) -> Html {
  "<line class='rule' x1='{margin}' y1='{y}' x2='{layout.right()}' y2='{y}'/>"
}

// Hatches the days on which the actor is unavailable, and frames those that clash.
fn absences(layout: Layout, schedule: Schedule, actor: Size) -> List<Html> {
  person = schedule.actors[actor]
  var marks = List<Html>()
  for day, status in schedule.statuses(actor) {
    if not person.is_unavailable(day) { continue }
    kind = if person.clashes(day, status) { "clash" } else { "absent" }
    marks.push("""
      <rect class="{kind}" x="{layout.day_left(day)}" y="1" width="{layout.day_width}" height="{row_height - 2}"/>

      """)
  }

  marks
}

fn bar(layout: Layout, schedule: Schedule, band: Band) -> Html {
  x = layout.day_left(band.start) + 1
  width = band.days() * layout.day_width - 2
  cost = wording.money(schedule.currency, band.cost)
  first = wording.short_date(schedule.date(band.start))
  days = wording.day_count(band.days())
  """
    <g class="{band.status.name}"><title>{label(band.status)}: {days} from {first}, {cost}</title>
    {shape(band.status, x, row_height / 2, width)}
    <text x="{x + width / 2}" y="{row_height / 2 + 3}">{caption(band, schedule.currency, width)}</text></g>

    """
}

fn shape(status: Status, x: Int, middle: Int, width: Int) -> Html {
  height = look(status).height
  "<rect x='{x}' y='{middle - height / 2}' width='{width}' height='{height}' rx='3'/>"
}

fn caption(band: Band, currency: Str, width: Int) -> Text {
  match band.status {
    :work | :travel | :wait => wording.short_money(currency, band.cost)
    :released => {
      in_full = "released for {wording.day_count(band.days())}"
      if text_width(in_full, caption_size) < width { in_full } else { "rel." }
    }
    :rest | :off => ""
  }
}

fn figures(layout: Layout, currency: Str, row: Row, change: Int) -> List<Html> {
  Column.all.map(column => {
    x = layout.column_right(column)
    match column {
      :work => cost_and_days(x, currency, row, :work)
      :travel => cost_and_days(x, currency, row, :travel)
      :wait => cost_and_days(x, currency, row, :wait)
      :released => figure(x, "released-days", wording.day_count(row.days(:released)))
      :total => total(x, currency, row, change)
    }
  })
}

fn figure(x: Int, kind: Str, text: Str) -> Html {
  "<text class='end {kind}' x='{x}' y='24'>{text}</text>\n"
}

fn total(x: Int, currency: Str, row: Row, change: Int) -> Html {
  amount = wording.money(currency, row.total())
  if change == 0 { return figure(x, "total", amount) }
  (kind, sign) = if change > 0 { ("dearer", "+") } else { ("cheaper", "") }
  """
    <text class='end total' x='{x}' y='17'>{amount}</text>
    <text class='end {kind}' x='{x}' y='31'>{sign}{wording.money(currency, change)}</text>

    """
}

fn cost_and_days(x: Int, currency: Str, row: Row, status: Status) -> Html {
  days = row.days(status)
  if days == 0 { return figure(x, "nothing", "–") }
  """
    <text class="end {status.name}-cost" x="{x}" y="17">{wording.money(currency, row.cost(status))}</text>
    <text class="end note" x="{x}" y="31">{wording.day_count(days)}</text>

    """
}
