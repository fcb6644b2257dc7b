// Puts the whole chart together as an SVG image.
import markup
import ./bars
import ./calendar
import ./layout { Layout, margin, row_height, text_width }
import ./legend
import ./row { Row }
import ./schedule { Schedule }
import ./wording

const style: Html = embed "style.html"
const calendar_top = 104

pub fn draw(schedule: Schedule, warnings: [Text]) -> Text {
  rows = schedule.rows()
  everyone = Row { bands: rows.flat_map(row => row.bands) }
  layout = Layout.of(schedule, everyone.total())

  var top = calendar_top + calendar.header_height(schedule)
  var parts = calendar.columns(layout, schedule, calendar_top + 16, top + rows.size * row_height)
  parts.push(calendar.header(layout, schedule, calendar_top))
  parts.extend(bars.headings(layout, top - 8))
  for actor, row in rows {
    parts.push(bars.actor_row(layout, schedule, actor, row, top))
    top += row_height
  }

  parts.push(bars.totals_row(layout, schedule.currency, everyone, top))
  top += row_height

  (key, key_right) = legend.draw(top + 24)
  parts.extend(key)
  top += 36

  for warning in warnings {
    top += 20
    parts.push("<text class='warning' x='{margin}' y='{top}'>Warning: {warning}.</text>\n")
  }

  subtitle = summary(schedule, everyone)
  widest_line = max(text_width(schedule.title, 26), text_width(subtitle, 14))
  widest_warning = warnings.map(warning => text_width("Warning: {warning}.", 13)).max() else 0
  width = max(max(layout.right(), key_right), margin + max(widest_line, widest_warning)) + margin
  height = top + margin
  image: Html = """
    <svg xmlns="http://www.w3.org/2000/svg" width="{width}" height="{height}" viewBox="0 0 {width} {height}">
    <title>{schedule.title}</title>
    {style}<rect class="paper" width="{width}" height="{height}"/>
    <text class="title" x="{margin}" y="52">{schedule.title}</text>
    <text class="summary" x="{margin}" y="76">{subtitle}</text>
    {parts}</svg>

    """

  image.xml()
}

fn summary(schedule: Schedule, everyone: Row) -> Text {
  shoots = schedule.days.count(day => day is not none).with_noun("shooting day", "shooting days")
  total = wording.money(schedule.currency, everyone.total())
  waiting = wording.money(schedule.currency, everyone.cost(:wait))
  "Over {shoots} the cast costs {total}, of which {waiting} pays for waiting."
}
