// Draws the key to the bars and the marks.
import markup
import ./bars
import ./calendar
import ./contract { Status }
import ./layout { margin, text_width }
import ./page { Page }

const symbol_width = 26
const statuses: List<Status> = [:work, :travel, :wait, :rest, :released]

pub fn add_to(edit page: Page) {
  var entries = statuses.map(status => (bars.swatch(status, symbol_width), bars.label(status)))
  hatch: Html = "<rect class='absent' y='-13' width='{symbol_width}' height='26'/>"
  entries.push((hatch, "Unavailable"))
  entries.push((calendar.padlock(symbol_width - 8, 4), "Locked day"))

  middle = page.bottom + 24
  var x = margin
  for (symbol, label) in entries {
    page.add("""
      <g transform="translate({x} {middle})">{symbol}<text class="note" x="{symbol_width + 6}" y="4">{label}</text></g>

      """)
    x += symbol_width + text_width(label, 11) + 20
  }

  page.widen_to(x)
  page.add_space(40)
}
