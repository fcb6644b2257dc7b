// Draws the days across the top of the bars, and the columns behind them.
import markup
import ./layout { Layout, margin, shortened, text_width }
import ./schedule { Schedule, Shoot }
import ./wording

// A day with more scenes than this shows a count, and lists them all when it's pointed at.
const scene_lines = 6
const line_height = 11
const number_y = 12
const scenes_y = 28

pub const dates_height = 34

pub fn shoots_height(schedule: Schedule) -> Int {
  most_scenes = schedule.days.filter_map(day => day?.scenes.size).max() else 0
  scenes_y + most_scenes.clamp(1, scene_lines) * line_height
}

pub fn months(layout: Layout, schedule: Schedule, y: Int) -> Html {
  for_each_day(schedule, day => {
    label = month_label(schedule, day) else return ""
    "<text class='month' x='{layout.day_left(day) + 2}' y='{y}'>{label}</text>\n"
  })
}

pub fn dates(layout: Layout, schedule: Schedule, top: Int) -> Html {
  for_each_day(schedule, day => {
    date = schedule.date(day)
    x = layout.day_middle(day)
    """
      <text class="small" x="{x}" y="{top + 12}">{wording.date("%a", date)}</text>
      <text class="date" x="{x}" y="{top + 27}">{date.day}</text>

      """
  })
}

pub fn shoots(layout: Layout, schedule: Schedule, top: Int) -> Html {
  days = for_each_day(schedule, day => {
    shoot = schedule.days[day] else return ""
    shoot_heading(layout, shoot, schedule.shooting_number(day), layout.day_middle(day))
  })

  """
    <g class="shoots" transform="translate(0 {top})">
    <text class="heading" x="{margin}" y="{number_y}">Shooting day</text>
    <text class="heading" x="{margin}" y="{scenes_y}">Scenes</text>
    {days}
    </g>

    """
}

// Shades the days off, and rules off the others.
pub fn columns(layout: Layout, schedule: Schedule, top: Int, bottom: Int) -> Html {
  for_each_day(schedule, day => {
    column(layout, if schedule.days[day] is none { "day-off" } else { "day-on" }, day, top, bottom)
  })
}

pub fn column(layout: Layout, kind: Str, day: Size, top: Int, bottom: Int) -> Html {
  x = layout.day_left(day)
  "<rect class='{kind}' x='{x}' y='{top}' width='{layout.day_width}' height='{bottom - top}'/>\n"
}

pub fn padlock(x: Int, y: Int) -> Html {
  "<path class='padlock' transform='translate({x} {y})' d='M0-5h8v6h-8zm1.2 0v-1.4a2.8 2.8 0 0 1 5.6 0v1.4h-1.2v-1.4a1.6 1.6 0 0 0-3.2 0v1.4z'/>"
}

fn for_each_day(schedule: Schedule, draw: fn(Size) -> Html) -> Html {
  Html.join(List.filled_by(schedule.days.size, day => draw(day)))
}

// The first month's name is shortened if it would run into the next one's.
fn month_label(schedule: Schedule, day: Size) -> Text? {
  date = schedule.date(day)
  if day > 0 and date.day > 1 { return none }
  has_room = schedule.date(min(day + 3, schedule.days.size - 1)).month == date.month
  wording.date(if has_room { "%B %Y" } else { "%b" }, date)
}

fn shoot_heading(layout: Layout, shoot: Shoot, number: Int, x: Int) -> Html {
  // The number and its padlock are centered together.
  number_x = if shoot.is_locked { x - 5 } else { x }
  lock: Html = if shoot.is_locked {
    padlock(x - 3 + text_width("{number}", 11) / 2, number_y - 1)
  } else {
    ""
  }

  var scenes = List<Html>()
  for line, label in scene_labels(shoot.scenes) {
    shown = shortened(label, 9, layout.day_width)
    scenes.push("<text class='small' x='{x}' y='{scenes_y + line * line_height}'>{shown}</text>")
  }

  """
    <g><title>Day {number}: {wording.scenes(shoot.scenes)}</title>
    <text class="number" x="{number_x}" y="{number_y}">{number}</text>{lock}{scenes}</g>
    """
}

fn scene_labels(scenes: [Text]) -> List<Text> {
  if scenes.size <= scene_lines { return copy scenes }
  var labels = copy scenes[..scene_lines - 1]
  labels.push("+{scenes.size - labels.size}")
  labels
}

test "scenes that don't fit are counted" {
  expect scene_labels(["1", "2", "3", "4", "5", "6"]).size == 6
  expect scene_labels(["1", "2", "3", "4", "5", "6", "7"]) == ["1", "2", "3", "4", "5", "+2"]
}
