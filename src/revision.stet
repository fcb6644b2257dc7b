// Writes a schedule's file again, with a plan made. It edits the JSON that was given, since a
// Schedule has lost the order of the days and how things were spelled.
import json
import time
import ./plan { Plan }

// `source` is the file that the plan's schedule was read from.
pub fn text(source: [u8], plan: Plan) -> Text {
  edited(source, plan) catch _ { panic("a schedule that was read once can be read again") }
}

fn edited(source: [u8], plan: Plan) -> Text {
  given = json.parse(source)
  var tree = given.tree()
  for at, entry in given.at("days").items() {
    day = time.days_between(plan.revised.first_date, entry.at("date").decode<time.Date>())
    shoot = plan.revised.days[day] else panic("a swap leaves a shooting day on each of its dates")
    scenes = json.Tree.list(shoot.scenes.map(id => json.from_text(id)))
    if not tree.put_at(["days", "{at}", "scenes"], scenes) { panic("the tree has the same days") }
  }

  "{json.pretty(tree.json())}\n"
}
