// Which scenes a scene comes after. An order passes through any number of scenes that are on no
// day.
import ./schedule { Scene, Schedule }

spec fn names(scenes: Map<Text, Scene>, later: Text, earlier: Text) -> Bool {
  scenes.get(later) is some(scene) and scene.after.has(earlier)
}

spec data Links { count: Int }

// `later` names `earlier`, or does so by way of up to `links` unscheduled scenes.
spec fn leads_to(
  scenes: Map<Text, Scene>,
  unscheduled: [Text],
  later: Text,
  earlier: Text,
  links: Int,
) -> Bool {
  decreases max(links, 0)

  names(scenes, later, earlier)
    or (links > 0 and any link in unscheduled {
      leads_to(scenes, unscheduled, later, link, links - 1) and names(scenes, link, earlier)
    })
}

// A chain ends at a scene that has a day, and a circle never binds a scene to itself.
pub spec fn comes_after(
  scenes: Map<Text, Scene>,
  unscheduled: [Text],
  later: Text,
  earlier: Text,
) -> Bool {
  is_end = earlier != later and scenes.has(earlier) and not unscheduled.has(earlier)
  names(scenes, later, earlier)
    or (is_end and any links: Links { leads_to(scenes, unscheduled, later, earlier, links.count) })
}

// Scenes are numbered by their positions in the list, since many may go down the same long chain.
pub type Chains {
  links: List<List<Size>?>,  // the scenes that each unscheduled one names, and none for the others
  pub readonly schedule: ProofOnly<Schedule>,
}

pub fn Chains.of(schedule: Schedule) -> Chains {
  unscheduled = Set.of(schedule.unscheduled_scenes)
  links = schedule.scenes.map<List<Size>?>((id, scene) => {
    if unscheduled.has(id) { positions(schedule.scenes, scene.after) } else { none }
  })

  Chains { links, schedule: proof_only(schedule) }
}

fn positions(scenes: Map<Text, Scene>, ids: [Text]) -> List<Size> {
  ids.filter_map<Size>(id => scenes.position(id))
}

// Returns the scenes that this one names, as they're written, and then the ends of its chains, in
// the order of the scenes list. A scene may be there more than once.
pub fn Chains.earlier_scenes(self, schedule: Schedule, later: Text) -> List<Text> {
  scenes = schedule.scenes
  scene = scenes.get(later) else return []
  starts = positions(scenes, scene.after).filter(at => @links[at] is not none)
  ends = reach(@links, starts).filter(at => @links[at] is none and scenes.key_at(at) != later)
  scene.after + ends.sorted().map<Text>(at => scenes.key_at(at))
}

// Returns `starts`, and all that they lead to.
fn reach(links: [List<Size>?], starts: [Size]) -> List<Size> {
  if starts.is_empty() { return [] }

  var reached = copy starts, is_added = List.filled(links.size, false), done = 0
  while done < reached.size {
    if links[reached[done]] is some(named) {
      for next in named {
        if not is_added[next] { reached.push(next) }
        is_added[next] = true
      }
    }

    done += 1
  }

  reached
}
