// Which scenes a scene comes after. An order passes through any number of scenes that are on no
// day.
import ./schedule { Scene }

spec fn names(scenes: Map<Text, Scene>, later: Text, earlier: Text) -> Bool {
  scenes.get(later) is some(scene) and scene.after.has(earlier)
}

spec data Links { count: Int }

// `later` names `earlier`, or does so by way of up to `links` unscheduled scenes.
spec fn leads_to(
  scenes: Map<Text, Scene>,
  unscheduled: [Text],
  later: Text,
  earlier: Text,
  links: Int,
) -> Bool {
  decreases max(links, 0)

  names(scenes, later, earlier)
    or (links > 0 and any link in unscheduled {
      leads_to(scenes, unscheduled, later, link, links - 1) and names(scenes, link, earlier)
    })
}

// A chain ends at a scene that has a day, and a circle never binds a scene to itself.
pub spec fn comes_after(
  scenes: Map<Text, Scene>,
  unscheduled: [Text],
  later: Text,
  earlier: Text,
) -> Bool {
  is_end = earlier != later and scenes.has(earlier) and not unscheduled.has(earlier)
  names(scenes, later, earlier)
    or (is_end and any links: Links { leads_to(scenes, unscheduled, later, earlier, links.count) })
}
