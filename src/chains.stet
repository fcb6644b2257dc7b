// Which scenes a scene comes after. An order passes through any number of scenes that are on no
// day.
part proofs/chains

import ./schedule { Scene, Schedule }

spec fn names(scenes: Map<Text, Scene>, later: Text, earlier: Text) -> Bool {
  scenes.get(later) is some(scene) and scene.after.has(earlier)
}

spec data Links { count: Int }

// `later` names `earlier`, or does so by way of up to `links` unscheduled scenes.
spec fn leads_to(
  scenes: Map<Text, Scene>,
  unscheduled: [Text],
  later: Text,
  earlier: Text,
  links: Int,
) -> Bool {
  claim if result { scenes.has(later) }
  decreases max(links, 0)

  names(scenes, later, earlier)
    or (links > 0 and any link in unscheduled {
      leads_to(scenes, unscheduled, later, link, links - 1) and names(scenes, link, earlier)
    })
}

// A chain ends at a scene that has a day, and a circle never binds a scene to itself.
pub spec fn comes_after(
  scenes: Map<Text, Scene>,
  unscheduled: [Text],
  later: Text,
  earlier: Text,
) -> Bool {
  is_end = earlier != later and scenes.has(earlier) and not unscheduled.has(earlier)
  names(scenes, later, earlier)
    or (is_end and any links: Links { leads_to(scenes, unscheduled, later, earlier, links.count) })
}

// Scenes are numbered by their positions in the list, since many may go down the same long chain.
pub type Chains {
  links: List<List<Size>?>,  // the scenes that each unscheduled one names, and none for the others
  pub readonly schedule: ProofOnly<Schedule>,
}
  claim are_links_of(@links, @schedule.scenes, @schedule.unscheduled_scenes)

spec fn are_links_of(links: [List<Size>?], scenes: Map<Text, Scene>, unscheduled: [Text]) -> Bool {
  links.size == scenes.size and every at in 0..links.size {
    match links[at] {
      some(named) => unscheduled.has(scenes.key_at(at))
        and are_positions(named, scenes, scenes.value_at(at).after)
      none => not unscheduled.has(scenes.key_at(at))
    }
  }
}

pub fn Chains.of(schedule: Schedule) -> Chains {
  claim identical(result.schedule, schedule)

  scenes = schedule.scenes
  unscheduled = Set.of(schedule.unscheduled_scenes)
  links = List.filled_by<List<Size>?>(scenes.size, at => {
    if unscheduled.has(scenes.key_at(at)) {
      positions(scenes, scenes.value_at(at).after)
    } else {
      none
    }
  })

  Chains { links, schedule: proof_only(schedule) }
}

spec fn are_positions(named: [Size], scenes: Map<Text, Scene>, ids: [Text]) -> Bool {
  (every at in named { at < scenes.size and ids.has(scenes.key_at(at)) }) and every id in ids {
    if scenes.position(id) is some(at) { named.has(at) }
  }
}

fn positions(scenes: Map<Text, Scene>, ids: [Text]) -> List<Size> {
  claim are_positions(result, scenes, ids)

  ids.filter_map<Size>(id => scenes.position(id))
}

// Returns the scenes that this one names, as they're written, and then the ends of its chains, in
// the order of the scenes list. A scene may be there more than once.
pub fn Chains.earlier_scenes(self, schedule: Schedule, later: Text) -> List<Text> {
  proved require identical(@schedule, schedule)
  claim every earlier: Text {
    result.has(earlier) == comes_after(schedule.scenes, schedule.unscheduled_scenes, later, earlier)
  }

  scenes = schedule.scenes
  scene = scenes.get(later) else return []
  starts = positions(scenes, scene.after).filter(at => @links[at] is not none)
  reached = reach(@links, starts)
  spec unscheduled = schedule.unscheduled_scenes
  prove every i in 0..reached.size {
    leads_to(scenes, unscheduled, later, scenes.key_at(reached[i]), i)
  } by {
    each_is_on_a_chain(scenes, unscheduled, @links, later, starts, reached, i)
  }

  prove every at in 0..scenes.size, links: Links {
    if leads_to(scenes, unscheduled, later, scenes.key_at(at), links.count) {
      reached.has(at) or (@links[at] is none and scene.after.has(scenes.key_at(at)))
    }
  } by {
    no_chain_is_missed(scenes, unscheduled, @links, later, reached, at, links.count)
  }

  ends = reached.filter(at => @links[at] is none and scenes.key_at(at) != later).sorted()
  chained = ends.map<Text>(at => scenes.key_at(at))
  prove every at in ends { chained.has(scenes.key_at(at)) }
  prove every earlier: Text {
    if comes_after(scenes, unscheduled, later, earlier) and not scene.after.has(earlier) {
      scenes.position(earlier) is some(at) and ends.has(at) and chained.has(earlier)
    }
  }

  scene.after + chained
}

spec fn is_link(links: [List<Size>?], source: Int, target: Size) -> Bool {
  links.get(source) is some(some(named)) and named.has(target)
}

// Each is a start, or is named by one that was reached before it.
spec fn is_search(links: [List<Size>?], starts: [Size], reached: [Size]) -> Bool {
  every i in 0..reached.size {
    reached[i] < links.size
      and (starts.has(reached[i]) or any j in 0..i { is_link(links, reached[j], reached[i]) })
  }
}

spec fn has_all_named_by(links: [List<Size>?], sources: [Size], reached: [Size]) -> Bool {
  every source in sources, target: Size {
    if is_link(links, source, target) { reached.has(target) }
  }
}

// Returns `starts`, and all that they lead to.
fn reach(links: [List<Size>?], starts: [Size]) -> List<Size> {
  proved require every start in starts { start < links.size }
  claim every start in starts { result.has(start) }
  claim is_search(links, starts, result) and has_all_named_by(links, result, result)

  if starts.is_empty() { return [] }

  var reached = copy starts, is_added = List.filled(links.size, false), done = 0
  while done < reached.size {
    if links[reached[done]] is some(named) {
      for k, next in named {
        invariant every at in 0..links.size {
          if is_added[at] { reached.has(at) }
        }

        invariant every at in named[..k] { reached.has(at) }

        if not is_added[next] { reached.push(next) }
        is_added[next] = true
      }
    }

    done += 1
  }

  reached
}
