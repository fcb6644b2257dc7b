// Which scenes a scene comes after. An order passes through any number of scenes that are on no
// day.
part proofs/chains

import ./schedule { Scene, Schedule }

spec fn names(scenes: Map<Text, Scene>, later: Text, earlier: Text) -> Bool {
  scenes.get(later) is some(scene) and scene.after.has(earlier)
}

// `later` names `earlier`, or does so by way of up to `limit` unscheduled scenes.
spec fn has_chain(
  scenes: Map<Text, Scene>,
  unscheduled: [Text],
  later: Text,
  earlier: Text,
  limit: Int,
) -> Bool {
  claim if result { scenes.has(later) }
  decreases max(limit, 0)

  names(scenes, later, earlier)
    or (limit > 0 and any link in unscheduled {
      has_chain(scenes, unscheduled, later, link, limit - 1) and names(scenes, link, earlier)
    })
}

// A chain ends at a scene that has a day, and a circle never binds a scene to itself.
pub spec fn comes_after(schedule: Schedule, later: Text, earlier: Text) -> Bool {
  (scenes, unscheduled) = (schedule.scenes, schedule.unscheduled_scenes)
  is_end = earlier != later and scenes.has(earlier) and not unscheduled.has(earlier)
  names(scenes, later, earlier)
    or (is_end and any limit: Int { has_chain(scenes, unscheduled, later, earlier, limit) })
}

// Scenes are numbered by their positions in the list, since many may go down the same long chain.
pub type Chains {
  // Where a chain can go on to from each scene: the scenes that it names, if it's unscheduled. A
  // scene that has a day ends the chain, and has none.
  onward: List<List<Size>?>,
  pub readonly schedule: ProofOnly<Schedule>,
}
  claim are_onward_scenes(@onward, @schedule.scenes, @schedule.unscheduled_scenes)

spec fn are_onward_scenes(
  onward: [List<Size>?],
  scenes: Map<Text, Scene>,
  unscheduled: [Text],
) -> Bool {
  onward.size == scenes.size and every at in 0..onward.size {
    match onward[at] {
      some(named) => unscheduled.has(scenes.key_at(at))
        and are_positions(named, scenes, scenes.value_at(at).after)
      none => not unscheduled.has(scenes.key_at(at))
    }
  }
}

pub fn Chains.of(schedule: Schedule) -> Chains {
  claim identical(result.schedule, schedule)

  scenes = schedule.scenes
  unscheduled = Set.of(schedule.unscheduled_scenes)
  onward = List.filled_by<List<Size>?>(scenes.size, at => {
    if unscheduled.has(scenes.key_at(at)) {
      positions(scenes, scenes.value_at(at).after)
    } else {
      none
    }
  })

  Chains { onward, schedule: proof_only(schedule) }
}

spec fn are_positions(named: [Size], scenes: Map<Text, Scene>, ids: [Text]) -> Bool {
  (every at in named { at < scenes.size and ids.has(scenes.key_at(at)) }) and every id in ids {
    if scenes.position(id) is some(at) { named.has(at) }
  }
}

fn positions(scenes: Map<Text, Scene>, ids: [Text]) -> List<Size> {
  claim are_positions(result, scenes, ids)

  ids.filter_map<Size>(id => scenes.position(id))
}

// Returns the scenes that this one names, as they're written, and then the ends of its chains, in
// the order of the scenes list. A scene may be there more than once.
pub fn Chains.earlier_scenes(self, schedule: Schedule, later: Text) -> List<Text> {
  proved require identical(@schedule, schedule)
  claim every earlier: Text { result.has(earlier) == comes_after(schedule, later, earlier) }

  scenes = schedule.scenes
  scene = scenes.get(later) else return []
  starts = positions(scenes, scene.after).filter(at => @onward[at] is not none)
  reached = reach(@onward, starts)
  spec unscheduled = schedule.unscheduled_scenes
  prove every i in 0..reached.size {
    has_chain(scenes, unscheduled, later, scenes.key_at(reached[i]), i)
  } by {
    each_is_on_a_chain(scenes, unscheduled, @onward, later, starts, reached, i)
  }

  prove every at in 0..scenes.size, limit: Int {
    if has_chain(scenes, unscheduled, later, scenes.key_at(at), limit) {
      reached.has(at) or (@onward[at] is none and scene.after.has(scenes.key_at(at)))
    }
  } by {
    no_chain_is_missed(scenes, unscheduled, @onward, later, reached, at, limit)
  }

  ends = reached.filter(at => @onward[at] is none and scenes.key_at(at) != later).sorted()
  chained = ends.map<Text>(at => scenes.key_at(at))
  prove every earlier: Text {
    if comes_after(schedule, later, earlier) and not scene.after.has(earlier) {
      scenes.position(earlier) is some(at) and ends.has(at) and chained.has(earlier)
    }
  }

  scene.after + chained
}

spec fn passes_to(onward: [List<Size>?], source: Int, target: Size) -> Bool {
  onward.get(source) is some(some(named)) and named.has(target)
}

// Each is a start, or is named by one that was reached before it.
spec fn is_search(onward: [List<Size>?], starts: [Size], reached: [Size]) -> Bool {
  every i in 0..reached.size {
    reached[i] < onward.size
      and (starts.has(reached[i]) or any j in 0..i { passes_to(onward, reached[j], reached[i]) })
  }
}

spec fn has_all_named_by(onward: [List<Size>?], sources: [Size], reached: [Size]) -> Bool {
  every source in sources, target: Size {
    if passes_to(onward, source, target) { reached.has(target) }
  }
}

// Returns `starts`, and every scene that a chain can go on to from them.
fn reach(onward: [List<Size>?], starts: [Size]) -> List<Size> {
  proved require every start in starts { start < onward.size }
  claim every start in starts { result.has(start) }
  claim is_search(onward, starts, result) and has_all_named_by(onward, result, result)

  if starts.is_empty() { return [] }

  var reached = copy starts, is_added = List.filled(onward.size, false), done = 0
  while done < reached.size {
    if onward[reached[done]] is some(named) {
      for k, next in named {
        // The marks only save looking through `reached`.
        invariant every at in 0..onward.size {
          if is_added[at] { reached.has(at) }
        }

        invariant every at in named[..k] { reached.has(at) }

        if not is_added[next] { reached.push(next) }
        is_added[next] = true
      }
    }

    done += 1
  }

  reached
}
