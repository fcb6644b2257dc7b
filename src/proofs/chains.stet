// Why a search by positions finds just the scenes that are on a chain.
part of chains

proof fn longer_is_allowed(
  scenes: Map<Text, Scene>,
  unscheduled: [Text],
  later: Text,
  earlier: Text,
  few: Int,
  many: Int,
) {
  require few <= many, has_chain(scenes, unscheduled, later, earlier, few)
  claim has_chain(scenes, unscheduled, later, earlier, many)
  decreases max(few, 0)

  if few > 0
      and unscheduled.first_where(
        link => has_chain(scenes, unscheduled, later, link, few - 1)
          and names(scenes, link, earlier)
      ) is some(link) {
    longer_is_allowed(scenes, unscheduled, later, link, few - 1, many - 1)
  }
}

proof fn each_is_on_a_chain(
  scenes: Map<Text, Scene>,
  unscheduled: [Text],
  onward: [List<Size>?],
  later: Text,
  starts: [Size],
  reached: [Size],
  i: Int,
) {
  require are_onward_scenes(onward, scenes, unscheduled),
    is_search(onward, starts, reached),
    0 <= i < reached.size
  require every start in starts {
    start < scenes.size and names(scenes, later, scenes.key_at(start))
  }

  claim has_chain(scenes, unscheduled, later, scenes.key_at(reached[i]), i)
  decreases i

  prove every j in 0..i {
    if passes_to(onward, reached[j], reached[i]) {
      has_chain(scenes, unscheduled, later, scenes.key_at(reached[i]), i)
    }
  } by {
    each_is_on_a_chain(scenes, unscheduled, onward, later, starts, reached, j)
    longer_is_allowed(scenes, unscheduled, later, scenes.key_at(reached[j]), j, i - 1)
  }
}

proof fn no_chain_is_missed(
  scenes: Map<Text, Scene>,
  unscheduled: [Text],
  onward: [List<Size>?],
  later: Text,
  reached: [Size],
  at: Size,
  limit: Int,
) {
  require are_onward_scenes(onward, scenes, unscheduled),
    has_all_named_by(onward, reached, reached),
    at < scenes.size
  require every start in 0..scenes.size {
    if onward[start] is not none and names(scenes, later, scenes.key_at(start)) {
      reached.has(start)
    }
  }

  require has_chain(scenes, unscheduled, later, scenes.key_at(at), limit)
  claim reached.has(at) or (onward[at] is none and names(scenes, later, scenes.key_at(at)))
  decreases max(limit, 0)

  prove every source in 0..scenes.size {
    link = scenes.key_at(source)
    if limit > 0
        and unscheduled.has(link)
        and has_chain(scenes, unscheduled, later, link, limit - 1)
        and names(scenes, link, scenes.key_at(at)) {
      reached.has(at)
    }
  } by {
    no_chain_is_missed(scenes, unscheduled, onward, later, reached, source, limit - 1)
  }
}
