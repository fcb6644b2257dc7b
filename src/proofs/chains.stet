// Why a search by positions finds just the scenes that chains lead to.
part of chains

proof fn longer_is_allowed(
  scenes: Map<Text, Scene>,
  unscheduled: [Text],
  later: Text,
  earlier: Text,
  few: Int,
  many: Int,
) {
  require few <= many, leads_to(scenes, unscheduled, later, earlier, few)
  claim leads_to(scenes, unscheduled, later, earlier, many)
  decreases max(few, 0)

  if few > 0
      and unscheduled.first_where(
        link => leads_to(scenes, unscheduled, later, link, few - 1) and names(scenes, link, earlier)
      ) is some(link) {
    longer_is_allowed(scenes, unscheduled, later, link, few - 1, many - 1)
  }
}

proof fn each_is_on_a_chain(
  scenes: Map<Text, Scene>,
  unscheduled: [Text],
  links: [List<Size>?],
  later: Text,
  starts: [Size],
  reached: [Size],
  i: Int,
) {
  require are_links_of(links, scenes, unscheduled),
    is_search(links, starts, reached),
    0 <= i < reached.size
  require every start in starts {
    start < scenes.size and names(scenes, later, scenes.key_at(start))
  }

  claim leads_to(scenes, unscheduled, later, scenes.key_at(reached[i]), i)
  decreases i

  prove every j in 0..i {
    if is_link(links, reached[j], reached[i]) {
      leads_to(scenes, unscheduled, later, scenes.key_at(reached[i]), i)
    }
  } by {
    each_is_on_a_chain(scenes, unscheduled, links, later, starts, reached, j)
    longer_is_allowed(scenes, unscheduled, later, scenes.key_at(reached[j]), j, i - 1)
  }
}

proof fn no_chain_is_missed(
  scenes: Map<Text, Scene>,
  unscheduled: [Text],
  links: [List<Size>?],
  later: Text,
  reached: [Size],
  at: Size,
  count: Int,
) {
  require are_links_of(links, scenes, unscheduled),
    has_all_named_by(links, reached, reached),
    at < scenes.size
  require every start in 0..scenes.size {
    if links[start] is not none and names(scenes, later, scenes.key_at(start)) {
      reached.has(start)
    }
  }

  require leads_to(scenes, unscheduled, later, scenes.key_at(at), count)
  claim reached.has(at) or (links[at] is none and names(scenes, later, scenes.key_at(at)))
  decreases max(count, 0)

  prove every source in 0..scenes.size {
    link = scenes.key_at(source)
    if count > 0
        and unscheduled.has(link)
        and leads_to(scenes, unscheduled, later, link, count - 1)
        and names(scenes, link, scenes.key_at(at)) {
      reached.has(at)
    }
  } by {
    no_chain_is_missed(scenes, unscheduled, links, later, reached, source, count - 1)
  }
}
