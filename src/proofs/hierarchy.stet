// Why `arrange` visits each place once, and gives each region just its own towns.

part of hierarchy

spec fn children_of(parent: Int?, places: [Place]) -> [Place] {
  places.filter(place => place.parent == parent)
}

// What `push_reversed` does.
spec fn is_pushed(
  before: [(Place, List<Size>)],
  siblings: [Place],
  outer: [Size],
  after: [(Place, List<Size>)],
) -> Bool {
  after.size == before.size + siblings.size
    and (every at in 0..before.size { after[at] == before[at] })
    and every at in before.size..after.size {
      after[at].0 == siblings[after.size - 1 - at] and after[at].1 == outer
    }
}

// Whether a node is as it was, but for some more copies of a town.
spec fn has_gained(before: Node, town: Int, copies: Int, after: Node) -> Bool {
  after.code == before.code
    and after.name == before.name
    and after.outer_names == before.outer_names
    and after.child_count == before.child_count
    and (copies > 0 or after.towns == before.towns)
    and every code: Int {
      after.towns.count_of(code)
        == before.towns.count_of(code) + if code == town { copies } else { 0 }
    }
}

// What `add_node` does.
spec fn is_added(
  before: [Node],
  place: Place,
  outer: [Size],
  child_count: Int,
  after: [Node],
) -> Bool {
  if after.size != before.size + 1 { return false }
  node = after[before.size]
  node.code == place.code
    and node.name == place.name
    and node.outer_names.size == outer.size
    and (every at, region in outer {
      region < before.size and node.outer_names[at] == before[region].name
    })
    and node.child_count == child_count
    and (if child_count == 0 { node.towns == [place.code] } else { node.towns.is_empty() })
    and every at in 0..before.size {
      has_gained(
        before[at],
        place.code,
        if child_count == 0 { outer.count_of(at) } else { 0 },
        after[at],
      )
    }
}

// Whether each visited place came after all the regions around it.
spec fn is_top_down(visited: [Place], places: [Place]) -> Bool {
  opaque

  every at, place in visited {
    places.has(place)
      and place.parent != place.code
      and (every region: Int {
        if is_within(place.code, region, places) { has_code(visited, region) }
      })
      and every later in at + 1..visited.size {
        not is_within(place.code, visited[later].code, places)
      }
  }
}

// Whether `outer` leads from the top down to a place's parent.
spec fn is_path_to(code: Int, outer: [Size], visited: [Place], places: [Place]) -> Bool {
  opaque

  ancestor(code, outer.size + 1, places) is none and every at, region in outer {
    region < visited.size and ancestor(code, outer.size - at, places) == visited[region].code
  }
}

// Whether a place can be visited next, and `outer` has the positions of the regions around it.
spec fn is_ready(place: Place, outer: [Size], visited: [Place], places: [Place]) -> Bool {
  places.has(place)
    and not has_code(visited, place.code)
    and (if place.parent is some(parent) { has_code(visited, parent) })
    and (every region in outer { region < visited.size })
    and is_path_to(place.code, outer, visited, places)
    and every at in 0..visited.size {
      outer.count_of(at) == if is_within(place.code, visited[at].code, places) { 1 } else { 0 }
    }
}

// Whether each place that could be visited next is waiting.
spec fn skips_nothing(places: [Place], visited: [Place], waiting: [(Place, List<Size>)]) -> Bool {
  every place in places {
    (place.parent is some(parent) and not has_code(visited, parent))
      or has_code(visited, place.code)
      or any each in waiting { each.0 == place }
  }
}

spec fn waits_once(waiting: [(Place, List<Size>)]) -> Bool {
  every later in 0..waiting.size {
    every earlier in 0..later { waiting[earlier].0.code != waiting[later].0.code }
  }
}

// What holds between one visit and the next.
spec fn is_walk(places: [Place], visited: [Place], waiting: [(Place, List<Size>)]) -> Bool {
  opaque

  is_top_down(visited, places)
    and (every each in waiting { is_ready(each.0, each.1, visited, places) })
    and waits_once(waiting)
    and skips_nothing(places, visited, waiting)
}

// Whether a node has those of its towns that have been visited.
spec fn has_towns_so_far(node: Node, visited: [Place], places: [Place]) -> Bool {
  opaque

  (if is_town(node.code, places) { node.child_count == 0 and node.towns == [node.code] })
    and every town: Int {
      belongs =
        has_code(visited, town) and is_town(town, places) and is_within(town, node.code, places)
      node.towns.count_of(town) == if belongs { 1 } else { 0 }
    }
}

spec fn are_nodes_so_far(nodes: [Node], visited: [Place], places: [Place]) -> Bool {
  nodes.size == visited.size and every at, node in nodes {
    node.code == visited[at].code
      and node.name == visited[at].name
      and has_listed_names(node, places)
      and has_towns_so_far(node, visited, places)
  }
}

proof fn ancestor_by_parent(place: Place, steps: Int, places: [Place]) {
  require has_distinct_codes(places), places.has(place), steps >= 1
  claim ancestor(place.code, steps, places)
    == if place.parent is some(parent) { ancestor(parent, steps - 1, places) } else { none }
}

proof fn within_by_steps(code: Int, steps: Steps, region: Int, places: [Place]) {
  require ancestor(code, steps.count, places) == region
  claim is_within(code, region, places)
}

// A place is within itself, and within whatever its parent is within.
proof fn within_by_parent(place: Place, region: Int, places: [Place]) {
  require has_distinct_codes(places), places.has(place)
  claim is_within(place.code, region, places)
    == (place.code == region
      or (place.parent is some(parent) and is_within(parent, region, places)))

  within_by_steps(place.code, Steps { count: 0 }, place.code, places)
  prove every steps: Steps {
    if steps.count >= 1 and ancestor(place.code, steps.count, places) == region {
      place.parent is some(parent) and is_within(parent, region, places)
    }
  } by {
    ancestor_by_parent(place, steps.count, places)
    if place.parent is some(parent) {
      within_by_steps(parent, Steps { count: steps.count - 1 }, region, places)
    }
  }

  if place.parent is some(parent) {
    prove every steps: Steps {
      if ancestor(parent, steps.count, places) == region { is_within(place.code, region, places) }
    } by {
      ancestor_by_parent(place, max(steps.count, 0) + 1, places)
      within_by_steps(place.code, Steps { count: max(steps.count, 0) + 1 }, region, places)
    }
  }
}

proof fn town_is_no_ancestor(code: Int, steps: Int, town: Int, places: [Place]) {
  require is_town(town, places), code != town
  claim ancestor(code, steps, places) != town
  decreases max(steps, 0)

  if steps > 0
      and places.first_where(place => place.code == code) is some(place)
      and place.parent is some(parent) {
    town_is_no_ancestor(parent, steps - 1, town, places)
  }
}

proof fn town_holds_nothing(code: Int, town: Int, places: [Place]) {
  require is_town(town, places), code != town
  claim not is_within(code, town, places)

  prove every steps: Steps { ancestor(code, steps.count, places) != town } by {
    town_is_no_ancestor(code, steps.count, town, places)
  }
}

proof fn walk_starts(places: [Place], tops: [Place], waiting: [(Place, List<Size>)]) {
  require has_distinct_codes(places),
    tops == children_of(none, places),
    is_pushed([], tops, [], waiting)
  claim is_walk(places, [], waiting)
}

proof fn next_place(places: [Place], visited: [Place], waiting: [(Place, List<Size>)]) {
  require is_walk(places, visited, waiting)
  claim is_top_down(visited, places)
  claim if waiting.last() is some(next) { is_ready(next.0, next.1, visited, places) }
}

proof fn stays_top_down(places: [Place], visited: [Place], place: Place, outer: [Size]) {
  require has_distinct_codes(places),
    is_top_down(visited, places),
    is_ready(place, outer, visited, places)
  claim is_top_down(visited + [place], places)
}

proof fn child_is_ready(
  places: [Place],
  visited: [Place],
  place: Place,
  outer: [Size],
  child: Place,
  around: [Size],
) {
  require has_distinct_codes(places), is_ready(place, outer, visited, places)
  require places.has(child), child.parent == place.code, around == outer + [visited.size]
  require is_top_down(visited, places)
  claim is_ready(child, around, visited + [place], places)

  within_by_parent(place, place.code, places)
}

// Taking the top place and pushing its children keeps the walk in order.
proof fn walk_goes_on(
  places: [Place],
  visited: [Place],
  before: [(Place, List<Size>)],
  place: Place,
  outer: [Size],
  inner: [Place],
  after: [(Place, List<Size>)],
) {
  require has_distinct_codes(places), is_walk(places, visited, before)
  require before.last() is some(next) and next.0 == place and next.1 == outer
  require inner == children_of(place.code, places)
  require is_pushed(before[..before.size - 1], inner, outer + [visited.size], after)
  claim is_walk(places, visited + [place], after)

  kept = before.size - 1
  stays_top_down(places, visited, place, outer)

  // The places that were already waiting stay ready, so only the new children need a reason.
  prove every at, each in after { is_ready(each.0, each.1, visited + [place], places) } by {
    if at >= kept {
      child_is_ready(places, visited, place, outer, each.0, each.1)
    }
  }
}

// A town is added to just the regions around it, once each.
proof fn nodes_grow(
  places: [Place],
  visited: [Place],
  before: [Node],
  place: Place,
  outer: [Size],
  child_count: Int,
  after: [Node],
) {
  require has_distinct_codes(places),
    is_top_down(visited, places),
    is_ready(place, outer, visited, places)
  require child_count == children_of(place.code, places).size
  require are_nodes_so_far(before, visited, places),
    is_added(before, place, outer, child_count, after)
  claim are_nodes_so_far(after, visited + [place], places)

  prove is_town(place.code, places) == (child_count == 0)
  prove are_outer_names(after[before.size].outer_names, place.code, places)
  prove every at in 0..before.size { has_towns_so_far(after[at], visited + [place], places) } by {
    if is_town(visited[at].code, places) {
      town_holds_nothing(place.code, visited[at].code, places)
    }
  }

  prove has_towns_so_far(after[before.size], visited + [place], places) by {
    within_by_parent(place, place.code, places)

    // A new region starts empty, since none of its towns can have been visited before it.
    prove every town: Int {
      if has_code(visited, town) { not is_within(town, place.code, places) }
    }
  }
}

proof fn ancestors_are_unvisited(places: [Place], visited: [Place], code: Int, steps: Int) {
  require skips_nothing(places, visited, []), not has_code(visited, code)
  claim if ancestor(code, steps, places) is some(region) { not has_code(visited, region) }
  decreases max(steps, 0)

  if steps > 0
      and places.first_where(place => place.code == code) is some(place)
      and place.parent is some(parent) {
    ancestors_are_unvisited(places, visited, parent, steps - 1)
  }
}

// The walk misses a place only if its parents never reach the top.
proof fn unvisited_has_no_top(places: [Place], visited: [Place], code: Int) {
  require is_walk(places, visited, []), has_code(places, code), not has_code(visited, code)
  claim every top in places {
    top.parent is not none or not is_within(code, top.code, places)
  }

  prove every steps: Steps {
    if ancestor(code, steps.count, places) is some(region) { not has_code(visited, region) }
  } by {
    ancestors_are_unvisited(places, visited, code, steps.count)
  }
}

// A region's children come after it, so going from child to child has to end at a town.
proof fn holds_a_town(places: [Place], visited: [Place], at: Int, region: Int) {
  require has_distinct_codes(places), is_top_down(visited, places)
  require every place in places { has_code(visited, place.code) }
  require 0 <= at < visited.size, is_within(visited[at].code, region, places)
  claim any town in visited {
    is_town(town.code, places) and is_within(town.code, region, places)
  }

  decreases visited.size - at

  place = visited[at]
  if places.first_where(child => child.parent == place.code) is some(child)
      and visited.find_where(each => each.code == child.code) is some(later) {
    within_by_parent(place, place.code, places)
    within_by_parent(child, place.code, places)
    holds_a_town(places, visited, later, region)
  }
}

// A place's parent comes before it, so going from parent to parent has to end at the top.
proof fn has_a_top(places: [Place], visited: [Place], at: Int) {
  require has_distinct_codes(places), is_top_down(visited, places), 0 <= at < visited.size
  require every place in places {
    if place.parent is some(parent) { has_code(visited, parent) }
  }

  claim any top in places {
    top.parent is none and is_within(visited[at].code, top.code, places)
  }

  decreases at

  place = visited[at]
  within_by_parent(place, place.code, places)
  if visited.find_where(each => each.code == place.parent) is some(earlier) {
    has_a_top(places, visited, earlier)
  }
}

proof fn visited_tree_has_no_fault(places: [Place], visited: [Place]) {
  require has_distinct_codes(places), is_walk(places, visited, [])
  require every place in places {
    has_code(visited, place.code) and if place.parent is some(parent) { has_code(places, parent) }
  }

  claim every problem: PlaceProblem { not has_fault(places, problem) }

  prove every at, place in visited { not has_fault(places, :parent_cycle(place.code)) } by {
    has_a_top(places, visited, at)
  }
}

proof fn walk_ends(places: [Place], visited: [Place], nodes: [Node]) {
  require has_distinct_codes(places),
    is_walk(places, visited, []),
    are_nodes_so_far(nodes, visited, places)
  require every place in places { has_code(visited, place.code) }
  claim every node in nodes {
    are_towns_of(node.towns, node.code, places) and node.towns.size >= 1
  }

  prove every at, node in nodes { node.towns.size >= 1 } by {
    within_by_parent(visited[at], node.code, places)
    holds_a_town(places, visited, at, node.code)
  }
}
