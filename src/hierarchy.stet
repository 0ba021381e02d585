// Turns the caller's flat list of places into a tree.

part proofs/hierarchy

import ./problem { PlaceProblem }

// A town or a region. A place is a region if it's some other place's parent, and otherwise a town.
pub data Place {
  // Any number that stays the same from one bulletin to the next, such as a municipality code.
  code: Int,
  // The code of the region that directly contains this place. A prefecture usually has none.
  parent: Int?,
  name: Text,
}

pub data Node {
  code: Int,
  name: Text,
  // The names of the regions around this place, outermost first.
  outer_names: List<Text>,
  child_count: Size,
  // The codes of all the towns inside this place, at any depth. A town has just its own.
  towns: List<Int>,
}

pub spec fn has_code(places: [Place], code: Int) -> Bool {
  any place in places { place.code == code }
}

pub spec fn has_distinct_codes(places: [Place]) -> Bool {
  every later in 0..places.size {
    every earlier in 0..later { places[earlier].code != places[later].code }
  }
}

pub spec fn is_town(code: Int, places: [Place]) -> Bool {
  has_code(places, code) and every place in places { place.parent != code }
}

// The code that's reached by going from a place to its parent a number of times.
pub spec fn ancestor(code: Int, steps: Int, places: [Place]) -> Int? {
  if steps <= 0 { return code }
  place = try places.first_where(place => place.code == code)
  ancestor(try place.parent, steps - 1, places)
}

pub spec data Steps { count: Int }

// Whether a place is the region itself, or is inside it at any depth.
pub spec fn is_within(code: Int, region: Int, places: [Place]) -> Bool {
  opaque

  any steps: Steps { ancestor(code, steps.count, places) == region }
}

// Whether a list has each town of a place once, and nothing else.
pub spec fn are_towns_of(towns: [Int], code: Int, places: [Place]) -> Bool {
  every town: Int {
    towns.count_of(town)
      == if is_town(town, places) and is_within(town, code, places) { 1 } else { 0 }
  }
}

// Whether these are the names of all the regions around a place, outermost first.
pub spec fn are_outer_names(names: [Text], code: Int, places: [Place]) -> Bool {
  opaque

  ancestor(code, names.size + 1, places) is none and every at, name in names {
    any region in places {
      ancestor(code, names.size - at, places) == region.code and region.name == name
    }
  }
}

// Whether a node has the names that the list gives to its place and to the regions around it.
pub spec fn has_listed_names(node: Node, places: [Place]) -> Bool {
  (any place in places { place.code == node.code and place.name == node.name })
    and are_outer_names(node.outer_names, node.code, places)
}

// Whether a list isn't a tree, for this reason.
pub spec fn has_fault(places: [Place], problem: PlaceProblem) -> Bool {
  match problem {
    :repeated_code(code) => any at, place in places {
      place.code == code and has_code(places[..at], code)
    }
    :unknown_parent(code) => any place in places {
      place.code == code and place.parent is some(parent) and not has_code(places, parent)
    }
    :parent_cycle(code) => has_code(places, code) and every top in places {
      top.parent is not none or not is_within(code, top.code, places)
    }
    else => false
  }
}

// Returns the places in reading order: a region comes just before its contents, and places with the
// same parent keep the caller's order.
pub fn arrange(places: [Place]) -> List<Node> fails PlaceProblem {
  claim if fails problem { has_fault(places, problem) }
  claim if succeeds {
    has_distinct_codes(places) and every problem: PlaceProblem { not has_fault(places, problem) }
  }

  claim if succeeds {
    every place in places {
      any node in result { node.code == place.code }
    }
  }

  claim if succeeds {
    every node in result {
      are_towns_of(node.towns, node.code, places)
        and node.towns.size >= 1
        and if is_town(node.code, places) { node.child_count == 0 and node.towns == [node.code] }
    }
  }

  claim if succeeds {
    every node in result { has_listed_names(node, places) }
  }

  claim if succeeds { result.all_distinct(node => node.code) }

  children = children_by_parent(places)
  var nodes = List<Node>()
  spec var visited: [Place] = []

  // Each waiting place comes with the positions in `nodes` of the regions around it.
  var waiting = List<(Place, List<Size>)>()
  tops = places.filter(place => place.parent is none)
  push_reversed(edit waiting, tops, [])
  proof walk_starts(places, tops, waiting)

  while not waiting.is_empty() {
    decreases places.count(each => not has_code(visited, each.code))
    invariant is_walk(places, visited, waiting)
    invariant are_nodes_so_far(nodes, visited, places) and nodes.all_distinct(node => node.code)

    spec waiting_before = waiting
    spec nodes_before = nodes
    (place, outer) = waiting.remove(waiting.size - 1)
    proof next_place(places, visited, waiting_before)
    inner = children.get(place.code) else panic("every place has a list of children")
    if not inner.is_empty() { push_reversed(edit waiting, inner, outer + [nodes.size]) }
    add_node(edit nodes, place, outer, inner.size)

    proof walk_goes_on(places, visited, waiting_before, place, outer, inner, waiting)
    proof nodes_grow(places, visited, nodes_before, place, outer, inner.size, nodes)
    spec visited = visited + [place]
  }

  reached = Set.of(nodes.map(node => node.code))
  prove every code: Int { reached.has(code) == has_code(visited, code) }
  if places.first_where(place => not reached.has(place.code)) is some(place) {
    proof unvisited_has_no_top(places, visited, place.code)
    fail :parent_cycle(place.code)
  }

  proof visited_tree_has_no_fault(places, visited)
  proof walk_ends(places, visited, nodes)
  nodes
}

// The first sibling ends up on top, to be taken next.
fn push_reversed(edit waiting: List<(Place, List<Size>)>, siblings: [Place], outer: List<Size>) {
  claim is_pushed(old waiting, siblings, outer, waiting)

  for place in reverse siblings { waiting.push((place, outer)) }
}

// Adds a place's node, and if it's a town, adds it to the regions around it.
fn add_node(edit nodes: List<Node>, place: Place, outer: [Size], child_count: Size) {
  proved require every region in outer { region < nodes.size }
  claim is_added(old nodes, place, outer, child_count, nodes)

  if child_count == 0 {
    for done, region in outer {
      invariant every at in 0..nodes.size {
        has_gained((old nodes)[at], place.code, outer[..done].count_of(at), nodes[at])
      }

      nodes[region].towns.push(place.code)
    }
  }

  nodes.push(Node {
    code: place.code,
    name: place.name,
    outer_names: outer.map(region => nodes[region].name),
    child_count,
    towns: if child_count == 0 { [place.code] } else { [] },
  })
}

fn children_by_parent(places: [Place]) -> Map<Int, List<Place>> fails PlaceProblem {
  claim if fails problem { has_fault(places, problem) }
  claim if succeeds { has_distinct_codes(places) }
  claim if succeeds {
    every place in places {
      result.get(place.code) is some(inner)
        and inner == children_of(place.code, places)
        and if place.parent is some(parent) { has_code(places, parent) }
    }
  }

  var children = Map<Int, List<Place>>()
  for at, place in places {
    invariant has_distinct_codes(places[..at])
    invariant every code: Int { children.has(code) == has_code(places[..at], code) }
    invariant every _, inner in children { inner.is_empty() }

    if children.has(place.code) { fail :repeated_code(place.code) }
    children[place.code] = []
  }

  for at, place in places {
    invariant every done in places[..at] {
      if done.parent is some(code) { has_code(places, code) }
    }

    invariant every code: Int { children.has(code) == has_code(places, code) }
    invariant every code: Int {
      if children.get(code) is some(inner) { inner == children_of(code, places[..at]) }
    }

    parent = place.parent else continue
    edit siblings = children.get(parent) else fail :unknown_parent(place.code)
    siblings.push(place)
  }

  children
}
