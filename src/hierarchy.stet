// Turns the caller's flat list of places into a tree.

import ./problem { PlaceProblem }

// A town or a region. A place is a region if it's some other place's parent, and otherwise a town.
pub data Place {
  // Any number that stays the same from one bulletin to the next, such as a municipality code.
  code: Int,
  // The code of the region that directly contains this place. A prefecture usually has none.
  parent: Int?,
  name: Text,
}

pub data Node {
  code: Int,
  name: Text,
  // The names of the regions around this place, outermost first.
  outer_names: List<Text>,
  child_count: Size,
  // The codes of all the towns inside this place, at any depth. A town has just its own.
  towns: List<Int>,
}

// Returns the places in reading order: a region comes just before its contents, and places with the
// same parent keep the caller's order.
pub fn arrange(places: [Place]) -> List<Node> fails PlaceProblem {
  children = children_by_parent(places)
  var nodes = List<Node>()

  // Each waiting place comes with the positions in `nodes` of the regions around it.
  var waiting = List<(Place, List<Size>)>()
  for place in reverse places {
    if place.parent is none { waiting.push((place, [])) }
  }

  while waiting.pop() is some((place, outer)) {
    invariant every each in waiting {
      every region in each.1 { region < nodes.size }
    }

    inner = children.get(place.code) else panic("every place has a list of children")
    for child in reverse inner { waiting.push((child, outer + [nodes.size])) }

    if inner.is_empty() {
      for region in outer { nodes[region].towns.push(place.code) }
    }

    nodes.push(Node {
      code: place.code,
      name: place.name,
      outer_names: outer.map(region => nodes[region].name),
      child_count: inner.size,
      towns: if inner.is_empty() { [place.code] } else { [] },
    })
  }

  reached = Set.of(nodes.map(node => node.code))
  if places.first_where(place => not reached.has(place.code)) is some(place) {
    fail :parent_cycle(place.code)
  }

  nodes
}

fn children_by_parent(places: [Place]) -> Map<Int, List<Place>> fails PlaceProblem {
  var children = Map<Int, List<Place>>()
  for place in places {
    if children.has(place.code) { fail :repeated_code(place.code) }
    children[place.code] = []
  }

  for place in places {
    parent = place.parent else continue
    edit siblings = children.get(parent) else fail :unknown_parent(place.code)
    siblings.push(place)
  }

  children
}
