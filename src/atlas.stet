// Holds the places that captions can name.

import ./hierarchy { Node, Place }
import ./names { Glossary }
import ./problem { PlaceProblem }

// A town, or a region whose name may replace its towns.
pub data Area {
  code: Int,
  // The name as it's shown, with a region's name in front if it needs one.
  label: Text,
  towns: List<Int>,
}

pub fn Area.is_region(self) -> Bool { @towns.size > 1 }

// A hierarchy of places that has been checked. Make it once, before there's an earthquake.
pub type Atlas {
  // In reading order, so a region comes before its contents.
  pub readonly areas: List<Area>,
  pub readonly towns: Set<Int>,
}
  // Every town can be shown by itself.
  claim every town in @towns {
    any area in @areas { area.towns == [town] }
  }

// Makes an atlas from places in any order. Places with the same parent are shown in the order that
// they have here. The list has to have every town, or a region could be named for towns that are
// missing from it.
export fn Atlas.new(places: [Place]) -> Atlas fails PlaceProblem {
  if places.first_where(place => not names.is_valid_name(place.name)) is some(place) {
    fail :bad_name(place.code)
  }

  nodes = hierarchy.arrange(places)
  glossary = Glossary.new(nodes)
  var areas = List<Area>(), towns = Set<Int>(), label_keys = Set<Text>()
  for node in nodes {
    label = label_for(node, glossary) else continue
    if not label_keys.add(names.reading_key(label)) { fail :same_name(node.code) }
    if node.towns == [node.code] { towns.add(node.code) }
    areas.push(Area { code: node.code, label, towns: node.towns })
  }

  Atlas { areas, towns }
}

// Returns none for a region that's never named.
fn label_for(node: Node, glossary: Glossary) -> Text? {
  match node.child_count {
    // A town has to be shown somehow. No other place is ever shortened to a town's full name.
    0 => glossary.clear_name(node) else names.full_name(node)
    // Its child says the same thing more precisely.
    1 => none
    else => glossary.clear_name(node)
  }
}
