// Leaves 市, 町 or 村 off towns' names, wherever a viewer would still know which place is meant.

import ./atlas { Area }
import ./hierarchy { Node }
import ./names { Glossary }
import ./width { cells }

const endings: List<Text> = ["市", "町", "村"]

// The cells of its own name that a town has to be left with.
const least_cells = 4

// Returns the same areas, with a short label for each town that can have one.
pub fn leave_off(areas: [Area], glossary: Glossary) -> List<Area> {
  long_towns = Set.of(glossary.nodes.filter(has_spare_ending).map(node => node.code))
  areas.map(area => {
    if long_towns.has(area.code) and clear_stem(area, glossary) is some(label) {
      Area { ..area, label }
    } else {
      area
    }
  })
}

fn has_spare_ending(node: Node) -> Bool {
  node.towns == [node.code] and stem_of(node.name) is some(stem) and cells(stem) >= least_cells
}

// Returns a text without its ending, if it has one.
fn stem_of(text: Str) -> Text? {
  for ending in endings {
    if text.strip_suffix(ending) is some(stem) { return stem }
  }

  none
}

// Returns a label without its ending, unless that could mean another place. A viewer can't tell
// which ending was left off, or that any was.
fn clear_stem(area: Area, glossary: Glossary) -> Text? {
  stem = try stem_of(area.label)
  is_unclear = glossary.could_mislead(stem, area.towns)
    or endings.any(ending => glossary.could_mislead(stem + ending, area.towns))
  if is_unclear { none } else { stem }
}
