// Leaves 市, 町 or 村 off towns' names, wherever a viewer would still know which place is meant.

import ./atlas { Area }
import ./hierarchy { Node }
import ./names { Glossary }
import ./width { cells }

const endings: List<Text> = ["市", "町", "村"]

// The cells of its own name that a town has to be left with.
const least_cells = 4

// Returns the same areas, with a short label for each town that can have one.
pub fn leave_off(areas: [Area], glossary: Glossary) -> List<Area> {
  long_towns = Set.of(glossary.nodes.filter(has_spare_ending).map(node => node.code))
  var short = Map<Int, Area>(), whole = List<Area>()
  for area in areas {
    if long_towns.has(area.code) and has_clear_stem(area, glossary) {
      short[area.code] = area
    } else {
      whole.push(area)
    }
  }

  keep_apart(edit short, whole, glossary)
  areas.map(area => {
    if short.has(area.code) and stem_of(area.label) is some(label) {
      Area { ..area, label }
    } else {
      area
    }
  })
}

// Takes out of `short` each town that a whole label could be taken for, as the region 石川県能登
// could be for a short 能登町. That town's label is then whole too, and has to be checked in turn.
fn keep_apart(edit short: Map<Int, Area>, take whole: List<Area>, glossary: Glossary) {
  while whole.pop() is some(area) {
    for town in endings.flat_map(ending => glossary.rivals(area.label + ending, area.towns)) {
      if short.swap_remove(town) is some(kept) { whole.push(kept) }
    }
  }
}

fn has_spare_ending(node: Node) -> Bool {
  node.towns == [node.code] and stem_of(node.name) is some(stem) and cells(stem) >= least_cells
}

// Returns a text without its ending, if it has one.
fn stem_of(text: Str) -> Text? {
  for ending in endings {
    if text.strip_suffix(ending) is some(stem) { return stem }
  }

  none
}

// Whether a label without its ending couldn't mean any other place. A viewer can't tell which
// ending was left off, or that any was.
fn has_clear_stem(area: Area, glossary: Glossary) -> Bool {
  stem_of(area.label) is some(stem)
    and not glossary.could_mislead(stem, area.towns)
    and not endings.any(ending => glossary.could_mislead(stem + ending, area.towns))
}
