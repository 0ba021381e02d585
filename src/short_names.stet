// Leaves 市, 町 or 村 off towns' names, wherever a viewer would still know which place is meant.
//
// These are the words for the parts of a name:
// - A kind is 都, 道, 府, 県, 市, 区, 町 or 村, anywhere in the name.
// - A root is all that comes before a kind. 四日市市 has the roots 四日 and 四日市.
// - An ending is a 市, 町 or 村 that comes last. No other kind is ever left off.
// - A stem is all that comes before an ending. 四日市市 has the stem 四日市, and 中野区 has none.
//
// A town's short name is the stem of its label.

import ./atlas { Area }
import ./hierarchy { Node }
import ./names { Glossary }
import ./roots
import ./width { cells, cells_of }

const endings: List<Text> = ["市", "町", "村"]

// The cells of its own name that a town has to be left with.
const least_cells = 4

// Returns the same areas, with a short label for each town that can have one.
pub fn leave_off(areas: [Area], glossary: Glossary) -> List<Area> {
  proved require areas.all_distinct(area => area.code)
  claim result.size == areas.size
  claim every at, area in areas {
    result[at].code == area.code and result[at].towns == area.towns
  }

  claim every at, area in areas {
    result[at].label == area.label
      or (is_long_town(area.code, glossary)
        and is_stem_of(result[at].label, area.label)
        and is_clear_stem(result[at].label, area.towns, glossary))
  }

  // A town that may be short is so, unless a whole label could be taken for it.
  claim every at, area in areas {
    if may_be_short(area, glossary) {
      (result[at].label == area.label) == any other_at, other in areas {
        result[other_at].label == other.label and could_be_taken_for(other, area.code, glossary)
      }
    }
  }

  var short = candidates(areas, glossary)
  settle_clashes(edit short, areas, glossary)
  relabeled(areas, short)
}

// Returns the towns that are long enough and whose stems are clear, by their codes.
fn candidates(areas: [Area], glossary: Glossary) -> Map<Int, Area> {
  proved require areas.all_distinct(area => area.code)
  claim is_selection_of(result, areas)
  claim every area in areas { result.has(area.code) == may_be_short(area, glossary) }

  stand_ins = roots.stand_ins(glossary.nodes)
  by_root = Glossary.new(stand_ins)
  long_towns = Set.of(glossary.nodes.filter(has_spare_ending).map(node => node.code))
  prove every code: Int { long_towns.has(code) == is_long_town(code, glossary) }

  var found = Map<Int, Area>()
  for at, area in areas {
    invariant is_selection_of(found, areas[..at])
    invariant every done in areas[..at] { found.has(done.code) == may_be_short(done, glossary) }

    if long_towns.has(area.code) and has_clear_stem(area, glossary, by_root) {
      found[area.code] = area
    }
  }

  found
}

fn has_spare_ending(node: Node) -> Bool {
  claim result == (node.towns == [node.code] and is_long(node.name))

  node.towns == [node.code] and stem_of(node.name) is some(stem) and cells(stem) >= least_cells
}

// Whether a label without its ending couldn't mean any other place. A viewer can't tell which
// ending was left off, or that any was, or that the place is a town.
fn has_clear_stem(area: Area, glossary: Glossary, by_root: Glossary) -> Bool {
  proved require roots.are_stand_ins(by_root.nodes, glossary.nodes)
  claim result == any stem: Text {
    is_stem_of(stem, area.label) and is_clear_stem(stem, area.towns, glossary)
  }

  stem = stem_of(area.label) else return false
  prove by_root.is_misleading(stem, area.towns)
    == roots.starts_another_name(stem, area.towns, glossary.nodes)
  not glossary.could_mislead(stem, area.towns)
    and not by_root.could_mislead(stem, area.towns)
    and not with_each_ending(stem).any(text => glossary.could_mislead(text, area.towns))
}

// Takes out of `short` each town that a whole label could be taken for, as the region 石川県能登
// could be for a short 能登町. That town's label is then whole too, and has to be checked in turn.
fn settle_clashes(edit short: Map<Int, Area>, areas: [Area], glossary: Glossary) {
  proved require is_selection_of(short, areas) and areas.all_distinct(area => area.code)
  claim only_loses(old short, short)
  claim every area in areas { short.has(area.code) or has_no_clash(area, short, glossary) }
  claim every town, _ in old short {
    short.has(town) or is_mistakable(town, areas, short, glossary)
  }

  var unchecked = areas.filter(area => not short.has(area.code))
  while not unchecked.is_empty() {
    decreases short.size + unchecked.size
    invariant only_loses(old short, short)
    invariant every area in unchecked { areas.has(area) and not short.has(area.code) }
    invariant every area in areas {
      short.has(area.code) or unchecked.has(area) or has_no_clash(area, short, glossary)
    }

    area = unchecked.remove(unchecked.size - 1)
    unchecked.append(take_out(edit short, short_meanings(area, glossary)))
  }
}

// Returns the other places that an area's label could mean, if it had lost an ending.
fn short_meanings(area: Area, glossary: Glossary) -> List<Int> {
  claim every code: Int { result.has(code) == could_be_taken_for(area, code, glossary) }

  texts = with_each_ending(area.label)
  var codes = List<Int>()
  for at, text in texts {
    invariant every code: Int {
      codes.has(code) == any done in texts[..at] { glossary.is_rival(code, done, area.towns) }
    }

    codes.append(glossary.rivals(text, area.towns))
  }

  codes
}

// Removes these towns, and returns the areas of those that were there.
fn take_out(edit short: Map<Int, Area>, towns: [Int]) -> List<Area> {
  claim short.size + result.size == (old short).size
  claim every town: Int {
    short.get(town) == if towns.has(town) { none } else { (old short).get(town) }
  }

  claim every area in result {
    any town in towns { (old short).get(town) == area }
  }

  claim every town in towns {
    if (old short).get(town) is some(area) { result.has(area) }
  }

  var taken = List<Area>()
  for town in towns {
    if short.swap_remove(town) is some(area) { taken.push(area) }
  }

  taken
}

// Returns the same areas, with its stem as the label of each short one.
fn relabeled(areas: [Area], short: Map<Int, Area>) -> List<Area> {
  proved require every area in areas {
    not short.has(area.code) or any stem: Text { is_stem_of(stem, area.label) }
  }

  claim result.size == areas.size
  claim every at, area in areas {
    result[at].code == area.code and result[at].towns == area.towns
  }

  claim every at, area in areas {
    label = result[at].label
    if short.has(area.code) { is_stem_of(label, area.label) } else { label == area.label }
  }

  areas.map(area => {
    if short.has(area.code) and stem_of(area.label) is some(label) {
      Area { ..area, label }
    } else {
      area
    }
  })
}

// Returns a text without its ending, if it has one.
fn stem_of(text: Str) -> Text? {
  claim every stem: Text { is_stem_of(stem, text) == (result == stem) }

  for ending in endings {
    if text.strip_suffix(ending) is some(stem) { return stem }
  }

  none
}

fn with_each_ending(stem: Str) -> List<Text> {
  claim every text in result { is_stem_of(stem, text) }
  claim every text: Text {
    if is_stem_of(stem, text) {
      any each in result { each == text }
    }
  }

  endings.map(ending => stem + ending)
}

// The rest of this file defines the terms that the claims use.

// Whether a text is a stem and then one of the endings.
pub spec fn is_stem_of(stem: [u8], text: [u8]) -> Bool {
  text == stem + "市".bytes or text == stem + "町".bytes or text == stem + "村".bytes
}

// Whether a name has an ending, and at least four cells before it.
pub spec fn is_long(name: [u8]) -> Bool {
  any stem: Text { is_stem_of(stem, name) and cells_of(stem) >= 4 }
}

pub spec fn is_long_town(code: Int, glossary: Glossary) -> Bool {
  any node in glossary.nodes {
    node.code == code and node.towns == [code] and is_long(node.name)
  }
}

// Whether an area's label, with some ending after it, could mean this place, which has other towns.
pub spec fn could_be_taken_for(area: Area, code: Int, glossary: Glossary) -> Bool {
  opaque

  any text: Text {
    is_stem_of(area.label, text) and glossary.is_rival(code, text, area.towns)
  }
}

// Whether a stem couldn't mean other towns than these, with an ending or without, or as a root.
pub spec fn is_clear_stem(stem: Str, towns: [Int], glossary: Glossary) -> Bool {
  opaque

  not glossary.is_misleading(stem, towns)
    and not roots.starts_another_name(stem, towns, glossary.nodes)
    and every text: Text {
      if is_stem_of(stem, text) { not glossary.is_misleading(text, towns) }
    }
}

pub spec fn may_be_short(area: Area, glossary: Glossary) -> Bool {
  is_long_town(area.code, glossary) and any stem: Text {
    is_stem_of(stem, area.label) and is_clear_stem(stem, area.towns, glossary)
  }
}

// Whether a map has some of these areas, each under its own code.
spec fn is_selection_of(selected: Map<Int, Area>, areas: [Area]) -> Bool {
  every code, area in selected { area.code == code and areas.has(area) }
}

spec fn only_loses(before: Map<Int, Area>, after: Map<Int, Area>) -> Bool {
  every town, area in after { before.get(town) == area }
}

// Whether an area's whole label couldn't be taken for any of the short towns.
spec fn has_no_clash(area: Area, short: Map<Int, Area>, glossary: Glossary) -> Bool {
  every town, _ in short { not could_be_taken_for(area, town, glossary) }
}

// Whether some label that stays whole could be taken for this town's short name.
spec fn is_mistakable(town: Int, areas: [Area], short: Map<Int, Area>, glossary: Glossary) -> Bool {
  any area in areas {
    not short.has(area.code) and could_be_taken_for(area, town, glossary)
  }
}
