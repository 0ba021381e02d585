// Holds the places that captions can name.

part proofs/atlas

import ./roots
import ./short_names
import ./hierarchy { Node, Place }
import ./names { Glossary }
import ./problem { PlaceProblem }

// A town, or a region whose name may replace its towns.
pub data Area {
  code: Int,
  // The name as it's shown, with a region's name in front if it needs one.
  label: Text,
  towns: List<Int>,
}

pub fn Area.is_region(self) -> Bool { @towns != [@code] }

// A hierarchy of places that has been checked. Make it once, before there's an earthquake.
pub type Atlas {
  // In reading order, so a region comes before its contents.
  pub readonly areas: List<Area>,
  pub readonly towns: Set<Int>,
}
  // Every town can be shown by itself.
  claim every town in @towns {
    any area in @areas { area.code == town and area.towns == [town] }
  }
  claim every area in @areas { are_some_of(area.towns, @towns) }
  // No place has two areas.
  claim @areas.all_distinct(area => area.code)

// Whether a list has one or more of the towns, and none twice.
pub spec fn are_some_of(codes: [Int], towns: Set<Int>) -> Bool {
  codes.size >= 1 and every code in codes { towns.has(code) and codes.count_of(code) == 1 }
}

// Whether a label is a place's whole name, after the names of none, one or all of its regions.
pub spec fn is_label_of(label: [u8], code: Int, places: [Place]) -> Bool {
  opaque

  any place in places {
    place.code == code and any outer_names: List<Text> {
      hierarchy.are_outer_names(outer_names, code, places)
        and names.is_form_of(label, place.name, outer_names)
    }
  }
}

// Whether a text is a place's name after the names of all its regions.
spec fn is_address_of(text: [u8], code: Int, places: [Place]) -> Bool {
  any place in places {
    place.code == code and any outer_names: List<Text> {
      hierarchy.are_outer_names(outer_names, code, places)
        and text == names.address_of(place.name, outer_names)
    }
  }
}

// Whether a viewer could take a text for this place.
spec fn could_mean(text: Str, place: Place, places: [Place]) -> Bool {
  any outer_names: List<Text> {
    hierarchy.are_outer_names(outer_names, place.code, places)
      and names.reads_as(text, place.name, outer_names)
  }
}

// Whether every place that a viewer could take a label for has just these towns.
pub spec fn is_unambiguous(label: Str, towns: [Int], places: [Place]) -> Bool {
  every place in places {
    if could_mean(label, place, places) { hierarchy.are_towns_of(towns, place.code, places) }
  }
}

pub spec fn is_from_places(area: Area, places: [Place]) -> Bool {
  hierarchy.are_towns_of(area.towns, area.code, places)
    and is_label_of(area.label, area.code, places)
}

// Makes an atlas from places in any order. Places with the same parent are shown in the order that
// they have here. The list has to have every town, or a region could be named for towns that are
// missing from it.
export fn Atlas.new(places: [Place]) -> Atlas fails PlaceProblem {
  // No town is lost, and nothing else is taken for one.
  claim if succeeds {
    every code: Int { result.towns.has(code) == hierarchy.is_town(code, places) }
  }

  // Each area has its place's whole name, and exactly the towns that the list puts inside it.
  claim if succeeds {
    every area in result.areas { is_from_places(area, places) }
  }

  // Whichever place a viewer takes a name for, it has the same towns.
  claim if succeeds {
    every area in result.areas { is_unambiguous(area.label, area.towns, places) }
  }

  // A town's area has just that town.
  claim if succeeds {
    every area in result.areas {
      if hierarchy.is_town(area.code, places) { area.towns == [area.code] }
    }
  }

  // A list that isn't a tree or has a bad name is refused, and a refusal names a real fault.
  claim if succeeds {
    (every problem: PlaceProblem { not hierarchy.has_fault(places, problem) })
      and every place in places { names.is_valid_name(place.name) }
  }

  claim if fails problem {
    match problem {
      :bad_name(code) => any place in places {
        place.code == code and not names.is_valid_name(place.name)
      }
      :same_name(code) => hierarchy.is_town(code, places) and any address: Text {
        is_address_of(address, code, places)
          and any other in places { other.code != code and could_mean(address, other, places) }
      }
      else => hierarchy.has_fault(places, problem)
    }
  }

  // Not even parents that go round in a circle can hang the caller, or abort it.
  claim terminates
  claim never panics

  if places.first_where(place => not names.is_valid_name(place.name)) is some(place) {
    fail :bad_name(place.code)
  }

  nodes = hierarchy.arrange(places)
  glossary = Glossary.new(nodes)
  var areas = List<Area>(), towns = Set<Int>()
  for at, node in nodes {
    invariant every area in areas { area.towns.size >= 1 and is_from_places(area, places) }

    invariant areas.all_distinct(area => area.code) and every area in areas {
      any done in nodes[..at] { done.code == area.code }
    }

    invariant every done in nodes[..at] {
      if hierarchy.is_town(done.code, places) { towns.has(done.code) }
    }

    // A region's only child says the same thing more precisely.
    if node.child_count == 1 { continue }

    // A region can be shown by its contents, but a town has no other way onto the screen.
    label = glossary.clear_name(node) else {
      if node.towns == [node.code] { fail :same_name(node.code) }
      continue
    }

    proof clear_label_is_unambiguous(label, node.towns, glossary, places)
    prove if node.towns == [node.code] { node.towns.count_of(node.code) == 1 }
    if node.towns == [node.code] { towns.add(node.code) }
    areas.push(Area { code: node.code, label, towns: node.towns })
  }

  Atlas { areas, towns }
}

// Whether a viewer could take a label for this place, with its ending left off.
pub spec fn could_be_short_for(label: Str, place: Place, places: [Place]) -> Bool {
  any text: Text {
    short_names.is_stem_of(label, text) and could_mean(text, place, places)
  }
}

// Whether a place is a town whose name has an ending, and at least four cells before it.
pub spec fn is_long_town(code: Int, places: [Place]) -> Bool {
  hierarchy.is_town(code, places)
    and any place in places { place.code == code and short_names.is_long(place.name) }
}

// Whether a label and then 都, 道, 府, 県, 市, 区, 町 or 村 read as the whole or the start of this
// place's name, after any of its regions. If they end inside a region's name, that region counts.
pub spec fn could_start(label: Str, place: Place, places: [Place]) -> Bool {
  any root: Text {
    roots.is_root_of(root, place.name) and any outer_names: List<Text> {
      hierarchy.are_outer_names(outer_names, place.code, places)
        and names.reads_as(label, root, outer_names)
    }
  }
}

// Whether a label without its ending could mean no other towns, whatever kind of place a viewer
// takes it for.
pub spec fn is_clear_stem(stem: Str, towns: [Int], places: [Place]) -> Bool {
  is_unambiguous(stem, towns, places) and every place in places {
    if could_be_short_for(stem, place, places) or could_start(stem, place, places) {
      hierarchy.are_towns_of(towns, place.code, places)
    }
  }
}

// Whether an area's label could be taken for the short name of a town, and isn't just that town's.
pub spec fn could_be_taken_for(area: Area, town: Int, places: [Place]) -> Bool {
  area.towns != [town] and any place in places {
    place.code == town and could_be_short_for(area.label, place, places)
  }
}

// Makes an atlas as `new` does, but shows towns without a last 市, 町 or 村. A town keeps its
// ending if less than four cells of its name would remain, or if a name could then mean two places.
// It also keeps it if the short name and 都, 道, 府, 県, 市, 区, 町 or 村 start another place's
// name.
export fn Atlas.with_short_names(places: [Place]) -> Atlas fails PlaceProblem {
  // The same lists are accepted, and only the labels differ.
  claim if Atlas.new(places) fails refusal { fails problem and problem == refusal }
  claim if Atlas.new(places) returns whole {
    succeeds
      and result.towns == whole.towns
      and result.areas.size == whole.areas.size
      and every at, area in whole.areas {
        result.areas[at].code == area.code and result.areas[at].towns == area.towns
      }
  }

  // Only a long town loses anything, and that's just its ending. What's left means no other place.
  claim if succeeds and Atlas.new(places) returns whole {
    every at, area in whole.areas {
      label = result.areas[at].label
      label == area.label
        or (is_long_town(area.code, places)
          and short_names.is_stem_of(label, area.label)
          and is_clear_stem(label, area.towns, places))
    }
  }

  // Such a town keeps its ending if a whole label could be taken for it, and only then.
  claim if succeeds and Atlas.new(places) returns whole {
    every at, area in whole.areas {
      may_be_short = is_long_town(area.code, places) and any stem: Text {
        short_names.is_stem_of(stem, area.label) and is_clear_stem(stem, area.towns, places)
      }

      if may_be_short {
        (result.areas[at].label == area.label) == any other_at, other in whole.areas {
          result.areas[other_at].label == other.label
            and could_be_taken_for(other, area.code, places)
        }
      }
    }
  }

  claim terminates
  claim never panics

  whole = Atlas.new(places)
  nodes = hierarchy.arrange(places)
  glossary = Glossary.new(nodes)

  // The glossary says just what the caller's list does.
  prove every area in whole.areas {
    short_names.is_long_town(area.code, glossary) == is_long_town(area.code, places)
  } by {
    long_towns_agree(area.code, glossary, places)
  }

  prove every area in whole.areas {
    every stem: Text {
      if is_long_town(area.code, places) {
        short_names.is_clear_stem(stem, area.towns, glossary)
          == is_clear_stem(stem, area.towns, places)
      }
    }
  } by {
    if is_long_town(area.code, places) { clear_stems_agree(stem, area.code, glossary, places) }
  }

  prove every area in whole.areas {
    every town: Int {
      if is_long_town(town, places) {
        short_names.could_be_taken_for(area, town, glossary)
          == could_be_taken_for(area, town, places)
      }
    }
  } by {
    if is_long_town(town, places) { mistakes_agree(area, town, glossary, places) }
  }

  Atlas { areas: short_names.leave_off(whole.areas, glossary), towns: whole.towns }
}
