// Why the glossary's judgement of a name holds for the caller's list of places.

part of atlas

// Whether a glossary has a true node for each place, and no others.
spec fn is_glossary_of(glossary: Glossary, places: [Place]) -> Bool {
  hierarchy.has_distinct_codes(places)
    and (every place in places {
      any node in glossary.nodes { node.code == place.code }
    })
    and every node in glossary.nodes {
      hierarchy.has_listed_names(node, places)
        and hierarchy.are_towns_of(node.towns, node.code, places)
        and if hierarchy.is_town(node.code, places) { node.towns == [node.code] }
    }
}

// A place has only one list of regions around it, so it's the one that the glossary read.
proof fn regions_agree(glossary: Glossary, places: [Place]) {
  require is_glossary_of(glossary, places)
  claim every node in glossary.nodes {
    every outer_names: List<Text> {
      if hierarchy.are_outer_names(outer_names, node.code, places) {
        outer_names == node.outer_names
      }
    }
  }
}

// The glossary judges a label by the nodes, and they say just what the caller's list does.
proof fn clear_label_is_unambiguous(label: Str, towns: [Int], glossary: Glossary, places: [Place]) {
  require is_glossary_of(glossary, places), not glossary.is_misleading(label, towns)
  claim is_unambiguous(label, towns, places)

  regions_agree(glossary, places)
}

proof fn long_towns_agree(code: Int, glossary: Glossary, places: [Place]) {
  require is_glossary_of(glossary, places)
  claim short_names.is_long_town(code, glossary) == is_long_town(code, places)
}

proof fn meanings_agree(glossary: Glossary, places: [Place]) {
  require is_glossary_of(glossary, places)
  claim every node in glossary.nodes {
    every place in places {
      every text: Text {
        if place.code == node.code {
          could_mean(text, place, places) == names.reads_as(text, node.name, node.outer_names)
        }
      }
    }
  }

  regions_agree(glossary, places)
}

proof fn misleading_agrees(text: Str, town: Int, glossary: Glossary, places: [Place]) {
  require is_glossary_of(glossary, places)
  claim glossary.is_misleading(text, [town]) == not is_unambiguous(text, [town], places)

  meanings_agree(glossary, places)
  only_towns_agree(town, glossary, places)
}

proof fn only_towns_agree(town: Int, glossary: Glossary, places: [Place]) {
  require is_glossary_of(glossary, places)
  claim every node in glossary.nodes {
    hierarchy.are_towns_of([town], node.code, places) == (node.towns == [town])
  } by {
    if hierarchy.are_towns_of([town], node.code, places) { only_town(node.towns, town) }
  }
}

proof fn only_town(towns: [Int], town: Int) {
  require every code: Int { towns.count_of(code) == [town].count_of(code) }
  claim towns == [town]
}

proof fn starts_agree(stem: Str, town: Int, glossary: Glossary, places: [Place]) {
  require is_glossary_of(glossary, places)
  claim roots.starts_another_name(stem, [town], glossary.nodes) == any place in places {
    could_start(stem, place, places) and not hierarchy.are_towns_of([town], place.code, places)
  }

  only_towns_agree(town, glossary, places)
  regions_agree(glossary, places)
}

proof fn clear_stems_agree(stem: Str, town: Int, glossary: Glossary, places: [Place]) {
  require is_glossary_of(glossary, places)
  claim short_names.is_clear_stem(stem, [town], glossary) == is_clear_stem(stem, [town], places)

  misleading_agrees(stem, town, glossary, places)
  starts_agree(stem, town, glossary, places)
  prove every text: Text {
    glossary.is_misleading(text, [town]) == not is_unambiguous(text, [town], places)
  } by {
    misleading_agrees(text, town, glossary, places)
  }
}

proof fn mistakes_agree(area: Area, town: Int, glossary: Glossary, places: [Place]) {
  require is_glossary_of(glossary, places), hierarchy.is_town(town, places)
  claim short_names.could_be_taken_for(area, town, glossary)
    == could_be_taken_for(area, town, places)

  meanings_agree(glossary, places)
}
