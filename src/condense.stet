// Chooses the names to show, and their order.

import ./atlas { Area, Atlas }
import ./bulletin { Entry, is_strongest_first, strength, times_shown }
import ./changes { History }
import ./layout
import ./reports { Intensity }

// Whether an entry has the name and all the towns of a place in the atlas.
pub spec fn is_from_atlas(entry: Entry, atlas: Atlas) -> Bool {
  any area in atlas.areas {
    area.code == entry.place
      and area.towns == entry.towns
      and entry.text.bytes == bulletin.mark(entry.change).bytes + area.label.bytes
  }
}

// Whether an entry has its towns' intensity and change, and is a single town if it's withdrawn.
pub spec fn is_accurate(entry: Entry, history: History) -> Bool {
  (every town in entry.towns { history.now.get(town) == entry.intensity })
    and (entry.intensity is not none or entry.towns == [entry.place])
    and changes.sums_up(entry.change, history.changes_in(entry.towns))
}

// A ＊ wouldn't tell viewers that any town fell, so it never stands for an overstated one.
pub spec fn hides_no_fall(entry: Entry, history: History) -> Bool {
  entry.change is not :mixed or every town in entry.towns { not history.is_overstated(town) }
}

// Only a town is ever chosen though its name doesn't fit.
pub spec fn fits_or_is_town(entry: Entry, screen_width: Int) -> Bool {
  layout.width_alone(entry.text) <= screen_width or entry.towns == [entry.place]
}

pub spec fn is_good_choice(
  entry: Entry,
  atlas: Atlas,
  history: History,
  screen_width: Int,
) -> Bool {
  is_from_atlas(entry, atlas)
    and is_accurate(entry, history)
    and hides_no_fall(entry, history)
    and fits_or_is_town(entry, screen_width)
}

// Returns names for the due towns that have an intensity, strongest first, and then for those that
// were withdrawn. Equals are in the atlas's order. The largest region whose towns all have the same
// intensity stands for them, if its name fits on a line and all or none of them are overstated.
pub fn entries(atlas: Atlas, history: History, screen_width: Int) -> List<Entry> {
  claim is_strongest_first(result)
  claim every entry in result { is_good_choice(entry, atlas, history, screen_width) }
  claim every town: Int {
    is_due = atlas.towns.has(town) and history.is_due(town)
    times_shown(result, town) == if is_due { 1 } else { 0 }
  }

  var chosen = List<Entry>()
  for at, intensity in reverse Intensity.all {
    invariant is_strongest_first(chosen)
      and every entry in chosen { strength(entry.intensity) > at }
    invariant every entry in chosen { is_good_choice(entry, atlas, history, screen_width) }
    invariant every town: Int {
      is_done =
        atlas.towns.has(town) and history.is_due(town) and strength(history.now.get(town)) > at
      times_shown(chosen, town) == if is_done { 1 } else { 0 }
    }

    chosen.append(entries_at(intensity, atlas, history, screen_width))
  }

  chosen + entries_at(none, atlas, history, screen_width)
}

fn entries_at(
  intensity: Intensity?,
  atlas: Atlas,
  history: History,
  screen_width: Int,
) -> List<Entry> {
  claim every entry in result {
    entry.intensity == intensity and is_good_choice(entry, atlas, history, screen_width)
  }

  claim every town: Int {
    belongs = atlas.towns.has(town) and history.is_listed_at(town, intensity)
    times_shown(result, town) == if belongs { 1 } else { 0 }
  }

  var chosen = List<Entry>(), shown = Set<Int>()

  // A region comes before its contents, so it gets the first chance to stand for them.
  for at, area in atlas.areas {
    invariant every entry in chosen {
      entry.intensity == intensity and is_good_choice(entry, atlas, history, screen_width)
    }

    invariant every town in shown {
      atlas.towns.has(town) and history.is_listed_at(town, intensity)
    }

    invariant every town: Int {
      times_shown(chosen, town) == if shown.has(town) { 1 } else { 0 }
    }

    invariant every done in atlas.areas[..at] {
      if done.towns == [done.code] and history.is_listed_at(done.code, intensity) {
        shown.has(done.code)
      }
    }

    if not area.towns.all(town => history.is_listed_at(town, intensity) and not shown.has(town)) {
      continue
    }

    // Such a region's ＊ wouldn't tell viewers that any town fell.
    if history.is_partly_overstated(area.towns) { continue }

    entry = entry_for(area, intensity, history)
    if area.is_region() and (intensity is none or layout.width_needed(entry.text) > screen_width) {
      continue
    }

    shown.extend(area.towns)
    chosen.push(entry)
  }

  chosen
}

fn entry_for(area: Area, intensity: Intensity?, history: History) -> Entry {
  proved require area.towns.size >= 1

  change = history.change_of(area.towns)
  text = bulletin.mark(change) + area.label
  Entry { place: area.code, text, intensity, change, towns: area.towns }
}
