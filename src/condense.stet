// Chooses the names to show, and their order.

import ./atlas { Area, Atlas }
import ./bulletin { Entry }
import ./changes { History }
import ./layout
import ./reports { Intensity }

// Returns names for all the towns that have an intensity, strongest first, and then for those that
// were withdrawn. Equals are in the atlas's order. The largest region whose towns all have the same
// intensity stands for them, if its name fits on a line.
pub fn entries(atlas: Atlas, history: History, screen_width: Int) -> List<Entry> {
  var chosen = List<Entry>()
  for intensity in reverse Intensity.all {
    chosen.append(entries_at(intensity, atlas, history, screen_width))
  }

  chosen + entries_at(none, atlas, history, screen_width)
}

fn entries_at(
  intensity: Intensity?,
  atlas: Atlas,
  history: History,
  screen_width: Int,
) -> List<Entry> {
  var chosen = List<Entry>(), shown = Set<Int>()

  // A region comes before its contents, so it gets the first chance to stand for them.
  for area in atlas.areas {
    if not area.towns.all(town => history.is_listed_at(town, intensity) and not shown.has(town)) {
      continue
    }

    entry = entry_for(area, intensity, history)
    if area.is_region() and (intensity is none or layout.width_needed(entry.text) > screen_width) {
      continue
    }

    shown.extend(area.towns)
    chosen.push(entry)
  }

  chosen
}

fn entry_for(area: Area, intensity: Intensity?, history: History) -> Entry {
  change = history.change_of(area.towns)
  text = bulletin.mark(change) + area.label
  Entry { place: area.code, text, intensity, change, towns: area.towns }
}
