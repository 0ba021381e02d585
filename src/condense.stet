// Chooses the names to show, and their order.

import ./atlas { Atlas }
import ./bulletin { Entry }
import ./layout
import ./reports { Intensity }

// Returns names for all the towns that have an intensity, strongest first, and then in the atlas's
// order. The largest region whose towns all agree stands for them, if its name fits on a line.
pub fn entries(atlas: Atlas, intensities: Map<Int, Intensity>, screen_width: Int) -> List<Entry> {
  var chosen = List<Entry>()
  for intensity in reverse Intensity.all {
    chosen.append(entries_at(intensity, atlas, intensities, screen_width))
  }

  chosen
}

fn entries_at(
  intensity: Intensity,
  atlas: Atlas,
  intensities: Map<Int, Intensity>,
  screen_width: Int,
) -> List<Entry> {
  var chosen = List<Entry>(), shown = Set<Int>()

  // A region comes before its contents, so it gets the first chance to stand for them.
  for area in atlas.areas {
    if not area.towns.all(town => intensities.get(town) == intensity and not shown.has(town)) {
      continue
    }

    entry = Entry { place: area.code, text: area.label, intensity, towns: area.towns }
    is_region = area.towns.size > 1
    if is_region and layout.width_needed(entry.text) > screen_width { continue }
    shown.extend(area.towns)
    chosen.push(entry)
  }

  chosen
}
