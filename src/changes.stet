// Compares the towns' intensities with those that the previous bulletin showed.

import ./bulletin { Bulletin, Change }
import ./problem { Problem }
import ./reports { Intensity }

// Each town's intensity in the previous bulletin and in this one.
pub data History { before: Map<Int, Intensity>, now: Map<Int, Intensity> }

// Returns the intensity of each town that a bulletin showed, by its own name or by a region's.
pub fn shown_by(previous: Bulletin, towns: Set<Int>) -> Map<Int, Intensity> fails Problem {
  var shown = Map<Int, Intensity>()
  for page in previous.pages {
    for line in page.lines {
      for entry in line.entries {
        intensity = entry.intensity else continue
        for town in entry.towns {
          // It would have to be shown as withdrawn, and there's no name for it.
          if not towns.has(town) { fail :unknown_previous_town(town) }
          reports.keep_strongest(edit shown, town, intensity)
        }
      }
    }
  }

  shown
}

// Whether a town goes under this intensity's heading, or for none, among the withdrawn.
pub fn History.is_listed_at(self, town: Int, intensity: Intensity?) -> Bool {
  @now.get(town) == intensity and (@now.has(town) or @before.has(town))
}

// Returns what happened to all of some towns, or `mixed` if they differ.
pub fn History.change_of(self, towns: [Int]) -> Change {
  first = @change_of_town(towns.first() else panic("every place has a town"))
  if towns.all(town => @change_of_town(town) == first) { first } else { :mixed }
}

fn History.change_of_town(self, town: Int) -> Change {
  now = @now.get(town) else return if @before.has(town) { :withdrawn } else { :unchanged }
  before = @before.get(town) else return :added
  if Int(now) > Int(before) {
    :raised
  } else if Int(now) < Int(before) {
    :lowered
  } else {
    :unchanged
  }
}
