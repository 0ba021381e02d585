// Condenses an earthquake's local shaking reports into television caption pages.

// A panic would abort the graphics program, so each index and sum has to be proved safe.
must only panic explicitly

import ./src/atlas { Atlas }
import ./src/bulletin { Bulletin, Change, Entry }
import ./src/changes { History }
import ./src/condense
import ./src/layout { Screen }
import ./src/problem { PlaceProblem, Problem }
import ./src/reports as reporting { Correction, Report }

// Whether the previous bulletin gave a town an intensity.
spec fn was_shown(town: Int, previous: Bulletin?) -> Bool {
  previous is some(aired) and bulletin.strength_shown(aired.entries(), town) > 0
}

// Whether an entry says how its towns differ from the previous bulletin.
spec fn has_right_change(entry: Entry, previous: Bulletin?) -> Bool {
  aired = previous else return entry.change is :unchanged
  now = bulletin.strength(entry.intensity)
  town_changes = entry.towns.map(
    town => changes.change_between(bulletin.strength_shown(aired.entries(), town), now)
  )
  changes.sums_up(entry.change, town_changes)
}

// Makes the pages for one earthquake. Pass all its reports so far, in any order, and all its
// corrections, oldest first. Changes since `previous` are marked, and with none, nothing is.
export fn compose(
  atlas: Atlas,
  reports: [Report],
  corrections: [Correction],
  screen: Screen,
  previous: Bulletin?,
) -> Bulletin fails Problem {
  // Stronger shaking always comes first.
  claim if succeeds { bulletin.is_strongest_first(result.entries()) }

  // A name stands for all its place's towns, and each of them reported the intensity that's shown.
  claim if succeeds {
    every entry in result.entries() {
      condense.is_from_atlas(entry, atlas) and every town in entry.towns {
        reporting.reported(town, entry.intensity, reports, corrections)
      }
    }
  }

  // No town that reported is left out.
  claim if succeeds {
    every report in reports {
      if reporting.corrected(report, corrections) is not none {
        condense.shows(result.entries(), report.town)
      }
    }
  }

  // A town is shown exactly once if it has a report or has just lost it, and otherwise not at all.
  claim if succeeds {
    every town: Int {
      is_due = reporting.has_report(town, reports, corrections) or was_shown(town, previous)
      bulletin.times_shown(result.entries(), town) == if is_due { 1 } else { 0 }
    }
  }

  // A withdrawn town is listed by its own name.
  claim if succeeds {
    every entry in result.entries() { entry.intensity is not none or entry.towns == [entry.place] }
  }

  // Whatever changed is marked, and nothing else is.
  claim if succeeds {
    every entry in result.entries() { has_right_change(entry, previous) }
  }

  // Every page fits the screen, and no name is cut.
  claim if succeeds {
    every page in result.pages { layout.fits(page, screen) and layout.reads_correctly(page) }
  }

  now = reporting.by_town(atlas.towns, reports, corrections)
  before = if previous is some(aired) { changes.shown_by(aired, atlas.towns) } else { now }
  layout.lay_out(condense.entries(atlas, History { before, now }, screen.width), screen)
}

// Returns the width that the atlas's longest town needs when it's marked. Check the screen against
// it at start-up, since `compose` never finds a screen this wide too narrow.
export fn safe_width(atlas: Atlas) -> Int {
  var widest = 1
  for area in atlas.areas {
    if area.is_region() { continue }
    for change in Change.all {
      widest = max(widest, layout.width_needed(bulletin.mark(change) + area.label))
    }
  }

  widest
}

// Returns a message for a log, in English.
export fn explain(problem: Problem) -> Text { "{problem}" }

// Returns a message for a log, in English.
export fn explain_place(problem: PlaceProblem) -> Text { "{problem}" }
