// Condenses an earthquake's local shaking reports into television caption pages.

import ./src/atlas { Atlas }
import ./src/bulletin { Bulletin }
import ./src/condense
import ./src/layout { Screen }
import ./src/problem { Problem }
import ./src/reports as reporting { Correction, Report }

// Makes the pages for one earthquake. Pass all its reports so far, in any order, and all its
// corrections, oldest first.
export fn compose(
  atlas: Atlas,
  reports: [Report],
  corrections: [Correction],
  screen: Screen,
) -> Bulletin fails Problem {
  intensities = reporting.by_town(atlas.towns, reports, corrections)
  layout.lay_out(condense.entries(atlas, intensities, screen.width), screen)
}
