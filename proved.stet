// Rules that span two calls: from the caller's list of places, through an atlas, to the pages, and
// from one bulletin to the next.

import ./captions
import ./src/atlas as atlases { Atlas }
import ./src/bulletin as bulletins { Bulletin, strength, times_shown }
import ./src/hierarchy { Place, is_town, is_within }
import ./src/layout { Screen }
import ./src/limits as limiting { Limits }
import ./src/reports as reporting { Correction, Intensity, Report }

pub proof fn pages_are_true_to_the_places(
  places: [Place],
  reports: [Report],
  corrections: [Correction],
  screen: Screen,
  previous: Bulletin?,
  limits: Limits,
) {
  // A viewer anywhere inside a named place is never told of shaking that their town didn't report.
  claim if Atlas.new(places) returns atlas
      and captions.compose(atlas, reports, corrections, screen, previous, limits) returns bulletin {
    every entry in bulletin.entries() {
      every town: Int {
        if is_town(town, places) and is_within(town, entry.place, places) {
          reporting.reported(town, entry.intensity, reports, corrections)
        }
      }
    }
  }

  // An entry has just its place's towns, and its text is a mark and then that place's whole name.
  claim if Atlas.new(places) returns atlas
      and captions.compose(atlas, reports, corrections, screen, previous, limits) returns bulletin {
    every entry in bulletin.entries() {
      hierarchy.are_towns_of(entry.towns, entry.place, places) and any label: Text {
        entry.text.bytes == bulletins.mark(entry.change).bytes + label.bytes
          and atlases.is_label_of(label, entry.place, places)
      }
    }
  }

  // Whichever place a viewer takes a name for, it has just the towns that the entry has.
  claim if Atlas.new(places) returns atlas
      and captions.compose(atlas, reports, corrections, screen, previous, limits) returns bulletin {
    every entry in bulletin.entries() {
      any label: Text {
        entry.text.bytes == bulletins.mark(entry.change).bytes + label.bytes
          and atlases.is_unambiguous(label, entry.towns, places)
      }
    }
  }
}

// Viewers aren't silently left believing in shaking that has been corrected away.
pub proof fn overstatement_is_never_lost(
  atlas: Atlas,
  reports: [Report],
  corrections: [Correction],
  screen: Screen,
  previous: Bulletin,
  limits: Limits,
  later_limits: Limits,
) {
  // An overstated town is shown now, or else by the next bulletin if that has no closing line.
  claim if captions.compose(atlas, reports, corrections, screen, previous, limits) returns first
      and captions.compose(atlas, reports, corrections, screen, first, later_limits) returns next
      and next.closing_line() is none {
    every town: Int {
      is_overstated = any intensity: Intensity? {
        reporting.reported(town, intensity, reports, corrections)
          and strength(intensity) < previous.strength_told(town)
      }

      if is_overstated {
        times_shown(first.entries(), town) > 0 or times_shown(next.entries(), town) > 0
      }
    }
  }
}
