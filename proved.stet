// Rules that span two calls: from the caller's list of places, through an atlas, to the pages, and
// from one bulletin to the next.

import ./captions
import ./src/atlas as atlases { Atlas }
import ./src/bulletin as bulletins { Bulletin, strength, times_shown }
import ./src/short_names
import ./src/hierarchy { Place, is_town, is_within }
import ./src/layout { Screen }
import ./src/limits as limiting { Limits }
import ./src/reports as reporting { Correction, Intensity, Report }

pub proof fn pages_are_true_to_the_places(
  places: [Place],
  reports: [Report],
  corrections: [Correction],
  screen: Screen,
  previous: Bulletin?,
  limits: Limits,
) {
  // A viewer anywhere inside a named place is never told of shaking that their town didn't report.
  claim if Atlas.new(places) returns atlas
      and captions.compose(atlas, reports, corrections, screen, previous, limits) returns bulletin {
    every entry in bulletin.entries() {
      every town: Int {
        if is_town(town, places) and is_within(town, entry.place, places) {
          reporting.reported(town, entry.intensity, reports, corrections)
        }
      }
    }
  }

  // An entry has just its place's towns, and its text is a mark and then that place's whole name.
  claim if Atlas.new(places) returns atlas
      and captions.compose(atlas, reports, corrections, screen, previous, limits) returns bulletin {
    every entry in bulletin.entries() {
      hierarchy.are_towns_of(entry.towns, entry.place, places) and any label: Text {
        entry.text.bytes == bulletins.mark(entry.change).bytes + label.bytes
          and atlases.is_label_of(label, entry.place, places)
      }
    }
  }

  // Whichever place a viewer takes a name for, it has just the towns that the entry has.
  claim if Atlas.new(places) returns atlas
      and captions.compose(atlas, reports, corrections, screen, previous, limits) returns bulletin {
    every entry in bulletin.entries() {
      any label: Text {
        entry.text.bytes == bulletins.mark(entry.change).bytes + label.bytes
          and atlases.is_unambiguous(label, entry.towns, places)
      }
    }
  }
}

pub proof fn short_names_are_true_to_the_places(
  places: [Place],
  reports: [Report],
  corrections: [Correction],
  screen: Screen,
  previous: Bulletin?,
  limits: Limits,
) {
  // An entry has just its place's towns, and each of them reported the shaking that's shown.
  claim if Atlas.with_short_names(places) returns atlas
      and captions.compose(atlas, reports, corrections, screen, previous, limits) returns bulletin {
    every entry in bulletin.entries() {
      hierarchy.are_towns_of(entry.towns, entry.place, places) and every town: Int {
        if is_town(town, places) and is_within(town, entry.place, places) {
          reporting.reported(town, entry.intensity, reports, corrections)
        }
      }
    }
  }

  // After its mark comes its place's whole name, or else a town's with just the ending left off.
  // Either way, any place whose whole name reads like that has just the entry's towns.
  claim if Atlas.with_short_names(places) returns atlas
      and captions.compose(atlas, reports, corrections, screen, previous, limits) returns bulletin {
    every entry in bulletin.entries() {
      any label: Text {
        entry.text.bytes == bulletins.mark(entry.change).bytes + label.bytes
          and atlases.is_unambiguous(label, entry.towns, places)
          and any whole: Text {
            atlases.is_label_of(whole, entry.place, places)
              and (label == whole
                or (is_town(entry.place, places) and short_names.is_stem_of(label, whole)))
          }
      }
    }
  }
}

// Leaving an ending off never makes viewers in one town take another place's shaking for theirs.
pub proof fn short_names_mislead_nobody(places: [Place]) {
  // If a name could be read as a place that has lost its ending, and either of the two really has,
  // then they have the same towns.
  claim if Atlas.new(places) returns whole and Atlas.with_short_names(places) returns short {
    every at, area in short.areas {
      every other_at, other in short.areas {
        is_either_short =
          area.label != whole.areas[at].label or other.label != whole.areas[other_at].label
        every place in places {
          if is_either_short
              and place.code == other.code
              and atlases.could_be_short_for(area.label, place, places) {
            hierarchy.are_towns_of(area.towns, place.code, places)
          }
        }
      }
    }
  }

  // A short name and a kind of place never start the name of a place with other towns.
  claim if Atlas.new(places) returns whole and Atlas.with_short_names(places) returns short {
    every at, area in short.areas {
      every place in places {
        if area.label != whole.areas[at].label and atlases.could_start(area.label, place, places) {
          hierarchy.are_towns_of(area.towns, place.code, places)
        }
      }
    }
  }
}

// Viewers aren't silently left believing in shaking that has been corrected away.
pub proof fn overstatement_is_never_lost(
  atlas: Atlas,
  reports: [Report],
  corrections: [Correction],
  screen: Screen,
  previous: Bulletin,
  limits: Limits,
  later_limits: Limits,
) {
  // An overstated town is shown now, or else by the next bulletin if that has no closing line.
  claim if captions.compose(atlas, reports, corrections, screen, previous, limits) returns first
      and captions.compose(atlas, reports, corrections, screen, first, later_limits) returns next
      and next.closing_line() is none {
    every town: Int {
      is_overstated = any intensity: Intensity? {
        reporting.reported(town, intensity, reports, corrections)
          and strength(intensity) < previous.strength_told(town)
      }

      if is_overstated {
        times_shown(first.entries(), town) > 0 or times_shown(next.entries(), town) > 0
      }
    }
  }
}
