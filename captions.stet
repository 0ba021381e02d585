// Condenses an earthquake's local shaking reports into television caption pages.

// A panic would abort the graphics program, so each index and sum has to be proved safe.
must only panic explicitly

part src/proofs/captions

import ./src/atlas { Atlas }
import ./src/bulletin { Bulletin, Change, Entry, Line, strength, times_shown }
import ./src/changes { History }
import ./src/condense
import ./src/layout { Screen }
import ./src/limits as limiting { Limits }
import ./src/problem { PlaceProblem, Problem }
import ./src/ranking
import ./src/reports as reporting { Correction, Intensity, Report }
import ./src/page_limit
import ./src/width { cells_of }

// Makes the pages for one earthquake. Pass all its reports so far, in any order, and all its
// corrections, oldest first. `previous` is the bulletin that last went on air. Changes from what
// viewers were told, by it or before it, are marked, and with none, nothing is.
export fn compose(
  atlas: Atlas,
  reports: [Report],
  corrections: [Correction],
  screen: Screen,
  previous: Bulletin?,
  limits: Limits = Limits {},
) -> Bulletin fails Problem {
  spec is_input_good = reporting.are_sound(atlas.towns, reports, corrections)
    and (every town: Int { atlas.towns.has(town) or not was_told(town, previous) })
    and screen.width >= 1
    and screen.height >= 1
    and limits.allow_two_lines(screen)
    and limits.suit_width(screen, atlas.towns.size)

  // Good input always gets a bulletin on a screen of the safe width, and bad input never gets one.
  claim if is_input_good and screen.width >= safe_width(atlas) { succeeds }
  claim if succeeds { is_input_good }

  // On any screen, a refusal names a real fault.
  claim if fails problem {
    match problem {
      :conflicting_reports(id) => reporting.is_conflicting(id, reports)
      :unknown_report(id) => reporting.is_missing(id, reports, corrections)
      :unknown_town(id) => reporting.is_misplaced(id, atlas.towns, reports, corrections)
      :unknown_previous_town(town) => was_told(town, previous) and not atlas.towns.has(town)
      :empty_screen => screen.width < 1 or screen.height < 1
      :too_narrow(town) => any intensity: Intensity? {
        reporting.reported(town, intensity, reports, corrections)
          and is_due_at(town, intensity, previous, limits)
          and is_too_wide(town, change_since(previous, town, intensity), atlas, screen)
      }
      :limit_too_low => not limits.allow_two_lines(screen)
      :too_narrow_for_limit(_) => not limits.suit_width(screen, atlas.towns.size)
    }
  }

  // Stronger shaking always comes first.
  claim if succeeds { bulletin.is_strongest_first(result.entries()) }

  // A name stands for all its place's towns, and each of them reported the intensity that's shown.
  claim if succeeds {
    every entry in result.entries() {
      condense.is_from_atlas(entry, atlas) and every town in entry.towns {
        reporting.reported(town, entry.intensity, reports, corrections)
      }
    }
  }

  // Only a due town is shown, and only once.
  claim if succeeds {
    every town: Int {
      times_shown(result.entries(), town)
        <= if is_due(town, reports, corrections, previous, limits) { 1 } else { 0 }
    }
  }

  // With no closing line, every due town is shown.
  claim if succeeds and result.closing_line() is none {
    every town: Int {
      times_shown(result.entries(), town)
        == if is_due(town, reports, corrections, previous, limits) { 1 } else { 0 }
    }
  }

  // No due town is left out while a lighter name is shown, and a tie goes to an overstated town.
  claim if succeeds {
    every town: Int {
      every intensity: Intensity? {
        if reporting.reported(town, intensity, reports, corrections)
            and is_due_at(town, intensity, previous, limits)
            and times_shown(result.entries(), town) == 0 {
          every entry in result.entries() { may_go_ahead(entry, town, intensity, previous) }
        }
      }
    }
  }

  // A closing line comes last, and tells the truth about the due towns that were left out.
  claim if succeeds { result.closes_only_at_end() }
  claim if succeeds and result.closing_line() is some(line) {
    left_out = atlas.towns.keys().filter(town => {
      is_due(town, reports, corrections, previous, limits)
        and times_shown(result.entries(), town) == 0
    })

    is_truthful(line, left_out, reports, corrections)
  }

  // A bulletin keeps to its page limit, and with no limit it has no closing line.
  claim if succeeds {
    if limits.pages is some(limit) {
      result.pages.size <= limit
    } else {
      result.closing_line() is none
    }
  }

  // A withdrawn town is listed by its own name.
  claim if succeeds {
    every entry in result.entries() { entry.intensity is not none or entry.towns == [entry.place] }
  }

  // Whatever changed is marked, and nothing else is.
  claim if succeeds {
    every entry in result.entries() { has_right_change(entry, previous) }
  }

  // Whenever a town is shown weaker than viewers were last told, the name that stands for it has ↓.
  claim if succeeds {
    every entry in result.entries() { shows_each_fall(entry, previous) }
  }

  // The next bulletin is judged against what viewers saw last, however long ago that was.
  claim if succeeds {
    every town: Int {
      result.strength_told(town)
        == if times_shown(result.entries(), town) > 0 {
          bulletin.strength_shown(result.entries(), town)
        } else {
          strength_told(town, previous)
        }
    }
  }

  // Every page fits the screen, and no name is cut.
  claim if succeeds {
    every page in result.pages { layout.fits(page, screen) and layout.reads_correctly(page) }
  }

  // No input can hang the graphics program, or abort it.
  claim terminates
  claim never panics

  limits.check(screen, atlas.towns.size)
  now = reporting.by_town(atlas.towns, reports, corrections)
  told = if previous is some(aired) { changes.told_by(aired, atlas.towns) } else { Map() }
  history = History { told, now, lowest: limits.lowest, is_first: previous is none }
  proof towns_agree(history, reports, corrections, previous, limits)

  entries = condense.entries(atlas, history, screen.width)
  proof entries_agree(entries, history, atlas, reports, corrections, screen, previous, limits)

  var made = page_limit.lay_out(entries, atlas.towns, history, screen, limits.pages)
  made.remembered = history.to_remember(made)
  proof omissions_agree(made.entries(), history, atlas, reports, corrections, previous, limits)
  made
}

// Returns the width that the atlas's longest town needs when it's marked. Check the screen against
// it at start-up, since `compose` never finds a screen this wide too narrow.
export fn safe_width(atlas: Atlas) -> Int {
  claim result >= 1
  claim every area in atlas.areas {
    area.towns != [area.code] or layout.width_alone(area.label) + 2 <= result
  }

  // It asks for no more than some town needs.
  claim result == 1 or any area in atlas.areas {
    area.towns == [area.code] and layout.width_alone(area.label) + 2 == result
  }

  var widest = 1
  for area in atlas.areas {
    if not area.is_region() {
      widest = max(widest, layout.width_needed(area.label) + bulletin.mark_cells)
    }
  }

  widest
}

// Returns a message for a log, in English.
export fn explain(problem: Problem) -> Text { "{problem}" }

// Returns a message for a log, in English.
export fn explain_place(problem: PlaceProblem) -> Text { "{problem}" }

// The rest of this file defines the terms that `compose`'s claims use.

// The strength that a town was last shown with, or 0 if it never was, or has been withdrawn since.
spec fn strength_told(town: Int, previous: Bulletin?) -> Int {
  if previous is some(aired) { aired.strength_told(town) } else { 0 }
}

spec fn was_told(town: Int, previous: Bulletin?) -> Bool { strength_told(town, previous) > 0 }

spec fn is_overstated_at(town: Int, intensity: Intensity?, previous: Bulletin?) -> Bool {
  strength(intensity) < strength_told(town, previous)
}

// Whether a town that now has this intensity is overstated, or is strong enough to show.
spec fn is_due_at(town: Int, intensity: Intensity?, previous: Bulletin?, limits: Limits) -> Bool {
  is_overstated_at(town, intensity, previous)
    or (intensity is not none and strength(intensity) >= strength(limits.lowest))
}

spec fn is_due(
  town: Int,
  reports: [Report],
  corrections: [Correction],
  previous: Bulletin?,
  limits: Limits,
) -> Bool {
  any intensity: Intensity? {
    reporting.reported(town, intensity, reports, corrections)
      and is_due_at(town, intensity, previous, limits)
  }
}

// The stronger of what a town has now and what viewers were told. A name has its heaviest town's.
spec fn weight(town: Int, intensity: Intensity?, previous: Bulletin?) -> Int {
  max(strength(intensity), strength_told(town, previous))
}

// Whether a name may have room while a town with this intensity waits. It mustn't be lighter, and
// if it's just as heavy as an overstated town, it has to have one too.
spec fn may_go_ahead(entry: Entry, town: Int, intensity: Intensity?, previous: Bulletin?) -> Bool {
  opaque

  any shown in entry.towns {
    lead = weight(shown, entry.intensity, previous) - weight(town, intensity, previous)
    may_win_tie = is_overstated_at(shown, entry.intensity, previous)
      or not is_overstated_at(town, intensity, previous)
    lead > 0 or (lead == 0 and may_win_tie)
  }
}

// What has happened to a town that now has this intensity.
spec fn change_since(previous: Bulletin?, town: Int, intensity: Intensity?) -> Change {
  aired = previous else return :unchanged
  changes.change_between(aired.strength_told(town), strength(intensity))
}

spec fn has_right_change(entry: Entry, previous: Bulletin?) -> Bool {
  town_changes = entry.towns.map(town => change_since(previous, town, entry.intensity))
  changes.sums_up(entry.change, town_changes)
}

spec fn shows_each_fall(entry: Entry, previous: Bulletin?) -> Bool {
  every town in entry.towns {
    if entry.intensity is not none and is_overstated_at(town, entry.intensity, previous) {
      entry.change is :lowered and entry.text.bytes.starts_with("↓")
    }
  }
}

// Whether a town's name and the mark for a change don't fit on a line of their own.
spec fn is_too_wide(town: Int, change: Change, atlas: Atlas, screen: Screen) -> Bool {
  any area in atlas.areas {
    area.code == town
      and area.towns == [town]
      and layout.width_alone(area.label) + cells_of(bulletin.mark(change)) > screen.width
  }
}

// Whether a closing line counts those of some towns that have a report, or all of them if none has,
// and gives the strongest of their intensities.
spec fn is_truthful(
  line: Line,
  towns: [Int],
  reports: [Report],
  corrections: [Correction],
) -> Bool {
  with_report = towns.count(town => reporting.has_report(town, reports, corrections))
  line.left_out is some(count)
    and count == (if with_report > 0 { with_report } else { towns.size })
    and (any town in towns {
      reporting.reported(town, line.intensity, reports, corrections)
    })
    and every report in reports {
      if towns.has(report.town) {
        strength(reporting.corrected(report, corrections)) <= strength(line.intensity)
      }
    }
}
