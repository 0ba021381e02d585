// Works out each town's intensity from the reports and their corrections.

import ./problem { Problem }

// The Japan Meteorological Agency's scale, weakest first.
pub type Intensity =
  | one
  | two
  | three
  | four
  | five_lower
  | five_upper
  | six_lower
  | six_upper
  | seven

// The shaking at one station. A town may have several.
pub data Report {
  // Any number that corrections can refer to, such as the station's code.
  id: Int,
  town: Int,
  intensity: Intensity,
}

pub data Correction {
  // The id of the report to correct.
  report: Int,
  // The right intensity, or none to withdraw the report.
  intensity: Intensity?,
}

// What a report says after its last correction.
pub spec fn corrected(report: Report, corrections: [Correction]) -> Intensity? {
  last = corrections.last() else return report.intensity
  if last.report == report.id { return last.intensity }
  corrected(report, corrections[..corrections.size - 1])
}

// Whether a town has a report that hasn't been withdrawn.
pub spec fn has_report(town: Int, reports: [Report], corrections: [Correction]) -> Bool {
  any report in reports {
    report.town == town and corrected(report, corrections) is not none
  }
}

// Whether each town has the strongest of its corrected reports, and only such towns are there.
pub spec fn is_strongest_by_town(
  intensities: Map<Int, Intensity>,
  reports: [Report],
  corrections: [Correction],
) -> Bool {
  is_never_understated = every report in reports {
    if corrected(report, corrections) is some(said) {
      intensities.get(report.town) is some(kept) and Int(kept) >= Int(said)
    }
  }

  is_never_invented = every town, kept in intensities {
    any report in reports {
      report.town == town and corrected(report, corrections) == kept
    }
  }

  is_never_understated and is_never_invented
}

// Whether the strongest of a town's corrected reports has this intensity, or for none, whether the
// town has no report left.
pub spec fn reported(
  town: Int,
  intensity: Intensity?,
  reports: [Report],
  corrections: [Correction],
) -> Bool {
  has_none_stronger = every report in reports {
    if report.town == town and corrected(report, corrections) is some(said) {
      intensity is some(shown) and Int(shown) >= Int(said)
    }
  }

  has_none_stronger
    and (intensity is none or any report in reports {
      report.town == town and corrected(report, corrections) == intensity
    })
}

// Whether two different reports have this id.
pub spec fn is_conflicting(id: Int, reports: [Report]) -> Bool {
  any one in reports {
    any other in reports { one.id == id and other.id == id and one != other }
  }
}

// Whether a correction names this id, and no report has it.
pub spec fn is_missing(id: Int, reports: [Report], corrections: [Correction]) -> Bool {
  (any correction in corrections { correction.report == id })
    and every report in reports { report.id != id }
}

// Whether a report with this id is for none of the towns, and hasn't been withdrawn.
pub spec fn is_misplaced(
  id: Int,
  towns: Set<Int>,
  reports: [Report],
  corrections: [Correction],
) -> Bool {
  any report in reports {
    report.id == id and corrected(report, corrections) is not none and not towns.has(report.town)
  }
}

pub spec fn are_sound(towns: Set<Int>, reports: [Report], corrections: [Correction]) -> Bool {
  every id: Int {
    not is_conflicting(id, reports)
      and not is_missing(id, reports, corrections)
      and not is_misplaced(id, towns, reports, corrections)
  }
}

// Returns the intensity of each town that has a report left after the corrections.
pub fn by_town(towns: Set<Int>, reports: [Report], corrections: [Correction]) -> Map<Int, Intensity>
    fails Problem {
  claim if succeeds { is_strongest_by_town(result, reports, corrections) }
  claim if succeeds {
    every town, _ in result { towns.has(town) }
  }

  claim if succeeds { are_sound(towns, reports, corrections) }
  claim if fails problem {
    match problem {
      :conflicting_reports(id) => is_conflicting(id, reports)
      :unknown_report(id) => is_missing(id, reports, corrections)
      :unknown_town(id) => is_misplaced(id, towns, reports, corrections)
      else => false
    }
  }

  check_ids(reports, corrections)
  latest = latest_corrections(corrections)
  var intensities = Map<Int, Intensity>()
  for report in reports {
    standing = if latest.get(report.id) is some(fix) { fix.intensity } else { report.intensity }
    intensity = standing else continue
    if not towns.has(report.town) { fail :unknown_town(report.id) }
    keep_strongest(edit intensities, report.town, intensity)
  }

  intensities
}

// A feed may send the same report twice. But if the two differ, nothing says which one is right.
fn check_ids(reports: [Report], corrections: [Correction]) fails Problem {
  claim if succeeds {
    every id: Int {
      not is_conflicting(id, reports) and not is_missing(id, reports, corrections)
    }
  }

  claim if fails problem {
    match problem {
      :conflicting_reports(id) => is_conflicting(id, reports)
      :unknown_report(id) => is_missing(id, reports, corrections)
      else => false
    }
  }

  var by_id = Map<Int, Report>()
  for at, report in reports {
    invariant every done in reports[..at] { by_id.get(done.id) == done }
    invariant every id, kept in by_id { kept.id == id and reports.has(kept) }

    if by_id.get_or_insert(report.id, report) != report { fail :conflicting_reports(report.id) }
  }

  if corrections.first_where(correction => not by_id.has(correction.report)) is some(stray) {
    fail :unknown_report(stray.report)
  }
}

fn latest_corrections(corrections: [Correction]) -> Map<Int, Correction> {
  claim every report: Report {
    corrected(report, corrections)
      == if result.get(report.id) is some(fix) { fix.intensity } else { report.intensity }
  }

  var latest = Map<Int, Correction>()
  for correction in corrections { latest[correction.report] = correction }

  latest
}

pub fn keep_strongest(edit intensities: Map<Int, Intensity>, town: Int, intensity: Intensity) {
  if intensities.get(town) is some(kept) and Int(kept) >= Int(intensity) { return }
  intensities[town] = intensity
}
