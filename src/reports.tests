fn report(id: Int, town: Int, intensity: Intensity) -> Report { Report { id, town, intensity } }
fn fix(id: Int, intensity: Intensity?) -> Correction { Correction { report: id, intensity } }

fn of_town_10(reports: [Report], corrections: [Correction]) -> Intensity? {
  by_town(Set.of([10, 20]), reports, corrections).get(10)
}

test "a town has its strongest report, in whatever order they came" {
  weak = report(1, 10, :five_lower)
  strong = report(2, 10, :five_upper)
  expect of_town_10([weak, strong], []) == :five_upper
  expect of_town_10([strong, weak, report(3, 20, :seven)], []) == :five_upper
}

test "the last correction of a report wins, even if it's weaker" {
  expect of_town_10([report(1, 10, :four)], [fix(1, :seven), fix(1, :two)]) == :two
  expect of_town_10([report(1, 10, :four)], [fix(1, none), fix(1, :three)]) == :three
}

test "withdrawing a report leaves the town's others" {
  reports = [report(1, 10, :seven), report(2, 10, :three)]
  expect of_town_10(reports, [fix(1, none)]) == :three
  expect of_town_10(reports, [fix(1, none), fix(2, none)]) is none
}

test "a report that's sent twice is corrected once and for all" {
  expect of_town_10([report(1, 10, :seven), report(1, 10, :seven)], [fix(1, :one)]) == :one
}

test "reports that can't be trusted are refused by their id" {
  other = each(report(1, 10, :two), report(1, 20, :one))
  expect of_town_10([report(1, 10, :one), other], []) fails :conflicting_reports(1)
  expect of_town_10([report(1, 10, :one)], [fix(2, :two)]) fails :unknown_report(2)
  expect of_town_10([report(7, 99, :one)], []) fails :unknown_town(7)
}

test "a report for an unknown town can be withdrawn" {
  expect of_town_10([report(1, 10, :one), report(7, 99, :one)], [fix(7, none)]) == :one
}
