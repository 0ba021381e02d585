// Says why the library refused its input.

// Each case holds the code of the place that's at fault.
pub type PlaceProblem =
  | repeated_code(Int)
  | unknown_parent(Int)
  // Following the place's parents never reaches the top.
  | parent_cycle(Int)
  // The name is empty, has a space or an invisible character, or starts with an accent, a voicing
  // mark or a mark for a change.
  | bad_name(Int)
  // Not even the names of its regions tell this town apart from some other place.
  | same_name(Int)

PlaceProblem is Shown {
  fn text(self) -> Text {
    match self {
      :repeated_code(code) => "two places have the code {code}"
      :unknown_parent(code) => "the parent of place {code} isn't in the list"
      :parent_cycle(code) => "the parents of place {code} go round in a circle"
      :bad_name(code) => "the name of place {code} is empty, or has a character that isn't allowed"
      :same_name(code) => "even with its regions, the name of town {code} could mean another place"
    }
  }
}

// Why a bulletin couldn't be made.
pub type Problem =
  // Two different reports have this id.
  | conflicting_reports(Int)
  // A correction names this id, and no report has it.
  | unknown_report(Int)
  // The report with this id is for a region, or for a code that isn't in the atlas.
  | unknown_town(Int)
  // Viewers were told of shaking in the town with this code, which isn't in the atlas.
  | unknown_previous_town(Int)
  // The screen's width or height is less than 1.
  | empty_screen
  // The name of the town with this code doesn't fit on a line.
  | too_narrow(Int)
  // The page limit allows fewer than two lines in all.
  | limit_too_low
  // The screen is narrower than this many cells, which a page limit needs for its closing line.
  | too_narrow_for_limit(Int)

Problem is Shown {
  fn text(self) -> Text {
    match self {
      :conflicting_reports(id) => "two different reports have the id {id}"
      :unknown_report(id) => "there's no report {id} to correct"
      :unknown_town(id) => "report {id} isn't for a town in the atlas"
      :unknown_previous_town(code) => "town {code} of the previous bulletin isn't in the atlas"
      :empty_screen => "the screen's width and height have to be at least 1"
      :too_narrow(code) => "the screen is too narrow for the name of town {code}"
      :limit_too_low => "the page limit allows fewer than two lines in all"
      :too_narrow_for_limit(needed) =>
        "the screen is too narrow for a page limit, which needs a width of {needed} cells"
    }
  }
}
