// Says why the library refused its input.

// Each case holds the code of the place that's at fault.
pub type PlaceProblem =
  | repeated_code(Int)
  | unknown_parent(Int)
  // Following the place's parents never reaches the top.
  | parent_cycle(Int)

PlaceProblem is Shown {
  fn text(self) -> Text {
    match self {
      :repeated_code(code) => "two places have the code {code}"
      :unknown_parent(code) => "the parent of place {code} isn't in the list"
      :parent_cycle(code) => "the parents of place {code} go round in a circle"
    }
  }
}
