// The captions that the caller gets back.

import ./reports { Intensity }
import ./width { cells_of }

pub data Bulletin {
  // In the order that they should go on air. There are none if there's nothing to say.
  pages: List<Page>,
  // What earlier bulletins told viewers of the towns that aren't on these pages. It isn't for
  // drawing, but the next bulletin needs it.
  remembered: List<Told> = [],
}

// The intensity that a town was last shown with.
pub data Told { town: Int, intensity: Intensity }

pub data Page { lines: List<Line> }

// Some places that had the same intensity, or that were all withdrawn. Or the closing line, which
// ends a bulletin that didn't fit its page limit, and has no margin and no entries.
pub data Line {
  // What to draw: a heading or a blank margin, and then each entry after a full-width space.
  text: Text,
  // This is none for a line of withdrawn towns. A closing line has the strongest that it counts.
  intensity: Intensity?,
  entries: List<Entry>,
  // The number of towns that a closing line counts. This is none for every other line.
  left_out: Int? = none,
}

// One name on the screen.
pub data Entry {
  // The code of the town or the region.
  place: Int,
  // The mark for its change, if that has one, and then its name.
  text: Text,
  // This is none for a withdrawn town.
  intensity: Intensity?,
  change: Change,
  // The codes of the towns that the name stands for.
  towns: List<Int>,
}

// How a place differs from what viewers were last told.
pub type Change =
  | unchanged
  | added
  | raised
  | lowered
  // It's a region, and its towns didn't all change in the same way. None of them fell.
  | mixed
  // It's a town that was shown, and has no report left.
  | withdrawn

pub table mark(change: Change) -> Str {
  :unchanged => ""
  :added     => "＋"
  :raised    => "↑"
  :lowered   => "↓"
  :mixed     => "＊"
  :withdrawn => ""  // Its heading says so.
}

pub const mark_cells = 2

claim every change: Change {
  cells_of(mark(change)) == if mark(change).is_empty() { 0 } else { mark_cells }
}

// A viewer can see each change that has no heading of its own, and can't take it for another.
claim every change: Change {
  mark(change).is_empty() == (change is :unchanged | :withdrawn)
}

claim every one: Change {
  every other: Change {
    one == other or mark(one).is_empty() or mark(one) != mark(other)
  }
}

// Orders the headings, from 0 for the withdrawn towns up to 9 for the strongest shaking.
pub spec fn strength(intensity: Intensity?) -> Int {
  if intensity is some(known) { Int(known) + 1 } else { 0 }
}

pub spec fn is_strongest_first(entries: [Entry]) -> Bool {
  every later in 0..entries.size {
    every earlier in 0..later {
      strength(entries[earlier].intensity) >= strength(entries[later].intensity)
    }
  }
}

// All the names, in the order that a viewer reads them.
pub spec fn Bulletin.entries(self) -> [Entry] { @pages.flat_map(page => page.entries()) }
pub spec fn Page.entries(self) -> [Entry] { @lines.flat_map(line => line.entries) }

// The last line, if it's a closing line.
pub spec fn Bulletin.closing_line(self) -> Line? {
  page = try @pages.last()
  line = try page.lines.last()
  if line.left_out is none { none } else { line }
}

pub spec fn Page.has_only_names(self) -> Bool {
  every line in @lines { line.left_out is none }
}

// Whether nothing follows a closing line.
pub spec fn Bulletin.closes_only_at_end(self) -> Bool {
  every number, page in @pages {
    every row, line in page.lines {
      line.left_out is none or (number == @pages.size - 1 and row == page.lines.size - 1)
    }
  }
}

// How many of the names stand for a town.
pub spec fn times_shown(entries: [Entry], town: Int) -> Int {
  entries.sum(entry => entry.towns.count_of(town))
}

// The greatest strength that some names give a town, or 0 if they give it none.
pub spec fn strength_shown(entries: [Entry], town: Int) -> Int {
  claim result >= 0
  claim result == 0 or times_shown(entries, town) > 0

  last = entries.last() else return 0
  own = if last.towns.has(town) { strength(last.intensity) } else { 0 }
  max(strength_shown(entries[..entries.size - 1], town), own)
}

// The greatest strength that's remembered for a town, or 0 if there's none.
pub spec fn strength_remembered(remembered: [Told], town: Int) -> Int {
  claim result >= 0

  last = remembered.last() else return 0
  own = if last.town == town { strength(last.intensity) } else { 0 }
  max(strength_remembered(remembered[..remembered.size - 1], town), own)
}

// A town's told strength once this bulletin has aired, or 0 if it has none.
pub spec fn Bulletin.strength_told(self, town: Int) -> Int {
  max(strength_shown(@entries(), town), strength_remembered(@remembered, town))
}

// Returns the towns that the names stand for, including the withdrawn ones.
pub fn Bulletin.towns_shown(self) -> Set<Int> {
  claim every town: Int { result.has(town) == (times_shown(@entries(), town) > 0) }

  entries = @pages.flat_map(page => page.lines.flat_map(line => line.entries))
  var towns = Set<Int>()
  for entry in entries { towns.extend(entry.towns) }

  towns
}
