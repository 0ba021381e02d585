// The captions that the caller gets back.

import ./reports { Intensity }

// The pages, in the order that they should go on air. There are none if there's nothing to say.
pub data Bulletin { pages: List<Page> }

pub data Page { lines: List<Line> }

// Some places that had the same intensity.
pub data Line {
  // What to draw: a heading or a blank margin, and then each entry after a full-width space.
  text: Text,
  intensity: Intensity,
  entries: List<Entry>,
}

// One name on the screen.
pub data Entry {
  // The code of the town or the region.
  place: Int,
  text: Text,
  intensity: Intensity,
  // The codes of the towns that the name stands for.
  towns: List<Int>,
}

// All the names, in the order that a viewer reads them.
pub spec fn Bulletin.entries(self) -> [Entry] { @pages.flat_map(page => page.entries()) }
pub spec fn Page.entries(self) -> [Entry] { @lines.flat_map(line => line.entries) }
