// The caller's ways to limit what a bulletin shows.

import ./layout { Screen }
import ./problem { Problem }
import ./reports { Intensity }

pub data Limits {
  // A town that's weaker than this is shown only if viewers were told of stronger shaking there.
  lowest: Intensity? = none,
  // The most pages that the bulletin may have. A closing line counts the towns that don't fit.
  pages: Int? = none,
}

pub spec fn Limits.allow_two_lines(self, screen: Screen) -> Bool {
  pages = @pages else return true
  pages >= 1 and pages * screen.height >= 2
}

pub spec fn Limits.suit_width(self, screen: Screen, town_count: Int) -> Bool {
  @pages is none or screen.width >= 26 + decimal(town_count).size
}

// Refuses a page limit that might not leave room for a name and a closing line. It doesn't go by
// the reports, so that a caller can find out before there's an earthquake.
pub fn Limits.check(self, screen: Screen, town_count: Size) fails Problem {
  claim succeeds == (@allow_two_lines(screen) and @suit_width(screen, town_count))

  pages = @pages else return
  if pages < 1 or screen.height < 1 or (pages == 1 and screen.height == 1) { fail :limit_too_low }
  needed = layout.closing_width(town_count)
  if screen.width < needed { fail :too_narrow_for_limit(needed) }
}
