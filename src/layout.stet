// Breaks a list of names into lines and pages, like this:
//
//     震度７    輪島市  志賀町
//     震度６強  七尾市  珠洲市
//               穴水町  能登町

import ./bulletin { Bulletin, Entry, Line, Page }
import ./problem { Problem }
import ./reports { Intensity }
import ./width { cells, cells_of }

pub data Screen {
  // The cells in a line. A full-width character takes two.
  width: Int,
  // The lines on a page.
  height: Int,
}

const gap: Str = "\u{3000}"
const gap_cells = 2

// Every heading is as wide as the blank margin, so that the names line up.
const blank_margin: Str = "\u{3000}\u{3000}\u{3000}\u{3000}"
const margin_cells = 8

fn heading(intensity: Intensity?) -> Str {
  if intensity is some(known) { intensity_heading(known) } else { "取り消し" }
}

table intensity_heading(intensity: Intensity) -> Str {
  :one        => "震度１\u{3000}"
  :two        => "震度２\u{3000}"
  :three      => "震度３\u{3000}"
  :four       => "震度４\u{3000}"
  :five_lower => "震度５弱"
  :five_upper => "震度５強"
  :six_lower  => "震度６弱"
  :six_upper  => "震度６強"
  :seven      => "震度７\u{3000}"
}

// Returns the width of a line that has just this name.
pub fn width_needed(text: Str) -> Int { margin_cells + gap_cells + cells(text) }

// Fills each line and each page as far as it can, keeping the entries in their order.
pub fn lay_out(entries: [Entry], screen: Screen) -> Bulletin fails Problem {
  if screen.width < 1 or screen.height < 1 { fail :empty_screen }
  if entries.first_where(entry => width_needed(entry.text) > screen.width) is some(entry) {
    fail :too_narrow(entry.place)
  }

  var pages = List<Page>(), done = 0
  while done < entries.size {
    (page, count) = fill_page(entries[done..], screen)
    pages.push(page)
    done += count
  }

  Bulletin { pages }
}

// Returns a page of the first few entries, and how many it has.
fn fill_page(entries: [Entry], screen: Screen) -> (Page, Size) {
  var lines = List<Line>(), done = 0
  while done < entries.size and lines.size < screen.height {
    // A viewer may tune in at any page, so the first line always has a heading.
    intensity = entries[done].intensity
    continues = lines.last() is some(above) and above.intensity == intensity
    margin = if continues { blank_margin } else { heading(intensity) }
    line = fill_line(margin, entries[done..], screen.width)
    done += line.entries.size
    lines.push(line)
  }

  (Page { lines }, done)
}

// Returns a line of the first few entries.
fn fill_line(margin: Str, entries: [Entry], screen_width: Int) -> Line {
  var line = Line { text: margin, intensity: entries[0].intensity, entries: [] }
  var used = margin_cells
  for entry in entries {
    used += gap_cells + cells(entry.text)
    if entry.intensity != line.intensity or used > screen_width { break }
    line.text.add(gap)
    line.text.add(entry.text)
    line.entries.push(entry)
  }

  line
}
