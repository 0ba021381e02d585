// Breaks a list of names into lines and pages, like this:
//
//     震度７    輪島市  志賀町
//     震度６強  七尾市  珠洲市
//               穴水町  能登町
//     ほか20市区町村  震度５強以下

import ./bulletin { Bulletin, Entry, Line, Page }
import ./problem { Problem }
import ./reports { Intensity }
import ./width { cells, cells_of }

pub data Screen {
  // The cells in a line. A full-width character takes two.
  width: Int,
  // The lines on a page.
  height: Int,
}

const gap: Str = "\u{3000}"
const gap_cells = 2

// Every heading is as wide as the blank margin, so that the names line up.
const blank_margin: Str = "\u{3000}\u{3000}\u{3000}\u{3000}"
const margin_cells = 8

fn heading(intensity: Intensity?) -> Str {
  claim cells_of(result) == margin_cells

  if intensity is some(known) { intensity_heading(known) } else { "取り消し" }
}

table intensity_heading(intensity: Intensity) -> Str {
  :one        => "震度１\u{3000}"
  :two        => "震度２\u{3000}"
  :three      => "震度３\u{3000}"
  :four       => "震度４\u{3000}"
  :five_lower => "震度５弱"
  :five_upper => "震度５強"
  :six_lower  => "震度６弱"
  :six_upper  => "震度６強"
  :seven      => "震度７\u{3000}"
}

// A viewer can't take one heading for another.
claim every one: Intensity? {
  every other: Intensity? { one == other or heading(one) != heading(other) }
}

// What a closing line says of the towns that it counts.
table closing_phrase(strongest: Intensity?) -> Str {
  none              => "取り消し"
  some(:one)        => "震度１以下"
  some(:two)        => "震度２以下"
  some(:three)      => "震度３以下"
  some(:four)       => "震度４以下"
  some(:five_lower) => "震度５弱以下"
  some(:five_upper) => "震度５強以下"
  some(:six_lower)  => "震度６弱以下"
  some(:six_upper)  => "震度６強以下"
  some(:seven)      => "震度７以下"
}

claim every one: Intensity? {
  every other: Intensity? { one == other or closing_phrase(one) != closing_phrase(other) }
}

// The width of a line that has just this name, after a heading and a space.
pub spec fn width_alone(text: [u8]) -> Int { 8 + 2 + cells_of(text) }

pub fn width_needed(text: Str) -> Int {
  claim result == width_alone(text)

  margin_cells + gap_cells + cells(text)
}

// The width of the longest closing line that has this count.
pub fn closing_width(count: Size) -> Int {
  claim result == 26 + decimal(count).size

  26 + "{count}".size
}

// Whether a page is within the screen.
pub spec fn fits(page: Page, screen: Screen) -> Bool {
  1 <= page.lines.size <= screen.height
    and every line in page.lines { cells_of(line.text) <= screen.width }
}

// Whether each line is a margin and some whole names, and each name is under its own intensity's
// heading on this page. A closing line has its own wording.
pub spec fn reads_correctly(page: Page) -> Bool {
  every at, line in page.lines {
    continues = at > 0 and page.lines[at - 1].intensity == line.intensity
    if line.left_out is some(count) {
      line.entries.is_empty() and line.text.bytes == closing_words(count, line.intensity)
    } else {
      is_written_out(line, if continues { blank_margin } else { heading(line.intensity) })
    }
  }
}

pub spec fn is_written_out(line: Line, margin: [u8]) -> Bool {
  line.text.bytes == margin + line.entries.flat_map(entry => gap.bytes + entry.text.bytes)
    and every entry in line.entries { entry.intensity == line.intensity }
}

spec fn closing_words(count: Int, strongest: Intensity?) -> [u8] {
  "ほか".bytes
    + signed_decimal(count)
    + "市区町村".bytes
    + gap.bytes
    + closing_phrase(strongest).bytes
}

// Fills each line and each page as far as it can, keeping the entries in their order.
pub fn lay_out(entries: [Entry], screen: Screen) -> Bulletin fails Problem {
  claim succeeds
    == (screen.width >= 1
      and screen.height >= 1
      and every entry in entries { width_needed(entry.text) <= screen.width })
  claim if fails problem {
    match problem {
      :empty_screen => screen.width < 1 or screen.height < 1
      :too_narrow(place) => any entry in entries {
        entry.place == place and width_alone(entry.text) > screen.width
      }
      else => false
    }
  }

  claim if succeeds {
    result.entries() == entries and result.pages.size <= entries.size
  }

  claim if succeeds {
    every page in result.pages {
      fits(page, screen) and reads_correctly(page) and page.has_only_names()
    }
  }

  if screen.width < 1 or screen.height < 1 { fail :empty_screen }
  if entries.first_where(entry => width_needed(entry.text) > screen.width) is some(entry) {
    fail :too_narrow(entry.place)
  }

  fill_pages(entries, screen)
}

// Lays out entries that are known to fit the screen.
pub fn fill_pages(entries: [Entry], screen: Screen) -> Bulletin {
  proved require screen.height >= 1
  proved require every entry in entries { width_needed(entry.text) <= screen.width }
  claim result.entries() == entries and result.pages.size <= entries.size
  claim result.remembered.is_empty()
  claim every page in result.pages {
    fits(page, screen) and reads_correctly(page) and page.has_only_names()
  }

  var pages = List<Page>(), done = 0
  while done < entries.size {
    // The pages so far have just the entries that are done.
    invariant 0 <= done <= entries.size
      and pages.flat_map(page => page.entries()) == entries[..done]

    (page, count) = fill_page(entries[done..], screen)
    pages.push(page)
    done += count
  }

  Bulletin { pages }
}

// Returns a page of the first few entries, and how many it has.
fn fill_page(entries: [Entry], screen: Screen) -> (Page, Size) {
  proved require entries.size >= 1 and screen.height >= 1
  proved require every entry in entries { width_needed(entry.text) <= screen.width }
  claim 1 <= result.1 <= entries.size and result.0.entries() == entries[..result.1]
  claim fits(result.0, screen) and reads_correctly(result.0) and result.0.has_only_names()

  var lines = List<Line>(), done = 0
  while done < entries.size and lines.size < screen.height {
    // The lines so far make a good page of just the entries that are done.
    invariant lines.size <= done <= entries.size
      and lines.size <= screen.height
      and (lines.size == 0) == (done == 0)
    invariant lines.flat_map(line => line.entries) == entries[..done]
    invariant every line in lines {
      cells_of(line.text) <= screen.width and line.left_out is none
    }

    invariant reads_correctly(Page { lines })

    // A viewer may tune in at any page, so the first line always has a heading.
    intensity = entries[done].intensity
    continues = lines.last() is some(above) and above.intensity == intensity
    margin = if continues { blank_margin } else { heading(intensity) }
    line = fill_line(margin, entries[done..], screen.width)
    done += line.entries.size
    lines.push(line)
  }

  (Page { lines }, done)
}

// Returns a line of the first few entries.
fn fill_line(margin: Str, entries: [Entry], screen_width: Int) -> Line {
  proved require cells_of(margin) == margin_cells
  proved require entries.size >= 1 and width_needed(entries[0].text) <= screen_width
  claim 1 <= result.entries.size <= entries.size
    and result.entries == entries[..result.entries.size]
  claim result.intensity == entries[0].intensity and is_written_out(result, margin)
  claim cells_of(result.text) <= screen_width and result.left_out is none

  var line = Line { text: margin, intensity: entries[0].intensity, entries: [] }
  var used = margin_cells
  for at, entry in entries {
    invariant line.entries == entries[..at] and line.intensity == entries[0].intensity
    invariant used == cells_of(line.text) and 0 <= used <= screen_width
    invariant is_written_out(line, margin)

    needed = gap_cells + cells(entry.text)
    if entry.intensity != line.intensity or needed > screen_width - used { break }
    used += needed
    proof width.cells_add_up(line.text, gap)
    line.text.add(gap)
    proof width.cells_add_up(line.text, entry.text)
    line.text.add(entry.text)
    line.entries.push(entry)
  }

  line
}

// Returns how many pages a bulletin would have with a closing line.
pub fn pages_when_closed(bulletin: Bulletin, screen: Screen) -> Int {
  has_spare_line = bulletin.pages.last() is some(page) and page.lines.size < screen.height
  if has_spare_line { bulletin.pages.size } else { bulletin.pages.size + 1 }
}

// Ends a bulletin with a line that says how many towns were left out, and the strongest of them.
pub fn close(edit bulletin: Bulletin, count: Size, strongest: Intensity?, screen: Screen) {
  proved require screen.width >= closing_width(count) and screen.height >= 1
  proved require every page in bulletin.pages {
    fits(page, screen) and reads_correctly(page) and page.has_only_names()
  }

  claim bulletin.entries() == (old bulletin).entries()
    and bulletin.remembered == old bulletin.remembered
  claim bulletin.pages.size == pages_when_closed(old bulletin, screen)
  claim every page in bulletin.pages { fits(page, screen) and reads_correctly(page) }
  claim bulletin.closes_only_at_end()
  claim bulletin.closing_line() is some(last)
    and last.left_out == count
    and last.intensity == strongest

  text = closing_text(count, strongest)
  line = Line { text, intensity: strongest, entries: [], left_out: count }
  if pages_when_closed(bulletin, screen) > bulletin.pages.size {
    bulletin.pages.push(Page { lines: [line] })
  } else {
    bulletin.pages[bulletin.pages.size - 1].lines.push(line)
  }
}

fn closing_text(count: Size, strongest: Intensity?) -> Text {
  claim result.bytes == closing_words(count, strongest)
  claim cells_of(result) <= 26 + decimal(count).size

  proof width.digits_take_one_cell(decimal(count))
  var text: Text = "ほか"
  prove cells("ほか") == 4 and cells("市区町村\u{3000}") == 10
  proof width.cells_add_up(text, "{count}")
  text.add_int(count)
  proof width.cells_add_up(text, "市区町村\u{3000}")
  text.add("市区町村\u{3000}")
  prove cells_of(text) == 14 + decimal(count).size
  proof closing_phrase_fits(strongest)
  proof width.cells_add_up(text, closing_phrase(strongest))
  text.add(closing_phrase(strongest))
  text
}

proof fn closing_phrase_fits(strongest: Intensity?) {
  claim cells_of(closing_phrase(strongest)) <= 12

  if strongest is some(known) {
    prove cells_of(closing_phrase(known)) <= 12 by { cases known }
  }
}
