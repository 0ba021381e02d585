// Cuts a bulletin down to its page limit.

import ./bulletin { Bulletin, Entry, Page }
import ./changes { History }
import ./layout { Screen }
import ./problem { Problem }
import ./reports { Intensity }

// Lays out the names of all the due towns if they fit the page limit. Otherwise it lays out some of
// them, and a closing line for the others.
pub fn lay_out(
  entries: [Entry],
  towns: Set<Int>,
  history: History,
  screen: Screen,
  page_limit: Int?,
) -> Bulletin fails Problem {
  whole = layout.lay_out(entries, screen)
  limit = page_limit else return whole
  if whole.pages.size <= limit { return whole }

  var short = fill(entries, queue_of(entries, whole.pages[0], history), screen, limit)
  shown = short.towns_shown()
  left_out = towns.keys().filter(town => history.is_due(town) and not shown.has(town))
  (count, strongest) = sum_up(left_out, history)
  layout.close(edit short, count, strongest, screen)
  short
}

// Returns the places in the order that they're given room: those on the first page as it would be
// with no limit, then those with a town that's overstated, and then the rest.
fn queue_of(entries: [Entry], first_page: Page, history: History) -> List<Int> {
  first = first_page.lines.flat_map(line => line.entries.map(entry => entry.place))
  on_first_page = Set.of(first)
  var overstated = List<Int>(), rest = List<Int>()
  for entry in entries {
    if on_first_page.has(entry.place) { continue }
    edit turn = if entry.towns.any(town => history.is_overstated(town)) { overstated } else { rest }
    turn.push(entry.place)
  }

  first + overstated + rest
}

// Lays out as many places from the front of the queue as leave room for a closing line.
fn fill(entries: [Entry], queue: [Int], screen: Screen, page_limit: Int) -> Bulletin {
  proved require screen.height >= 1 and page_limit >= 1
  proved require every entry in entries { layout.width_needed(entry.text) <= screen.width }

  // One more name never takes fewer lines, so halving finds the first that doesn't fit.
  var best = Bulletin { pages: [] }, fitting = 0, too_many = queue.size + 1
  while too_many - fitting > 1 {
    count = fitting + (too_many - fitting) / 2
    tried = layout.fill_pages(only(entries, Set.of(queue[..count])), screen)
    if layout.pages_when_closed(tried, screen) <= page_limit {
      best = tried
      fitting = count
    } else {
      too_many = count
    }
  }

  best
}

// Returns the entries for some of the places, in their usual order.
fn only(entries: [Entry], places: Set<Int>) -> List<Entry> {
  entries.filter(entry => places.has(entry.place))
}

// Returns a closing line's count and intensity. It counts withdrawn towns only if it has no others.
fn sum_up(left_out: [Int], history: History) -> (Size, Intensity?) {
  var count: Size = 0, strongest = Intensity.one
  for town in left_out {
    intensity = history.now.get(town) else continue
    count += 1
    if Int(intensity) > Int(strongest) { strongest = intensity }
  }

  if count == 0 { (left_out.size, none) } else { (count, strongest) }
}
