// Cuts a bulletin down to its page limit.

import ./bulletin { Bulletin, Entry, Page, is_strongest_first, strength, times_shown }
import ./changes { History }
import ./layout { Screen }
import ./problem { Problem }
import ./reports { Intensity }

// Whether some names were chosen from these entries, with none repeated or put before a stronger.
pub spec fn is_choice_of(chosen: [Entry], entries: [Entry]) -> Bool {
  is_strongest_first(chosen)
    and (every entry in chosen { entries.has(entry) })
    and every town: Int { times_shown(chosen, town) <= times_shown(entries, town) }
}

pub spec fn towns_left_out(chosen: [Entry], towns: Set<Int>, history: History) -> [Int] {
  towns.keys().filter(town => history.is_due(town) and times_shown(chosen, town) == 0)
}

pub spec fn is_summary(count: Int, strongest: Intensity?, towns: [Int], history: History) -> Bool {
  with_report = towns.count(town => history.now.has(town))
  count == (if with_report > 0 { with_report } else { towns.size })
    and (any town in towns { history.now.get(town) == strongest })
    and every town in towns { strength(history.now.get(town)) <= strength(strongest) }
}

// Lays out the names of all the due towns if they fit the page limit. Otherwise it lays out some of
// them, and a closing line for the others.
pub fn lay_out(
  entries: [Entry],
  towns: Set<Int>,
  history: History,
  screen: Screen,
  page_limit: Int?,
) -> Bulletin fails Problem {
  proved require is_strongest_first(entries)
  proved require every town: Int {
    times_shown(entries, town) == if towns.has(town) and history.is_due(town) { 1 } else { 0 }
  }

  proved require every entry in entries { entry.towns.size >= 1 }
  proved require if page_limit is some(limit) {
    limit >= 1 and screen.width >= layout.closing_width(towns.size)
  }

  claim if succeeds {
    is_choice_of(result.entries(), entries) and result.remembered.is_empty()
  }

  claim if succeeds {
    every page in result.pages { layout.fits(page, screen) and layout.reads_correctly(page) }
  }

  claim if succeeds { result.closes_only_at_end() }
  claim if succeeds {
    if page_limit is some(limit) {
      result.pages.size <= limit
    } else {
      result.closing_line() is none
    }
  }

  claim if succeeds and result.closing_line() is none { result.entries() == entries }
  claim if succeeds and result.closing_line() is some(line) {
    line.left_out is some(count)
      and is_summary(
        count,
        line.intensity,
        towns_left_out(result.entries(), towns, history),
        history,
      )
  }

  whole = layout.lay_out(entries, screen)
  limit = page_limit else return whole
  if whole.pages.size <= limit { return whole }

  var short = fill(entries, queue_of(entries, whole.pages[0], history), screen, limit)
  shown = short.towns_shown()
  left_out = towns.keys().filter(town => history.is_due(town) and not shown.has(town))
  prove left_out == towns_left_out(short.entries(), towns, history) by {
    filter_same(
      towns.keys(),
      town => history.is_due(town) and not shown.has(town),
      town => history.is_due(town) and times_shown(short.entries(), town) == 0,
    )
  }

  // Some town was left out, so the closing line never counts none.
  prove every town: Int {
    if times_shown(short.entries(), town) < times_shown(entries, town) { left_out.has(town) }
  }

  (count, strongest) = sum_up(left_out, history)
  proof more_has_no_fewer_digits(count, towns.size)
  layout.close(edit short, count, strongest, screen)
  short
}

proof fn more_has_no_fewer_digits(less: Int, more: Int) {
  require 0 <= less <= more
  claim decimal(less).size <= decimal(more).size

  if less >= 10 { more_has_no_fewer_digits(less / 10, more / 10) }
}

// Returns the places in the order that they're given room: those on the first page as it would be
// with no limit, then those with a town that's overstated, and then the rest.
fn queue_of(entries: [Entry], first_page: Page, history: History) -> List<Int> {
  claim result.size == entries.size and every place in result { is_named(place, entries) }

  on_first_page = Set.of(first_page.lines.flat_map(line => line.entries.map(entry => entry.place)))
  var first = List<Int>(), overstated = List<Int>(), rest = List<Int>()
  for entry in entries {
    if on_first_page.has(entry.place) {
      first.push(entry.place)
    } else if entry.towns.any(town => history.is_overstated(town)) {
      overstated.push(entry.place)
    } else {
      rest.push(entry.place)
    }
  }

  first + overstated + rest
}

spec fn is_named(place: Int, entries: [Entry]) -> Bool {
  any entry in entries { entry.place == place }
}

spec fn lacks_a_town(chosen: [Entry], entries: [Entry]) -> Bool {
  any town: Int { times_shown(chosen, town) < times_shown(entries, town) }
}

// Lays out as many places from the front of the queue as leave room for a closing line. They don't
// all fit, or there would be no need for one.
fn fill(entries: [Entry], queue: [Int], screen: Screen, page_limit: Int) -> Bulletin {
  proved require screen.height >= 1 and page_limit >= 1 and is_strongest_first(entries)
  proved require every entry in entries {
    entry.towns.size >= 1 and layout.width_needed(entry.text) <= screen.width
  }

  proved require queue.last() is some(last) and is_named(last, entries)
  claim is_choice_of(result.entries(), entries) and lacks_a_town(result.entries(), entries)
  claim layout.pages_when_closed(result, screen) <= page_limit and result.remembered.is_empty()
  claim every page in result.pages {
    layout.fits(page, screen) and layout.reads_correctly(page) and page.has_only_names()
  }

  prove times_shown(entries, entries[0].towns[0]) >= 1

  // One more name never takes fewer lines, so halving finds the first that doesn't fit.
  var best = Bulletin { pages: [] }, fitting = 0, too_many = queue.size
  while too_many - fitting > 1 {
    invariant is_choice_of(best.entries(), entries) and lacks_a_town(best.entries(), entries)

    count = fitting + (too_many - fitting) / 2
    tried = layout.fill_pages(without(entries, queue[count..]), screen)
    if layout.pages_when_closed(tried, screen) <= page_limit {
      best = tried
      fitting = count
    } else {
      too_many = count
    }
  }

  best
}

// Returns the entries for all but these places, in their usual order.
fn without(entries: [Entry], places: [Int]) -> List<Entry> {
  proved require is_strongest_first(entries) and every entry in entries { entry.towns.size >= 1 }
  proved require places.last() is some(last) and is_named(last, entries)
  claim is_choice_of(result, entries) and lacks_a_town(result, entries)

  dropped = Set.of(places)
  chosen = entries.filter(entry => not dropped.has(entry.place))

  // A town of the first name that's dropped is shown fewer times.
  spec others = entries.filter(entry => dropped.has(entry.place))
  spec town = others[0].towns[0]
  prove times_shown(others, town) >= 1
  prove times_shown(chosen, town) + times_shown(others, town) == times_shown(entries, town)
  chosen
}

// Returns a closing line's count and intensity. It counts withdrawn towns only if it has no others.
fn sum_up(left_out: [Int], history: History) -> (Size, Intensity?) {
  proved require left_out.size >= 1
  claim is_summary(result.0, result.1, left_out, history)

  var count: Size = 0, strongest = Intensity.one
  for town in left_out {
    intensity = history.now.get(town) else continue
    count += 1
    if Int(intensity) > Int(strongest) { strongest = intensity }
  }

  if count == 0 { (left_out.size, none) } else { (count, strongest) }
}
