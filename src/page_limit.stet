// Cuts a bulletin down to its page limit.

part proofs/page_limit

import ./bulletin { Bulletin, Entry, is_strongest_first, strength, times_shown }
import ./changes { History }
import ./layout { Screen }
import ./problem { Problem }
import ./ranking
import ./reports { Intensity }

// Whether some names were chosen from these entries, with none repeated or put before a stronger.
pub spec fn is_choice_of(chosen: [Entry], entries: [Entry]) -> Bool {
  is_strongest_first(chosen)
    and (every entry in chosen { entries.has(entry) })
    and every town: Int { times_shown(chosen, town) <= times_shown(entries, town) }
}

// Whether each chosen name may go ahead of every town that was left out.
pub spec fn keeps_to_ranking(chosen: [Entry], entries: [Entry], history: History) -> Bool {
  opaque

  every town: Int {
    if times_shown(chosen, town) == 0 and times_shown(entries, town) > 0 {
      every entry in chosen { ranking.may_go_ahead(entry, town, history) }
    }
  }
}

// Whether names for the same place have the same towns.
pub spec fn are_known_by_place(entries: [Entry]) -> Bool {
  every one in entries {
    every other in entries { one.place != other.place or one.towns == other.towns }
  }
}

pub spec fn towns_left_out(chosen: [Entry], towns: Set<Int>, history: History) -> [Int] {
  towns.keys().filter(town => history.is_due(town) and times_shown(chosen, town) == 0)
}

pub spec fn are_closing_figures(
  count: Int,
  strongest: Intensity?,
  towns: [Int],
  history: History,
) -> Bool {
  with_report = towns.count(town => history.now.has(town))
  count == (if with_report > 0 { with_report } else { towns.size })
    and (any town in towns { history.now.get(town) == strongest })
    and every town in towns { strength(history.now.get(town)) <= strength(strongest) }
}

// Lays out the names of all the due towns if they fit the page limit. Otherwise it lays out some of
// them, and a closing line for the others.
pub fn lay_out(
  entries: [Entry],
  towns: Set<Int>,
  history: History,
  screen: Screen,
  page_limit: Int?,
) -> Bulletin fails Problem {
  proved require is_strongest_first(entries)
  proved require every town: Int {
    times_shown(entries, town) == if towns.has(town) and history.is_due(town) { 1 } else { 0 }
  }

  proved require every entry in entries { entry.towns.size >= 1 }
  proved require are_known_by_place(entries)
  proved require if page_limit is some(limit) {
    limit >= 1 and screen.width >= layout.closing_width(towns.size)
  }

  claim if succeeds {
    is_choice_of(result.entries(), entries) and result.remembered.is_empty()
  }

  claim if succeeds {
    every page in result.pages { layout.fits(page, screen) and layout.reads_correctly(page) }
  }

  claim if succeeds { keeps_to_ranking(result.entries(), entries, history) }
  claim if succeeds { result.closes_only_at_end() }
  claim if succeeds {
    if page_limit is some(limit) {
      result.pages.size <= limit
    } else {
      result.closing_line() is none
    }
  }

  claim if succeeds and result.closing_line() is none { result.entries() == entries }
  claim if succeeds and result.closing_line() is some(line) {
    line.left_out is some(count)
      and are_closing_figures(
        count,
        line.intensity,
        towns_left_out(result.entries(), towns, history),
        history,
      )
  }

  unlimited = layout.lay_out(entries, screen)
  limit = page_limit else return unlimited
  if unlimited.pages.size <= limit { return unlimited }

  var limited = fill(entries, history, screen, limit)
  shown = limited.towns_shown()
  left_out = towns.keys().filter(town => history.is_due(town) and not shown.has(town))
  prove left_out == towns_left_out(limited.entries(), towns, history) by {
    filter_same(
      towns.keys(),
      town => history.is_due(town) and not shown.has(town),
      town => history.is_due(town) and times_shown(limited.entries(), town) == 0,
    )
  }

  // Some town was left out, so the closing line never counts none.
  prove every town: Int {
    if times_shown(limited.entries(), town) < times_shown(entries, town) { left_out.has(town) }
  }

  (count, strongest) = closing_figures(left_out, history)
  proof more_has_no_fewer_digits(count, towns.size)
  layout.close(edit limited, count, strongest, screen)
  limited
}

spec fn is_named(place: Int, entries: [Entry]) -> Bool {
  any entry in entries { entry.place == place }
}

spec fn lacks_a_town(chosen: [Entry], entries: [Entry]) -> Bool {
  any town: Int { times_shown(chosen, town) < times_shown(entries, town) }
}

// Lays out as many names from the front of the queue as leave room for a closing line. They don't
// all fit, or there would be no need for one.
fn fill(entries: [Entry], history: History, screen: Screen, page_limit: Int) -> Bulletin {
  proved require screen.height >= 1 and page_limit >= 1 and is_strongest_first(entries)
  proved require every entry in entries {
    entry.towns.size >= 1 and layout.width_needed(entry.text) <= screen.width
  }

  proved require entries.size >= 1 and are_known_by_place(entries)
  claim keeps_to_ranking(result.entries(), entries, history)
  claim is_choice_of(result.entries(), entries) and lacks_a_town(result.entries(), entries)
  claim layout.pages_when_closed(result, screen) <= page_limit and result.remembered.is_empty()
  claim every page in result.pages {
    layout.fits(page, screen) and layout.reads_correctly(page) and page.has_only_names()
  }

  prove times_shown(entries, entries[0].towns[0]) >= 1

  queue = ranking.queue(entries, history)

  // One more name never takes fewer lines, so halving finds the first that doesn't fit.
  var best = Bulletin { pages: [] }, fitting = 0, too_many = queue.size
  while too_many - fitting > 1 {
    // Each try is the front of the queue, so it doesn't matter where the search ends.
    invariant keeps_to_ranking(best.entries(), entries, history)

    count = fitting + (too_many - fitting) / 2
    chosen = without(entries, queue[count..])
    proof front_keeps_to_ranking(chosen, entries, queue, count, history)
    tried = layout.fill_pages(chosen, screen)
    if layout.pages_when_closed(tried, screen) <= page_limit {
      best = tried
      fitting = count
    } else {
      too_many = count
    }
  }

  best
}

// Returns all the entries but those that have to wait, in their usual order.
fn without(entries: [Entry], waiting: [Entry]) -> List<Entry> {
  proved require is_strongest_first(entries) and every entry in entries { entry.towns.size >= 1 }
  proved require waiting.last() is some(last) and entries.has(last)
  claim is_choice_of(result, entries) and lacks_a_town(result, entries)
  claim every entry in entries { result.has(entry) == not is_named(entry.place, waiting) }

  dropped = Set.of(waiting.map(entry => entry.place))
  chosen = entries.filter(entry => not dropped.has(entry.place))

  // A town of the first name that's dropped is shown fewer times.
  spec others = entries.filter(entry => dropped.has(entry.place))
  spec town = others[0].towns[0]
  prove times_shown(others, town) >= 1
  prove times_shown(chosen, town) + times_shown(others, town) == times_shown(entries, town)
  chosen
}

// Returns a closing line's count and intensity. It counts withdrawn towns only if it has no others.
fn closing_figures(left_out: [Int], history: History) -> (Size, Intensity?) {
  proved require left_out.size >= 1
  claim are_closing_figures(result.0, result.1, left_out, history)

  var count: Size = 0, strongest = Intensity.one
  for town in left_out {
    intensity = history.now.get(town) else continue
    count += 1
    if Int(intensity) > Int(strongest) { strongest = intensity }
  }

  if count == 0 { (left_out.size, none) } else { (count, strongest) }
}
