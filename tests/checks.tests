// Calls the library, and checks its answers against the model.

import ../captions
import ../src/atlas { Atlas }
import ../src/bulletin { Bulletin, Entry }
import ../src/layout { Screen }
import ../src/limits as limiting { Limits }
import ./model/bulletins { Broadcast, Name, all_entries, count_lines, headings, level }
import ./model/naming { Country, cells, reading }

// Makes an atlas as a caller would, who renames each town that's refused and tries again.
pub fn checked_atlas(edit country: Country) -> Atlas {
  loop {
    unclear = country.towns().filter(town => country.label_of(town) is none)
    atlas = Atlas.new(country.places) catch problem {
      :same_name(town) = problem else panic("good places were refused: {problem}")
      expect unclear.has(town)
      for edit place in country.places {
        if place.code == town { place.name = "第{town}{place.name}" }
      }

      continue
    }

    expect unclear.is_empty()
    expect_clear_names(atlas, country)
    return atlas
  }
}

// Returns an atlas with whole names, and one with short names, which the model then goes by.
pub fn checked_short_atlas(edit country: Country) -> (Atlas, Atlas) {
  whole = checked_atlas(edit country)
  short = Atlas.with_short_names(country.places)
  country.shorten_names()
  expect_clear_names(short, country)
  (whole, short)
}

pub fn expect_same_labels(atlas: Atlas, country: Country) {
  for place in country.places {
    area = atlas.areas.first_where(area => area.code == place.code)
    expect area?.label == country.label_of(place.code)
  }
}

fn expect_clear_names(atlas: Atlas, country: Country) {
  for area in atlas.areas { expect_one_meaning(area.label, area.code, country) }
  expect Set.of(atlas.areas.map(area => reading(area.label))).size == atlas.areas.size
  expect captions.safe_width(atlas) == country.safe_width()
}

// A viewer knows a short town by its whole name too.
fn expect_one_meaning(label: Str, code: Int, country: Country) {
  fits = country.meanings_of(label) + country.short_meanings_of(label)
  expect fits.any(place => place.code == code)
  expect fits.all(place => country.towns_in(place.code) == country.towns_in(code))
}

// Checks one call against the model. Returns none if it was rightly refused.
pub fn checked_bulletin(
  atlas: Atlas,
  broadcast: Broadcast,
  screen: Screen,
  limits: Limits,
) -> Bulletin? {
  previous = broadcast.viewer.seen.last()
  problems = broadcast.problems(screen, limits)
  (reports, corrections) = (broadcast.feed.reports, broadcast.feed.corrections)
  bulletin = captions.compose(atlas, reports, corrections, screen, previous, limits) catch e {
    expect problems.has(e)
    return none
  }

  expect problems.is_empty()
  expect captions.compose(atlas, reports.reversed(), corrections, screen, previous, limits)
    == bulletin

  lifted = Limits { ..limits, pages: none }
  unlimited = captions.compose(atlas, reports, corrections, screen, previous, lifted)
  expect_good_layout(unlimited, screen)

  entries = all_entries(unlimited)
  due = broadcast.due_towns(limits.lowest)
  expect_true_entries(entries, broadcast, due)
  expect entries.map(entry => Name { place: entry.place, text: entry.text })
    == broadcast.names(due, screen.width)

  if limits.pages is some(limit) and unlimited.pages.size > limit {
    chosen = broadcast.choose(unlimited, screen.width, limit * screen.height - 1)
    left_out = due.filter(town => not chosen.any(entry => entry.towns.has(town)))
    pages = (count_lines(chosen, screen.width) + 1).ceil_div(screen.height)
    expect all_entries(bulletin) == chosen and bulletin.pages.size == pages and pages <= limit
    expect bulletin.pages[pages - 1].lines.last() == broadcast.closing_line(left_out)
    expect_good_layout(bulletin, screen, is_closed: true)
  } else {
    expect bulletin == unlimited
  }

  bulletin
}

fn expect_good_layout(bulletin: Bulletin, screen: Screen, is_closed: Bool = false) {
  for number, page in bulletin.pages {
    expect 1 <= page.lines.size <= screen.height
    expect page.lines.size == screen.height or number == bulletin.pages.size - 1
    for at, line in page.lines {
      expect cells(line.text) <= screen.width
      if is_closed and number == bulletin.pages.size - 1 and at == page.lines.size - 1 { break }

      expect line.left_out is none
      continues = at > 0 and page.lines[at - 1].intensity == line.intensity
      margin = if continues { "＿＿＿＿" } else { headings[level(line.intensity)][..] }
      names = line.entries.map(entry => entry.text).join("＿")
      expect line.text.replace("\u{3000}", "＿") == "{margin}＿{names}"
      expect line.entries.all(entry => entry.intensity == line.intensity)
    }
  }

  lines = bulletin.pages.flat_map(page => page.lines).filter(line => line.left_out is none)
  for at in 1..lines.size {
    (above, line) = (lines[at - 1], lines[at])
    expect level(above.intensity) >= level(line.intensity)
    had_room = cells(above.text) + 2 + cells(line.entries[0].text) <= screen.width
    expect above.intensity != line.intensity or not had_room
  }
}

fn expect_true_entries(entries: [Entry], broadcast: Broadcast, due: [Int]) {
  expect entries.flat_map(entry => entry.towns).sorted() == due.sorted()

  for entry in entries {
    expect entry.towns.sorted() == broadcast.country.towns_in(entry.place)
    expect entry.towns.all(town => broadcast.feed.level_of(town) == level(entry.intensity))
    expect entry.intensity is not none or entry.towns == [entry.place]

    (change, mark) = broadcast.change_of(entry.place)
    expect entry.change == change
    label = entry.text.strip_prefix(mark) else panic("{entry.text} lacks its mark")
    expect label.ends_with(broadcast.country.shown_name(entry.place))
    expect_one_meaning(label, entry.place, broadcast.country)
  }
}

// With no shared names, a due region is passed over only if it's too wide, has just one child or
// is partly overstated.
pub fn expect_largest_regions(entries: [Entry], broadcast: Broadcast, due: [Int], screen: Screen) {
  for entry in entries {
    expect entry.text
      == broadcast.change_of(entry.place).1 + broadcast.country.shown_name(entry.place)
    if entry.intensity is none { continue }
    for region in broadcast.country.regions_around(entry.place) {
      agrees = broadcast.country.towns_in(region)
        .all(town => due.has(town) and broadcast.feed.level_of(town) == level(entry.intensity))
      text = broadcast.change_of(region).1 + broadcast.country.place(region).name
      has_one_child = broadcast.country.places.count(place => place.parent == region) == 1
      expect not agrees
        or 10 + cells(text) > screen.width
        or has_one_child
        or broadcast.is_partly_overstated(region)
    }
  }
}
