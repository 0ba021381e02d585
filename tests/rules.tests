// Checks the library against the model in model/, on random countries and earthquakes.

import random
import ../captions
import ../src/atlas { Atlas }
import ../src/bulletin { Bulletin, Entry }
import ../src/hierarchy { Place }
import ../src/layout { Screen }
import ../src/limits as limiting { Limits }
import ../src/reports { Correction, Intensity, Report }
import ./model/bulletins { Broadcast, Name, Viewer, all_entries, count_lines, headings, level }
import ./model/naming { Country, cells, reading, without_last }

// An atlas takes its shared names from one of these. They often clash, since some are others joined
// together, and some differ only in their form.
const name_pools: List<List<Text>> = [
  ["北", "森", "北森", "森町", "ﾆｾｺ", "A町"],
  ["北", "ニセコ", "ﾆｾｺ", "北ﾆｾｺ", "A町", "Ａ町"],
  ["北", "葛城", "葛\u{e0100}城", "塚", "\u{fa10}", "塚\u{fe00}"],
  ["ハ", "バ", "ハ\u{3099}", "ハ゛", "ﾊﾞ", "e", "\u{e9}", "e\u{301}"],
  ["関ケ原", "関ヶ原", "関ｹ原", "ゲ", "ケ\u{3099}", "ヶ\u{3099}"],
]

fn random_places(edit rng: random.Rng, may_share_names: Bool, most: Int = 16) -> List<Place> {
  shared_names = name_pools[rng.below(name_pools.size)]
  var places = List<Place>()
  for code in 0..1 + rng.below(most) {
    parent: Int? = if code == 0 or rng.below(6) == 0 { none } else { rng.below(code) }
    padding = ["長", "長", "葛\u{e0100}", "ハ\u{3099}"][rng.below(4)]
    own_name = "{padding.repeat(rng.below(6))}地{code}"
    is_shared = may_share_names and rng.below(3) > 0
    name = if is_shared { shared_names[rng.below(shared_names.size)] } else { own_name }
    places.push(Place { code, parent, name })
  }

  rng.shuffle(edit places)
  places
}

// Gives most names an ending and some two, whether they're towns or regions.
fn add_endings(edit country: Country, edit rng: random.Rng) {
  for edit place in country.places {
    place.name.add(["", "", "区", "市", "市", "町", "町", "村", "市市", "町市"][rng.below(10)])
  }
}

// Names some places after others, as a prefecture may be after its capital or a ward after its
// city.
fn add_namesakes(edit country: Country, edit rng: random.Rng) {
  for _ in 0..rng.below(4) {
    forms = country.spellings_of(country.places[rng.below(country.places.size)].code)
    start = without_last(forms[rng.below(forms.size)])
    kind = ["都", "\u{fa26}", "道", "府", "県", "市", "区", "町", "村", "郡", "島"][rng.below(11)]
    rest = ["", "\u{e0100}", "市", "中区"][rng.below(4)]
    at = rng.below(country.places.size)
    country.places[at].name = start + kind + rest
  }
}

// Most reports agree, so that whole regions often do.
fn Broadcast.add_news(edit self, edit rng: random.Rng) {
  usual = Intensity.all[rng.below(9)]
  for town in copy @country.towns() {
    if rng.below(4) == 0 { continue }
    intensity = if rng.below(5) == 0 { Intensity.all[rng.below(9)] } else { usual }
    @feed.reports.push(Report { id: @feed.reports.size, town, intensity })
  }

  // The feed sends some again, even after they've been corrected.
  for report in copy @feed.reports {
    if rng.below(8) == 0 { @feed.reports.push(report) }
  }

  rng.shuffle(edit @feed.reports)
  for _ in 0..rng.below(@feed.reports.size + 1) {
    intensity: Intensity? = if rng.below(2) == 0 { none } else { usual }
    @feed.corrections.push(Correction {
      report: @feed.reports[rng.below(@feed.reports.size)].id,
      intensity,
    })
  }

  is_false_alarm = rng.below(8) == 0
  if is_false_alarm {
    @feed.corrections.append(@feed.reports.map(report => Correction {
      report: report.id,
      intensity: none,
    }))
  }
}

// Adds a report or a correction that's likely to be refused.
fn Broadcast.add_mistake(edit self, edit rng: random.Rng) {
  id = rng.below(@feed.reports.size + 4) - 3
  town = rng.below(@country.places.size + 1)
  intensity = Intensity.all[rng.below(9)]
  match rng.below(4) {
    0 => @feed.corrections.push(Correction { report: id, intensity })
    1 => @feed.reports.push(Report { id, town, intensity })
    2 => if @feed.reports.first() is some(sent) { @feed.reports.push(Report { ..sent, intensity }) }
    else => {
      @feed.reports.push(Report { id: -9, town, intensity })
      if rng.below(2) == 0 {
        @feed.corrections.push(Correction { report: -9, intensity: none })
      }
    }
  }
}

// Moves, renames, removes or splits a town, as a caller might who loads a newer list of places.
fn Broadcast.revise_places(edit self, edit rng: random.Rng) {
  towns = @country.towns()
  town = copy @country.place(towns[rng.below(towns.size)])
  new_code = 1 + (@country.places.map(place => place.code).max() else 0)
  @country.places.retain(place => place != town)
  match rng.below(4) {
    0 if not @country.places.is_empty() => {}
    1 => @country.places.push(Place { ..town, parent: @country.places.first()?.code })
    2 => @country.places.push(Place { ..town, name: "新{town.name}" })
    else => @country.places.extend([
      town,
      Place { code: new_code, parent: town.code, name: "地{new_code}" },
    ])
  }

  rng.shuffle(edit @country.places)

  // The caller withdraws the reports for whatever is no longer a town.
  left = @country.towns()
  for report in @feed.reports.filter(report => not left.has(report.town)) {
    @feed.corrections.push(Correction { report: report.id, intensity: none })
  }
}

fn expect_good_layout(bulletin: Bulletin, screen: Screen, is_closed: Bool = false) {
  for number, page in bulletin.pages {
    expect 1 <= page.lines.size <= screen.height
    expect page.lines.size == screen.height or number == bulletin.pages.size - 1
    for at, line in page.lines {
      expect cells(line.text) <= screen.width
      if is_closed and number == bulletin.pages.size - 1 and at == page.lines.size - 1 { break }

      expect line.left_out is none
      continues = at > 0 and page.lines[at - 1].intensity == line.intensity
      margin = if continues { "＿＿＿＿" } else { headings[level(line.intensity)][..] }
      names = line.entries.map(entry => entry.text).join("＿")
      expect line.text.replace("\u{3000}", "＿") == "{margin}＿{names}"
      expect line.entries.all(entry => entry.intensity == line.intensity)
    }
  }

  lines = bulletin.pages.flat_map(page => page.lines).filter(line => line.left_out is none)
  for at in 1..lines.size {
    (above, line) = (lines[at - 1], lines[at])
    expect level(above.intensity) >= level(line.intensity)
    had_room = cells(above.text) + 2 + cells(line.entries[0].text) <= screen.width
    expect above.intensity != line.intensity or not had_room
  }
}

fn expect_true_entries(entries: [Entry], broadcast: Broadcast, due: [Int]) {
  expect entries.flat_map(entry => entry.towns).sorted() == due.sorted()

  for entry in entries {
    expect entry.towns.sorted() == broadcast.country.towns_in(entry.place)
    expect entry.towns.all(town => broadcast.feed.level_of(town) == level(entry.intensity))
    expect entry.intensity is not none or entry.towns == [entry.place]

    (change, mark) = broadcast.change_of(entry.place)
    expect entry.change == change
    label = entry.text.strip_prefix(mark) else panic("{entry.text} lacks its mark")
    expect label.ends_with(broadcast.country.shown_name(entry.place))
    expect_one_meaning(label, entry.place, broadcast.country)
  }
}

// A viewer knows a short town by its whole name too.
fn expect_one_meaning(label: Str, code: Int, country: Country) {
  fits = country.meanings_of(label) + country.short_meanings_of(label)
  expect fits.any(place => place.code == code)
  expect fits.all(place => country.towns_in(place.code) == country.towns_in(code))
}

// With no shared names, a due region is passed over only if it's too wide, has just one child or
// is partly overstated.
fn expect_largest_regions(entries: [Entry], broadcast: Broadcast, due: [Int], screen: Screen) {
  for entry in entries {
    expect entry.text
      == broadcast.change_of(entry.place).1 + broadcast.country.shown_name(entry.place)
    if entry.intensity is none { continue }
    for region in broadcast.country.regions_around(entry.place) {
      agrees = broadcast.country.towns_in(region)
        .all(town => due.has(town) and broadcast.feed.level_of(town) == level(entry.intensity))
      text = broadcast.change_of(region).1 + broadcast.country.place(region).name
      has_one_child = broadcast.country.places.count(place => place.parent == region) == 1
      expect not agrees
        or 10 + cells(text) > screen.width
        or has_one_child
        or broadcast.is_partly_overstated(region)
    }
  }
}

// A third of them are below the safe width.
fn random_screen(edit rng: random.Rng, safe_width: Int) -> Screen {
  spare = if rng.below(3) == 0 { -1 - rng.below(8) } else { rng.below(4).pow(3) }
  Screen { width: safe_width + spare, height: 1 + rng.below(4) }
}

// Checks one call against the model. Returns none if it was rightly refused.
fn checked_bulletin(
  atlas: Atlas,
  broadcast: Broadcast,
  screen: Screen,
  limits: Limits,
) -> Bulletin? {
  previous = broadcast.viewer.seen.last()
  problems = broadcast.problems(screen, limits)
  (reports, corrections) = (broadcast.feed.reports, broadcast.feed.corrections)
  bulletin = captions.compose(atlas, reports, corrections, screen, previous, limits) catch e {
    expect problems.has(e)
    return none
  }

  expect problems.is_empty()
  expect captions.compose(atlas, reports.reversed(), corrections, screen, previous, limits)
    == bulletin

  lifted = Limits { ..limits, pages: none }
  whole = captions.compose(atlas, reports, corrections, screen, previous, lifted)
  expect_good_layout(whole, screen)

  entries = all_entries(whole)
  due = broadcast.due_towns(limits.lowest)
  expect_true_entries(entries, broadcast, due)
  expect entries.map(entry => Name { place: entry.place, text: entry.text })
    == broadcast.names(due, screen.width)

  if limits.pages is some(limit) and whole.pages.size > limit {
    chosen = broadcast.choose(whole, screen.width, limit * screen.height - 1)
    left_out = due.filter(town => not chosen.any(entry => entry.towns.has(town)))
    pages = (count_lines(chosen, screen.width) + 1).ceil_div(screen.height)
    expect all_entries(bulletin) == chosen and bulletin.pages.size == pages and pages <= limit
    expect bulletin.pages[pages - 1].lines.last() == broadcast.closing_line(left_out)
    expect_good_layout(bulletin, screen, is_closed: true)
  } else {
    expect bulletin == whole
  }

  bulletin
}

// Makes an atlas as a caller would, who renames each town that's refused and tries again.
fn checked_atlas(edit country: Country) -> Atlas {
  loop {
    unclear = country.towns().filter(town => country.label_of(town) is none)
    atlas = Atlas.new(country.places) catch problem {
      :same_name(town) = problem else panic("good places were refused: {problem}")
      expect unclear.has(town)
      for edit place in country.places {
        if place.code == town { place.name = "第{town}{place.name}" }
      }

      continue
    }

    expect unclear.is_empty()
    expect_clear_names(atlas, country)
    return atlas
  }
}

fn expect_clear_names(atlas: Atlas, country: Country) {
  for area in atlas.areas { expect_one_meaning(area.label, area.code, country) }
  expect Set.of(atlas.areas.map(area => reading(area.label))).size == atlas.areas.size
  expect captions.safe_width(atlas) == country.safe_width()
}

fn expect_same_labels(atlas: Atlas, country: Country) {
  for place in country.places {
    area = atlas.areas.first_where(area => area.code == place.code)
    expect area?.label == country.label_of(place.code)
  }
}

// Returns an atlas with whole names, and one with short names, which the model then goes by.
fn checked_short_atlas(edit country: Country) -> (Atlas, Atlas) {
  whole = checked_atlas(edit country)
  short = Atlas.with_short_names(country.places)
  country.shorten_names()
  expect_clear_names(short, country)
  (whole, short)
}

test "every name in an atlas means one place" (seed: u32) {
  var rng = random.new(seed)
  for _ in 0..20 {
    var country = Country { places: random_places(edit rng, true) }
    atlas = checked_atlas(edit country)
    expect_same_labels(atlas, country)
  }
}

fn no_limits(edit _rng: random.Rng) -> Limits { Limits {} }

fn random_limits(edit rng: random.Rng) -> Limits {
  Limits {
    lowest: if rng.below(3) == 0 { none } else { Intensity.all[rng.below(9)] },
    pages: if rng.below(3) == 0 { 1 + rng.below(2) } else { none },
  }
}

fn check_series(seed: u32, may_share_names: Bool, next_limits: fn(edit random.Rng) -> Limits) {
  var rng = random.new(seed)
  var broadcast = Broadcast {
    country: Country { places: random_places(edit rng, may_share_names) },
  }

  atlas = checked_atlas(edit broadcast.country)
  for _ in 0..5 {
    broadcast.add_news(edit rng)
    screen = random_screen(edit rng, broadcast.country.safe_width())
    limits = next_limits(edit rng)

    var garbled = copy broadcast
    garbled.add_mistake(edit rng)
    _ = checked_bulletin(atlas, garbled, screen, limits)

    bulletin = checked_bulletin(atlas, broadcast, screen, limits) else continue
    if not may_share_names {
      due = broadcast.due_towns(limits.lowest)
      expect_largest_regions(all_entries(bulletin), broadcast, due, screen)
    }

    broadcast.viewer.seen.push(bulletin)
  }
}

test "a series of bulletins keeps every rule" (seed: u32, may_share_names: Bool) {
  check_series(seed, may_share_names, no_limits)
}

test "a series of bulletins keeps every rule as its limits change" (
  seed: u32,
  may_share_names: Bool,
) {
  check_series(seed, may_share_names, random_limits)
}

// Corrects anything from none of the reports to nearly all, and most of them in the same way.
fn Broadcast.add_second_thoughts(edit self, edit rng: random.Rng) {
  usual = Intensity.all.get(rng.below(12))
  for _ in 0..rng.below(3) * @feed.reports.size {
    intensity = if rng.below(3) == 0 { Intensity.all.get(rng.below(12)) } else { usual }
    @feed.corrections.push(Correction {
      report: @feed.reports[rng.below(@feed.reports.size)].id,
      intensity,
    })
  }
}

test "a long bulletin is cut to its page limit as the model cuts it" (seed: u32) {
  var rng = random.new(seed)
  for _ in 0..4 {
    var broadcast = Broadcast {
      country: Country { places: random_places(edit rng, false, most: 30) },
    }

    atlas = Atlas.new(broadcast.country.places)
    broadcast.add_news(edit rng)
    for _ in 0..8 {
      broadcast.add_second_thoughts(edit rng)
      screen = Screen { width: 28 + rng.below(20), height: 1 + rng.below(2) }
      limits = Limits { lowest: Intensity.all.get(rng.below(4) - 1), pages: 1 + rng.below(3) }
      bulletin = checked_bulletin(atlas, broadcast, screen, limits) else continue
      broadcast.viewer.seen.push(bulletin)
    }
  }
}

test "a bulletin can stop short of its limit, if the next name would split a line in two" {
  var broadcast = Broadcast { country: Country { places: [] } }
  for code, name in ["津市", "かすみがうら市", "関市", "つくばみらい市"] {
    broadcast.country.places.push(Place { code, parent: none, name })
    broadcast.feed.reports.push(Report {
      id: code,
      town: code,
      intensity: if code % 2 == 0 { :seven } else { :four },
    })
  }

  (atlas, screen) = (Atlas.new(broadcast.country.places), Screen { width: 28, height: 1 })
  first = captions.compose(atlas, broadcast.feed.reports, [], screen, none)
  broadcast.feed.corrections = [0, 2].map(report => Correction { report, intensity: :four })
  broadcast.viewer.seen = [first]
  next = checked_bulletin(atlas, broadcast, screen, Limits { pages: 3 })
  expect next.map(bulletin => bulletin.pages.size) == 2
}

fn check_changing_atlas(
  seed: u32,
  may_share_names: Bool,
  next_limits: fn(edit random.Rng) -> Limits,
) {
  var rng = random.new(seed)
  var broadcast = Broadcast {
    country: Country { places: random_places(edit rng, may_share_names) },
  }

  for _ in 0..5 {
    broadcast.add_news(edit rng)
    broadcast.revise_places(edit rng)
    atlas = checked_atlas(edit broadcast.country)
    screen = random_screen(edit rng, broadcast.country.safe_width())
    limits = next_limits(edit rng)

    // If the previous bulletin is refused, the caller starts again without it.
    restarted = Broadcast { ..broadcast, viewer: Viewer {} }
    if checked_bulletin(atlas, broadcast, screen, limits) is some(next) {
      broadcast.viewer.seen.push(next)
    } else if checked_bulletin(atlas, restarted, screen, limits) is some(first) {
      broadcast.viewer.seen = [first]
    }
  }
}

test "a bulletin can follow one from another atlas" (seed: u32, may_share_names: Bool) {
  check_changing_atlas(seed, may_share_names, no_limits)
}

test "a bulletin with limits can follow one from another atlas" (seed: u32, may_share_names: Bool) {
  check_changing_atlas(seed, may_share_names, random_limits)
}

test "short names are those that the model gives, and each means one place" (seed: u32) {
  var rng = random.new(seed)
  for _ in 0..10 {
    var country = Country { places: random_places(edit rng, true) }
    add_endings(edit country, edit rng)
    add_namesakes(edit country, edit rng)
    (_, atlas) = checked_short_atlas(edit country)
    expect_same_labels(atlas, country)
  }
}

fn without_text(bulletin: Bulletin) -> List<Entry> {
  all_entries(bulletin).map(entry => Entry { ..entry, text: "" })
}

test "bulletins with short names keep every rule, and say what whole names would" (
  seed: u32,
  may_share_names: Bool,
) {
  var rng = random.new(seed)
  var broadcast = Broadcast {
    country: Country { places: random_places(edit rng, may_share_names) },
  }

  add_endings(edit broadcast.country, edit rng)
  add_namesakes(edit broadcast.country, edit rng)
  (whole, short) = checked_short_atlas(edit broadcast.country)
  for _ in 0..5 {
    broadcast.add_news(edit rng)
    screen = random_screen(edit rng, broadcast.country.safe_width())
    limits = random_limits(edit rng)
    bulletin = checked_bulletin(short, broadcast, screen, limits) else continue
    if limits.pages is none and screen.width >= captions.safe_width(whole) {
      previous = broadcast.viewer.seen.last()
      long = captions.compose(
        whole, broadcast.feed.reports, broadcast.feed.corrections, screen, previous, limits,
      )
      expect without_text(bulletin) == without_text(long)
      expect bulletin.remembered == long.remembered and bulletin.pages.size <= long.pages.size
    }

    broadcast.viewer.seen.push(bulletin)
  }
}
