// Checks the rules in NOTES.md on random earthquakes. The model here is slow and plain, and uses
// only the library's types.

import random
import ../captions
import ../src/atlas { Atlas }
import ../src/bulletin { Bulletin, Change, Entry, Line }
import ../src/hierarchy { Place }
import ../src/layout { Screen }
import ../src/limits as limiting { Limits }
import ../src/problem { Problem }
import ../src/reports { Correction, Intensity, Report }
import ./model/naming { Country, cells, reading, without_last }

data Quake { country: Country, reports: List<Report> = [], corrections: List<Correction> = [] }

// An atlas takes its shared names from one of these. They often clash, since some are others joined
// together, and some differ only in their form.
const name_pools: List<List<Text>> = [
  ["北", "森", "北森", "森町", "ﾆｾｺ", "A町"],
  ["北", "ニセコ", "ﾆｾｺ", "北ﾆｾｺ", "A町", "Ａ町"],
  ["北", "葛城", "葛\u{e0100}城", "塚", "\u{fa10}", "塚\u{fe00}"],
  ["ハ", "バ", "ハ\u{3099}", "ハ゛", "ﾊﾞ", "e", "\u{e9}", "e\u{301}"],
  ["関ケ原", "関ヶ原", "関ｹ原", "ゲ", "ケ\u{3099}", "ヶ\u{3099}"],
]

fn random_places(edit rng: random.Rng, may_share_names: Bool, most: Int = 16) -> List<Place> {
  shared_names = name_pools[rng.below(name_pools.size)]
  var places = List<Place>()
  for code in 0..1 + rng.below(most) {
    parent: Int? = if code == 0 or rng.below(6) == 0 { none } else { rng.below(code) }
    padding = ["長", "長", "葛\u{e0100}", "ハ\u{3099}"][rng.below(4)]
    own_name = "{padding.repeat(rng.below(6))}地{code}"
    is_shared = may_share_names and rng.below(3) > 0
    name = if is_shared { shared_names[rng.below(shared_names.size)] } else { own_name }
    places.push(Place { code, parent, name })
  }

  rng.shuffle(edit places)
  places
}

// Gives most names an ending and some two, whether they're towns or regions.
fn add_endings(edit country: Country, edit rng: random.Rng) {
  for edit place in country.places {
    place.name.add(["", "", "区", "市", "市", "町", "町", "村", "市市", "町市"][rng.below(10)])
  }
}

// Names some places after others, as a prefecture may be after its capital or a ward after its
// city.
fn add_namesakes(edit country: Country, edit rng: random.Rng) {
  for _ in 0..rng.below(4) {
    forms = country.spellings_of(country.places[rng.below(country.places.size)].code)
    start = without_last(forms[rng.below(forms.size)])
    kind = ["都", "\u{fa26}", "道", "府", "県", "市", "区", "町", "村", "郡", "島"][rng.below(11)]
    rest = ["", "\u{e0100}", "市", "中区"][rng.below(4)]
    at = rng.below(country.places.size)
    country.places[at].name = start + kind + rest
  }
}

// Most reports agree, so that whole regions often do.
fn Quake.add_news(edit self, edit rng: random.Rng) {
  usual = Intensity.all[rng.below(9)]
  for town in copy @country.towns() {
    if rng.below(4) == 0 { continue }
    intensity = if rng.below(5) == 0 { Intensity.all[rng.below(9)] } else { usual }
    @reports.push(Report { id: @reports.size, town, intensity })
  }

  // The feed sends some again, even after they've been corrected.
  for report in copy @reports {
    if rng.below(8) == 0 { @reports.push(report) }
  }

  rng.shuffle(edit @reports)
  for _ in 0..rng.below(@reports.size + 1) {
    intensity: Intensity? = if rng.below(2) == 0 { none } else { usual }
    @corrections.push(Correction { report: @reports[rng.below(@reports.size)].id, intensity })
  }

  is_false_alarm = rng.below(8) == 0
  if is_false_alarm {
    @corrections.append(@reports.map(report => Correction { report: report.id, intensity: none }))
  }
}

// Adds a report or a correction that's likely to be refused.
fn Quake.add_mistake(edit self, edit rng: random.Rng) {
  id = rng.below(@reports.size + 4) - 3
  town = rng.below(@country.places.size + 1)
  intensity = Intensity.all[rng.below(9)]
  match rng.below(4) {
    0 => @corrections.push(Correction { report: id, intensity })
    1 => @reports.push(Report { id, town, intensity })
    2 => if @reports.first() is some(sent) { @reports.push(Report { ..sent, intensity }) }
    else => {
      @reports.push(Report { id: -9, town, intensity })
      if rng.below(2) == 0 {
        @corrections.push(Correction { report: -9, intensity: none })
      }
    }
  }
}

// Moves, renames, removes or splits a town, as a caller might who loads a newer list of places.
fn Quake.revise_places(edit self, edit rng: random.Rng) {
  towns = @country.towns()
  town = copy @country.place(towns[rng.below(towns.size)])
  new_code = 1 + (@country.places.map(place => place.code).max() else 0)
  @country.places.retain(place => place != town)
  match rng.below(4) {
    0 if not @country.places.is_empty() => {}
    1 => @country.places.push(Place { ..town, parent: @country.places.first()?.code })
    2 => @country.places.push(Place { ..town, name: "新{town.name}" })
    else => @country.places.extend([
      town,
      Place { code: new_code, parent: town.code, name: "地{new_code}" },
    ])
  }

  rng.shuffle(edit @country.places)

  // The caller withdraws the reports for whatever is no longer a town.
  left = @country.towns()
  for report in @reports.filter(report => not left.has(report.town)) {
    @corrections.push(Correction { report: report.id, intensity: none })
  }
}

// From 1 for the weakest to 9 for the strongest, and 0 for no report.
fn level(intensity: Intensity?) -> Int {
  if intensity is some(known) { Int(known) + 1 } else { 0 }
}

fn Quake.corrected_level(self, report: Report) -> Int {
  var reported = level(report.intensity)
  for correction in @corrections {
    if correction.report == report.id { reported = level(correction.intensity) }
  }

  reported
}

fn Quake.level_of(self, town: Int) -> Int {
  own = @reports.filter(report => report.town == town)
  own.map(report => @corrected_level(report)).max() else 0
}

fn change_between(before: Int, now: Int) -> Change {
  if now == before { return :unchanged }
  if before == 0 { return :added }
  if now == 0 { return :withdrawn }
  if now > before { :raised } else { :lowered }
}

// Someone who has watched every bulletin. The model goes by their pages alone.
data Viewer { seen: List<Bulletin> = [] }

// The level that a town was last shown with.
fn Viewer.level_of(self, town: Int) -> Int {
  var told = 0
  for bulletin in @seen {
    for page in bulletin.pages {
      for line in page.lines {
        if line.entries.any(entry => entry.towns.has(town)) { told = level(line.intensity) }
      }
    }
  }

  told
}

fn Quake.is_overstated(self, town: Int, viewer: Viewer) -> Bool {
  @level_of(town) < viewer.level_of(town)
}

fn Quake.is_partly_overstated(self, code: Int, viewer: Viewer) -> Bool {
  towns = @country.towns_in(code)
  0 < towns.count(town => @is_overstated(town, viewer)) < towns.size
}

fn Quake.due_towns(self, viewer: Viewer, lowest: Intensity?) -> List<Int> {
  @country.towns()
    .filter(town => @is_overstated(town, viewer) or @level_of(town) >= max(1, level(lowest)))
}

// Returns the change and its mark.
fn Quake.change_since(self, viewer: Viewer, code: Int) -> (Change, Text) {
  if viewer.seen.is_empty() { return (:unchanged, "") }
  var changes =
    @country.towns_in(code).map(town => change_between(viewer.level_of(town), @level_of(town)))
  changes.dedup()
  match changes {
    [:unchanged] | [:withdrawn] => (changes[0], "")
    [:added] => (:added, "＋")
    [:raised] => (:raised, "↑")
    [:lowered] => (:lowered, "↓")
    else => (:mixed, "＊")
  }
}

fn all_entries(bulletin: Bulletin) -> List<Entry> {
  bulletin.pages.flat_map(page => page.lines.flat_map(line => line.entries))
}

const headings: List<Text> = [
  "取り消し", "震度１＿", "震度２＿", "震度３＿", "震度４＿", "震度５弱", "震度５強", "震度６弱",
  "震度６強", "震度７＿",
]

fn expect_good_layout(bulletin: Bulletin, screen: Screen, is_closed: Bool = false) {
  for number, page in bulletin.pages {
    expect 1 <= page.lines.size <= screen.height
    expect page.lines.size == screen.height or number == bulletin.pages.size - 1
    for at, line in page.lines {
      expect cells(line.text) <= screen.width
      if is_closed and number == bulletin.pages.size - 1 and at == page.lines.size - 1 { break }

      expect line.left_out is none
      continues = at > 0 and page.lines[at - 1].intensity == line.intensity
      margin = if continues { "＿＿＿＿" } else { headings[level(line.intensity)][..] }
      names = line.entries.map(entry => entry.text).join("＿")
      expect line.text.replace("\u{3000}", "＿") == "{margin}＿{names}"
      expect line.entries.all(entry => entry.intensity == line.intensity)
    }
  }

  lines = bulletin.pages.flat_map(page => page.lines).filter(line => line.left_out is none)
  for at in 1..lines.size {
    (above, line) = (lines[at - 1], lines[at])
    expect level(above.intensity) >= level(line.intensity)
    had_room = cells(above.text) + 2 + cells(line.entries[0].text) <= screen.width
    expect above.intensity != line.intensity or not had_room
  }
}

fn expect_true_entries(entries: [Entry], quake: Quake, viewer: Viewer, due: [Int]) {
  expect entries.flat_map(entry => entry.towns).sorted() == due.sorted()

  for entry in entries {
    expect entry.towns.sorted() == quake.country.towns_in(entry.place)
    expect entry.towns.all(town => quake.level_of(town) == level(entry.intensity))
    expect entry.intensity is not none or entry.towns == [entry.place]

    (change, mark) = quake.change_since(viewer, entry.place)
    expect entry.change == change
    label = entry.text.strip_prefix(mark) else panic("{entry.text} lacks its mark")
    expect label.ends_with(quake.country.shown_name(entry.place))
    expect_one_meaning(label, entry.place, quake.country)
  }
}

// A viewer knows a short town by its whole name too.
fn expect_one_meaning(label: Str, code: Int, country: Country) {
  fits = country.meanings_of(label) + country.short_meanings_of(label)
  expect fits.any(place => place.code == code)
  expect fits.all(place => country.towns_in(place.code) == country.towns_in(code))
}

// With no shared names, a due region is passed over only if it's too wide, has just one child or
// is partly overstated.
fn expect_largest_regions(
  entries: [Entry],
  quake: Quake,
  viewer: Viewer,
  due: [Int],
  screen: Screen,
) {
  for entry in entries {
    expect entry.text
      == quake.change_since(viewer, entry.place).1 + quake.country.shown_name(entry.place)
    if entry.intensity is none { continue }
    for region in quake.country.regions_around(entry.place) {
      agrees = quake.country.towns_in(region)
        .all(town => due.has(town) and quake.level_of(town) == level(entry.intensity))
      text = quake.change_since(viewer, region).1 + quake.country.place(region).name
      has_one_child = quake.country.places.count(place => place.parent == region) == 1
      expect not agrees
        or 10 + cells(text) > screen.width
        or has_one_child
        or quake.is_partly_overstated(region, viewer)
    }
  }
}

data Name { place: Int, text: Text }

// Returns the names that go under one level's heading for a place, or else for its contents.
fn Quake.names_at(
  self,
  wanted: Int,
  code: Int,
  viewer: Viewer,
  due: [Int],
  width: Int,
) -> List<Name> {
  children = @country.children_of(code)
  agrees = @country.towns_in(code).all(town => due.has(town) and @level_of(town) == wanted)
  if agrees and not @is_partly_overstated(code, viewer) and @country.label_of(code) is some(label) {
    text = @change_since(viewer, code).1 + label
    is_named = children.is_empty() or (wanted > 0 and 10 + cells(text) <= width)
    if is_named { return [Name { place: code, text }] }
  }

  children.flat_map(child => @names_at(wanted, child, viewer, due, width))
}

// Returns all that a bulletin should name, in order.
fn Quake.names(self, viewer: Viewer, due: [Int], width: Int) -> List<Name> {
  var names = List<Name>()
  for wanted in reverse 0..10 {
    for top in @country.children_of(none) {
      names.append(@names_at(wanted, top, viewer, due, width))
    }
  }

  names
}

// A third of them are below the safe width.
fn random_screen(edit rng: random.Rng, safe_width: Int) -> Screen {
  spare = if rng.below(3) == 0 { -1 - rng.below(8) } else { rng.below(4).pow(3) }
  Screen { width: safe_width + spare, height: 1 + rng.below(4) }
}

// Returns each reason to refuse a bulletin.
fn Quake.problems(self, viewer: Viewer, screen: Screen, limits: Limits) -> List<Problem> {
  var problems = List<Problem>()
  towns = @country.towns()
  for report in @reports {
    if @reports.any(other => other.id == report.id and other != report) {
      problems.push(:conflicting_reports(report.id))
    }

    if @corrected_level(report) > 0 and not towns.has(report.town) {
      problems.push(:unknown_town(report.id))
    }
  }

  for correction in @corrections {
    if @reports.all(report => report.id != correction.report) {
      problems.push(:unknown_report(correction.report))
    }
  }

  for town in viewer.seen.flat_map(all_entries).flat_map(entry => entry.towns) {
    if viewer.level_of(town) > 0 and not towns.has(town) {
      problems.push(:unknown_previous_town(town))
    }
  }

  for name in @names(viewer, @due_towns(viewer, limits.lowest), screen.width) {
    if 10 + cells(name.text) > screen.width { problems.push(:too_narrow(name.place)) }
  }

  if limits.pages is some(pages) {
    needed = 26 + "{towns.size}".size
    if pages * screen.height < 2 { problems.push(:limit_too_low) }
    if screen.width < needed { problems.push(:too_narrow_for_limit(needed)) }
  }

  problems
}

fn count_lines(entries: [Entry], width: Int) -> Int {
  var lines = 0, used = 0
  for at, entry in entries {
    used += 2 + cells(entry.text)
    if at == 0 or entry.intensity != entries[at - 1].intensity or used > width {
      lines += 1
      used = 10 + cells(entry.text)
    }
  }

  lines
}

fn Quake.weight_of(self, name: Entry, viewer: Viewer) -> Int {
  levels = name.towns.map(town => @level_of(town)) + name.towns.map(town => viewer.level_of(town))
  levels.max() else panic("{name.text} has no towns")
}

// Chooses among a whole bulletin's names one at a time, for so many lines and a closing line.
fn Quake.choose(self, whole: Bulletin, viewer: Viewer, width: Int, lines: Int) -> List<Entry> {
  names = all_entries(whole)
  var queue = List<Entry>()
  for weight in reverse 1..10 {
    equals = names.filter(name => @weight_of(name, viewer) == weight)
    queue.append(equals.filter(name => name.towns.any(town => @is_overstated(town, viewer))))
    queue.append(equals.filter(name => not queue.has(name)))
  }

  var chosen = List<Entry>()
  for next in queue {
    with_next = names.filter(name => name == next or chosen.has(name))
    if count_lines(with_next, width) > lines { break }
    chosen = with_next
  }

  chosen
}

fn Quake.closing_line(self, left_out: [Int]) -> Line {
  levels = left_out.map(town => @level_of(town)).filter(each => each > 0)
  strongest = levels.max() else {
    text = "ほか{left_out.size}市区町村\u{3000}取り消し"
    return Line { text, intensity: none, entries: [], left_out: left_out.size }
  }

  text = "ほか{levels.size}市区町村\u{3000}{headings[strongest].trim_suffix("＿")}以下"
  Line { text, intensity: Intensity.all[strongest - 1], entries: [], left_out: levels.size }
}

// Checks one call against the model. Returns none if it was rightly refused.
fn checked_bulletin(
  atlas: Atlas,
  quake: Quake,
  screen: Screen,
  viewer: Viewer,
  limits: Limits,
) -> Bulletin? {
  previous = viewer.seen.last()
  problems = quake.problems(viewer, screen, limits)
  (reports, corrections) = (quake.reports, quake.corrections)
  bulletin = captions.compose(atlas, reports, corrections, screen, previous, limits) catch e {
    expect problems.has(e)
    return none
  }

  expect problems.is_empty()
  expect captions.compose(atlas, reports.reversed(), corrections, screen, previous, limits)
    == bulletin

  lifted = Limits { ..limits, pages: none }
  whole = captions.compose(atlas, reports, corrections, screen, previous, lifted)
  expect_good_layout(whole, screen)

  entries = all_entries(whole)
  due = quake.due_towns(viewer, limits.lowest)
  expect_true_entries(entries, quake, viewer, due)
  expect entries.map(entry => Name { place: entry.place, text: entry.text })
    == quake.names(viewer, due, screen.width)

  if limits.pages is some(limit) and whole.pages.size > limit {
    chosen = quake.choose(whole, viewer, screen.width, limit * screen.height - 1)
    left_out = due.filter(town => not chosen.any(entry => entry.towns.has(town)))
    pages = (count_lines(chosen, screen.width) + 1).ceil_div(screen.height)
    expect all_entries(bulletin) == chosen and bulletin.pages.size == pages and pages <= limit
    expect bulletin.pages[pages - 1].lines.last() == quake.closing_line(left_out)
    expect_good_layout(bulletin, screen, is_closed: true)
  } else {
    expect bulletin == whole
  }

  bulletin
}

// Makes an atlas as a caller would, who renames each town that's refused and tries again.
fn checked_atlas(edit country: Country) -> Atlas {
  loop {
    unclear = country.towns().filter(town => country.label_of(town) is none)
    atlas = Atlas.new(country.places) catch problem {
      :same_name(town) = problem else panic("good places were refused: {problem}")
      expect unclear.has(town)
      for edit place in country.places {
        if place.code == town { place.name = "第{town}{place.name}" }
      }

      continue
    }

    expect unclear.is_empty()
    expect_clear_names(atlas, country)
    return atlas
  }
}

fn expect_clear_names(atlas: Atlas, country: Country) {
  for area in atlas.areas { expect_one_meaning(area.label, area.code, country) }
  expect Set.of(atlas.areas.map(area => reading(area.label))).size == atlas.areas.size
  expect captions.safe_width(atlas) == country.safe_width()
}

fn expect_same_labels(atlas: Atlas, country: Country) {
  for place in country.places {
    area = atlas.areas.first_where(area => area.code == place.code)
    expect area?.label == country.label_of(place.code)
  }
}

// Returns an atlas with whole names, and one with short names, which the model then goes by.
fn checked_short_atlas(edit country: Country) -> (Atlas, Atlas) {
  whole = checked_atlas(edit country)
  short = Atlas.with_short_names(country.places)
  country.shorten_names()
  expect_clear_names(short, country)
  (whole, short)
}

test "every name in an atlas means one place" (seed: u32) {
  var rng = random.new(seed)
  for _ in 0..20 {
    var country = Country { places: random_places(edit rng, true) }
    atlas = checked_atlas(edit country)
    expect_same_labels(atlas, country)
  }
}

fn no_limits(edit _rng: random.Rng) -> Limits { Limits {} }

fn random_limits(edit rng: random.Rng) -> Limits {
  Limits {
    lowest: if rng.below(3) == 0 { none } else { Intensity.all[rng.below(9)] },
    pages: if rng.below(3) == 0 { 1 + rng.below(2) } else { none },
  }
}

fn check_series(seed: u32, may_share_names: Bool, next_limits: fn(edit random.Rng) -> Limits) {
  var rng = random.new(seed)
  var quake = Quake { country: Country { places: random_places(edit rng, may_share_names) } }
  atlas = checked_atlas(edit quake.country)
  var viewer = Viewer {}
  for _ in 0..5 {
    quake.add_news(edit rng)
    screen = random_screen(edit rng, quake.country.safe_width())
    limits = next_limits(edit rng)

    var garbled = copy quake
    garbled.add_mistake(edit rng)
    _ = checked_bulletin(atlas, garbled, screen, viewer, limits)

    bulletin = checked_bulletin(atlas, quake, screen, viewer, limits) else continue
    if not may_share_names {
      due = quake.due_towns(viewer, limits.lowest)
      expect_largest_regions(all_entries(bulletin), quake, viewer, due, screen)
    }

    viewer.seen.push(bulletin)
  }
}

test "a series of bulletins keeps every rule" (seed: u32, may_share_names: Bool) {
  check_series(seed, may_share_names, no_limits)
}

test "a series of bulletins keeps every rule as its limits change" (
  seed: u32,
  may_share_names: Bool,
) {
  check_series(seed, may_share_names, random_limits)
}

// Corrects anything from none of the reports to nearly all, and most of them in the same way.
fn Quake.add_second_thoughts(edit self, edit rng: random.Rng) {
  usual = Intensity.all.get(rng.below(12))
  for _ in 0..rng.below(3) * @reports.size {
    intensity = if rng.below(3) == 0 { Intensity.all.get(rng.below(12)) } else { usual }
    @corrections.push(Correction { report: @reports[rng.below(@reports.size)].id, intensity })
  }
}

test "a long bulletin is cut to its page limit as the model cuts it" (seed: u32) {
  var rng = random.new(seed)
  for _ in 0..4 {
    var quake = Quake { country: Country { places: random_places(edit rng, false, most: 30) } }
    atlas = Atlas.new(quake.country.places)
    var viewer = Viewer {}
    quake.add_news(edit rng)
    for _ in 0..8 {
      quake.add_second_thoughts(edit rng)
      screen = Screen { width: 28 + rng.below(20), height: 1 + rng.below(2) }
      limits = Limits { lowest: Intensity.all.get(rng.below(4) - 1), pages: 1 + rng.below(3) }
      bulletin = checked_bulletin(atlas, quake, screen, viewer, limits) else continue
      viewer.seen.push(bulletin)
    }
  }
}

test "a bulletin can stop short of its limit, if the next name would split a line in two" {
  var quake = Quake { country: Country { places: [] } }
  for code, name in ["津市", "かすみがうら市", "関市", "つくばみらい市"] {
    quake.country.places.push(Place { code, parent: none, name })
    quake.reports.push(Report {
      id: code,
      town: code,
      intensity: if code % 2 == 0 { :seven } else { :four },
    })
  }

  (atlas, screen) = (Atlas.new(quake.country.places), Screen { width: 28, height: 1 })
  first = captions.compose(atlas, quake.reports, [], screen, none)
  quake.corrections = [0, 2].map(report => Correction { report, intensity: :four })
  next = checked_bulletin(atlas, quake, screen, Viewer { seen: [first] }, Limits { pages: 3 })
  expect next.map(bulletin => bulletin.pages.size) == 2
}

fn check_changing_atlas(
  seed: u32,
  may_share_names: Bool,
  next_limits: fn(edit random.Rng) -> Limits,
) {
  var rng = random.new(seed)
  var quake = Quake { country: Country { places: random_places(edit rng, may_share_names) } }
  var viewer = Viewer {}
  for _ in 0..5 {
    quake.add_news(edit rng)
    quake.revise_places(edit rng)
    atlas = checked_atlas(edit quake.country)
    screen = random_screen(edit rng, quake.country.safe_width())
    limits = next_limits(edit rng)

    // If the previous bulletin is refused, the caller starts again without it.
    if checked_bulletin(atlas, quake, screen, viewer, limits) is some(next) {
      viewer.seen.push(next)
    } else if checked_bulletin(atlas, quake, screen, Viewer {}, limits) is some(first) {
      viewer.seen = [first]
    }
  }
}

test "a bulletin can follow one from another atlas" (seed: u32, may_share_names: Bool) {
  check_changing_atlas(seed, may_share_names, no_limits)
}

test "a bulletin with limits can follow one from another atlas" (seed: u32, may_share_names: Bool) {
  check_changing_atlas(seed, may_share_names, random_limits)
}

test "short names are those that the model gives, and each means one place" (seed: u32) {
  var rng = random.new(seed)
  for _ in 0..10 {
    var country = Country { places: random_places(edit rng, true) }
    add_endings(edit country, edit rng)
    add_namesakes(edit country, edit rng)
    (_, atlas) = checked_short_atlas(edit country)
    expect_same_labels(atlas, country)
  }
}

fn without_text(bulletin: Bulletin) -> List<Entry> {
  all_entries(bulletin).map(entry => Entry { ..entry, text: "" })
}

test "bulletins with short names keep every rule, and say what whole names would" (
  seed: u32,
  may_share_names: Bool,
) {
  var rng = random.new(seed)
  var quake = Quake { country: Country { places: random_places(edit rng, may_share_names) } }
  add_endings(edit quake.country, edit rng)
  add_namesakes(edit quake.country, edit rng)
  (whole, short) = checked_short_atlas(edit quake.country)
  var viewer = Viewer {}
  for _ in 0..5 {
    quake.add_news(edit rng)
    screen = random_screen(edit rng, quake.country.safe_width())
    limits = random_limits(edit rng)
    bulletin = checked_bulletin(short, quake, screen, viewer, limits) else continue
    if limits.pages is none and screen.width >= captions.safe_width(whole) {
      previous = viewer.seen.last()
      long = captions.compose(whole, quake.reports, quake.corrections, screen, previous, limits)
      expect without_text(bulletin) == without_text(long)
      expect bulletin.remembered == long.remembered and bulletin.pages.size <= long.pages.size
    }

    viewer.seen.push(bulletin)
  }
}
