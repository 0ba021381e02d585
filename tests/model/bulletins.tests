// A slow, plain model of what a bulletin should say, to be read beside NOTES.md and README.md. It
// uses only the library's types, and none of its code.

import ../../src/bulletin { Bulletin, Change, Entry, Line }
import ../../src/layout { Screen }
import ../../src/limits as limiting { Limits }
import ../../src/problem { Problem }
import ../../src/reports { Correction, Intensity, Report }
import ./naming { Country, cells }

// One earthquake's coverage so far: its places, what has come in, and what has gone on air.
pub data Broadcast { country: Country, feed: Feed = Feed {}, viewer: Viewer = Viewer {} }

// What the stations report.

pub data Feed { reports: List<Report> = [], corrections: List<Correction> = [] }

// From 1 for the weakest to 9 for the strongest, and 0 for no report.
pub fn level(intensity: Intensity?) -> Int {
  if intensity is some(known) { Int(known) + 1 } else { 0 }
}

fn Feed.corrected_level(self, report: Report) -> Int {
  var reported = level(report.intensity)
  for correction in @corrections {
    if correction.report == report.id { reported = level(correction.intensity) }
  }

  reported
}

pub fn Feed.level_of(self, town: Int) -> Int {
  own = @reports.filter(report => report.town == town)
  own.map(report => @corrected_level(report)).max() else 0
}

// What viewers were told.

// Someone who has watched every bulletin. The model goes by their pages alone.
pub data Viewer { seen: List<Bulletin> = [] }

// The level that a town was last shown with.
fn Viewer.level_of(self, town: Int) -> Int {
  var told = 0
  for bulletin in @seen {
    for page in bulletin.pages {
      for line in page.lines {
        if line.entries.any(entry => entry.towns.has(town)) { told = level(line.intensity) }
      }
    }
  }

  told
}

pub fn all_entries(bulletin: Bulletin) -> List<Entry> {
  bulletin.pages.flat_map(page => page.lines.flat_map(line => line.entries))
}

// Which towns are due, for rules 2 and 8.

fn Broadcast.is_overstated(self, town: Int) -> Bool {
  @feed.level_of(town) < @viewer.level_of(town)
}

pub fn Broadcast.due_towns(self, lowest: Intensity?) -> List<Int> {
  @country.towns()
    .filter(town => @is_overstated(town) or @feed.level_of(town) >= max(1, level(lowest)))
}

// Marks, for rule 7.

fn change_between(before: Int, now: Int) -> Change {
  if now == before { return :unchanged }
  if before == 0 { return :added }
  if now == 0 { return :withdrawn }
  if now > before { :raised } else { :lowered }
}

// Returns the change and its mark.
pub fn Broadcast.change_of(self, code: Int) -> (Change, Text) {
  if @viewer.seen.is_empty() { return (:unchanged, "") }
  var changes = @country.towns_in(code)
    .map(town => change_between(@viewer.level_of(town), @feed.level_of(town)))
  changes.dedup()
  match changes {
    [:unchanged] | [:withdrawn] => (changes[0], "")
    [:added] => (:added, "＋")
    [:raised] => (:raised, "↑")
    [:lowered] => (:lowered, "↓")
    else => (:mixed, "＊")
  }
}

pub fn Broadcast.is_partly_overstated(self, code: Int) -> Bool {
  towns = @country.towns_in(code)
  0 < towns.count(town => @is_overstated(town)) < towns.size
}

// The names and their order, for rules 1 and 3.

pub data Name { place: Int, text: Text }

// Returns all that a bulletin should name, in order.
pub fn Broadcast.names(self, due: [Int], width: Int) -> List<Name> {
  var names = List<Name>()
  for wanted in reverse 0..10 {
    for top in @country.children_of(none) { names.append(@names_at(wanted, top, due, width)) }
  }

  names
}

// Returns the names that go under one level's heading for a place, or else for its contents.
fn Broadcast.names_at(self, wanted: Int, code: Int, due: [Int], width: Int) -> List<Name> {
  children = @country.children_of(code)
  agrees = @country.towns_in(code).all(town => due.has(town) and @feed.level_of(town) == wanted)
  if agrees and not @is_partly_overstated(code) and @country.label_of(code) is some(label) {
    text = @change_of(code).1 + label
    is_named = children.is_empty() or (wanted > 0 and 10 + cells(text) <= width)
    if is_named { return [Name { place: code, text }] }
  }

  children.flat_map(child => @names_at(wanted, child, due, width))
}

// The page limit, for rules 2, 6 and 9.

// Chooses among an unlimited bulletin's names one by one, for so many lines and a closing line.
pub fn Broadcast.choose(self, unlimited: Bulletin, width: Int, lines: Int) -> List<Entry> {
  names = all_entries(unlimited)
  var queue = List<Entry>()
  for weight in reverse 1..10 {
    equals = names.filter(name => @weight_of(name) == weight)
    queue.append(equals.filter(name => name.towns.any(town => @is_overstated(town))))
    queue.append(equals.filter(name => not queue.has(name)))
  }

  var chosen = List<Entry>()
  for next in queue {
    with_next = names.filter(name => name == next or chosen.has(name))
    if count_lines(with_next, width) > lines { break }
    chosen = with_next
  }

  chosen
}

fn Broadcast.weight_of(self, name: Entry) -> Int {
  levels =
    name.towns.map(town => @feed.level_of(town)) + name.towns.map(town => @viewer.level_of(town))
  levels.max() else panic("{name.text} has no towns")
}

pub fn count_lines(entries: [Entry], width: Int) -> Int {
  var lines = 0, used = 0
  for at, entry in entries {
    used += 2 + cells(entry.text)
    if at == 0 or entry.intensity != entries[at - 1].intensity or used > width {
      lines += 1
      used = 10 + cells(entry.text)
    }
  }

  lines
}

pub const headings: List<Text> = [
  "取り消し", "震度１＿", "震度２＿", "震度３＿", "震度４＿", "震度５弱", "震度５強", "震度６弱",
  "震度６強", "震度７＿",
]

pub fn Broadcast.closing_line(self, left_out: [Int]) -> Line {
  levels = left_out.map(town => @feed.level_of(town)).filter(each => each > 0)
  strongest = levels.max() else {
    text = "ほか{left_out.size}市区町村\u{3000}取り消し"
    return Line { text, intensity: none, entries: [], left_out: left_out.size }
  }

  text = "ほか{levels.size}市区町村\u{3000}{headings[strongest].trim_suffix("＿")}以下"
  Line { text, intensity: Intensity.all[strongest - 1], entries: [], left_out: levels.size }
}

// Refusals.

// Returns each reason to refuse a bulletin.
pub fn Broadcast.problems(self, screen: Screen, limits: Limits) -> List<Problem> {
  var problems = List<Problem>()
  towns = @country.towns()
  for report in @feed.reports {
    if @feed.reports.any(other => other.id == report.id and other != report) {
      problems.push(:conflicting_reports(report.id))
    }

    if @feed.corrected_level(report) > 0 and not towns.has(report.town) {
      problems.push(:unknown_town(report.id))
    }
  }

  for correction in @feed.corrections {
    if @feed.reports.all(report => report.id != correction.report) {
      problems.push(:unknown_report(correction.report))
    }
  }

  for town in @viewer.seen.flat_map(all_entries).flat_map(entry => entry.towns) {
    if @viewer.level_of(town) > 0 and not towns.has(town) {
      problems.push(:unknown_previous_town(town))
    }
  }

  for name in @names(@due_towns(limits.lowest), screen.width) {
    if 10 + cells(name.text) > screen.width { problems.push(:too_narrow(name.place)) }
  }

  if limits.pages is some(pages) {
    needed = 26 + "{towns.size}".size
    if pages * screen.height < 2 { problems.push(:limit_too_low) }
    if screen.width < needed { problems.push(:too_narrow_for_limit(needed)) }
  }

  problems
}
