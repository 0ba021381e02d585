// Makes random countries, feeds, screens and limits.

import random
import ../src/hierarchy { Place }
import ../src/layout { Screen }
import ../src/limits { Limits }
import ../src/reports { Correction, Intensity, Report }
import ./model/bulletins { Feed }
import ./model/naming { Country, without_last }

// An atlas takes its shared names from one of these. They often clash, since some are others joined
// together, and some differ only in their form. The model's `readings` has to know each such form.
const name_pools: List<List<Text>> = [
  ["北", "森", "北森", "森町", "ﾆｾｺ", "A町"],
  ["北", "ニセコ", "ﾆｾｺ", "北ﾆｾｺ", "A町", "Ａ町"],
  ["北", "葛城", "葛\u{e0100}城", "塚", "\u{fa10}", "塚\u{fe00}"],
  ["ハ", "バ", "ハ\u{3099}", "ハ゛", "ﾊﾞ", "e", "\u{e9}", "e\u{301}"],
  ["関ケ原", "関ヶ原", "関ｹ原", "ゲ", "ケ\u{3099}", "ヶ\u{3099}"],
]

pub fn random_country(edit rng: random.Rng, may_share_names: Bool, most: Int = 16) -> Country {
  shared_names = name_pools[rng.below(name_pools.size)]
  var places = List<Place>()
  for code in 0..1 + rng.below(most) {
    parent: Int? = if code == 0 or rng.below(6) == 0 { none } else { rng.below(code) }
    padding = ["長", "長", "葛\u{e0100}", "ハ\u{3099}"][rng.below(4)]
    own_name = "{padding.repeat(rng.below(6))}地{code}"
    is_shared = may_share_names and rng.below(3) > 0
    name = if is_shared { shared_names[rng.below(shared_names.size)] } else { own_name }
    places.push(Place { code, parent, name })
  }

  rng.shuffle(edit places)
  Country { places }
}

// Gives most names an ending and some two, whether they're towns or regions.
pub fn add_endings(edit country: Country, edit rng: random.Rng) {
  for edit place in country.places {
    place.name.add(["", "", "区", "市", "市", "町", "町", "村", "市市", "町市"][rng.below(10)])
  }
}

// Names some places after others, as a prefecture may be after its capital or a ward after its
// city.
pub fn add_namesakes(edit country: Country, edit rng: random.Rng) {
  for _ in 0..rng.below(4) {
    forms = country.spellings_of(country.places[rng.below(country.places.size)].code)
    start = without_last(forms[rng.below(forms.size)])
    kind = ["都", "\u{fa26}", "道", "府", "県", "市", "区", "町", "村", "郡", "島"][rng.below(11)]
    rest = ["", "\u{e0100}", "市", "中区"][rng.below(4)]
    at = rng.below(country.places.size)
    country.places[at].name = start + kind + rest
  }
}

// Most reports agree, so that whole regions often do.
pub fn add_news(edit feed: Feed, country: Country, edit rng: random.Rng) {
  usual = Intensity.all[rng.below(9)]
  for town in copy country.towns() {
    if rng.below(4) == 0 { continue }
    intensity = if rng.below(5) == 0 { Intensity.all[rng.below(9)] } else { usual }
    feed.reports.push(Report { id: feed.reports.size, town, intensity })
  }

  // The feed sends some again, even after they've been corrected.
  for report in copy feed.reports {
    if rng.below(8) == 0 { feed.reports.push(report) }
  }

  rng.shuffle(edit feed.reports)
  for _ in 0..rng.below(feed.reports.size + 1) {
    intensity: Intensity? = if rng.below(2) == 0 { none } else { usual }
    report = feed.reports[rng.below(feed.reports.size)].id
    feed.corrections.push(Correction { report, intensity })
  }

  is_false_alarm = rng.below(8) == 0
  if is_false_alarm {
    feed.corrections.append(feed.reports.map(report => Correction {
      report: report.id,
      intensity: none,
    }))
  }
}

// Corrects anything from none of the reports to nearly all, and most of them in the same way.
pub fn add_second_thoughts(edit feed: Feed, edit rng: random.Rng) {
  usual = Intensity.all.get(rng.below(12))
  for _ in 0..rng.below(3) * feed.reports.size {
    intensity = if rng.below(3) == 0 { Intensity.all.get(rng.below(12)) } else { usual }
    report = feed.reports[rng.below(feed.reports.size)].id
    feed.corrections.push(Correction { report, intensity })
  }
}

// Adds a report or a correction that's likely to be refused.
pub fn add_mistake(edit feed: Feed, country: Country, edit rng: random.Rng) {
  id = rng.below(feed.reports.size + 4) - 3
  town = rng.below(country.places.size + 1)
  intensity = Intensity.all[rng.below(9)]
  match rng.below(4) {
    0 => feed.corrections.push(Correction { report: id, intensity })
    1 => feed.reports.push(Report { id, town, intensity })
    2 => if feed.reports.first() is some(sent) { feed.reports.push(Report { ..sent, intensity }) }
    else => {
      feed.reports.push(Report { id: -9, town, intensity })
      if rng.below(2) == 0 {
        feed.corrections.push(Correction { report: -9, intensity: none })
      }
    }
  }
}

// Moves, renames, removes or splits a town, as a caller might who loads a newer list of places.
pub fn revise_places(edit country: Country, edit feed: Feed, edit rng: random.Rng) {
  towns = country.towns()
  town = copy country.place(towns[rng.below(towns.size)])
  new_code = 1 + (country.places.map(place => place.code).max() else 0)
  country.places.retain(place => place != town)
  match rng.below(4) {
    0 if not country.places.is_empty() => {}
    1 => country.places.push(Place { ..town, parent: country.places.first()?.code })
    2 => country.places.push(Place { ..town, name: "新{town.name}" })
    else => country.places.extend([
      town,
      Place { code: new_code, parent: town.code, name: "地{new_code}" },
    ])
  }

  rng.shuffle(edit country.places)

  // The caller withdraws the reports for whatever is no longer a town.
  left = country.towns()
  for report in feed.reports.filter(report => not left.has(report.town)) {
    feed.corrections.push(Correction { report: report.id, intensity: none })
  }
}

// A third of them are below the safe width.
pub fn random_screen(edit rng: random.Rng, safe_width: Int) -> Screen {
  spare = if rng.below(3) == 0 { -1 - rng.below(8) } else { rng.below(4).pow(3) }
  Screen { width: safe_width + spare, height: 1 + rng.below(4) }
}

pub fn no_limits(edit _rng: random.Rng) -> Limits { Limits {} }

pub fn random_limits(edit rng: random.Rng) -> Limits {
  Limits {
    lowest: if rng.below(3) == 0 { none } else { Intensity.all[rng.below(9)] },
    pages: if rng.below(3) == 0 { 1 + rng.below(2) } else { none },
  }
}
