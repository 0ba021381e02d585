// Checks the library against the model in model/, on random countries and earthquakes.

import random
import ../captions
import ../src/atlas { Atlas }
import ../src/bulletin { Bulletin, Entry }
import ../src/hierarchy { Place }
import ../src/layout { Screen }
import ../src/limits as limiting { Limits }
import ../src/reports { Correction, Intensity, Report }
import ./checks {
  checked_atlas, checked_bulletin, checked_short_atlas, expect_largest_regions, expect_same_labels,
}
import ./generators {
  add_endings, add_mistake, add_namesakes, add_news, add_second_thoughts, no_limits, random_country,
  random_limits, random_screen, revise_places,
}
import ./model/bulletins { Broadcast, Viewer, all_entries }
import ./model/naming { Country }

test "every name in an atlas means one place" (seed: u32) {
  var rng = random.new(seed)
  for _ in 0..20 {
    var country = random_country(edit rng, true)
    atlas = checked_atlas(edit country)
    expect_same_labels(atlas, country)
  }
}

test "short names are those that the model gives, and each means one place" (seed: u32) {
  var rng = random.new(seed)
  for _ in 0..10 {
    var country = random_country(edit rng, true)
    add_endings(edit country, edit rng)
    add_namesakes(edit country, edit rng)
    (_, atlas) = checked_short_atlas(edit country)
    expect_same_labels(atlas, country)
  }
}

fn check_series(seed: u32, may_share_names: Bool, next_limits: fn(edit random.Rng) -> Limits) {
  var rng = random.new(seed)
  var broadcast = Broadcast { country: random_country(edit rng, may_share_names) }
  atlas = checked_atlas(edit broadcast.country)
  for _ in 0..5 {
    add_news(edit broadcast.feed, broadcast.country, edit rng)
    screen = random_screen(edit rng, broadcast.country.safe_width())
    limits = next_limits(edit rng)

    var garbled = copy broadcast
    add_mistake(edit garbled.feed, garbled.country, edit rng)
    _ = checked_bulletin(atlas, garbled, screen, limits)

    bulletin = checked_bulletin(atlas, broadcast, screen, limits) else continue
    if not may_share_names {
      due = broadcast.due_towns(limits.lowest)
      expect_largest_regions(all_entries(bulletin), broadcast, due, screen)
    }

    broadcast.viewer.seen.push(bulletin)
  }
}

test "a series of bulletins keeps every rule" (seed: u32, may_share_names: Bool) {
  check_series(seed, may_share_names, no_limits)
}

test "a series of bulletins keeps every rule as its limits change" (
  seed: u32,
  may_share_names: Bool,
) {
  check_series(seed, may_share_names, random_limits)
}

test "a long bulletin is cut to its page limit as the model cuts it" (seed: u32) {
  var rng = random.new(seed)
  for _ in 0..4 {
    var broadcast = Broadcast { country: random_country(edit rng, false, most: 30) }
    atlas = Atlas.new(broadcast.country.places)
    add_news(edit broadcast.feed, broadcast.country, edit rng)
    for _ in 0..8 {
      add_second_thoughts(edit broadcast.feed, edit rng)
      screen = Screen { width: 28 + rng.below(20), height: 1 + rng.below(2) }
      limits = Limits { lowest: Intensity.all.get(rng.below(4) - 1), pages: 1 + rng.below(3) }
      bulletin = checked_bulletin(atlas, broadcast, screen, limits) else continue
      broadcast.viewer.seen.push(bulletin)
    }
  }
}

test "a bulletin can stop short of its limit, if the next name would split a line in two" {
  var broadcast = Broadcast { country: Country { places: [] } }
  for code, name in ["津市", "かすみがうら市", "関市", "つくばみらい市"] {
    broadcast.country.places.push(Place { code, parent: none, name })
    broadcast.feed.reports.push(Report {
      id: code,
      town: code,
      intensity: if code % 2 == 0 { :seven } else { :four },
    })
  }

  (atlas, screen) = (Atlas.new(broadcast.country.places), Screen { width: 28, height: 1 })
  first = captions.compose(atlas, broadcast.feed.reports, [], screen, none)
  broadcast.feed.corrections = [0, 2].map(report => Correction { report, intensity: :four })
  broadcast.viewer.seen = [first]
  next = checked_bulletin(atlas, broadcast, screen, Limits { pages: 3 })
  expect next.map(bulletin => bulletin.pages.size) == 2
}

fn check_changing_atlas(
  seed: u32,
  may_share_names: Bool,
  next_limits: fn(edit random.Rng) -> Limits,
) {
  var rng = random.new(seed)
  var broadcast = Broadcast { country: random_country(edit rng, may_share_names) }
  for _ in 0..5 {
    add_news(edit broadcast.feed, broadcast.country, edit rng)
    revise_places(edit broadcast.country, edit broadcast.feed, edit rng)
    atlas = checked_atlas(edit broadcast.country)
    screen = random_screen(edit rng, broadcast.country.safe_width())
    limits = next_limits(edit rng)

    // If the previous bulletin is refused, the caller starts again without it.
    restarted = Broadcast { ..broadcast, viewer: Viewer {} }
    if checked_bulletin(atlas, broadcast, screen, limits) is some(next) {
      broadcast.viewer.seen.push(next)
    } else if checked_bulletin(atlas, restarted, screen, limits) is some(first) {
      broadcast.viewer.seen = [first]
    }
  }
}

test "a bulletin can follow one from another atlas" (seed: u32, may_share_names: Bool) {
  check_changing_atlas(seed, may_share_names, no_limits)
}

test "a bulletin with limits can follow one from another atlas" (seed: u32, may_share_names: Bool) {
  check_changing_atlas(seed, may_share_names, random_limits)
}

fn without_text(bulletin: Bulletin) -> List<Entry> {
  all_entries(bulletin).map(entry => Entry { ..entry, text: "" })
}

test "bulletins with short names keep every rule, and say what whole names would" (
  seed: u32,
  may_share_names: Bool,
) {
  var rng = random.new(seed)
  var broadcast = Broadcast { country: random_country(edit rng, may_share_names) }
  add_endings(edit broadcast.country, edit rng)
  add_namesakes(edit broadcast.country, edit rng)
  (whole, short) = checked_short_atlas(edit broadcast.country)
  for _ in 0..5 {
    add_news(edit broadcast.feed, broadcast.country, edit rng)
    screen = random_screen(edit rng, broadcast.country.safe_width())
    limits = random_limits(edit rng)
    bulletin = checked_bulletin(short, broadcast, screen, limits) else continue
    if limits.pages is none and screen.width >= captions.safe_width(whole) {
      previous = broadcast.viewer.seen.last()
      long = captions.compose(
        whole, broadcast.feed.reports, broadcast.feed.corrections, screen, previous, limits,
      )
      expect without_text(bulletin) == without_text(long)
      expect bulletin.remembered == long.remembered and bulletin.pages.size <= long.pages.size
    }

    broadcast.viewer.seen.push(bulletin)
  }
}
