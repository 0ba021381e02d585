// Why what `compose`'s steps claim of a history holds for the caller's own reports and bulletin.

part of captions

// Whether a history says just what the caller's input does.
spec fn is_history_of(
  history: History,
  reports: [Report],
  corrections: [Correction],
  previous: Bulletin?,
  limits: Limits,
) -> Bool {
  reporting.is_strongest_by_town(history.now, reports, corrections)
    and (every town: Int {
      strength(history.told.get(town)) == strength_told(town, previous)
    })
    and history.lowest == limits.lowest
    and history.is_first == (previous is none)
}

// The history gives each town the intensity that the reports do, and has the same towns due.
proof fn towns_agree(
  history: History,
  reports: [Report],
  corrections: [Correction],
  previous: Bulletin?,
  limits: Limits,
) {
  require is_history_of(history, reports, corrections, previous, limits)
  claim every town: Int {
    reporting.reported(town, history.now.get(town), reports, corrections)
  }

  claim every town: Int {
    every intensity: Intensity? {
      if reporting.reported(town, intensity, reports, corrections) {
        history.now.get(town) == intensity
      }
    }
  }

  claim every town: Int {
    history.is_due(town) == is_due_at(town, history.now.get(town), previous, limits)
  }
}

// Names that were chosen by the history have the right marks, and are too wide only for good
// reason.
proof fn entries_agree(
  entries: [Entry],
  history: History,
  atlas: Atlas,
  reports: [Report],
  corrections: [Correction],
  screen: Screen,
  previous: Bulletin?,
  limits: Limits,
) {
  require is_history_of(history, reports, corrections, previous, limits)
  require every entry in entries { condense.is_good_choice(entry, atlas, history, screen.width) }
  require every town: Int { history.is_due(town) or times_shown(entries, town) == 0 }
  claim every entry in entries { has_right_change(entry, previous) }
  claim every entry in entries { shows_each_fall(entry, previous) }

  // A name that doesn't fit is a single town's, and is as wide as its mark and its label together.
  claim every entry in entries {
    if layout.width_alone(entry.text) > screen.width {
      reporting.reported(entry.place, entry.intensity, reports, corrections)
        and is_due_at(entry.place, entry.intensity, previous, limits)
        and is_too_wide(
          entry.place,
          change_since(previous, entry.place, entry.intensity),
          atlas,
          screen,
        )
    }
  }

  claim every entry in entries {
    layout.width_alone(entry.text) <= max(screen.width, safe_width(atlas))
  }

  towns_agree(history, reports, corrections, previous, limits)
}

// The history ranks and counts the towns that were left out just as the caller's input does.
proof fn omissions_agree(
  shown: [Entry],
  history: History,
  atlas: Atlas,
  reports: [Report],
  corrections: [Correction],
  previous: Bulletin?,
  limits: Limits,
) {
  require is_history_of(history, reports, corrections, previous, limits)
  require every entry in shown { condense.is_accurate(entry, history) }

  spec left_out = page_limit.towns_left_out(shown, atlas.towns, history)

  // A name's towns all have the same intensity now, so if any is overstated, its heaviest one is.
  claim every entry in shown {
    every town: Int {
      if ranking.may_go_ahead(entry, town, history) {
        may_go_ahead(entry, town, history.now.get(town), previous)
      }
    }
  }

  claim left_out == atlas.towns.keys().filter(town => {
    is_due(town, reports, corrections, previous, limits) and times_shown(shown, town) == 0
  })

  claim left_out.count(town => history.now.has(town))
    == left_out.count(town => reporting.has_report(town, reports, corrections))

  towns_agree(history, reports, corrections, previous, limits)
  filter_same(
    atlas.towns.keys(),
    town => history.is_due(town) and times_shown(shown, town) == 0,
    town => is_due(town, reports, corrections, previous, limits) and times_shown(shown, town) == 0,
  )
  count_same(
    left_out,
    town => history.now.has(town),
    town => reporting.has_report(town, reports, corrections),
  )
}
