// Compares the towns' intensities with those that viewers were last told.

import ./bulletin {
  Bulletin, Change, Entry, Told, strength, strength_remembered, strength_shown, times_shown,
}
import ./problem { Problem }
import ./reports { Intensity }

// All that decides which towns a bulletin shows, and with what marks.
pub data History {
  // The intensity that each town was last shown with. This is empty for a first bulletin.
  told: Map<Int, Intensity>,
  now: Map<Int, Intensity>,
  // The lowest intensity that's news.
  lowest: Intensity?,
  // Everything in a first bulletin is new, so nothing in it is marked.
  is_first: Bool,
}

// Returns the intensity that each town was last shown with, in this bulletin or an earlier one, by
// its own name or by a region's.
pub fn told_by(previous: Bulletin, towns: Set<Int>) -> Map<Int, Intensity> fails Problem {
  claim if succeeds {
    (every town: Int { strength(result.get(town)) == previous.strength_told(town) })
      and every town, _ in result { towns.has(town) }
  }

  claim if fails problem {
    problem is :unknown_previous_town(town)
      and not towns.has(town)
      and previous.strength_told(town) > 0
  }

  var told = Map<Int, Intensity>()
  for number, page in previous.pages {
    invariant is_record_of(told, previous.pages[..number].flat_map(done => done.entries()))

    spec earlier = previous.pages[..number].flat_map(done => done.entries())
    for row, line in page.lines {
      invariant is_record_of(told, earlier + page.lines[..row].flat_map(done => done.entries))

      spec above = earlier + page.lines[..row].flat_map(done => done.entries)
      for at, entry in line.entries {
        invariant is_record_of(told, above + line.entries[..at])

        record(edit told, entry)
      }
    }
  }

  for at, kept in previous.remembered {
    invariant every town: Int {
      strength(told.get(town)) == max(
        strength_shown(previous.entries(), town),
        strength_remembered(previous.remembered[..at], town),
      )
    }

    reports.keep_strongest(edit told, kept.town, kept.intensity)
  }

  // Such a town would have to be shown as withdrawn, and there's no name for it.
  for town, _ in told {
    if not towns.has(town) { fail :unknown_previous_town(town) }
  }

  told
}

spec fn is_record_of(told: Map<Int, Intensity>, entries: [Entry]) -> Bool {
  every town: Int { strength(told.get(town)) == strength_shown(entries, town) }
}

fn record(edit told: Map<Int, Intensity>, entry: Entry) {
  claim every town: Int {
    own = if entry.towns.has(town) { strength(entry.intensity) } else { 0 }
    strength(told.get(town)) == max(strength((old told).get(town)), own)
  }

  intensity = entry.intensity else return
  for town in entry.towns { reports.keep_strongest(edit told, town, intensity) }
}

// Returns what viewers were told of the towns that a new bulletin doesn't show.
pub fn History.to_remember(self, made: Bulletin) -> List<Told> {
  claim every town: Int {
    strength_remembered(result, town)
      == if times_shown(made.entries(), town) > 0 { 0 } else { strength(@told.get(town)) }
  }

  if @told.is_empty() { return [] }
  shown = made.towns_shown()
  var remembered = List<Told>()
  for town, intensity in @told {
    if not shown.has(town) { remembered.push(Told { town, intensity }) }
  }

  remembered
}

// Whether viewers were told of stronger shaking than a town now has.
pub fn History.is_overstated(self, town: Int) -> Bool {
  told = @told.get(town) else return false
  now = @now.get(town) else return true
  Int(now) < Int(told)
}

// Whether some of these towns are overstated, and others aren't.
pub fn History.is_partly_overstated(self, towns: [Int]) -> Bool {
  towns.any(town => @is_overstated(town)) and not towns.all(town => @is_overstated(town))
}

// Whether a town should be shown, if there's room.
pub fn History.is_due(self, town: Int) -> Bool {
  is_news = @now.get(town) is some(now) and Int(now) >= Int(@lowest else :one)
  is_news or @is_overstated(town)
}

// Whether a town goes under this intensity's heading, or for none, among the withdrawn.
pub fn History.is_listed_at(self, town: Int, intensity: Intensity?) -> Bool {
  @now.get(town) == intensity and @is_due(town)
}

// What happened to a town, given the strength that viewers were told and the one that it has now.
pub spec fn change_between(told: Int, now: Int) -> Change {
  if now == told { return :unchanged }
  if told == 0 { return :added }
  if now == 0 { return :withdrawn }
  if now > told { :raised } else { :lowered }
}

// Whether a change is what happened to each of some towns, or is `mixed` because two differ.
pub spec fn sums_up(change: Change, town_changes: [Change]) -> Bool {
  if change is not :mixed {
    return every each in town_changes { each == change }
  }

  any one in town_changes {
    any other in town_changes { one != other }
  }
}

pub spec fn History.change_in(self, town: Int) -> Change {
  if @is_first { return :unchanged }
  change_between(strength(@told.get(town)), strength(@now.get(town)))
}

pub spec fn History.changes_in(self, towns: [Int]) -> [Change] {
  towns.map(town => @change_in(town))
}

// Returns what happened to all of some towns, or `mixed` if they differ.
pub fn History.change_of(self, towns: [Int]) -> Change {
  proved require towns.size >= 1
  claim sums_up(result, @changes_in(towns))

  first = @change_of_town(towns.first() else panic("every place has a town"))
  if towns.all(town => @change_of_town(town) == first) { first } else { :mixed }
}

fn History.change_of_town(self, town: Int) -> Change {
  claim result == @change_in(town)

  if @is_first { return :unchanged }
  now = @now.get(town) else return if @told.has(town) { :withdrawn } else { :unchanged }
  told = @told.get(town) else return :added
  if Int(now) > Int(told) { :raised } else if Int(now) < Int(told) { :lowered } else { :unchanged }
}
