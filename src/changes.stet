// Compares the towns' intensities with those that viewers were last told.

import ./bulletin { Bulletin, Change, Entry, Told, strength, strength_remembered, strength_shown }
import ./problem { Problem }
import ./reports { Intensity }

// Each town's intensity as viewers were last told it and as it is now, and the lowest that's news.
pub data History { before: Map<Int, Intensity>, now: Map<Int, Intensity>, lowest: Intensity? }

// Returns the intensity that each town was last shown with, in this bulletin or an earlier one, by
// its own name or by a region's.
pub fn told_by(previous: Bulletin, towns: Set<Int>) -> Map<Int, Intensity> fails Problem {
  claim if succeeds {
    (every town: Int { strength(result.get(town)) == previous.strength_told(town) })
      and every town, _ in result { towns.has(town) }
  }

  claim if fails problem {
    problem is :unknown_previous_town(town)
      and not towns.has(town)
      and previous.strength_told(town) > 0
  }

  var shown = Map<Int, Intensity>()
  for number, page in previous.pages {
    invariant is_record_of(shown, previous.pages[..number].flat_map(done => done.entries()))

    spec earlier = previous.pages[..number].flat_map(done => done.entries())
    for row, line in page.lines {
      invariant is_record_of(shown, earlier + page.lines[..row].flat_map(done => done.entries))

      spec above = earlier + page.lines[..row].flat_map(done => done.entries)
      for at, entry in line.entries {
        invariant is_record_of(shown, above + line.entries[..at])

        record(edit shown, entry)
      }
    }
  }

  for at, told in previous.remembered {
    invariant every town: Int {
      strength(shown.get(town)) == max(
        strength_shown(previous.entries(), town),
        strength_remembered(previous.remembered[..at], town),
      )
    }

    reports.keep_strongest(edit shown, told.town, told.intensity)
  }

  // Such a town would have to be shown as withdrawn, and there's no name for it.
  for town, _ in shown {
    if not towns.has(town) { fail :unknown_previous_town(town) }
  }

  shown
}

spec fn is_record_of(shown: Map<Int, Intensity>, entries: [Entry]) -> Bool {
  every town: Int { strength(shown.get(town)) == strength_shown(entries, town) }
}

fn record(edit shown: Map<Int, Intensity>, entry: Entry) {
  claim every town: Int {
    own = if entry.towns.has(town) { strength(entry.intensity) } else { 0 }
    strength(shown.get(town)) == max(strength((old shown).get(town)), own)
  }

  intensity = entry.intensity else return
  for town in entry.towns { reports.keep_strongest(edit shown, town, intensity) }
}

// Returns what viewers were told of the towns that aren't shown this time.
pub fn History.to_remember(self, shown: Set<Int>) -> List<Told> {
  claim every town: Int {
    strength_remembered(result, town)
      == if shown.has(town) { 0 } else { strength(@before.get(town)) }
  }

  var remembered = List<Told>()
  for town, intensity in @before {
    if not shown.has(town) { remembered.push(Told { town, intensity }) }
  }

  remembered
}

// Whether viewers were told of stronger shaking than a town now has.
pub fn History.is_overstated(self, town: Int) -> Bool {
  before = @before.get(town) else return false
  now = @now.get(town) else return true
  Int(now) < Int(before)
}

// Whether some of these towns are overstated, and others aren't.
pub fn History.is_partly_overstated(self, towns: [Int]) -> Bool {
  towns.any(town => @is_overstated(town)) and not towns.all(town => @is_overstated(town))
}

// Whether a town should be shown, if there's room.
pub fn History.is_due(self, town: Int) -> Bool {
  is_news = @now.get(town) is some(now) and Int(now) >= Int(@lowest else :one)
  is_news or @is_overstated(town)
}

// Ranks the towns for room under a page limit. The heavier is higher, where a town's weight is the
// stronger of what it has now and what viewers were told. Of equals, an overstated one is higher.
pub fn History.priority(self, town: Int) -> Int {
  told = if @before.get(town) is some(intensity) { Int(intensity) + 1 } else { 0 }
  now = if @now.get(town) is some(intensity) { Int(intensity) + 1 } else { 0 }
  2 * max(told, now) + if @is_overstated(town) { 1 } else { 0 }
}

// Whether a town goes under this intensity's heading, or for none, among the withdrawn.
pub fn History.is_listed_at(self, town: Int, intensity: Intensity?) -> Bool {
  @now.get(town) == intensity and @is_due(town)
}

// What happened to a town, given its strength in each bulletin.
pub spec fn change_between(before: Int, now: Int) -> Change {
  if now == before { return :unchanged }
  if before == 0 { return :added }
  if now == 0 { return :withdrawn }
  if now > before { :raised } else { :lowered }
}

// Whether a change is what happened to each of some towns, or is `mixed` because two differ.
pub spec fn sums_up(change: Change, town_changes: [Change]) -> Bool {
  if change is not :mixed {
    return every each in town_changes { each == change }
  }

  any one in town_changes {
    any other in town_changes { one != other }
  }
}

pub spec fn History.changes_of(self, towns: [Int]) -> [Change] {
  towns.map(town => change_between(strength(@before.get(town)), strength(@now.get(town))))
}

// Returns what happened to all of some towns, or `mixed` if they differ.
pub fn History.change_of(self, towns: [Int]) -> Change {
  proved require towns.size >= 1
  claim sums_up(result, @changes_of(towns))

  first = @change_of_town(towns.first() else panic("every place has a town"))
  if towns.all(town => @change_of_town(town) == first) { first } else { :mixed }
}

fn History.change_of_town(self, town: Int) -> Change {
  claim result == change_between(strength(@before.get(town)), strength(@now.get(town)))

  now = @now.get(town) else return if @before.has(town) { :withdrawn } else { :unchanged }
  before = @before.get(town) else return :added
  if Int(now) > Int(before) {
    :raised
  } else if Int(now) < Int(before) {
    :lowered
  } else {
    :unchanged
  }
}
