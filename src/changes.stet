// Compares the towns' intensities with those that the previous bulletin showed.

import ./bulletin { Bulletin, Change, Entry, strength, strength_shown }
import ./problem { Problem }
import ./reports { Intensity }

// Each town's intensity in the previous bulletin and in this one.
pub data History { before: Map<Int, Intensity>, now: Map<Int, Intensity> }

// Returns the intensity of each town that a bulletin showed, by its own name or by a region's.
pub fn shown_by(previous: Bulletin, towns: Set<Int>) -> Map<Int, Intensity> fails Problem {
  claim if succeeds {
    is_record_of(result, previous.entries()) and every town, _ in result { towns.has(town) }
  }

  claim if fails problem {
    problem is :unknown_previous_town(town)
      and not towns.has(town)
      and strength_shown(previous.entries(), town) > 0
  }

  var shown = Map<Int, Intensity>()
  for number, page in previous.pages {
    invariant is_record_of(shown, previous.pages[..number].flat_map(done => done.entries()))

    spec earlier = previous.pages[..number].flat_map(done => done.entries())
    for row, line in page.lines {
      invariant is_record_of(shown, earlier + page.lines[..row].flat_map(done => done.entries))

      spec above = earlier + page.lines[..row].flat_map(done => done.entries)
      for at, entry in line.entries {
        invariant is_record_of(shown, above + line.entries[..at])

        record(edit shown, entry)
      }
    }
  }

  // Such a town would have to be shown as withdrawn, and there's no name for it.
  for town, _ in shown {
    if not towns.has(town) { fail :unknown_previous_town(town) }
  }

  shown
}

spec fn is_record_of(shown: Map<Int, Intensity>, entries: [Entry]) -> Bool {
  every town: Int { strength(shown.get(town)) == strength_shown(entries, town) }
}

fn record(edit shown: Map<Int, Intensity>, entry: Entry) {
  claim every town: Int {
    own = if entry.towns.has(town) { strength(entry.intensity) } else { 0 }
    strength(shown.get(town)) == max(strength((old shown).get(town)), own)
  }

  intensity = entry.intensity else return
  for town in entry.towns { reports.keep_strongest(edit shown, town, intensity) }
}

// Whether a town goes under this intensity's heading, or for none, among the withdrawn.
pub fn History.is_listed_at(self, town: Int, intensity: Intensity?) -> Bool {
  @now.get(town) == intensity and (@now.has(town) or @before.has(town))
}

// What happened to a town, given its strength in each bulletin.
pub spec fn change_between(before: Int, now: Int) -> Change {
  if now == before { return :unchanged }
  if before == 0 { return :added }
  if now == 0 { return :withdrawn }
  if now > before { :raised } else { :lowered }
}

// Whether a change is what happened to each of some towns, or is `mixed` because two differ.
pub spec fn sums_up(change: Change, town_changes: [Change]) -> Bool {
  if change is not :mixed {
    return every each in town_changes { each == change }
  }

  any one in town_changes {
    any other in town_changes { one != other }
  }
}

pub spec fn History.changes_of(self, towns: [Int]) -> [Change] {
  towns.map(town => change_between(strength(@before.get(town)), strength(@now.get(town))))
}

// Returns what happened to all of some towns, or `mixed` if they differ.
pub fn History.change_of(self, towns: [Int]) -> Change {
  proved require towns.size >= 1
  claim sums_up(result, @changes_of(towns))

  first = @change_of_town(towns.first() else panic("every place has a town"))
  if towns.all(town => @change_of_town(town) == first) { first } else { :mixed }
}

fn History.change_of_town(self, town: Int) -> Change {
  claim result == change_between(strength(@before.get(town)), strength(@now.get(town)))

  now = @now.get(town) else return if @before.has(town) { :withdrawn } else { :unchanged }
  before = @before.get(town) else return :added
  if Int(now) > Int(before) {
    :raised
  } else if Int(now) < Int(before) {
    :lowered
  } else {
    :unchanged
  }
}
