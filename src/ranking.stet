// Ranks names for room under a page limit. The heaviest comes first, and at equal weight, one that
// has an overstated town.

import ./bulletin { Entry, strength }
import ./changes { History }

// Returns the names in the order that they get room.
pub fn queue(entries: [Entry], history: History) -> List<Entry> {
  proved require every entry in entries { entry.towns.size >= 1 }
  claim is_permutation(result, entries) and is_ranked(result, history)

  // The sort is stable, so any other tie goes by the usual order.
  entries.sorted_by(entry => {
    (-weight_of_name(entry, history), not has_overstated_town(entry, history))
  })
}

// A name has the weight of its heaviest town.
fn weight_of_name(entry: Entry, history: History) -> Int {
  proved require entry.towns.size >= 1
  claim any town in entry.towns { weight(town, history) == result }
  claim every town in entry.towns { weight(town, history) <= result }

  entry.towns.map(town => weight_of_town(town, history)).max() else panic("every place has a town")
}

// A town's weight is the stronger of what it has now and what viewers were told.
fn weight_of_town(town: Int, history: History) -> Int {
  claim result == weight(town, history)

  now = if history.now.get(town) is some(intensity) { Int(intensity) + 1 } else { 0 }
  told = if history.told.get(town) is some(intensity) { Int(intensity) + 1 } else { 0 }
  max(now, told)
}

fn has_overstated_town(entry: Entry, history: History) -> Bool {
  entry.towns.any(town => history.is_overstated(town))
}

pub spec fn weight(town: Int, history: History) -> Int {
  max(strength(history.now.get(town)), strength(history.told.get(town)))
}

// Whether a name may have room while a town waits. It mustn't be lighter, and if it's just as heavy
// as an overstated town, it has to have one too.
pub spec fn may_go_ahead(entry: Entry, town: Int, history: History) -> Bool {
  opaque

  may_win_tie = not history.is_overstated(town)
    or any shown in entry.towns { history.is_overstated(shown) }
  any shown in entry.towns {
    lead = weight(shown, history) - weight(town, history)
    lead > 0 or (lead == 0 and may_win_tie)
  }
}

// Whether each name may go ahead of all the towns behind it.
pub spec fn is_ranked(entries: [Entry], history: History) -> Bool {
  every later in 0..entries.size {
    every earlier in 0..later {
      every town in entries[later].towns { may_go_ahead(entries[earlier], town, history) }
    }
  }
}
