// Why the names at the front of the queue rank with every town that's left out.

part of page_limit

proof fn front_is_heaviest(
  chosen: [Entry],
  entries: [Entry],
  queue: [Entry],
  count: Int,
  history: History,
) {
  require are_known_by_place(entries),
    every entry in entries { entry.towns.size >= 1 and queue.has(entry) }
  require 0 <= count <= queue.size, every entry in queue { entries.has(entry) }
  require every later in count..queue.size {
    every earlier in 0..count {
      priority_of(queue[earlier].towns, history) >= priority_of(queue[later].towns, history)
    }
  }

  require every entry in chosen { entries.has(entry) }
  require every entry in entries {
    chosen.has(entry) == not is_named(entry.place, queue[count..])
  }

  claim are_heaviest(chosen, entries, history)

  prove every entry in chosen { queue[..count].has(entry) }
  prove every town: Int {
    if times_shown(chosen, town) == 0 and times_shown(entries, town) > 0 {
      any other in queue[count..] { other.towns.has(town) }
    }
  }
}
