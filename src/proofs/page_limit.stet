// Why the chosen names keep to the ranking, and why the closing line's count fits.

part of page_limit

proof fn front_keeps_to_ranking(
  chosen: [Entry],
  entries: [Entry],
  queue: [Entry],
  count: Int,
  history: History,
) {
  require are_known_by_place(entries),
    every entry in entries { entry.towns.size >= 1 and queue.has(entry) }
  require 0 <= count <= queue.size, every entry in queue { entries.has(entry) }
  require ranking.is_ranked(queue, history)
  require every entry in chosen { entries.has(entry) }
  require every entry in entries {
    chosen.has(entry) == not is_named(entry.place, queue[count..])
  }

  claim keeps_to_ranking(chosen, entries, history)

  prove every entry in chosen { queue[..count].has(entry) }
}

proof fn more_has_no_fewer_digits(less: Int, more: Int) {
  require 0 <= less <= more
  claim decimal(less).size <= decimal(more).size

  if less >= 10 { more_has_no_fewer_digits(less / 10, more / 10) }
}
