// Lemmas for the law that batches give the same list as blending once.

part of blend

proof fn picks_join(first: State, a: [Size], b: [Size]) {
  require first.picks(a) and first.after(a.size).picks(b)
  claim first.picks(a + b)
  claim first.after(a.size).after(b.size) == first.after(a.size + b.size)

  prove every i in a.size..a.size + b.size {
    first.after(i) == first.after(a.size).after(i - a.size)
  }
}

// A state and a limit leave only one list of sources, and one ending.
proof fn picks_are_unique(
  first: State,
  limit: Size?,
  a: [Size],
  a_ending: Ending,
  b: [Size],
  b_ending: Ending,
) {
  require first.picks(a) and first.after(a.size).ends_with(a_ending, a.size, limit)
  require first.picks(b) and first.after(b.size).ends_with(b_ending, b.size, limit)
  claim a == b and a_ending == b_ending
}

proof fn batches_join(
  start: State,
  first: Batch<Int>,
  first_limit: Size,
  second: Batch<Int>,
  second_limit: Size?,
  once: Batch<Int>,
  whole_limit: Size?,
) {
  spec middle = start.after(first.sources.size)
  spec end = middle.after(second.sources.size)

  require is_longer_by(first_limit, whole_limit, second_limit)

  require start.picks(first.sources)
    and middle.ends_with(first.ending, first.sources.size, first_limit)
  require middle.picks(second.sources)
    and end.ends_with(second.ending, second.sources.size, second_limit)
  require start.picks(once.sources)
    and start.after(once.sources.size).ends_with(once.ending, once.sources.size, whole_limit)

  claim once.sources == first.sources + second.sources
  claim start.after(once.sources.size) == end
  claim once.ending == second.ending or second_limit == 0

  picks_join(start, first.sources, second.sources)

  // The two batches together follow the same rule as the single one, which allows only one answer.
  picks_are_unique(
    start,
    whole_limit,
    once.sources,
    once.ending,
    first.sources + second.sources,
    if first.ending == :full { second.ending } else { first.ending },
  )
}

proof fn dealing_joins(
  lists: [List<Int>],
  first: Batch<Int>,
  second: Batch<Int>,
  once: Batch<Int>,
) {
  require is_dealt(lists, first.sources, first.items, first.leftovers)
  require is_dealt(first.leftovers, second.sources, second.items, second.leftovers)
  require is_dealt(lists, once.sources, once.items, once.leftovers)
  require once.sources == first.sources + second.sources
  claim once.items == first.items + second.items
  claim once.leftovers == second.leftovers

  size = first.sources.size
  prove every i in 0..size { once.items[i] == first.items[i] }
}

// No source is refilled during a batch, so going on with its leftovers starts where it ended.
proof fn nothing_to_resume(start: State, count: Int) {
  spec last = start.resumed().after(count)

  claim last.has_nothing_to_resume() and last.resumed() == last

  if count > 0 { nothing_to_resume(start, count - 1) }
}
