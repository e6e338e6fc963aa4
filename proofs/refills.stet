// Lemmas for the law that a refill is the same as having had the items all along. The rule only
// looks at a list to see whether its source is skipped, or has run out at its turn.

part of blend

// The same state, with these items added to the end of each list.
spec fn State.topped_up<T: Exact>(self, more: [List<T>]) -> State {
  standings = range_list(0, min(@standings.size, more.size))
    .map(i => Standing { ..@standings[i], remaining: @standings[i].remaining + more[i].size })

  State { position: @position, standings }
}

// No source that has more items to come is skipped.
spec fn State.can_wait_for<T: Exact>(self, more: [List<T>]) -> Bool {
  more.size == @standings.size and every i, it in @standings {
    it.remaining >= 0 and (more[i].size == 0 or not it.is_skipped())
  }
}

// A source that's skipped stays so for the rest of its batch.
proof fn could_always_wait(first: State, more: [List<Int>], count: Int) {
  require first.after(count).can_wait_for(more)
  claim first.can_wait_for(more)

  if count > 0 { could_always_wait(first, more, count - 1) }
}

proof fn same_resumption<T: Exact>(state: State, more: [List<T>]) {
  require state.can_wait_for(more)

  claim state.topped_up(more).resumed() == state.resumed().topped_up(more)

  (full, first) = (state.topped_up(more), Loss.forfeited_turn)
  same_leveling(state, full, first)
  same_leveling(state.leveled_after(first), full.leveled_after(first), :missed_position)
}

proof fn same_leveling(state: State, full: State, loss: Loss) {
  require state.is_like(full)

  claim state.leveled_after(loss).is_like(full.leveled_after(loss))

  prove full.has_refill_after(loss) == state.has_refill_after(loss)
  prove every i, it in state.standings {
    full.may_set_pace(full.standings[i], loss) == state.may_set_pace(it, loss)
  }

  prove every i, it in state.standings {
    full.is_pacesetter(full.standings[i], loss) == state.is_pacesetter(it, loss)
  }

  prove full.pacesetter(loss) == state.pacesetter(loss)
}

proof fn same_next_state<T: Exact>(state: State, more: [List<T>]) {
  require state.can_wait_for(more) and not state.is_stopped()
  claim state.topped_up(more).due() == state.due() and not state.topped_up(more).is_stopped()
  claim state.topped_up(more).next() == state.next().topped_up(more)

  same_source_is_due(state, state.topped_up(more))
  prove state.topped_up(more).reserver() == state.reserver()
  prove every i in 0..state.standings.size {
    state.topped_up(more).is_missed_by(i) == state.is_missed_by(i)
  }
}

proof fn same_picks(first: State, more: [List<Int>], sources: [Size], count: Int) {
  require first.picks(sources) and 0 <= count <= sources.size
  require first.after(count).can_wait_for(more)
  claim first.topped_up(more).after(count) == first.after(count).topped_up(more)
  claim first.topped_up(more).picks(sources[..count])

  if count > 0 {
    same_picks(first, more, sources, count - 1)
    same_next_state(first.after(count - 1), more)
  }
}

proof fn refilled_picks_join(
  start: State,
  more: [List<Int>],
  first: [Size],
  second: Batch<Int>,
  second_limit: Size?,
  once: Batch<Int>,
  whole_limit: Size?,
) {
  spec full = start.topped_up(more)
  spec middle = start.after(first.size).topped_up(more)
  spec end = middle.after(second.sources.size)

  require is_longer_by(first.size, whole_limit, second_limit)
  require start.picks(first) and start.after(first.size).can_wait_for(more)
  require middle.picks(second.sources)
    and end.ends_with(second.ending, second.sources.size, second_limit)
  require full.picks(once.sources)
    and full.after(once.sources.size).ends_with(once.ending, once.sources.size, whole_limit)

  claim once.sources == first + second.sources and once.ending == second.ending
  claim full.after(once.sources.size) == end

  same_picks(start, more, first, first.size)
  picks_join(full, first, second.sources)
}

proof fn refill_tops_up<T: Exact>(
  plan: Plan,
  cursor: Cursor,
  lists: [List<T>],
  more: [List<T>],
  joined: [List<T>],
) {
  require are_joined(lists, more, joined)
  claim plan.state(cursor, joined) == plan.state(cursor, lists).topped_up(more)
}
