// Facts about a State or a KeyedState that the lemmas for several kinds of law use.

part of blend

spec fn State.has_sources_of(self, plan: Plan) -> Bool {
  @standings.size == plan.sources.size
    and every i, it in @standings { it.source == plan.sources[i] }
}

// No source has negative turns, or an item in the future.
spec fn State.is_possible(self) -> Bool {
  every it in @standings {
    it.turns >= 0 and (it.last_position is not some(last) or last < @position)
  }
}

// Whether the position is nobody's, and comes after every source's latest item.
spec fn State.is_open(self) -> Bool {
  @owner() is none
    and every it in @standings { it.last_position is not some(last) or last < @position }
}

// What the first `count` picks have done to each source.
proof fn standing_after(first: State, sources: [Size], count: Int) {
  require first.picks(sources) and 0 <= count <= sources.size
  require first.standings.size <= 1 << 56
  claim first.after(count).position == first.position + count
  claim every i, standing in first.standings {
    first.after(count).standings[i].source == standing.source
      and first.after(count).standings[i].remaining
        == standing.remaining - sources[..count].count_of(i)
  }

  if count > 0 { standing_after(first, sources, count - 1) }
}

proof fn owner_is_due(plan: Plan, state: State, source: Size) {
  require source < state.standings.size and state.has_sources_of(plan)
  claim if state.standings[source].owns(state.position) { state.due() == source }
}

// The two differ only in how many items their sources have, and skip the same ones.
spec fn State.is_like(self, other: State) -> Bool {
  @position == other.position
    and @standings.size == other.standings.size
    and every i, it in @standings {
      other.standings[i] == Standing { ..it, remaining: other.standings[i].remaining }
        and other.standings[i].is_skipped() == it.is_skipped()
    }
}

proof fn same_source_is_due(state: State, full: State) {
  require state.is_like(full)

  claim full.owner() == state.owner() and full.due() == state.due()

  prove every i, it in state.standings { full.standings[i].is_skipped() == it.is_skipped() }
  prove full.owner() == state.owner()
  prove every i, it in state.standings {
    full.is_permitted(full.standings[i]) == state.is_permitted(it)
  }

  prove full.standings.map(it => full.weight_of(it))
    == state.standings.map(it => state.weight_of(it))
  prove full.standings.map(it => full.turns_of(it)) == state.standings.map(it => state.turns_of(it))
  prove every i, it in state.standings {
    full.is_furthest_behind(full.standings[i]) == state.is_furthest_behind(it)
  }
}

proof fn cursors_match<T: Exact>(plan: Plan, a: Cursor, b: Cursor, lists: [List<T>]) {
  require a.suits(plan) and b.suits(plan) and lists.size == plan.sources.size
  require plan.state(a, lists) == plan.state(b, lists) and a.sightings() == b.sightings()
  claim a == b
}

// Each standing has a count of its list's items.
spec fn KeyedState.is_counted(self) -> Bool {
  @dealt.lists.size == @state.standings.size <= 1 << 56
    and @dealt.dropped.size == @state.standings.size
    and @dealt.sources.size == @dealt.items.size
    and every i, it in @state.standings { it.remaining == @dealt.lists[i].size }
}

proof fn still_counted(now: KeyedState<Keyed>, limit: Size?, source: Int) {
  require now.is_counted() and now.taker(limit) == source
  claim now.state.due() == source and not now.state.is_stopped()
  claim now.next(source, its_key).is_counted()
  claim now.state.next().position == now.state.position + 1
}
