// Ties the code in parts/by_key.stet and parts/memory.stet to the KeyedState that it stands for.

part of blend

spec fn Memory.sightings(self) -> List<Sighting> { @shown.map(it => it.sighting()) }

// The index has the latest position of each key that was shown, and no other keys.
spec fn Memory.is_indexed(self) -> Bool {
  (every it in @shown {
    @latest.get(it.key) is some(latest) and latest >= it.position
  })
    and every key, latest in @latest {
      any it in @shown { it.key == key and it.position == latest }
    }
}

spec fn Memory.is_valid_at(self, position: Int) -> Bool {
  @is_indexed() and every it in @shown { it.position < position }
}

spec fn Piles.dealt(self) -> Dealt<T> {
  Dealt { lists: each_reversed(@waiting), items: @items, sources: @sources, dropped: @dropped }
}

spec fn each_reversed<T: Owned>(lists: List<List<T>>) -> List<List<T>> {
  opaque

  claim result.size == lists.size
  claim every i, list in lists { identical(result[i], list.reversed()) }

  if lists.size == 0 { return [] }
  each_reversed(lists[..lists.size - 1]) + [lists[lists.size - 1].reversed()]
}

spec fn Schedule.keyed_state<T: Owned>(self, piles: Piles<T>, memory: Memory) -> KeyedState<T> {
  KeyedState {
    state: @state(),
    dealt: piles.dealt(),
    memory: memory.span,
    sightings: memory.sightings(),
  }
}

// Each lane has a count of its list's items, and every key was shown before this position.
spec fn Schedule.is_in_step<T: Owned>(self, piles: Piles<T>, memory: Memory) -> Bool {
  @is_valid()
    and memory.is_valid_at(@position)
    and piles.waiting.size == @lanes.size
    and piles.dropped.size == @lanes.size
    and every i, lane in @lanes { lane.remaining == piles.waiting[i].size }
}

// It's still the source's turn after it drops an item, unless that leaves it skipped.
proof fn dropping_keeps_the_turn(state: State, source: Int) {
  require 0 <= source < state.standings.size and state.standings[source].remaining > 0

  claim if state.standings[source].remaining > 1 {
    state.dropping(source).owner() == state.owner() and state.dropping(source).due() == state.due()
  }

  if state.standings[source].remaining > 1 { same_source_is_due(state.dropping(source), state) }
}
