// Ties the search in parts/shares.stet to the rule, which compares every pair of sources, and shows
// what follows for the source that's slowest and the one that's furthest behind.

part of blend

// Whether `leader` is the first of those furthest behind among the first `count` sources, and is
// behind by `largest`.
spec fn State.leads_among_first(self, count: Int, leader: Size?, largest: Int) -> Bool {
  if count > @standings.size { return false }
  index = leader else return every i in 0..count { not @is_permitted(@standings[i]) }
  index < count
    and @is_permitted(@standings[index])
    and @shortfall(@standings[index]) == largest
    and every i in 0..count {
      not @is_permitted(@standings[i])
        or @shortfall(@standings[i]) < largest
        or (@shortfall(@standings[i]) == largest and i >= index)
    }
}

// Whether the position isn't this source's own, and comes after its latest item.
spec fn Lane.is_free_at(self, position: Int) -> Bool {
  @source.is_valid()
    and not @standing().owns(position)
    and (@progress.last_position is not some(last) or last < position)
}

spec fn Limits.fit(self) -> Bool { fits(@reserving) and fits(@others) }

spec fn Standing.competes(self, position: Int, limits: Limits) -> Bool {
  @is_ready(position)
    and not @is_past(if @is_reserving() { limits.reserving } else { limits.others })
}

// Whether the sources that compete under these limits are just those that the rule permits.
spec fn Schedule.are_lead_limits(self, limits: Limits) -> Bool {
  every it in @state().standings { it.competes(@position, limits) == @state().is_permitted(it) }
}

spec fn State.is_close(self, standing: Standing, turns: Int, weight: Int) -> Bool {
  -weight < turns * standing.source.weight - standing.turns * weight <= weight * @leeway()
}

// To be far ahead of another, a source has to be a turn over its share, or else that one has to be
// more than its leeway under.
proof fn none_is_far_ahead(state: State, turns: Int, weight: Int) {
  require state.is_open() and weight >= 0
  require every it in state.standings {
    if it.is_ready(state.position) { state.is_close(it, turns, weight) }
  }

  claim every it in state.standings { state.is_permitted(it) == it.is_ready(state.position) }
}

spec fn State.is_slower(self, a: Standing, b: Standing) -> Bool {
  (a.turns + @leeway()) * b.source.weight < (b.turns + @leeway()) * a.source.weight
}

// One of the slowest ready sources among the first `count`, or -1 if none of them is ready.
spec fn State.slowest_among_first(self, count: Int) -> Int {
  require 0 <= count <= @standings.size
  claim -1 <= result < count
  claim result < 0 or @standings[result].is_ready(@position)
  claim every i in 0..count {
    if @standings[i].is_ready(@position) {
      result >= 0 and not @is_slower(@standings[i], @standings[result])
    }
  }

  if count == 0 { return -1 }
  slowest = @slowest_among_first(count - 1)
  last = @standings[count - 1]
  if last.is_ready(@position) and (slowest < 0 or @is_slower(last, @standings[slowest])) {
    count - 1
  } else {
    slowest
  }
}

// Whoever waits for a steady source, there's one at least as slow that isn't waiting.
proof fn slowest_is_permitted(state: State, steady: Int) {
  spec slowest = state.slowest_among_first(state.standings.size)

  require state.is_open() and 0 <= steady < state.standings.size
  require state.standings[steady].is_steady()

  claim slowest >= 0 and state.is_permitted(state.standings[slowest])
}

// Shortfalls add up, so if none of the permitted sources is behind, they aren't behind together.
proof fn nobody_behind(state: State, standings: [Standing], turns: Int, weight: Int) {
  require every it in standings {
    not state.is_permitted(it) or turns * it.source.weight <= it.turns * weight
  }

  claim turns * standings.sum(it => state.weight_of(it))
    <= standings.sum(it => state.turns_of(it)) * weight

  if standings.size > 0 {
    nobody_behind(state, standings[..standings.size - 1], turns, weight)
  }
}

proof fn furthest_is_behind(state: State, due: Int) {
  require 0 <= due < state.standings.size and state.is_furthest_behind(state.standings[due])
  claim state.shortfall(state.standings[due]) > 0

  weight = state.permitted_weight()
  turns = state.permitted_turns() + 1
  if every it in state.standings { not state.is_permitted(it) or state.shortfall(it) <= 0 } {
    nobody_behind(state, state.standings, turns, weight)
  }
}

// One of the first `count` sources that's furthest behind, or -1 if none of them is permitted.
spec fn leader_among_first(state: State, count: Int) -> Int {
  require 0 <= count <= state.standings.size
  claim -1 <= result < count
  claim result < 0 or state.is_permitted(state.standings[result])
  claim every i in 0..count {
    not state.is_permitted(state.standings[i])
      or (result >= 0
        and state.shortfall(state.standings[i]) <= state.shortfall(state.standings[result]))
  }

  if count == 0 { return -1 }
  leader = leader_among_first(state, count - 1)
  last = state.standings[count - 1]
  if state.is_permitted(last)
      and (leader < 0 or state.shortfall(last) > state.shortfall(state.standings[leader])) {
    count - 1
  } else {
    leader
  }
}
