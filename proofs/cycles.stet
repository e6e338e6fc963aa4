// Lemmas for the law that each full cycle holds exactly the weighted counts. The idea is that the
// source that's furthest behind is always one that's still owed a turn, so none gets too many.

part of blend

// How many more turns this source should have by the end of that many cycles.
spec fn Standing.owed(self, cycles: Int) -> Int { max(cycles * @source.weight - @turns, 0) }

spec fn State.owed(self, cycles: Int) -> Int { @standings.sum(it => it.owed(cycles)) }

// No source has a placement rule, too few items or too many turns.
spec fn State.is_on_course(self, cycles: Int) -> Bool {
  every it in @standings {
    not it.has_placement_rule()
      and (it.last_position is not some(last) or last < @position)
      and it.remaining >= it.owed(cycles)
      and it.turns >= 0
      and (it.is_skipped() or it.turns <= cycles * it.source.weight)
  }
}

proof fn owed_to_the_permitted(state: State, cycles: Int, count: Int) {
  require state.is_on_course(cycles) and 0 <= count <= state.standings.size
  claim state.standings[..count].sum(it => if state.is_permitted(it) { it.owed(cycles) } else { 0 })
    == cycles * state.standings[..count].sum(it => state.weight_of(it))
      - state.standings[..count].sum(it => state.turns_of(it))

  if count > 0 { owed_to_the_permitted(state, cycles, count - 1) }
}

// If a source that's owed a turn is waiting for a slower one, then that one is owed a turn too.
proof fn a_permitted_source_is_owed(state: State, cycles: Int) {
  require state.is_on_course(cycles) and state.owed(cycles) > 0
  claim state.standings.sum(it => if state.is_permitted(it) { it.owed(cycles) } else { 0 }) > 0

  prove state.is_open()

  if state.standings.find_where(it => it.owed(cycles) > 0) is some(index) {
    owed = state.standings[index]
    slowest_is_permitted(state, index)
    slowest = state.standings[state.slowest_among_first(state.standings.size)]
    prove every it in state.standings {
      if it.is_steady() and owed.is_far_ahead_of(it, state.leeway()) { slowest.owed(cycles) > 0 }
    } by {
      fractions_are_ordered(
        slowest.turns + state.leeway(),
        slowest.source.weight,
        it.turns + state.leeway(),
        it.source.weight,
        cycles,
        1,
      )
    }
  }
}

proof fn due_is_owed(state: State, cycles: Int) {
  require state.is_on_course(cycles) and state.owed(cycles) > 0
  claim state.owner() is none
  claim state.due() is some(due) and state.standings[due].owed(cycles) > 0

  weight = state.permitted_weight()
  turns = state.permitted_turns() + 1
  owed_to_the_permitted(state, cycles, state.standings.size)
  a_permitted_source_is_owed(state, cycles)
  prove turns <= cycles * weight
  prove turns >= 1 and weight >= 0
  prove weight > 0
  leader = leader_among_first(state, state.standings.size)
  prove state.is_furthest_behind(state.standings[leader])
  if state.furthest_behind() is some(due) {
    chosen = state.standings[due]
    furthest_is_behind(state, due)
    prove chosen.turns * weight < cycles * weight * chosen.source.weight
    prove chosen.turns < cycles * chosen.source.weight
  }
}

proof fn one_less_owed(state: State, cycles: Int) {
  require state.is_on_course(cycles) and state.owed(cycles) > 0
  claim not state.is_stopped() and state.next().is_on_course(cycles)
  claim state.next().owed(cycles) == state.owed(cycles) - 1
  claim every i, it in state.standings {
    state.next().standings[i].owed(cycles) == it.owed(cycles) - if state.due() == i { 1 } else { 0 }
  }

  due_is_owed(state, cycles)
  if state.due() is some(due) {
    chosen = state.standings[due]
    prove every it in state.standings { it.level_with(chosen).owed(cycles) == it.owed(cycles) }
  }
}

proof fn owed_after(first: State, cycles: Int, sources: [Size], count: Int) {
  require first.is_on_course(cycles) and first.picks(sources) and first.standings.size <= 1 << 56
  require 0 <= count <= sources.size and count <= first.owed(cycles)
  claim first.after(count).is_on_course(cycles)
  claim first.after(count).owed(cycles) == first.owed(cycles) - count
  claim every i, it in first.standings {
    first.after(count).standings[i].owed(cycles) == it.owed(cycles) - sources[..count].count_of(i)
  }

  if count > 0 {
    owed_after(first, cycles, sources, count - 1)
    one_less_owed(first.after(count - 1), cycles)
  }
}

proof fn owed_at_the_start(plan: Plan, lists: [List<Int>], cycles: Size) {
  spec first = plan.state(plan.start(), lists)

  require plan.is_plain_for(lists, cycles)

  claim first.is_on_course(cycles) and first.standings.size == lists.size
  claim every i, source in plan.sources {
    first.standings[i].owed(cycles) == cycles * source.weight
  }

  claim first.owed(cycles) == cycles * plan.sources.sum(source => source.weight)

  sum_scaled(plan.sources, cycles, source => source.weight, source => cycles * source.weight)
}
