// Lemmas for the laws about ratios. The idea is that a turn by weight never takes a source far
// ahead of one that has no gap, and nor does a forfeited turn.

part of blend

// Adds up the leads over the source `due`. Its own is 0, and that of `slow` is counted exactly.
proof fn leads_add_up(state: State, due: Int, slow: Int, count: Int) {
  spec pace = state.standings[due]
  spec others = count - (if due < count { 1 } else { 0 }) - (if slow < count { 1 } else { 0 })

  require 0 <= due < state.standings.size and 0 <= slow < state.standings.size and due != slow
  require 0 <= count <= state.standings.size
  require every it in state.standings {
    if state.is_permitted(it) { it.lead_over(pace) <= pace.source.weight }
  }

  require state.is_permitted(state.standings[slow])

  claim state.standings[..count].sum(it => state.turns_of(it)) * pace.source.weight
      - pace.turns * state.standings[..count].sum(it => state.weight_of(it))
    <= others * pace.source.weight
      + if slow < count { state.standings[slow].lead_over(pace) } else { 0 }

  if count > 0 { leads_add_up(state, due, slow, count - 1) }
}

// Whether one more turn would take `pace` far ahead of this source.
spec fn Standing.trails(self, pace: Standing, leeway: Int) -> Bool {
  (@turns + leeway) * pace.source.weight <= pace.turns * @source.weight
}

// A source that trailed would be further behind its share than the one that's furthest behind.
proof fn no_permitted_source_trails(state: State, due: Int, slow: Int) {
  spec pace = state.standings[due]
  spec other = state.standings[slow]
  spec leeway = state.leeway()

  require 0 <= due < state.standings.size and 0 <= slow < state.standings.size and leeway > 0
  require state.is_furthest_behind(pace) and state.is_permitted(other)
  require every it in state.standings {
    if state.is_permitted(it) { it.lead_over(pace) <= pace.source.weight }
  }

  claim not other.trails(pace, leeway)

  if other.trails(pace, leeway) {
    leads_add_up(state, due, slow, state.standings.size)
    furthest_is_behind(state, due)

    // `other` is a leeway behind `pace`, and the rest are at most a turn ahead each. They number
    // fewer than twice the leeway, which is why it's half the number of sources.
    prove state.shortfall(pace) <= leeway * pace.source.weight
    trailer_is_further_behind(
      pace,
      other,
      leeway,
      state.permitted_turns() + 1,
      state.permitted_weight(),
    )
  }
}

proof fn trailer_is_further_behind(
  pace: Standing,
  other: Standing,
  leeway: Int,
  turns: Int,
  weight: Int,
) {
  spec shortfall = turns * pace.source.weight - pace.turns * weight
  spec other_shortfall = turns * other.source.weight - other.turns * weight

  require other.trails(pace, leeway) and other.source.weight > 0
  require 0 < pace.source.weight <= weight and 0 < shortfall <= leeway * pace.source.weight

  claim other_shortfall > shortfall
}

proof fn no_steady_source_trails(state: State, due: Int, steady: Int) {
  spec pace = state.standings[due]
  spec other = state.standings[steady]
  spec leeway = state.leeway()

  require 0 <= due < state.standings.size and 0 <= steady < state.standings.size and leeway > 0
  require state.is_open() and state.is_furthest_behind(pace) and other.is_steady()

  claim not other.trails(pace, leeway)

  // `other` may be waiting, but if it trails then so does the slowest source, which never waits.
  if other.trails(pace, leeway) {
    slowest_is_permitted(state, steady)
    index = state.slowest_among_first(state.standings.size)
    no_permitted_source_trails(state, due, index)
  }
}

// `a` gets no reserved positions, `b` has no gap, and `a` isn't far ahead of `b`.
spec fn State.keeps_in_reach(self, a: Int, b: Int) -> Bool {
  0 <= a < @standings.size
    and 0 <= b < @standings.size
    and a != b
    and @standings[a].source.weight > 0
    and @standings[a].source.reserved.size == 0
    and (every it in @standings { not it.source.is_covered_by(a) })
    and @standings[b].source.is_gapless()
    and not @standings[a].is_far_ahead_of(@standings[b], @leeway())
}

proof fn leveling_rounds_down(standing: Standing, pace: Standing) {
  spec leveled = standing.level_with(pace)

  require pace.source.weight > 0 and pace.turns >= 0

  claim leveled.turns == standing.turns or leveled.lead_over(pace) <= 0
  claim if standing.is_skipped() { leveled.lead_over(pace) > -pace.source.weight }
}

proof fn still_in_reach(state: State, a: Int, b: Int) {
  require state.is_possible() and state.keeps_in_reach(a, b) and not state.is_stopped()
  claim state.next().is_possible() and state.next().keeps_in_reach(a, b)

  leeway = state.leeway()
  (old_a, old_b) = (state.standings[a], state.standings[b])
  (new_a, new_b) = (state.next().standings[a], state.next().standings[b])
  prove new_a.source == old_a.source and new_b.source == old_b.source and new_b.turns >= old_b.turns
  if state.owner() is none and state.furthest_behind() is some(due) {
    pace = state.standings[due]
    leveling_rounds_down(old_b, pace)
    if not old_b.is_skipped() { no_steady_source_trails(state, due, b) }
    prove not new_b.trails(pace, leeway)
    if new_a.turns != old_a.turns {
      fractions_are_ordered(
        new_a.turns - 1,
        new_a.source.weight,
        pace.turns,
        pace.source.weight,
        new_b.turns + leeway,
        new_b.source.weight,
      )
    }
  }
}

proof fn in_reach_after(first: State, a: Int, b: Int, sources: [Size], count: Int) {
  require first.is_possible() and first.keeps_in_reach(a, b)
  require first.picks(sources) and 0 <= count <= sources.size
  claim first.after(count).is_possible() and first.after(count).keeps_in_reach(a, b)

  if count > 0 {
    in_reach_after(first, a, b, sources, count - 1)
    still_in_reach(first.after(count - 1), a, b)
  }
}

proof fn cursor_is_in_reach(plan: Plan, cursor: Cursor, lists: [List<Int>], a: Int, b: Int) {
  spec state = plan.state(cursor, lists)

  require state.standings.size == plan.sources.size and state.keeps_in_reach(a, b)

  claim plan.is_in_reach(cursor, a, b)
}

proof fn cursor_is_level<T: Exact>(plan: Plan, pair: Pair, cursor: Cursor, lists: [List<T>]) {
  spec state = plan.state(cursor, lists)

  require state.standings.size == plan.sources.size
  require state.keeps_in_reach(pair.a, pair.b) and state.keeps_in_reach(pair.b, pair.a)

  claim plan.is_level(pair, cursor)
}

// A source has a turn for each of its items, and no others until it's skipped.
proof fn turns_after(first: State, source: Size, sources: [Size], count: Int) {
  spec last = first.after(count).standings[source]
  spec taken = first.standings[source].turns + sources[..count].count_of(source)

  require source < first.standings.size and first.picks(sources) and 0 <= count <= sources.size

  claim last.turns >= taken and (last.is_skipped() or last.turns == taken)

  if count > 0 { turns_after(first, source, sources, count - 1) }
}

// Two sources that are level at both ends of a stretch have had turns in nearly their ratio.
proof fn level_ends_keep_the_ratio(
  plan: Plan,
  pair: Pair,
  since: Cursor,
  stretch: [Size],
  until: Cursor,
) {
  require plan.has_plain(pair) and plan.is_stretch(pair, since, stretch, until)
  claim plan.keeps_ratio(pair, stretch)

  mul_monotonic(
    stretch.count_of(pair.a),
    until.turns(pair.a) - since.turns(pair.a),
    plan.sources[pair.b].weight,
  )
}

proof fn someone_is_due(state: State, steady: Int) {
  require state.is_possible() and 0 <= steady < state.standings.size
  require state.standings[steady].is_steady()
  claim state.due() is not none

  if state.owner() is none {
    slowest_is_permitted(state, steady)
    prove state.is_furthest_behind(state.standings[leader_among_first(state, state.standings.size)])
  }
}
