// Lemmas for the laws in parts/catching_up_laws.stet. The idea is that the refill leaves no plain
// source far ahead of a spaced one, and a turn by weight never takes that one far ahead in return.

part of blend

spec fn Standing.has_missed(self) -> Bool { @is_skipped() and @missed_position is not none }

proof fn miss_is_noted(plan: Plan, state: State, source: Size) {
  spec stand_in = plan.sources[source].stand_in

  require state.has_sources_of(plan) and source < plan.sources.size
  require plan.sources[source].reserves(state.position) and not state.is_stopped()
  require state.due() is some(due) and due != source and stand_in != due

  claim state.next().standings[source].has_missed()
  claim if stand_in is some(other) and state.standings[other].has_room_at(state.position) {
    state.next().standings[other].has_missed()
  }

  prove state.reserver() == source
  prove state.owner() is none
}

proof fn still_missed(first: State, source: Size, since: Int, count: Int) {
  require source < first.standings.size and 0 <= since <= count
  require first.after(since).standings[source].has_missed()
  claim first.after(count).standings[source].has_missed()

  if count > since { still_missed(first, source, since, count - 1) }
}

// The first of the sources whose pace is furthest on, among the first `count`.
spec fn State.fastest_among_first(self, count: Int, loss: Loss) -> Size? {
  require 0 <= count <= @standings.size <= 1 << 56
  claim result is not some(index) or index < count

  if count == 0 { return none }
  so_far = @fastest_among_first(count - 1, loss)
  last = @standings[count - 1]
  is_faster =
    so_far is not some(index) or last.pace(loss).lead_over(@standings[index].pace(loss)) > 0
  if @may_set_pace(last, loss) and is_faster { Size(count - 1) } else { so_far }
}

proof fn the_fastest_leads(state: State, count: Int) {
  spec loss = Loss.missed_position

  require 0 <= count <= state.standings.size <= 1 << 56

  claim state.sets_pace_among_first(count, state.fastest_among_first(count, loss), loss)

  if count > 0 {
    the_fastest_leads(state, count - 1)
    if state.may_set_pace(state.standings[count - 1], loss) {
      so_far = state.fastest_among_first(count - 1, loss)
      a_new_pacesetter_leads_them_all(state, Size(count - 1), so_far, loss)
    }
  }
}

proof fn leveling_closes_the_lead(spaced: Standing, plain: Standing, pace: Standing) {
  spec turns = spaced.turns_to_match(pace.turns, pace.source.weight)

  require pace.source.weight > 0 and plain.source.weight > 0 and spaced.source.weight > 0
  require pace.turns >= 0
    and (plain.turns - 1) * pace.source.weight <= pace.turns * plain.source.weight

  claim (plain.turns - 1) * spaced.source.weight <= (turns + 1) * plain.source.weight
}

proof fn resuming_closes_the_lead(state: State, a: Size, b: Size, refilled: Size) {
  spec spaced = state.standings[a]
  spec plain = state.standings[b]
  spec loss = Loss.missed_position

  require a < state.standings.size and b < state.standings.size and refilled < state.standings.size
  require state.standings[refilled].is_refilled_after(loss)
    and spaced.source.min_gap > 0
    and spaced.source.weight > 0
  require state.standings.size <= 1 << 56
  require state.may_set_pace(plain, loss) and not plain.has_placement_rule()

  claim (plain.turns - 1) * spaced.source.weight
    <= (state.resumed().standings[a].turns + 1) * plain.source.weight

  middle = state.leveled_after(:forfeited_turn)
  prove middle.standings[b] == plain and middle.may_set_pace(plain, loss)
  prove middle.standings[refilled].is_refilled_after(loss)
  the_fastest_leads(middle, middle.standings.size)
  prove middle.pacesetter(loss) == middle.fastest_among_first(middle.standings.size, loss)
  if middle.pacesetter(loss) is some(index) {
    pace = middle.standings[index].pace(loss)
    leveling_closes_the_lead(middle.standings[a], plain, pace)
    prove state.resumed().standings[a].turns
      == middle.standings[a].turns_to_match(pace.turns, pace.source.weight)
  }
}

spec fn State.holds(self, plan: Plan, pair: Pair, start: Int, stretch: [Size]) -> Bool {
  @has_sources_of(plan)
    and plan.has_spaced(pair)
    and @is_possible()
    and @position == start + stretch.size
    and (@standings[pair.b].is_skipped()
      or plan.is_held(pair, start, stretch, @standings[pair.a].turns, @standings[pair.b].turns))
}

proof fn still_held(plan: Plan, pair: Pair, start: Int, stretch: [Size], state: State, due: Size) {
  spec longer = stretch + [due]

  require state.holds(plan, pair, start, stretch) and state.due() == due and not state.is_stopped()

  claim state.next().holds(plan, pair, start, longer)

  is_counted = due == pair.a and not plan.is_placed_at(pair.a, state.position)
  prove longer[..longer.size - 1] == stretch
  prove plan.count_unreserved(pair.a, start, longer)
    == plan.count_unreserved(pair.a, start, stretch) + if is_counted { 1 } else { 0 }
  prove longer.count_of(pair.b) == stretch.count_of(pair.b) + if due == pair.b { 1 } else { 0 }

  (old_a, old_b) = (state.standings[pair.a], state.standings[pair.b])
  (new_a, new_b) = (state.next().standings[pair.a], state.next().standings[pair.b])
  prove state.next().has_sources_of(plan) and state.next().is_possible()
  if old_b.is_skipped() {
    prove new_b.is_skipped()
  } else {
    prove new_a.turns >= old_a.turns + if due == pair.a { 1 } else { 0 }
    prove new_b.turns == old_b.turns + if due == pair.b { 1 } else { 0 }
    if is_counted {
      prove state.owner() is none
      no_steady_source_trails(state, due, pair.b)
    }

    prove plan.is_held(pair, start, longer, new_a.turns, new_b.turns)
  }
}

proof fn held_after(
  plan: Plan,
  pair: Pair,
  start: Int,
  so_far: [Size],
  first: State,
  sources: [Size],
  count: Int,
) {
  require first.holds(plan, pair, start, so_far)
  require first.picks(sources) and 0 <= count <= sources.size
  claim first.after(count).holds(plan, pair, start, so_far + sources[..count])

  if count > 0 {
    held_after(plan, pair, start, so_far, first, sources, count - 1)
    stretch = so_far + sources[..count - 1]
    still_held(plan, pair, start, stretch, first.after(count - 1), sources[count - 1])
  }
}
