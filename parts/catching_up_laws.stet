// The laws that a refill after a missed position stops the spaced sources from catching up, each
// stated for real calls of `blend`.

part of blend

// The cursor says that the source has missed a reserved position, and hasn't been refilled since.
pub spec fn Cursor.has_missed(self, source: Size) -> Bool {
  source < @progress.size and @progress[source].missed_position is not none
}

// A reserved position that goes to the others is missed by its source, and by a stand-in that had
// room for it.
pub proof fn misses_are_noted(
  plan: Plan,
  lists: List<List<Int>>,
  limit: Size?,
  from: Cursor,
  source: Size,
  at: Size,
) {
  spec stand_in = plan.sources[source].stand_in

  require source < plan.sources.size and plan.sources[source].reserves(from.position + at)

  claim if plan.blend(lists, limit, from) returns batch
      and at < batch.sources.size
      and batch.sources[at] != source
      and stand_in != batch.sources[at] {
    batch.next.has_missed(source)
      and if stand_in is some(other) and plan.has_room(other, from, batch.sources[..at]) {
        batch.next.has_missed(other)
      }
  }

  if plan.blend(lists, limit, from) returns batch
      and at < batch.sources.size
      and batch.sources[at] != source
      and stand_in != batch.sources[at] {
    first = plan.state(from, lists).resumed()
    standing_after(first, batch.sources, at)
    miss_is_noted(plan, first.after(at), source)
    still_missed(first, source, at + 1, batch.sources.size)
    if stand_in is some(other) and plan.has_room(other, from, batch.sources[..at]) {
      room_after(first, batch.sources, other, at, at)
      still_missed(first, other, at + 1, batch.sources.size)
    }
  }
}

// That's remembered for as long as the source stays skipped.
pub proof fn misses_are_remembered(
  plan: Plan,
  lists: List<List<Int>>,
  limit: Size?,
  from: Cursor,
  source: Size,
) {
  require from.has_missed(source) and not plan.is_unskipped(source, lists)

  claim if plan.blend(lists, limit, from) returns batch { batch.next.has_missed(source) }

  if plan.blend(lists, limit, from) returns batch {
    still_missed(plan.state(from, lists).resumed(), source, 0, batch.sources.size)
  }
}

// `a` has a weight and a gap, and may have any other rules. `b` has a weight and no placement rule.
pub spec fn Plan.has_spaced(self, pair: Pair) -> Bool {
  @sources.get(pair.a) is some(it) and it.weight > 0 and it.min_gap > 0 and @is_plain(pair.b)
}

// How many of the source's items are at positions that it neither reserved nor covers, in a stretch
// that begins at `start`.
pub spec fn Plan.count_unreserved(self, source: Size, start: Int, stretch: [Size]) -> Int {
  last = stretch.last() else return 0
  is_counted = last == source and not @is_placed_at(source, start + stretch.size - 1)
  @count_unreserved(source, start, stretch[..stretch.size - 1]) + if is_counted { 1 } else { 0 }
}

spec fn Plan.is_placed_at(self, source: Size, position: Int) -> Bool {
  any i, it in @sources {
    it.reserves(position) and (i == source or it.stand_in == source)
  }
}

// The bound of `keeps_ratio`, without a's reserved positions.
pub spec fn Plan.keeps_unreserved_ratio(self, pair: Pair, start: Int, stretch: [Size]) -> Bool {
  slack = 1 + @sources.size / 2
  (@count_unreserved(pair.a, start, stretch) - slack) * @weight(pair.b)
    < (stretch.count_of(pair.b) + slack) * @weight(pair.a)
}

// A stretch can begin with the refill of any source that has missed a position. It keeps the ratio
// through that batch and any later ones, from any lists, as long as `b` isn't skipped.
pub proof fn a_refill_ends_catching_up(
  plan: Plan,
  pair: Pair,
  start: Size,
  so_far: [Size],
  from: Cursor,
  lists: List<List<Int>>,
  limit: Size?,
  refilled: Size,
) {
  spec is_refill = from.has_missed(refilled) and plan.is_unskipped(refilled, lists)

  require plan.has_spaced(pair) and from.position == start + so_far.size
  require (so_far.size == 0 and is_refill and plan.is_in_reach_of_all(pair.b, from))
    or plan.is_held(pair, start, so_far, from.turns(pair.a), from.turns(pair.b))

  claim if plan.blend(lists, limit, from) returns batch
      and plan.is_unskipped(pair.b, batch.leftovers) {
    stretch = so_far + batch.sources
    plan.keeps_unreserved_ratio(pair, start, stretch)
      and plan.is_held(pair, start, stretch, batch.next.turns(pair.a), batch.next.turns(pair.b))
  }

  if plan.blend(lists, limit, from) returns batch and plan.is_unskipped(pair.b, batch.leftovers) {
    first = plan.state(from, lists).resumed()
    if so_far.size == 0 and is_refill and plan.is_in_reach_of_all(pair.b, from) {
      state = plan.state(from, lists)
      prove state.may_set_pace(state.standings[pair.b], :missed_position)
      resuming_closes_the_lead(state, pair.a, pair.b, refilled)
    }

    prove first.holds(plan, pair, start, so_far)
    held_after(plan, pair, start, so_far, first, batch.sources, batch.sources.size)
  }
}

// The stretch keeps the ratio, and with these turns at its end, `a` has no more to catch up on than
// the ratio leaves room for.
pub spec fn Plan.is_held(
  self,
  pair: Pair,
  start: Int,
  stretch: [Size],
  turns_a: Int,
  turns_b: Int,
) -> Bool {
  @keeps_unreserved_ratio(pair, start, stretch)
    and (turns_b - stretch.count_of(pair.b) - 1) * @weight(pair.a)
      <= (turns_a - @count_unreserved(pair.a, start, stretch) + @sources.size / 2) * @weight(pair.b)
}

// The source isn't far ahead of any that has a weight and no gap.
pub spec fn Plan.is_in_reach_of_all(self, source: Size, cursor: Cursor) -> Bool {
  every other, it in @sources {
    if other != source and it.is_gapless() { @is_in_reach(cursor, source, other) }
  }
}

// That holds of a source without placement rules at the start, and after any number of batches.
pub proof fn plain_sources_are_never_far_ahead(
  plan: Plan,
  source: Size,
  from: Cursor,
  lists: List<List<Int>>,
  limit: Size?,
) {
  require plan.is_plain(source)

  claim plan.is_in_reach_of_all(source, plan.start())
  claim if plan.is_in_reach_of_all(source, from) and plan.blend(lists, limit, from) returns batch {
    plan.is_in_reach_of_all(source, batch.next)
  }

  if plan.is_in_reach_of_all(source, from) and plan.blend(lists, limit, from) returns batch {
    first = plan.state(from, lists).resumed()
    prove first.has_sources_of(plan)
    prove first.is_possible()
    prove every other, it in plan.sources {
      if other != source and it.is_gapless() { plan.is_in_reach(batch.next, source, other) }
    } by {
      prove first.standings[other].turns == from.turns(other)
      in_reach_after(first, source, other, batch.sources, batch.sources.size)
      cursor_is_in_reach(plan, batch.next, batch.leftovers, source, other)
    }
  }
}
