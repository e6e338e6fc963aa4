// What a caller can count on, each stated for real calls of `blend`.

part of blend

// A plan goes on from its own cursors, with any lists. This law and the next don't mention `suits`,
// so a slip in that rule would break them.
pub proof fn own_cursors_are_accepted(
  plan: Plan,
  lists: List<List<Int>>,
  limit: Size?,
  from: Cursor?,
  next_lists: List<List<Int>>,
  next_limit: Size?,
) {
  spec is_miscounted = next_lists.size != plan.sources.size

  claim if plan.blend(next_lists, next_limit, plan.start()) fails { is_miscounted }
  claim if plan.blend(lists, limit, from) returns batch and batch.next.position <= 1 << 55 {
    if plan.blend(next_lists, next_limit, batch.next) fails { is_miscounted }
  }
}

// A plan never goes on from the cursor of a plan that has other weights or gaps.
pub proof fn other_cursors_are_refused(
  plan: Plan,
  other: Plan,
  lists: List<List<Int>>,
  limit: Size?,
  from: Cursor?,
  next_lists: List<List<Int>>,
  next_limit: Size?,
) {
  require other.sources.size != plan.sources.size or any i, source in plan.sources {
    other.sources[i].weight != source.weight or other.sources[i].min_gap != source.min_gap
  }

  claim plan.blend(next_lists, next_limit, other.start()) fails
  claim if other.blend(lists, limit, from) returns batch {
    plan.blend(next_lists, next_limit, batch.next) fails
  }
}

pub proof fn a_cursor_survives_json(cursor: Cursor) {
  claim json.try_decode<Cursor>(json.encode(cursor)) == cursor
}

// Two batches are the same as one whose limit is the sum of theirs, or that has no limit if the
// second has none. They end at the same cursor, so that goes for any number of batches.
pub proof fn batches_match_blending_once(
  plan: Plan,
  lists: List<List<Int>>,
  from: Cursor?,
  first_limit: Size,
  second_limit: Size?,
  whole_limit: Size?,
) {
  require is_longer_by(first_limit, whole_limit, second_limit)

  claim if plan.blend(lists, first_limit, from) returns first
      and plan.blend(first.leftovers, second_limit, first.next) returns second
      and plan.blend(lists, whole_limit, from) returns once {
    once.items == first.items + second.items
      and once.sources == first.sources + second.sources
      and once.leftovers == second.leftovers
      and once.next == second.next
      and (once.ending == second.ending or second_limit == 0)
  }

  if plan.blend(lists, first_limit, from) returns first
      and plan.blend(first.leftovers, second_limit, first.next) returns second
      and plan.blend(lists, whole_limit, from) returns once {
    nothing_to_resume(plan.state(from else plan.start(), lists), first.sources.size)
    batches_join(
      plan.state(from else plan.start(), lists).resumed(),
      first,
      first_limit,
      second,
      second_limit,
      once,
      whole_limit,
    )
    dealing_joins(lists, first, second, once)
    cursors_match(plan, once.next, second.next, once.leftovers)
  }
}

// Appending `more` to the leftovers and going on is the same as having had those items all along.
// That holds for a :stop source even if it ran out, and for a :skip source as long as it didn't.
pub proof fn refills_match_blending_once(
  plan: Plan,
  lists: List<List<Int>>,
  more: List<List<Int>>,
  refilled: List<List<Int>>,
  whole: List<List<Int>>,
  from: Cursor?,
  first_limit: Size?,
  second_limit: Size?,
  whole_limit: Size?,
) {
  require are_joined(lists, more, whole)

  claim if plan.blend(lists, first_limit, from) returns first
      and plan.is_refilled_in_time(first.leftovers, more)
      and are_joined(first.leftovers, more, refilled)
      and is_longer_by(first.sources.size, whole_limit, second_limit)
      and plan.blend(refilled, second_limit, first.next) returns second
      and plan.blend(whole, whole_limit, from) returns once {
    once.items == first.items + second.items
      and once.sources == first.sources + second.sources
      and once.leftovers == second.leftovers
      and once.next == second.next
      and once.ending == second.ending
  }

  if plan.blend(lists, first_limit, from) returns first
      and plan.is_refilled_in_time(first.leftovers, more)
      and are_joined(first.leftovers, more, refilled)
      and is_longer_by(first.sources.size, whole_limit, second_limit)
      and plan.blend(refilled, second_limit, first.next) returns second
      and plan.blend(whole, whole_limit, from) returns once {
    cursor = from else plan.start()
    refill_tops_up(plan, cursor, lists, more, whole)
    refill_tops_up(plan, first.next, first.leftovers, more, refilled)
    prove plan.state(first.next, first.leftovers).can_wait_for(more)
    nothing_to_resume(plan.state(cursor, lists), first.sources.size)
    could_always_wait(plan.state(cursor, lists).resumed(), more, first.sources.size)
    same_resumption(plan.state(cursor, lists), more)
    same_resumption(plan.state(first.next, first.leftovers), more)
    refilled_picks_join(
      plan.state(cursor, lists).resumed(),
      more,
      first.sources,
      second,
      second_limit,
      once,
      whole_limit,
    )
    dealing_joins(whole, Batch { ..first, leftovers: refilled }, second, once)
    cursors_match(plan, once.next, second.next, once.leftovers)
  }
}

// Without placement rules, and with enough items, a blend gets through any number of cycles, and
// has exactly the weighted counts at the end of each.
pub proof fn cycles_are_exact(plan: Plan, lists: List<List<Int>>, cycles: Size) {
  spec size = cycles * plan.sources.sum(source => source.weight)

  require plan.is_plain_for(lists, cycles)

  claim if plan.blend(lists) returns batch {
    batch.sources.size >= size and every i, source in plan.sources {
      batch.sources[..size].count_of(i) == cycles * source.weight
    }
  }

  if plan.blend(lists) returns batch {
    first = plan.state(plan.start(), lists)
    prove first.resumed() == first
    owed_at_the_start(plan, lists, cycles)
    owed_after(first, cycles, batch.sources, min(size, batch.sources.size))
    if batch.sources.size < size { one_less_owed(first.after(batch.sources.size), cycles) }
    prove every it in first.after(size).standings { it.owed(cycles) == 0 }
  }
}

pub spec fn Plan.is_plain_for<T: Exact>(self, lists: [List<T>], cycles: Int) -> Bool {
  lists.size == @sources.size and every i, source in @sources {
    not source.has_placement_rule(covers_for_any(i, @sources))
      and lists[i].size >= cycles * source.weight
  }
}

// A reserved position goes to its source, unless that has run out and is to be skipped.
pub proof fn reserved_positions_are_kept(
  plan: Plan,
  lists: List<List<Int>>,
  limit: Size?,
  from: Cursor,
  source: Size,
  at: Size,
) {
  require source < plan.sources.size and plan.sources[source].reserves(from.position + at)

  claim if plan.blend(lists, limit, from) returns batch and at < batch.sources.size {
    batch.sources[at] == source
      or (plan.sources[source].when_empty == :skip
        and batch.sources[..at].count_of(source) == lists[source].size)
  }

  if plan.blend(lists, limit, from) returns batch and at < batch.sources.size {
    first = plan.state(from, lists).resumed()
    standing_after(first, batch.sources, at)
    owner_is_due(plan, first.after(at), source)
  }
}

// If the blend so far keeps the gaps, then so does the blend with one more batch, from any lists.
pub proof fn gaps_are_kept(
  plan: Plan,
  so_far: [Size],
  from: Cursor,
  lists: List<List<Int>>,
  limit: Size?,
) {
  require plan.keeps_gaps(so_far) and from.is_at_end_of(so_far)

  claim if plan.blend(lists, limit, from) returns batch {
    plan.keeps_gaps(so_far + batch.sources) and batch.next.is_at_end_of(so_far + batch.sources)
  }

  if plan.blend(lists, limit, from) returns batch {
    gaps_after(plan, plan.state(from, lists).resumed(), so_far, batch.sources, batch.sources.size)
  }
}

// That holds at the start, so it holds after any number of batches.
pub proof fn gaps_are_kept_at_the_start(plan: Plan) {
  claim plan.keeps_gaps([]) and plan.start().is_at_end_of([])
}

pub spec fn Plan.keeps_gaps(self, sources: [Size]) -> Bool {
  every later, source in sources {
    source < @sources.size and every earlier in 0..later {
      sources[earlier] != source or later - earlier > @sources[source].min_gap
    }
  }
}

pub spec fn Cursor.is_at_end_of(self, sources: [Size]) -> Bool {
  @position == sources.size and every at, source in sources {
    source < @progress.size and @progress[source].last_position is some(last) and last >= at
  }
}
