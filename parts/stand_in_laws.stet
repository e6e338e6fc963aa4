// The laws about stand-ins, for real calls of `blend` and `blend_by_key`. That a stand-in never
// takes a position early, or breaks its gap, is in the laws about reserved positions and gaps.

part of blend

// Once a :skip source has run out, its reserved position goes to its stand-in, if that one's gap
// leaves room. If the stand-in has run out too and is to stop, the batch ends there and names it.
pub proof fn stand_ins_cover(
  plan: Plan,
  lists: List<List<Int>>,
  limit: Size?,
  from: Cursor,
  source: Size,
  stand_in: Size,
  at: Size,
) {
  require plan.has_cover(source, stand_in, from.position + at) and limit != at

  claim if plan.blend(lists, limit, from) returns batch
      and at <= batch.sources.size
      and batch.sources[..at].count_of(source) == lists[source].size
      and plan.has_room(stand_in, from, batch.sources[..at]) {
    if batch.sources[..at].count_of(stand_in) < lists[stand_in].size {
      at < batch.sources.size and batch.sources[at] == stand_in
    } else {
      plan.sources[stand_in].when_empty == :skip
        or (at == batch.sources.size and batch.ending == :ran_out(stand_in))
    }
  }

  if plan.blend(lists, limit, from) returns batch and at <= batch.sources.size {
    first = plan.state(from, lists).resumed()
    standing_after(first, batch.sources, at)
    if plan.has_room(stand_in, from, batch.sources[..at]) {
      room_after(first, batch.sources, stand_in, at, at)
      stand_in_is_due(plan, first.after(at), source, stand_in)
    }
  }
}

// By key, the position goes to the source or to its stand-in, unless the stand-in's gap leaves no
// room, or it's to be skipped and has no more to show.
pub proof fn stand_ins_cover_by_key(
  plan: Plan,
  lists: List<List<Keyed>>,
  limit: Size?,
  from: Cursor,
  memory: Size?,
  source: Size,
  stand_in: Size,
  at: Size,
) {
  require plan.has_cover(source, stand_in, from.position + at)

  claim if plan.blend_by_key(lists, its_key, limit, from, memory) returns batch
      and at < batch.sources.size
      and plan.has_room(stand_in, from, batch.sources[..at]) {
    batch.sources[at] == source
      or batch.sources[at] == stand_in
      or (plan.sources[stand_in].when_empty == :skip
        and batch.leftovers[stand_in].size == 0
        and every later in at..batch.sources.size { batch.sources[later] != stand_in })
  }

  if plan.blend_by_key(lists, its_key, limit, from, memory) returns batch
      and at < batch.sources.size
      and plan.has_room(stand_in, from, batch.sources[..at]) {
    covered_at_last(plan, plan.keyed_state(from, lists, memory), limit, source, stand_in, at)
  }
}

// The source is to be skipped, has reserved this position, and names this stand-in.
pub spec fn Plan.has_cover(self, source: Int, stand_in: Size, position: Int) -> Bool {
  @sources.get(source) is some(it)
    and it.when_empty == :skip
    and it.stand_in == stand_in
    and it.reserves(position)
}

// A source without a weight gets nothing but its own reserved positions, and those of :skip sources
// that name it. So it gets none of their turns by weight, and nothing as a stand-in's stand-in.
pub proof fn only_reserved_positions_are_covered(
  plan: Plan,
  lists: List<List<Int>>,
  limit: Size?,
  from: Cursor,
  at: Size,
) {
  claim if plan.blend(lists, limit, from) returns batch and at < batch.sources.size {
    plan.may_fill(batch.sources[at], from.position + at)
  }

  if plan.blend(lists, limit, from) returns batch and at < batch.sources.size {
    first = plan.state(from, lists).resumed()
    standing_after(first, batch.sources, at)
    due_may_fill(plan, first.after(at), batch.sources[at])
  }
}

pub proof fn only_reserved_positions_are_covered_by_key(
  plan: Plan,
  lists: List<List<Keyed>>,
  limit: Size?,
  from: Cursor,
  memory: Size?,
) {
  claim if plan.blend_by_key(lists, its_key, limit, from, memory) returns batch {
    every at, source in batch.sources { plan.may_fill(source, from.position + at) }
  }

  if plan.blend_by_key(lists, its_key, limit, from, memory) returns _ {
    may_fill_at_last(plan, plan.keyed_state(from, lists, memory), limit, from.position)
  }
}

pub spec fn Plan.may_fill(self, source: Size, position: Int) -> Bool {
  rules = @sources.get(source) else return false
  rules.weight > 0
    or rules.reserves(position)
    or any other in 0..@sources.size { @has_cover(other, source, position) }
}

// A plan goes on from the cursor of one that only differs in its stand-ins.
pub proof fn stand_ins_can_change(
  plan: Plan,
  changed: Plan,
  lists: List<List<Int>>,
  limit: Size?,
  from: Cursor?,
  next_lists: List<List<Int>>,
  next_limit: Size?,
) {
  require changed.sources.size == plan.sources.size and every i, source in changed.sources {
    source == Source { ..plan.sources[i], stand_in: source.stand_in }
  }

  claim if plan.blend(lists, limit, from) returns batch and batch.next.position <= 1 << 55 {
    if changed.blend(next_lists, next_limit, batch.next) fails {
      next_lists.size != plan.sources.size
    }
  }
}
