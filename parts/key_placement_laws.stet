// The laws about gaps, reserved positions and ratios, for the items that `blend_by_key` shows. They
// keep the same facts true as those for `blend`, so they also cover a feed that mixes the two.

part of blend

pub proof fn gaps_are_kept_by_key(
  plan: Plan,
  so_far: [Size],
  from: Cursor,
  lists: List<List<Keyed>>,
  limit: Size?,
  memory: Size?,
) {
  require plan.keeps_gaps(so_far) and from.is_at_end_of(so_far)

  claim if plan.blend_by_key(lists, its_key, limit, from, memory) returns batch {
    plan.keeps_gaps(so_far + batch.sources) and batch.next.is_at_end_of(so_far + batch.sources)
  }

  if plan.blend_by_key(lists, its_key, limit, from, memory) returns _ {
    gaps_at_last(plan, plan.keyed_state(from, lists, memory), limit, so_far)
  }
}

// A reserved position goes to its source, unless that is to be skipped and has no more to show.
pub proof fn reserved_positions_are_kept_by_key(
  plan: Plan,
  lists: List<List<Keyed>>,
  limit: Size?,
  from: Cursor,
  memory: Size?,
  source: Size,
  at: Size,
) {
  require source < plan.sources.size and plan.sources[source].reserves(from.position + at)

  claim if plan.blend_by_key(lists, its_key, limit, from, memory) returns batch
      and at < batch.sources.size {
    batch.sources[at] == source
      or (plan.sources[source].when_empty == :skip
        and batch.leftovers[source].size == 0
        and every later in at..batch.sources.size { batch.sources[later] != source })
  }

  if plan.blend_by_key(lists, its_key, limit, from, memory) returns _ {
    reserved_at_last(plan, plan.keyed_state(from, lists, memory), limit, source, at)
  }
}

// A stretch can begin after any batch, and still keeps the ratio with one more if `b` isn't
// skipped.
pub proof fn ratios_are_kept_by_key(
  plan: Plan,
  pair: Pair,
  since: Cursor,
  so_far: [Size],
  from: Cursor,
  lists: List<List<Keyed>>,
  limit: Size?,
  memory: Size?,
) {
  require plan.has_plain(pair) and plan.is_stretch(pair, since, so_far, from)

  claim if plan.blend_by_key(lists, its_key, limit, from, memory) returns batch {
    plan.is_stretch(pair, batch.next, [], batch.next)
      and if plan.is_unskipped(pair.b, batch.leftovers) {
        plan.keeps_ratio(pair, so_far + batch.sources)
          and plan.is_stretch(pair, since, so_far + batch.sources, batch.next)
      }
  }

  if plan.blend_by_key(lists, its_key, limit, from, memory) returns batch {
    first = plan.keyed_state(from, lists, memory)
    in_reach_at_last(first, limit, pair.a, pair.b)
    in_reach_at_last(first, limit, pair.b, pair.a)
    cursor_is_level(plan, pair, batch.next, batch.leftovers)
    if plan.is_unskipped(pair.b, batch.leftovers) {
      turns_at_last(first, limit, pair.a, from.turns(pair.a))
      turns_at_last(first, limit, pair.b, from.turns(pair.b))
      level_ends_keep_the_ratio(plan, pair, since, so_far + batch.sources, batch.next)
    }
  }
}

pub proof fn waiting_never_ends_a_blend_by_key(
  plan: Plan,
  lists: List<List<Keyed>>,
  limit: Size?,
  from: Cursor?,
  memory: Size?,
  source: Size,
) {
  require plan.weight(source) > 0 and plan.sources[source].min_gap == 0

  claim if plan.blend_by_key(lists, its_key, limit, from, memory) returns batch
      and plan.is_unskipped(source, batch.leftovers) {
    batch.ending != :none_permitted
  }

  if plan.blend_by_key(lists, its_key, limit, from, memory) returns batch
      and plan.is_unskipped(source, batch.leftovers) {
    someone_is_due(plan.state(batch.next, batch.leftovers), source)
  }
}
