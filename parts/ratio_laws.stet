// The laws that no source floods the blend or is starved, each stated for real calls of `blend`.

part of blend

// Two sources, of which `a` mustn't crowd out `b`.
pub spec data Pair { a: Size, b: Size }

// Both have a weight, and no placement rule. The plan's other sources can have any rules.
pub spec fn Plan.has_plain(self, pair: Pair) -> Bool {
  pair.a != pair.b and @is_plain(pair.a) and @is_plain(pair.b)
}

// With a few items taken off a's count and as many added to b's, `a` is under their ratio.
pub spec fn Plan.keeps_ratio(self, pair: Pair, stretch: [Size]) -> Bool {
  slack = 1 + @sources.size / 2
  (stretch.count_of(pair.a) - slack) * @weight(pair.b)
    < (stretch.count_of(pair.b) + slack) * @weight(pair.a)
}

// A stretch that began at `since` still keeps the ratio with one more batch, from any lists, as
// long as `b` isn't skipped. `a` may have been skipped for any time, before the stretch or during
// it.
pub proof fn ratios_are_kept(
  plan: Plan,
  pair: Pair,
  since: Cursor,
  so_far: [Size],
  from: Cursor,
  lists: List<List<Int>>,
  limit: Size?,
) {
  require plan.has_plain(pair) and plan.is_stretch(pair, since, so_far, from)

  claim if plan.blend(lists, limit, from) returns batch
      and plan.is_unskipped(pair.b, batch.leftovers) {
    plan.keeps_ratio(pair, so_far + batch.sources)
      and plan.is_stretch(pair, since, so_far + batch.sources, batch.next)
  }

  if plan.blend(lists, limit, from) returns batch and plan.is_unskipped(pair.b, batch.leftovers) {
    a_stretch_can_begin_after_any_batch(plan, pair, from, lists, limit)
    first = plan.state(from, lists).resumed()
    turns_after(first, pair.a, batch.sources, batch.sources.size)
    turns_after(first, pair.b, batch.sources, batch.sources.size)
    level_ends_keep_the_ratio(plan, pair, since, so_far + batch.sources, batch.next)
  }
}

pub proof fn a_stretch_can_begin_at_the_start(plan: Plan, pair: Pair) {
  require plan.has_plain(pair)
  claim plan.is_stretch(pair, plan.start(), [], plan.start())
}

// That's so whichever sources were skipped. A batch can be cut in two anywhere without changing the
// blend, so a stretch can begin and end at any position.
pub proof fn a_stretch_can_begin_after_any_batch(
  plan: Plan,
  pair: Pair,
  from: Cursor,
  lists: List<List<Int>>,
  limit: Size?,
) {
  require plan.has_plain(pair) and plan.is_stretch(pair, from, [], from)

  claim if plan.blend(lists, limit, from) returns batch {
    plan.is_stretch(pair, batch.next, [], batch.next)
  }

  if plan.blend(lists, limit, from) returns batch {
    first = plan.state(from, lists).resumed()
    in_reach_after(first, pair.a, pair.b, batch.sources, batch.sources.size)
    in_reach_after(first, pair.b, pair.a, batch.sources, batch.sources.size)

    // `stet add` proves this again, and without this step it can give up.
    cursor_is_level(plan, pair, batch.next, batch.leftovers)
  }
}

// What the cursors at the ends of a stretch say about it, if `b` wasn't skipped in between.
pub spec fn Plan.is_stretch(
  self,
  pair: Pair,
  since: Cursor,
  stretch: [Size],
  until: Cursor,
) -> Bool {
  @is_level(pair, since)
    and @is_level(pair, until)
    and until.turns(pair.a) >= since.turns(pair.a) + stretch.count_of(pair.a)
    and until.turns(pair.b) == since.turns(pair.b) + stretch.count_of(pair.b)
}

spec fn Plan.is_level(self, pair: Pair, cursor: Cursor) -> Bool {
  @is_in_reach(cursor, pair.a, pair.b) and @is_in_reach(cursor, pair.b, pair.a)
}

spec fn Plan.is_in_reach(self, cursor: Cursor, ahead: Int, behind: Int) -> Bool {
  (cursor.turns(ahead) - 1) * @weight(behind)
    < (cursor.turns(behind) + @sources.size / 2) * @weight(ahead)
}

// Making a source that's far ahead wait never leaves nobody to go, while there's one to wait for.
pub proof fn waiting_never_ends_a_blend(
  plan: Plan,
  lists: List<List<Int>>,
  limit: Size?,
  from: Cursor?,
  source: Size,
) {
  require plan.weight(source) > 0 and plan.sources[source].min_gap == 0

  claim if plan.blend(lists, limit, from) returns batch
      and plan.is_unskipped(source, batch.leftovers) {
    batch.ending != :none_permitted
  }

  if plan.blend(lists, limit, from) returns batch and plan.is_unskipped(source, batch.leftovers) {
    someone_is_due(plan.state(batch.next, batch.leftovers), source)
  }
}
