// Decides which source takes a position that isn't reserved.

part of blend

// The permitted sources share out the turns that they've had between them, and the one that's being
// decided, in proportion to their weights. Returns the one whose own turns fall furthest short of
// its share. A tie goes to the earliest in the plan.
//
// A source isn't permitted while its reserved positions have it past its lead limit. Otherwise its
// surplus would swell the others' shares, and the heaviest of them would crowd out the rest.
fn Schedule.furthest_behind(self) -> Size? {
  proved require @is_valid() and @state().owner() is none
  claim result == @state().furthest_behind()

  // The limits seldom matter, and applying them every time would make a blend half as slow again.
  (furthest, are_all_close) = @compare_shares(Limits {})
  if are_all_close { return furthest }

  limits = Limits { reserving: @lead_limit(:ready), others: @lead_limit(:steady) }
  @compare_shares(limits).0
}

// Returns the source that's furthest behind among those within the limits, and whether they're all
// so close to their shares that none can be far ahead of another.
inline fn Schedule.compare_shares(self, limits: Limits) -> (Size?, Bool) {
  spec is_right = @are_lead_limits(limits)

  proved require @is_valid() and @state().owner() is none and limits.fit()
  claim if is_right { result.0 == @state().furthest_behind() }
  claim if limits == Limits {} and result.1 { is_right }

  var all_weight = 0, all_turns: i128 = 1
  for at, lane in @lanes {
    invariant 0 <= all_weight <= @lanes[..at].sum(it => it.source.weight) <= max_total_weight
    invariant 1 <= all_turns <= all_weight * @position + 1
    invariant if is_right {
      all_weight == @state().standings[..at].sum(it => @state().weight_of(it))
        and all_turns == @state().standings[..at].sum(it => @state().turns_of(it)) + 1
    }

    if lane.competes(@position, limits) {
      all_weight += lane.source.weight
      all_turns += lane.progress.turns
    }
  }

  leeway = i128(all_weight) * @leeway()
  var furthest: Size? = none, largest: i128 = 0, are_all_close = true
  for index, lane in @lanes {
    invariant if is_right { @state().leads_among_first(index, furthest, largest) }

    if not lane.competes(@position, limits) { continue }

    // This is share - turns, multiplied by all_weight to keep it whole.
    shortfall = all_turns * lane.source.weight - lane.progress.turns * all_weight
    if furthest is none or shortfall > largest {
      furthest = index
      largest = shortfall
    }

    shortfall_so_far = shortfall - lane.source.weight
    if not (-all_weight < shortfall_so_far <= leeway) { are_all_close = false }
  }

  prove if limits == Limits {} and are_all_close { is_right } by {
    none_is_far_ahead(@state(), all_turns - 1, all_weight)
  }

  (furthest, are_all_close)
}

fn Lane.competes(self, position: Size, limits: Limits) -> Bool {
  proved require @is_free_at(position) and @is_bounded() and limits.fit()
  claim result == @standing().competes(position, limits)

  is_reserving =
    @is_stand_in or not @source.reserved.is_empty() or @progress.reserved_items is not none
  limit = if is_reserving { limits.reserving } else { limits.others }
  @is_ready(position) and not @is_past(limit)
}

// Whether this source's own rules let it compete for a position that isn't reserved. An empty one
// that isn't skipped still competes, so that the batch stops at its turn.
fn Lane.is_ready(self, position: Size) -> Bool {
  proved require @is_free_at(position)
  claim result == @standing().is_ready(position)

  @source.weight > 0 and not @is_skipped() and (@source.min_gap == 0 or @has_room_at(position))
}

// How far ahead a source may be and still compete.
//
// A spaced source can fall behind through its gap alone, and then the shares decide who goes. So it
// only holds back the sources that are `reserving`: those that reserve positions, stand-ins, and
// those that have ever filled a reserved position, since their lead outlasts a change of plan.
data Limits { reserving: Cycles? = none, others: Cycles? = none }
