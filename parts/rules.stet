// The rules for cursors, for each position and for where the items go, in the terms that the claims
// use. None of this is compiled, and it calls none of the code that it judges.

part of blend

pub spec fn Cursor.suits(self, plan: Plan) -> Bool {
  @progress.size == plan.sources.size
    and every i, source in plan.sources { @progress[i].suits(source, @position) }
}

// It was made under this source's weight and gap, and has at most a cycle's worth of turns for each
// position. Its latest item is in the past, and a gap away from each reserved position that's left.
spec fn Progress.suits(self, source: Source, position: Int) -> Bool {
  @weight == source.weight
    and @min_gap == source.min_gap
    and 0 <= @turns <= max(source.weight, 1) * position
    and (source.weight > 0 or not @awaits_refill)
    and (@reserved_items else 0) <= position
    and (@last_position is not some(last)
      or (last < position and every reserved in source.reserved {
        reserved < position or reserved - last > source.min_gap
      }))
}

// Whether this source has positions that can go to the one at `index`, as its stand-in.
spec fn Source.is_covered_by(self, index: Int) -> Bool {
  @stand_in is some(it) and it == index and @when_empty == :skip and @reserved.size > 0
}

spec fn covers_for_any(index: Int, sources: [Source]) -> Bool {
  any source in sources { source.is_covered_by(index) }
}

// One source, between two positions.
pub spec data Standing {
  source: Source,
  is_stand_in: Bool,
  turns: Int,
  last_position: Int?,
  awaits_refill: Bool,
  reserved_items: Int?,
  missed_position: Int?,
  remaining: Int,
}

// A blend that's about to fill `position`.
pub spec data State { position: Int, standings: List<Standing> }

// Where a blend of these lists stands when it starts from the cursor.
pub spec fn Plan.state<T: Exact>(self, cursor: Cursor, lists: [List<T>]) -> State {
  standings = range_list(0, min(@sources.size, min(cursor.progress.size, lists.size)))
    .map(i => Standing {
      source: @sources[i],
      is_stand_in: covers_for_any(i, @sources),
      turns: cursor.progress[i].turns,
      last_position: cursor.progress[i].last_position,
      awaits_refill: cursor.progress[i].awaits_refill,
      reserved_items: cursor.progress[i].reserved_items,
      missed_position: cursor.progress[i].missed_position,
      remaining: lists[i].size,
    })

  State { position: cursor.position, standings }
}

spec fn Standing.is_skipped(self) -> Bool { @remaining == 0 and @source.when_empty == :skip }

spec fn Source.reserves(self, position: Int) -> Bool {
  any reserved in @reserved { reserved == position }
}

spec fn Standing.owns(self, position: Int) -> Bool {
  not @is_skipped() and @source.reserves(position)
}

// An item here would be a gap away from its latest, and from each reserved position that's left.
spec fn Standing.has_room_at(self, position: Int) -> Bool {
  (@last_position is not some(last) or position - last > @source.min_gap)
    and every reserved in @source.reserved {
      reserved < position or reserved - position > @source.min_gap
    }
}

// Whether its own rules let it take a position that isn't reserved.
spec fn Standing.is_ready(self, position: Int) -> Bool {
  @source.weight > 0 and not @is_skipped() and @has_room_at(position)
}

spec fn Source.is_gapless(self) -> Bool { @weight > 0 and @min_gap == 0 }

// It's in line for every position that isn't reserved.
spec fn Standing.is_steady(self) -> Bool { @source.is_gapless() and not @is_skipped() }

// Even with one turn fewer, it has had as many cycles' worth as `other` would with `leeway` more.
spec fn Standing.is_far_ahead_of(self, other: Standing, leeway: Int) -> Bool {
  (@turns - 1) * other.source.weight >= (other.turns + leeway) * @source.weight
}

spec fn State.leeway(self) -> Int { @standings.size / 2 }

// It can get reserved positions, whether its own or another's, or had some under an earlier plan.
spec fn Standing.is_reserving(self) -> Bool {
  @source.reserved.size > 0 or @is_stand_in or @reserved_items is not none
}

// Every source waits for a steady one. One that's reserving also waits for a spaced one that could
// go now.
spec fn State.is_waited_for(self, other: Standing, by_reserving: Bool) -> Bool {
  other.is_steady() or (by_reserving and other.is_ready(@position))
}

spec fn State.is_far_ahead(self, standing: Standing) -> Bool {
  any other in @standings {
    @is_waited_for(other, standing.is_reserving()) and standing.is_far_ahead_of(other, @leeway())
  }
}

spec fn State.is_permitted(self, standing: Standing) -> Bool {
  standing.is_ready(@position) and not @is_far_ahead(standing)
}

spec fn State.weight_of(self, standing: Standing) -> Int {
  if @is_permitted(standing) { standing.source.weight } else { 0 }
}

spec fn State.turns_of(self, standing: Standing) -> Int {
  if @is_permitted(standing) { standing.turns } else { 0 }
}

spec fn State.permitted_weight(self) -> Int { @standings.sum(it => @weight_of(it)) }

spec fn State.permitted_turns(self) -> Int { @standings.sum(it => @turns_of(it)) }

// How far a source would be behind its share if it missed this position, times permitted_weight.
spec fn State.shortfall(self, standing: Standing) -> Int {
  (@permitted_turns() + 1) * standing.source.weight - standing.turns * @permitted_weight()
}

spec fn State.is_furthest_behind(self, standing: Standing) -> Bool {
  @is_permitted(standing) and every other in @standings {
    not @is_permitted(other) or @shortfall(other) <= @shortfall(standing)
  }
}

spec fn State.furthest_behind(self) -> Int? { @standings.find_where(it => @is_furthest_behind(it)) }

// It has a stand-in that isn't skipped, and whose gap lets it take this position.
spec fn State.is_covered(self, standing: Standing) -> Bool {
  standing.source.stand_in is some(index)
    and index < @standings.size
    and not @standings[index].is_skipped()
    and @standings[index].has_room_at(@position)
}

// It has reserved this position, and either it or its stand-in is there to take it.
spec fn State.is_kept_by(self, standing: Standing) -> Bool {
  standing.source.reserves(@position) and (not standing.is_skipped() or @is_covered(standing))
}

// The source that reserved this position, or its stand-in if it's skipped.
spec fn State.owner(self) -> Int? {
  claim if result is some(owner) { 0 <= owner < @standings.size }

  index = @standings.find_where(it => @is_kept_by(it)) else return none
  if not @standings[index].is_skipped() { return index }
  stand_in = @standings[index].source.stand_in else return none
  stand_in
}

// Whose turn it is: the position's owner, or else the first of the sources that are furthest
// behind.
pub spec fn State.due(self) -> Int? {
  claim if result is some(due) { 0 <= due < @standings.size }

  @owner() else @furthest_behind()
}

// Whether it's nobody's turn, or the turn of a source that has no items.
pub spec fn State.is_stopped(self) -> Bool {
  @due() is not some(due) or @standings[due].remaining <= 0
}

spec fn Standing.having_taken(self, position: Int, is_owner: Bool) -> Standing {
  Standing {
    ..self,
    turns: @turns + 1,
    last_position: position,
    reserved_items: if is_owner { (@reserved_items else 0) + 1 } else { @reserved_items },
    remaining: @remaining - 1,
  }
}

// Its turns once it has at least turns / weight cycles' worth, rounded down.
spec fn Standing.turns_to_match(self, turns: Int, weight: Int) -> Int {
  if weight == 0 { @turns } else { max(@turns, turns * @source.weight / weight) }
}

spec fn Standing.level_with(self, pace: Standing) -> Standing {
  if not @is_skipped() { return self }
  turns = @turns_to_match(pace.turns, pace.source.weight)
  Standing { ..self, turns, awaits_refill: @awaits_refill or turns > @turns }
}

// It has lost this while it was skipped, and has just been refilled.
spec fn Standing.is_refilled_after(self, loss: Loss) -> Bool {
  has_lost = if loss == :forfeited_turn { @awaits_refill } else { @missed_position is not none }
  has_lost and not @is_skipped()
}

spec fn State.has_refill_after(self, loss: Loss) -> Bool {
  any it in @standings { it.is_refilled_after(loss) }
}

spec fn State.has_nothing_to_resume(self) -> Bool {
  every it in @standings {
    not it.is_refilled_after(:forfeited_turn) and not it.is_refilled_after(:missed_position)
  }
}

// The placement rules are a gap, reserved positions and being a stand-in.
spec fn Source.has_placement_rule(self, is_stand_in: Bool) -> Bool {
  @min_gap > 0 or @reserved.size > 0 or is_stand_in
}

spec fn Standing.has_placement_rule(self) -> Bool { @source.has_placement_rule(@is_stand_in) }

// After a forfeited turn, it's where the source is. After a missed position, it's where it was
// before its latest turn, without its reserved items if it has a placement rule.
spec fn Standing.pace(self, loss: Loss) -> Standing {
  left_out = if @has_placement_rule() { @reserved_items else 0 } else { 0 }
  turns = if loss == :forfeited_turn { @turns } else { max(@turns - left_out - 1, 0) }
  Standing { ..self, turns }
}

spec fn State.may_set_pace(self, standing: Standing, loss: Loss) -> Bool {
  if loss == :forfeited_turn { return standing.is_refilled_after(loss) }
  standing.source.weight > 0 and not any other in @standings {
    other.source.is_gapless() and standing.is_far_ahead_of(other, @leeway())
  }
}

spec fn State.is_pacesetter(self, standing: Standing, loss: Loss) -> Bool {
  @may_set_pace(standing, loss) and every other in @standings {
    not @may_set_pace(other, loss)
      or other.pace(loss).turns * standing.source.weight
        <= standing.pace(loss).turns * other.source.weight
  }
}

spec fn State.pacesetter(self, loss: Loss) -> Int? {
  @standings.find_where(it => @is_pacesetter(it, loss))
}

spec fn State.with_spaced_up_to(self, turns: Int, weight: Int) -> State {
  claim result.standings.size == @standings.size

  standings = @standings.map(it => if it.source.min_gap > 0 {
    Standing { ..it, turns: it.turns_to_match(turns, weight) }
  } else {
    it
  })

  State { position: @position, standings }
}

// If a source has been refilled after this loss, no spaced source is behind the pace.
spec fn State.leveled_after(self, loss: Loss) -> State {
  if not @has_refill_after(loss) { return self }
  index = @pacesetter(loss) else return self
  pace = @standings[index].pace(loss)
  @with_spaced_up_to(pace.turns, pace.source.weight)
}

spec fn Standing.without_losses(self) -> Standing {
  if @is_skipped() {
    self
  } else {
    Standing { ..self, awaits_refill: false, missed_position: none }
  }
}

// The state at the start of a batch, in which a refill has ended the spaced sources' catching up.
pub spec fn State.resumed(self) -> State {
  opaque

  claim if @has_nothing_to_resume() { result == self }
  claim result.standings.size == @standings.size
  claim every i, it in @standings {
    turns = result.standings[i].turns
    result.standings[i] == Standing { ..it.without_losses(), turns }
      and (turns == it.turns or (turns > it.turns and it.source.min_gap > 0))
  }

  leveled = @leveled_after(:forfeited_turn).leveled_after(:missed_position)
  State { position: @position, standings: leveled.standings.map(it => it.without_losses()) }
}

spec fn State.reserver(self) -> Int? { @standings.find_where(it => it.source.reserves(@position)) }

// It's skipped, and has reserved this position or would have covered it.
spec fn State.is_missed_by(self, index: Int) -> Bool {
  standing = @standings.get(index) else return false
  reserver = @reserver() else return false
  standing.is_skipped()
    and (index == reserver
      or (@standings[reserver].source.stand_in == index and standing.has_room_at(@position)))
}

// The standings once this position has gone to the others.
spec fn State.with_misses(self) -> List<Standing> {
  claim result.size == @standings.size

  range_list(0, @standings.size).map(i => if @is_missed_by(i) {
    Standing { ..@standings[i], missed_position: @position }
  } else {
    @standings[i]
  })
}

// The state once this position has been filled, or the same state if it can't be.
spec fn State.next(self) -> State {
  claim result.standings.size == @standings.size

  due = @due() else return self
  chosen = @standings[due]
  if chosen.remaining <= 0 { return self }

  others = if @owner() is none {
    @with_misses().map(it => it.level_with(chosen))
  } else {
    @standings
  }

  State {
    position: @position + 1,
    standings: others.with_item_at(due, chosen.having_taken(@position, @owner() is not none)),
  }
}

pub spec fn State.after(self, positions: Int) -> State {
  claim result.standings.size == @standings.size

  if positions <= 0 { self } else { @after(positions - 1).next() }
}

// Whether these are the sources that the rule picks, one position after another.
pub spec fn State.picks(self, sources: [Size]) -> Bool {
  every i, source in sources { @after(i).due() == source and not @after(i).is_stopped() }
}

// Whether a batch of `size` items that has come to this state is right to end as it does.
pub spec fn State.ends_with(self, ending: Ending, size: Int, limit: Size?) -> Bool {
  (limit is not some(most) or size <= most) and match ending {
    :full => limit is some(most) and size == most
    :ran_out(source) =>
      (limit is not some(most) or size < most) and @due() == source and @is_stopped()
    :none_permitted => (limit is not some(most) or size < most) and @due() is none
  }
}

// The nth item that's marked with a source is the nth entry of that source's list, and the entries
// after those are its leftovers. So none is moved out of order, repeated or lost.
pub spec fn is_dealt<T: Exact>(
  lists: [List<T>],
  sources: [Size],
  items: [T],
  leftovers: [List<T>],
) -> Bool {
  items.size == sources.size
    and leftovers.size == lists.size
    and (every i, source in sources {
      nth = sources[..i].count_of(source)
      source < lists.size and nth < lists[source].size and identical(items[i], lists[source][nth])
    })
    and every source, list in lists {
      used = sources.count_of(source)
      used <= list.size and identical(leftovers[source], list[used..])
    }
}
