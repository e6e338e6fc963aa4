// Ties a Schedule to the State that it stands for.

part of blend

// This bounds the arithmetic on turns, and makes the schedule's cursor one that the plan accepts.
spec fn Schedule.is_valid(self) -> Bool {
  @lanes.sum(lane => lane.source.weight) <= max_total_weight
    and have_no_clash(@lanes.map(lane => lane.source))
    and every lane in @lanes {
      lane.source.is_valid()
        and lane.source.has_stand_in_among(@lanes.size)
        and lane.source.accepts(lane.progress, @position)
    }
}

spec fn Lane.is_bounded(self) -> Bool {
  @source.weight <= max_total_weight and 0 <= @progress.turns <= max_total_weight << 56
}

proof fn pace_is_possible(pace: Cycles, weight: Size, position: Size) {
  require pace.weight > 0 and 0 <= pace.turns <= pace.weight * position
  claim 0 <= pace.turns * weight / pace.weight <= max(weight, 1) * position
}

spec fn Lane.standing(self) -> Standing {
  Standing {
    source: @source,
    is_stand_in: @is_stand_in,
    turns: @progress.turns,
    last_position: @progress.last_position,
    awaits_refill: @progress.awaits_refill,
    reserved_items: @progress.reserved_items,
    missed_position: @progress.missed_position,
    remaining: @remaining,
  }
}

spec fn Schedule.state(self) -> State {
  State { position: @position, standings: @lanes.map(lane => lane.standing()) }
}

// Whether the rule leads from `first` to this schedule, by picking these sources.
spec fn Schedule.follows_from(self, first: Schedule, sources: [Size]) -> Bool {
  @is_valid()
    and @position == first.position + sources.size
    and first.state().picks(sources)
    and @state() == first.state().after(sources.size)
    and @has_sources_of(first)
    and (every source in sources { source < @lanes.size })
    and every source, lane in first.lanes {
      @lanes[source].remaining == lane.remaining - sources.count_of(source)
    }
}

spec fn Schedule.has_counts_of<T: Owned>(self, lists: [List<T>]) -> Bool {
  lists.size == @lanes.size and every i, lane in @lanes { lane.remaining == lists[i].size }
}

// It's `is_dealt`, for lists that are reversed.
spec fn is_popped<T: Exact>(
  lists: [List<T>],
  sources: [Size],
  items: [T],
  left: [List<T>],
) -> Bool {
  items.size == sources.size
    and left.size == lists.size
    and (every i, source in sources {
      nth = sources[..i].count_of(source)
      source < lists.size
        and nth < lists[source].size
        and identical(items[i], lists[source][lists[source].size - 1 - nth])
    })
    and every source, list in lists {
      used = sources.count_of(source)
      used <= list.size and identical(left[source], list[..list.size - used])
    }
}

// Whether `so_far` is the first of the sources whose pace is furthest on, among the first `count`.
spec fn State.sets_pace_among_first(self, count: Int, so_far: Size?, loss: Loss) -> Bool {
  if count > @standings.size { return false }
  index = so_far else return every i in 0..count { not @may_set_pace(@standings[i], loss) }
  index < count and @may_set_pace(@standings[index], loss) and every i in 0..count {
    lead = @standings[i].pace(loss).lead_over(@standings[index].pace(loss))
    not @may_set_pace(@standings[i], loss) or lead < 0 or (lead == 0 and i >= index)
  }
}

// A source that's ahead of the furthest so far is ahead of all the earlier ones.
proof fn a_new_pacesetter_leads_them_all(state: State, index: Size, so_far: Size?, loss: Loss) {
  spec next = state.standings[index].pace(loss)

  require index < state.standings.size and state.sets_pace_among_first(index, so_far, loss)
  require state.may_set_pace(state.standings[index], loss)
  require every it in state.standings { not state.may_set_pace(it, loss) or it.source.weight > 0 }

  claim if so_far is some(leader) and next.lead_over(state.standings[leader].pace(loss)) > 0 {
    state.sets_pace_among_first(index + 1, index, loss)
  }

  if so_far is some(leader) and next.lead_over(state.standings[leader].pace(loss)) > 0 {
    best = state.standings[leader].pace(loss)
    prove every i in 0..index {
      if state.may_set_pace(state.standings[i], loss) {
        state.standings[i].pace(loss).lead_over(next) < 0
      }
    } by {
      fractions_are_ordered(
        state.standings[i].pace(loss).turns,
        state.standings[i].source.weight,
        best.turns,
        best.source.weight,
        next.turns,
        next.source.weight,
      )
    }
  }
}
