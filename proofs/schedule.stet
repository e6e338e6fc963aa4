// Ties a Schedule to the State that it stands for.

part of blend

// This bounds the arithmetic on turns, and makes the schedule's cursor one that the plan accepts.
spec fn Schedule.is_valid(self) -> Bool {
  @lanes.sum(lane => lane.source.weight) <= max_total_weight
    and have_no_clash(@lanes.map(lane => lane.source))
    and every lane in @lanes {
      lane.source.is_valid()
        and lane.source.has_stand_in_among(@lanes.size)
        and lane.source.accepts(lane.progress, @position)
    }
}

spec fn Lane.standing(self) -> Standing {
  Standing {
    source: @source,
    is_stand_in: @is_stand_in,
    turns: @progress.turns,
    last_position: @progress.last_position,
    awaits_refill: @progress.awaits_refill,
    reserved_items: @progress.reserved_items,
    missed_position: @progress.missed_position,
    remaining: @remaining,
  }
}

spec fn Schedule.state(self) -> State {
  State { position: @position, standings: @lanes.map(lane => lane.standing()) }
}

spec fn Schedule.has_lanes_for(self, plan: Plan) -> Bool {
  @lanes.size == plan.sources.size and every i, lane in @lanes {
    lane.source == plan.sources[i] and lane.is_stand_in == covers_for_any(i, plan.sources)
  }
}

spec fn Schedule.has_sources_of(self, other: Schedule) -> Bool {
  @lanes.size == other.lanes.size and every i, lane in other.lanes {
    @lanes[i].source == lane.source and @lanes[i].is_stand_in == lane.is_stand_in
  }
}

// Whether the rule leads from `first` to this schedule, by picking these sources.
spec fn Schedule.follows_from(self, first: Schedule, sources: [Size]) -> Bool {
  @is_valid()
    and @position == first.position + sources.size
    and first.state().picks(sources)
    and @state() == first.state().after(sources.size)
    and @has_sources_of(first)
    and (every source in sources { source < @lanes.size })
    and every source, lane in first.lanes {
      @lanes[source].remaining == lane.remaining - sources.count_of(source)
    }
}

spec fn Schedule.has_counts_of<T: Owned>(self, lists: [List<T>]) -> Bool {
  lists.size == @lanes.size and every i, lane in @lanes { lane.remaining == lists[i].size }
}

// It's `is_dealt`, for lists that are reversed.
spec fn is_popped<T: Exact>(
  lists: [List<T>],
  sources: [Size],
  items: [T],
  left: [List<T>],
) -> Bool {
  items.size == sources.size
    and left.size == lists.size
    and (every i, source in sources {
      nth = sources[..i].count_of(source)
      source < lists.size
        and nth < lists[source].size
        and identical(items[i], lists[source][lists[source].size - 1 - nth])
    })
    and every source, list in lists {
      used = sources.count_of(source)
      used <= list.size and identical(left[source], list[..list.size - used])
    }
}
