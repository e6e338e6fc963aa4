// Ties a Schedule to the State that it stands for.

part of blend

// This bounds the arithmetic on turns, and makes the schedule's cursor one that the plan accepts.
spec fn Schedule.is_valid(self) -> Bool {
  @lanes.sum(lane => lane.source.weight) <= max_total_weight and every lane in @lanes {
    lane.source.is_valid() and lane.source.accepts(lane.progress, @position)
  }
}

proof fn is_bounded(schedule: Schedule, index: Int) {
  require schedule.is_valid() and 0 <= index < schedule.lanes.size
  claim schedule.lanes[index].source.weight <= max_total_weight
  claim 0 <= schedule.lanes[index].progress.turns <= max_total_weight << 56
}

proof fn pace_is_possible(pace: Progress, weight: Size, position: Size) {
  require pace.weight > 0 and 0 <= pace.turns <= pace.weight * position
  claim 0 <= pace.turns * weight / pace.weight <= max(weight, 1) * position
}

spec fn Lane.standing(self) -> Standing {
  Standing {
    source: @source,
    turns: @progress.turns,
    last_position: @progress.last_position,
    remaining: @remaining,
  }
}

spec fn Schedule.state(self) -> State {
  State { position: @position, standings: @lanes.map(lane => lane.standing()) }
}

// Whether the rule leads from `first` to this schedule, by picking these sources.
spec fn Schedule.follows_from(self, first: Schedule, sources: [Size]) -> Bool {
  @is_valid()
    and @position == first.position + sources.size
    and first.state().picks(sources)
    and @state() == first.state().after(sources.size)
    and @lanes.size == first.lanes.size
    and (every source in sources { source < @lanes.size })
    and every source, lane in first.lanes {
      @lanes[source].source == lane.source
        and @lanes[source].remaining == lane.remaining - sources.count_of(source)
    }
}

// Whether `leader` is the first of those furthest behind among the first `count` sources, and is
// behind by `largest`.
spec fn State.leads_among_first(self, count: Int, leader: Size?, largest: Int) -> Bool {
  if count > @standings.size { return false }
  index = leader else return every i in 0..count { not @standings[i].is_permitted(@position) }
  index < count
    and @standings[index].is_permitted(@position)
    and @shortfall(@standings[index]) == largest
    and every i in 0..count {
      not @standings[i].is_permitted(@position)
        or @shortfall(@standings[i]) < largest
        or (@shortfall(@standings[i]) == largest and i >= index)
    }
}
