// Lemmas for the laws about reserved positions and gaps.

part of blend

// No source's latest item is too close to a position that it has reserved.
spec fn State.leaves_room(self, plan: Plan) -> Bool {
  @has_sources_of(plan) and every standing in @standings {
    every reserved in standing.source.reserved {
      reserved < @position
        or standing.last_position is not some(last)
        or reserved - last > standing.source.min_gap
    }
  }
}

spec fn State.is_at_end_of(self, sources: [Size]) -> Bool {
  @position == sources.size and every at, source in sources {
    source < @standings.size and @standings[source].last_position is some(last) and last >= at
  }
}

proof fn gaps_after(plan: Plan, first: State, so_far: [Size], sources: [Size], count: Int) {
  require first.leaves_room(plan) and first.is_at_end_of(so_far) and plan.keeps_gaps(so_far)
  require first.picks(sources) and 0 <= count <= sources.size
  claim first.after(count).leaves_room(plan)
  claim first.after(count).is_at_end_of(so_far + sources[..count])
  claim plan.keeps_gaps(so_far + sources[..count])

  if count > 0 { gaps_after(plan, first, so_far, sources, count - 1) }
}
