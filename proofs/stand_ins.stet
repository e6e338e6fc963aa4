// Lemmas for the laws in parts/stand_in_laws.stet.

part of blend

proof fn stand_in_is_due(plan: Plan, state: State, source: Size, stand_in: Size) {
  require state.has_sources_of(plan) and plan.has_cover(source, stand_in, state.position)

  claim if state.standings[source].is_skipped()
      and not state.standings[stand_in].is_skipped()
      and state.standings[stand_in].has_room_at(state.position) {
    state.due() == stand_in
  }
}

// None of the source's items among `sources` is within its gap of the one at `at`.
spec fn stays_clear(sources: [Size], source: Size, gap: Int, at: Int) -> Bool {
  every i, it in sources { i >= at or it != source or at - i > gap }
}

// A source that had room for an item at `at` still has, if its items since have stayed clear of it.
proof fn room_after(first: State, sources: [Size], source: Size, at: Int, count: Int) {
  require source < first.standings.size <= 1 << 56
  require first.picks(sources) and 0 <= count <= at <= sources.size
  require first.standings[source].has_room_at(first.position + at)
  require stays_clear(sources, source, first.standings[source].source.min_gap, at)

  claim first.after(count).standings[source].has_room_at(first.position + at)

  if count > 0 {
    standing_after(first, sources, count - 1)
    room_after(first, sources, source, at, count - 1)
  }
}

// The batch's item at `at` is the source's or the stand-in's, is still to come while the stand-in
// has room, or came after the stand-in was skipped. Or else the stand-in had an item too close.
spec fn KeyedState.keeps_cover(self, plan: Plan, source: Size, stand_in: Size, at: Size) -> Bool {
  sources = @dealt.sources
  position = @state.position - sources.size + at
  standing = @state.standings.get(stand_in) else return false
  @is_counted()
    and @state.has_sources_of(plan)
    and plan.has_cover(source, stand_in, position)
    and if stays_clear(sources, stand_in, standing.source.min_gap, at) {
      if at >= sources.size {
        standing.has_room_at(position)
      } else {
        sources[at] == source
          or sources[at] == stand_in
          or (standing.is_skipped()
            and every later in at..sources.size { sources[later] != stand_in })
      }
    }
}

proof fn covered_at_last(
  plan: Plan,
  now: KeyedState<Keyed>,
  limit: Size?,
  source: Size,
  stand_in: Size,
  at: Size,
) {
  require now.keeps_cover(plan, source, stand_in, at)
  decreases now.dealt.items_left()
  claim now.last(limit, its_key).keeps_cover(plan, source, stand_in, at)

  if now.taker(limit) is some(taker) {
    still_counted(now, limit, taker)
    if now.dealt.sources.size == at {
      owner_is_due(plan, now.state, source)
      stand_in_is_due(plan, now.state, source, stand_in)
    }

    covered_at_last(plan, now.next(taker, its_key), limit, source, stand_in, at)
  }
}

proof fn due_may_fill(plan: Plan, state: State, due: Size) {
  require state.has_sources_of(plan) and state.due() == due
  claim plan.may_fill(due, state.position)
}

spec fn KeyedState.is_rightly_filled(self, plan: Plan, start: Int) -> Bool {
  @is_counted()
    and @state.has_sources_of(plan)
    and @state.position == start + @dealt.sources.size
    and every at, source in @dealt.sources { plan.may_fill(source, start + at) }
}

proof fn may_fill_at_last(plan: Plan, now: KeyedState<Keyed>, limit: Size?, start: Int) {
  require now.is_rightly_filled(plan, start)
  decreases now.dealt.items_left()
  claim now.last(limit, its_key).is_rightly_filled(plan, start)

  if now.taker(limit) is some(taker) {
    still_counted(now, limit, taker)
    due_may_fill(plan, now.state, Size(taker))
    may_fill_at_last(plan, now.next(taker, its_key), limit, start)
  }
}
