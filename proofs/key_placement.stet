// Lemmas for the laws in parts/key_placement_laws.stet. An item that's shown is one step of a blend
// without keys, and one that's dropped only changes how many its source has left.

part of blend

proof fn gaps_at_last(plan: Plan, now: KeyedState<Keyed>, limit: Size?, so_far: [Size]) {
  spec last = now.last(limit, its_key)
  spec sources = so_far + now.dealt.sources

  require now.is_counted() and now.state.leaves_room(plan)
  require now.state.is_at_end_of(sources) and plan.keeps_gaps(sources)
  decreases now.dealt.items_left()

  claim last.state.is_at_end_of(so_far + last.dealt.sources)
  claim plan.keeps_gaps(so_far + last.dealt.sources)

  if now.taker(limit) is some(source) {
    gaps_after(plan, now.state, sources, [Size(source)], 1)
    gaps_at_last(plan, now.next(source, its_key), limit, so_far)
  }
}

// The batch's item at `at` is the source's, is still to come, or came after that source was
// skipped.
spec fn KeyedState.keeps_reserved(self, plan: Plan, source: Size, at: Size) -> Bool {
  sources = @dealt.sources
  @is_counted()
    and source < plan.sources.size
    and @state.has_sources_of(plan)
    and plan.sources[source].reserves(@state.position - sources.size + at)
    and (at >= sources.size
      or sources[at] == source
      or (@state.standings[source].is_skipped()
        and every later in at..sources.size { sources[later] != source }))
}

proof fn reserved_at_last(
  plan: Plan,
  now: KeyedState<Keyed>,
  limit: Size?,
  source: Size,
  at: Size,
) {
  require now.keeps_reserved(plan, source, at)
  decreases now.dealt.items_left()
  claim now.last(limit, its_key).keeps_reserved(plan, source, at)

  if now.taker(limit) is some(taker) {
    still_counted(now, limit, taker)
    owner_is_due(plan, now.state, source)
    reserved_at_last(plan, now.next(taker, its_key), limit, source, at)
  }
}

proof fn in_reach_at_last(now: KeyedState<Keyed>, limit: Size?, a: Int, b: Int) {
  require now.is_counted() and now.state.is_possible() and now.state.keeps_in_reach(a, b)
  decreases now.dealt.items_left()
  claim now.last(limit, its_key).state.keeps_in_reach(a, b)

  if now.taker(limit) is some(source) {
    still_in_reach(now.state, a, b)
    in_reach_at_last(now.next(source, its_key), limit, a, b)
  }
}

// Since it had `start`, the source has had a turn for each item shown, and no others unless
// skipped.
spec fn KeyedState.counts_turns(self, source: Size, start: Int) -> Bool {
  standing = @state.standings.get(source) else return false
  taken = start + @dealt.sources.count_of(source)
  @is_counted() and standing.turns >= taken and (standing.is_skipped() or standing.turns == taken)
}

proof fn turns_at_last(now: KeyedState<Keyed>, limit: Size?, source: Size, start: Int) {
  require now.counts_turns(source, start)
  decreases now.dealt.items_left()
  claim now.last(limit, its_key).counts_turns(source, start)

  if now.taker(limit) is some(taker) {
    still_counted(now, limit, taker)
    turns_at_last(now.next(taker, its_key), limit, source, start)
  }
}
