// Lemmas for the laws in parts/key_laws.stet. Each shows that one more item keeps a fact true.

part of blend

proof fn accounted_for_at_last(now: KeyedState<Keyed>, limit: Size?, lists: List<List<Keyed>>) {
  require now.dealt.accounts_for(lists)
  decreases now.dealt.items_left()
  claim now.last(limit, its_key).dealt.accounts_for(lists)

  if now.taker(limit) is some(source) {
    accounted_for_at_last(now.next(source, its_key), limit, lists)
  }
}

spec fn keys_at(now: KeyedState<Keyed>, so_far: [Text?]) -> [Text?] {
  so_far + now.dealt.items.map(its_key)
}

spec fn KeyedState.has_record_of(self, keys: [Text?]) -> Bool {
  @is_counted() and @state.position == keys.size and is_record_of(@sightings, keys, @memory)
}

proof fn still_on_record(now: KeyedState<Keyed>, limit: Size?, source: Int, so_far: [Text?]) {
  spec next = now.next(source, its_key)
  spec keys = keys_at(now, so_far)
  spec key = its_key(now.dealt.lists[source][0])

  require now.has_record_of(keys) and now.taker(limit) == source

  claim keys_at(next, so_far) == if now.is_repeat(key) { keys } else { keys + [key] }
  claim next.has_record_of(keys_at(next, so_far))
}

proof fn no_repeat_at_last(now: KeyedState<Keyed>, limit: Size?, so_far: [Text?]) {
  spec last = now.last(limit, its_key)

  require now.has_record_of(keys_at(now, so_far))
    and has_no_repeat(keys_at(now, so_far), now.memory)
  decreases now.dealt.items_left()

  claim last.has_record_of(keys_at(last, so_far)) and last.memory == now.memory
  claim has_no_repeat(keys_at(last, so_far), now.memory)

  if now.taker(limit) is some(source) {
    still_on_record(now, limit, source, so_far)
    no_repeat_at_last(now.next(source, its_key), limit, so_far)
  }
}

spec fn has_dropped_only_repeats(now: KeyedState<Keyed>, limit: Size?, so_far: [Text?]) -> Bool {
  every list in now.dealt.dropped {
    every item in list {
      was_shown(its_key(item), keys_at(now, so_far), so_far.size, limit, now.memory)
    }
  }
}

proof fn only_repeats_at_last(now: KeyedState<Keyed>, limit: Size?, so_far: [Text?]) {
  spec last = now.last(limit, its_key)

  require now.has_record_of(keys_at(now, so_far)) and has_dropped_only_repeats(now, limit, so_far)
  decreases now.dealt.items_left()

  claim has_dropped_only_repeats(last, limit, so_far) and last.memory == now.memory

  if now.taker(limit) is some(source) {
    still_on_record(now, limit, source, so_far)
    only_repeats_at_last(now.next(source, its_key), limit, so_far)
  }
}

// It has dropped nothing, and has come from `first` by the rule for blending without keys.
spec fn KeyedState.is_as_usual(self, first: State, lists: List<List<T>>) -> Bool {
  @is_counted()
    and first.picks(@dealt.sources)
    and @state == first.after(@dealt.sources.size)
    and is_dealt(lists, @dealt.sources, @dealt.items, @dealt.lists)
    and every list in @dealt.dropped { list.size == 0 }
}

proof fn as_usual_at_last(
  now: KeyedState<Int>,
  limit: Size?,
  first: State,
  lists: List<List<Int>>,
) {
  spec last = now.last(limit, no_key)

  require now.is_as_usual(first, lists)
  decreases now.dealt.items_left()

  claim last.is_as_usual(first, lists)
    and last.sightings == now.sightings
    and last.memory == now.memory

  if now.taker(limit) is some(source) {
    as_usual_at_last(now.next(source, no_key), limit, first, lists)
  }
}
