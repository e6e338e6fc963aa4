// Lemmas for the laws in parts/key_batch_laws.stet.

part of blend

// No source is refilled during a batch, so going on with its leftovers starts where it ended.
proof fn nothing_to_resume_at_last(now: KeyedState<Keyed>, limit: Size?) {
  spec last = now.last(limit, its_key)

  require now.is_counted() and now.state.has_nothing_to_resume()
  decreases now.dealt.items_left()

  claim last.state.resumed() == last.state
  claim last.is_counted() and last.memory == now.memory and last.taker(limit) is none

  if now.taker(limit) is some(source) {
    nothing_to_resume_at_last(now.next(source, its_key), limit)
  }
}

proof fn pausing_changes_nothing(now: KeyedState<Keyed>, pause: Size, limit: Size?) {
  require limit is not some(most) or pause <= most
  decreases now.dealt.items_left()
  claim identical(now.last(pause, its_key).last(limit, its_key), now.last(limit, its_key))

  if now.taker(pause) is some(source) {
    pausing_changes_nothing(now.next(source, its_key), pause, limit)
  }
}

spec fn within(sightings: [Sighting], memory: Size?, position: Int) -> List<Sighting> {
  sightings.filter(it => is_within(memory, it.position, position))
}

// What's too old at one position is too old at every later one.
proof fn forgetting_twice(sightings: [Sighting], memory: Size?, earlier: Int, later: Int) {
  require earlier <= later
  claim within(within(sightings, memory, earlier), memory, later)
    == within(sightings, memory, later)
}

// `other` is at the same point, in a batch that began after `earlier` was dealt. It may have lost
// some of the keys that no longer count.
spec fn KeyedState.is_restarted_as(self, earlier: Dealt<T>, other: KeyedState<T>) -> Bool {
  @is_counted()
    and other.is_counted()
    and @state == other.state
    and @memory == other.memory
    and @remembered() == other.remembered()
    and @dealt.is_the_join_of(earlier, other.dealt)
}

proof fn still_restarted(
  now: KeyedState<Keyed>,
  earlier: Dealt<Keyed>,
  other: KeyedState<Keyed>,
  source: Int,
) {
  spec key = its_key(now.dealt.lists[source][0])
  spec position = now.state.position

  require now.is_restarted_as(earlier, other) and now.taker(none) == source

  claim now.next(source, its_key).is_restarted_as(earlier, other.next(source, its_key))

  still_counted(now, none, source)
  still_counted(other, none, source)
  prove now.is_repeat(key) == any it in now.remembered() { key == it.key }
  prove other.is_repeat(key) == any it in other.remembered() { key == it.key }
  forgetting_twice(now.sightings, now.memory, position, position + 1)
  forgetting_twice(other.sightings, now.memory, position, position + 1)
}

proof fn goes_on_at_last(
  now: KeyedState<Keyed>,
  limit: Size?,
  earlier: Dealt<Keyed>,
  other: KeyedState<Keyed>,
  other_limit: Size?,
) {
  require now.is_restarted_as(earlier, other)
  require is_longer_by(earlier.items.size, limit, other_limit) or now.taker(none) is none
  decreases now.dealt.items_left()
  claim now.last(limit, its_key).is_restarted_as(earlier, other.last(other_limit, its_key))

  if now.taker(limit) is some(source) {
    still_restarted(now, earlier, other, source)
    goes_on_at_last(
      now.next(source, its_key),
      limit,
      earlier,
      other.next(source, its_key),
      other_limit,
    )
  }
}

// The same state with `more` added to its lists, which makes them `lists`.
spec fn KeyedState.topped_up(self, more: List<List<T>>, lists: List<List<T>>) -> KeyedState<T> {
  KeyedState { ..self, state: @state.topped_up(more), dealt: Dealt { ..@dealt, lists } }
}

proof fn same_next_item(
  now: KeyedState<Keyed>,
  source: Int,
  more: List<List<Keyed>>,
  whole: List<List<Keyed>>,
) {
  spec next = now.next(source, its_key)
  spec full = now.topped_up(more, whole)
  spec rest = whole.with_item_at(source, whole[source][1..])

  require now.is_counted() and now.taker(none) == source
  require now.state.can_wait_for(more) and are_joined(now.dealt.lists, more, whole)

  claim full.taker(none) == source
  claim identical(full.next(source, its_key), next.topped_up(more, rest))

  still_counted(now, none, source)
  same_next_state(now.state, more)
  prove full.state.dropping(source) == now.state.dropping(source).topped_up(more)
}

proof fn refilling_changes_nothing(
  now: KeyedState<Keyed>,
  pause: Size?,
  more: List<List<Keyed>>,
  whole: List<List<Keyed>>,
  refilled: List<List<Keyed>>,
  limit: Size?,
) {
  spec middle = now.last(pause, its_key)

  require now.is_counted() and middle.state.can_wait_for(more)
  require are_joined(now.dealt.lists, more, whole)
    and are_joined(middle.dealt.lists, more, refilled)
  require limit is not some(most) or middle.dealt.items.size < most
  decreases now.dealt.items_left()

  claim now.state.can_wait_for(more) and now.dealt.items.size <= middle.dealt.items.size
  claim identical(
    middle.topped_up(more, refilled).last(limit, its_key),
    now.topped_up(more, whole).last(limit, its_key),
  )

  if now.taker(pause) is some(source) {
    still_counted(now, pause, source)
    rest = whole.with_item_at(source, whole[source][1..])
    refilling_changes_nothing(now.next(source, its_key), pause, more, rest, refilled, limit)
    same_next_item(now, source, more, whole)
  } else {
    prove identical(whole, refilled)
  }
}
