// The rules for blending by key, in the terms that the claims use. They take one item at a time off
// the lists, and leave it to parts/rules.stet to say whose turn it is.

part of blend

// A key, and a position at which it was shown.
pub spec data Sighting { key: Text, position: Int }

// Where a batch's items are.
pub spec data Dealt<T: Owned> {
  lists: List<List<T>>,
  items: List<T>,
  sources: List<Size>,
  dropped: List<List<T>>,
}

// A batch that's being blended by key.
pub spec data KeyedState<T: Owned> {
  state: State,
  dealt: Dealt<T>,
  memory: Size?,
  sightings: List<Sighting>,
}

spec fn ShownKey.sighting(self) -> Sighting { Sighting { key: @key, position: @position } }

pub spec fn Cursor.sightings(self) -> List<Sighting> { @shown.map(it => it.sighting()) }

spec fn undealt<T: Owned>(lists: List<List<T>>) -> Dealt<T> {
  Dealt { lists, items: [], sources: [], dropped: lists.map(_ => List<T>()) }
}

// Where a batch of these lists stands as it starts from the cursor.
pub spec fn Plan.keyed_state<T: Owned>(
  self,
  cursor: Cursor,
  lists: List<List<T>>,
  memory: Size?,
) -> KeyedState<T> {
  KeyedState {
    state: @state(cursor, lists).resumed(),
    dealt: undealt(lists),
    memory,
    sightings: cursor.sightings(),
  }
}

// Whether what was shown at `earlier` is within the memory at `position`.
pub spec fn is_within(memory: Size?, earlier: Int, position: Int) -> Bool {
  memory is not some(span) or earlier >= position - span
}

spec fn KeyedState.is_repeat(self, key: Text?) -> Bool {
  any it in @sightings {
    key == it.key and is_within(@memory, it.position, @state.position)
  }
}

// What a cursor holds at this position.
pub spec fn KeyedState.remembered(self) -> List<Sighting> {
  @sightings.filter(it => is_within(@memory, it.position, @state.position))
}

spec fn Dealt.has_item(self, source: Int) -> Bool {
  0 <= source < @lists.size <= 1 << 56 and source < @dropped.size and @lists[source].size > 0
}

spec fn Dealt.items_left(self) -> Int { @lists.sum(list => list.size) }

spec fn Dealt.showing(self, source: Int) -> Dealt<T> {
  require @has_item(source)
  claim 0 <= result.items_left() < @items_left()

  Dealt {
    ..self,
    lists: @lists.with_item_at(source, @lists[source][1..]),
    items: @items + [@lists[source][0]],
    sources: @sources + [Size(source)],
  }
}

spec fn Dealt.dropping(self, source: Int) -> Dealt<T> {
  require @has_item(source)
  claim 0 <= result.items_left() < @items_left()

  Dealt {
    ..self,
    lists: @lists.with_item_at(source, @lists[source][1..]),
    dropped: @dropped.with_item_at(source, @dropped[source] + [@lists[source][0]]),
  }
}

// A dropped item uses no position or turn.
spec fn State.dropping(self, source: Int) -> State {
  require 0 <= source < @standings.size

  standing = Standing { ..@standings[source], remaining: @standings[source].remaining - 1 }
  State { position: @position, standings: @standings.with_item_at(source, standing) }
}

// The source whose turn it is, unless the batch is full or that source has no items.
spec fn KeyedState.taker(self, limit: Size?) -> Int? {
  claim if result is some(due) { due < @state.standings.size and @dealt.has_item(due) }

  due = @state.due() else return none
  is_full = limit is some(most) and @dealt.items.size >= most
  if is_full or not @dealt.has_item(due) { none } else { due }
}

// The state once the source has dropped its first item, or filled the position with it.
spec fn KeyedState.next(self, source: Int, key_of: pure fn(T) -> Text?) -> KeyedState<T> {
  require source < @state.standings.size and @dealt.has_item(source)
  claim 0 <= result.dealt.items_left() < @dealt.items_left()

  key = key_of(@dealt.lists[source][0])
  if @is_repeat(key) {
    return KeyedState { ..self, state: @state.dropping(source), dealt: @dealt.dropping(source) }
  }

  KeyedState {
    state: @state.next(),
    dealt: @dealt.showing(source),
    memory: @memory,
    sightings: @sightings + sighted(key, @state.position),
  }
}

spec fn sighted(key: Text?, position: Int) -> List<Sighting> {
  if key is some(text) { [Sighting { key: text, position }] } else { [] }
}

// The state at the end of the batch.
pub spec fn KeyedState.last(self, limit: Size?, key_of: pure fn(T) -> Text?) -> KeyedState<T> {
  decreases @dealt.items_left()

  source = @taker(limit) else return self
  @next(source, key_of).last(limit, key_of)
}

pub spec fn KeyedBatch.dealt(self) -> Dealt<T> {
  Dealt { lists: @leftovers, items: @items, sources: @sources, dropped: @dropped }
}
