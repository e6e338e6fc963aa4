// Blends lists that overlap, and drops the items whose keys have been shown.

part of blend

// A Batch, and what was dropped. That isn't a field of Batch, since a pattern that takes one apart
// has to name all of its fields.
pub data KeyedBatch<T: Owned> {
  items: List<T>,
  sources: List<Size>,
  dropped: List<List<T>>,  // The repeats that were dropped from each list, in its order.
  leftovers: List<List<T>>,
  next: Cursor,
  ending: Ending,
}

// Blends as `blend` does, except that a source whose turn it is first drops the repeats at the
// front of its list. An item is a repeat if its key has been shown, in this batch or an earlier
// one. One whose key is none never is.
//
// With a `memory`, only the keys of that many last positions count, and the batch's `next` holds
// only those. Without one, no key is forgotten, and the cursor keeps growing.
pub fn Plan.blend_by_key<T: Owned>(
  self,
  take lists: List<List<T>>,
  key_of: pure fn(T) -> Text?,
  limit: Size? = none,
  from: Cursor? = none,
  memory: Size? = none,
) -> KeyedBatch<T> fails BlendError {
  claim terminates
  claim succeeds
    == ((old lists).size == @sources.size
      and (from is not some(given) or (given.position <= 1 << 55 and given.suits(self))))

  claim if succeeds { result.next.suits(self) }

  // It follows parts/key_rules.stet for every item, and parts/key_laws.stet draws the consequences.
  claim if succeeds {
    last = @keyed_state(from else @start(), old lists, memory).last(limit, key_of)
    identical(result.dealt(), last.dealt)
      and last.state.ends_with(result.ending, result.items.size, limit)
      and last.state == @state(result.next, result.leftovers)
      and last.remembered() == result.next.sightings()
  }

  cursor = from else @start()
  var schedule = @begin_batch(cursor, lists)
  var keys = Memory.new(cursor, memory), piles = Piles.new(lists)
  prove identical(schedule.keyed_state(piles, keys), @keyed_state(cursor, old lists, memory))
  ending = schedule.run_by_key(edit piles, edit keys, key_of, limit)
  next = schedule.cursor(keys.into_keys(schedule.position))
  prove schedule.state() == @state(next, piles.dealt().lists)
  piles.into_batch(next, ending)
}

// Fills positions until it can't or has filled `limit`.
fn Schedule.run_by_key<T: Owned>(
  edit self,
  edit piles: Piles<T>,
  edit memory: Memory,
  key_of: pure fn(T) -> Text?,
  limit: Size?,
) -> Ending {
  spec last = (old self).keyed_state(old piles, old memory).last(limit, key_of)

  proved require @is_in_step(piles, memory)
    and @position <= farthest_start
    and piles.items.size == 0
  claim @is_in_step(piles, memory) and @has_sources_of(old self)
  claim identical(@keyed_state(piles, memory), last)
  claim @state().ends_with(result, piles.items.size, limit)

  while piles.items.size != limit {
    decreases piles.dealt().items_left()
    invariant @is_in_step(piles, memory) and @has_sources_of(old self)
    invariant @position == old @position + piles.items.size
    invariant limit is not some(most) or piles.items.size <= most
    invariant identical(@keyed_state(piles, memory).last(limit, key_of), last)

    reserver = @reserver()
    owner = @owner(reserver)
    due = owner else @furthest_behind() else return :none_permitted
    prove @state().due() == due
    if not piles.has_item(due) { return :ran_out(due) }

    // If that leaves it empty, the position is decided again, and so its policy applies.
    @drop_repeats(due, edit piles, memory, key_of, proof_only(limit))
    if not piles.has_item(due) { continue }

    spec before = @keyed_state(piles, memory)
    prove before.taker(limit) == due
    if key_of(piles.front(due)) is some(key) { memory.add(key, @position) }
    @take_turn(due, reserver, is_owner: owner is not none)
    piles.show(due)
    prove identical(@keyed_state(piles, memory), before.next(due, key_of))
  }

  :full
}

fn Schedule.drop_repeats<T: Owned>(
  edit self,
  due: Size,
  edit piles: Piles<T>,
  memory: Memory,
  key_of: pure fn(T) -> Text?,
  limit: ProofOnly<Size?>,
) {
  spec first = (old self).keyed_state(old piles, memory)

  proved require @is_in_step(piles, memory) and @keyed_state(piles, memory).taker(limit) == due
  claim @is_in_step(piles, memory) and @has_sources_of(old self)
  claim @position == old @position and piles.items.size == old piles.items.size
  claim identical(@keyed_state(piles, memory).last(limit, key_of), first.last(limit, key_of))
  claim piles.dealt().items_left() <= first.dealt.items_left()
  claim if @lanes[due].remaining == 0 {
    piles.dealt().items_left() < first.dealt.items_left()
  } else {
    @state().due() == due
      and @state().owner() == first.state.owner()
      and not @keyed_state(piles, memory).is_repeat(key_of(piles.dealt().lists[due][0]))
  }

  while piles.has_item(due)
      and key_of(piles.front(due)) is some(key)
      and memory.is_repeat(key, @position) {
    decreases @lanes[due].remaining
    invariant @is_in_step(piles, memory) and @has_sources_of(old self)
    invariant @position == old @position and piles.items.size == old piles.items.size
    invariant identical(@keyed_state(piles, memory).last(limit, key_of), first.last(limit, key_of))
    invariant piles.dealt().items_left() <= first.dealt.items_left()
    invariant if @lanes[due].remaining == 0 {
      piles.dealt().items_left() < first.dealt.items_left()
    } else {
      @state().due() == due and @state().owner() == first.state.owner()
    }

    spec before = @keyed_state(piles, memory)
    prove before.taker(limit) == due
    @drop(due)
    piles.drop(due)
    prove @state() == before.state.dropping(due)
    prove identical(@keyed_state(piles, memory), before.next(due, key_of))
    proof dropping_keeps_the_turn(before.state, due)
  }
}

// Where a batch's items are, while it's being blended by key. parts/without_keys.stet says why
// `Plan.blend` doesn't use this.
type Piles<T: Owned> {
  waiting: List<List<T>>,  // Each is reversed, so that taking its first item shifts no others.
  items: List<T> = [],
  sources: List<Size> = [],
  dropped: List<List<T>>,
} where dropped.size == waiting.size

fn Piles.new(take lists: List<List<T>>) -> Piles<T> {
  claim identical(result.dealt(), undealt(old lists))

  reverse_each(edit lists)
  Piles { dropped: lists.map(_ => List<T>()), waiting: lists }
}

// The methods below have a plain `require` for this. A caller's release checks them again for its
// own type of item, and can't use the claims there.
fn Piles.has_item(self, source: Size) -> Bool {
  source < @waiting.size and @waiting[source].size > 0
}

fn Piles.front(self, source: Size) -> read T {
  require @has_item(source)
  claim identical(result, @dealt().lists[source][0])

  @waiting[source].last() else never
}

fn Piles.show(edit self, source: Size) {
  require @has_item(source)
  claim identical(@dealt(), (old self).dealt().showing(source))

  @items.push(@waiting[source].pop() else never)
  @sources.push(source)
}

fn Piles.drop(edit self, source: Size) {
  require @has_item(source)
  claim identical(@dealt(), (old self).dealt().dropping(source))

  @dropped[source].push(@waiting[source].pop() else never)
}

fn Piles.into_batch(take self, take next: Cursor, ending: Ending) -> KeyedBatch<T> {
  claim identical(result.dealt(), (old self).dealt())
  claim result.next == old next and result.ending == ending

  reverse_each(edit @waiting)
  Piles { waiting, items, sources, dropped } = take self
  KeyedBatch { items, sources, dropped, leftovers: waiting, next, ending }
}
