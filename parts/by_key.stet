// Blends lists that overlap, and drops the items whose keys have been shown.

part of blend

// A Batch, and what was dropped. That isn't a field of Batch, since a pattern that takes one apart
// has to name all of its fields.
pub data KeyedBatch<T: Owned> {
  items: List<T>,
  sources: List<Size>,
  dropped: List<List<T>>,  // The repeats that were dropped from each list, in its order.
  leftovers: List<List<T>>,
  next: Cursor,
  ending: Ending,
}

// Blends as `blend` does, except that a source whose turn it is first drops the repeats at the
// front of its list. An item is a repeat if its key has been shown, in this batch or an earlier
// one. One whose key is none never is.
//
// With a `memory`, only the keys of that many last positions count, and the batch's `next` holds
// only those. Without one, no key is forgotten, and the cursor keeps growing.
pub fn Plan.blend_by_key<T: Owned>(
  self,
  take lists: List<List<T>>,
  key_of: pure fn(T) -> Text?,
  limit: Size? = none,
  from: Cursor? = none,
  memory: Size? = none,
) -> KeyedBatch<T> fails BlendError {
  if lists.size != @sources.size { fail :wrong_list_count(lists.size, @sources.size) }
  cursor = from else @start()
  if not @accepts(cursor) { fail :wrong_cursor }

  var schedule = Schedule.new(self, cursor, lists.map(list => list.size))
  schedule.resume()
  var keys = Memory.new(cursor, memory), piles = Piles.new(lists)
  ending = schedule.run_by_key(edit piles, edit keys, key_of, limit)
  next = schedule.cursor(keys.into_keys(schedule.position))
  piles.into_batch(next, ending)
}

// Fills positions until it can't or has filled `limit`.
fn Schedule.run_by_key<T: Owned>(
  edit self,
  edit piles: Piles<T>,
  edit memory: Memory,
  key_of: pure fn(T) -> Text?,
  limit: Size?,
) -> Ending {
  while piles.items.size != limit {
    owner = @reserved_for()
    due = owner else @furthest_behind() else return :none_permitted
    if @lanes[due].remaining == 0 { return :ran_out(due) }

    // If that leaves it empty, the position is decided again, and so its policy applies.
    @drop_repeats(due, edit piles, memory, key_of)
    if @lanes[due].remaining == 0 { continue }

    if key_of(piles.front(due)) is some(key) { memory.add(key, @position) }
    if owner is none { @forfeit_skipped_turns(due) }
    @advance(due)
    piles.show(due)
  }

  :full
}

fn Schedule.drop_repeats<T: Owned>(
  edit self,
  due: Size,
  edit piles: Piles<T>,
  memory: Memory,
  key_of: pure fn(T) -> Text?,
) {
  while @lanes[due].remaining > 0
      and key_of(piles.front(due)) is some(key)
      and memory.is_repeat(key, @position) {
    @lanes[due].remaining -= 1
    piles.drop(due)
  }
}

// Where a batch's items are, while it's being blended.
type Piles<T: Owned> {
  waiting: List<List<T>>,  // Each is reversed, so that taking its first item shifts no others.
  items: List<T> = [],
  sources: List<Size> = [],
  dropped: List<List<T>>,
}

fn Piles.new(take lists: List<List<T>>) -> Piles<T> {
  reverse_each(edit lists)
  Piles { dropped: lists.map(_ => List<T>()), waiting: lists }
}

fn Piles.front(self, source: Size) -> read T { @waiting[source].last() else never }

fn Piles.show(edit self, source: Size) {
  @items.push(@waiting[source].pop() else never)
  @sources.push(source)
}

fn Piles.drop(edit self, source: Size) { @dropped[source].push(@waiting[source].pop() else never) }

fn Piles.into_batch(take self, take next: Cursor, ending: Ending) -> KeyedBatch<T> {
  reverse_each(edit @waiting)
  Piles { waiting, items, sources, dropped } = take self
  KeyedBatch { items, sources, dropped, leftovers: waiting, next, ending }
}
