// Interleaves several lists in whole-number proportions, such as five posts for every two
// suggestions.

pub module

import json { Json }

part parts/plan, parts/cursor, parts/schedule

// A source is named by its index in the plan, which is also the index of its list.
pub data Batch<T: Owned> {
  items: List<T>,
  sources: List<Size>,       // items[i] came from the source sources[i].
  leftovers: List<List<T>>,  // What wasn't used of each list, in its order.
  next: Cursor,              // Pass this and the leftovers to the next call.
  ending: Ending,
}

// Why a batch has no more items.
//   full            It has as many as its limit allows.
//   ran_out         It's the turn of this source, whose list is empty and whose policy is :stop.
//   none_permitted  No source may take the next position.
pub type Ending = full | ran_out(Size) | none_permitted

pub type BlendError = wrong_list_count(lists: Size, sources: Size) | wrong_cursor

BlendError is Shown {
  fn text(self) -> Text {
    match self {
      :wrong_list_count(lists, sources) =>
        "got {lists.with_noun("list", "lists")} for {sources.with_noun("source", "sources")}"
      :wrong_cursor => "the cursor didn't come from a blend by this plan"
    }
  }
}

// Blends one list for each of the plan's sources, into a batch of at most `limit` items.
//
// To continue, call it again with the batch's `leftovers`, and its `next` as `from`. You can append
// new items to the leftovers first.
pub fn Plan.blend<T: Owned>(
  self,
  take lists: List<List<T>>,
  limit: Size? = none,
  from: Cursor? = none,
) -> Batch<T> fails BlendError {
  if lists.size != @sources.size { fail :wrong_list_count(lists.size, @sources.size) }
  cursor = from else @start()
  if not @accepts(cursor) { fail :wrong_cursor }

  var schedule = Schedule.new(self, cursor, lists.map(list => list.size))
  (sources, ending) = schedule.run(limit)
  items = deal(edit lists, sources)
  Batch { items, sources, leftovers: lists, next: schedule.cursor(), ending }
}

// Moves an item from the front of a list to the result, for each entry of `sources`.
fn deal<T: Owned>(edit lists: List<List<T>>, sources: [Size]) -> List<T> {
  // While the lists are reversed, taking a first item doesn't shift the others.
  for edit list in lists { list.reverse() }

  var items = List<T>()
  for source in sources {
    items.push(
      lists[source].pop() else panic("a source was scheduled more often than it has items")
    )
  }

  for edit list in lists { list.reverse() }
  items
}
