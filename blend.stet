// Interleaves several lists in whole-number proportions, such as five posts for every two
// suggestions.

pub module

part parts/plan, parts/schedule

// A source is named by its index in the plan, which is also the index of its list.
pub data Batch<T: Owned> {
  items: List<T>,
  sources: List<Size>,       // items[i] came from the source sources[i].
  leftovers: List<List<T>>,  // What wasn't used of each list, in its order.
  ending: Ending,
}

// Why a batch has no more items.
//   ran_out         It's the turn of this source, and its list is empty.
//   none_permitted  No source may take the next position.
pub type Ending = ran_out(Size) | none_permitted

pub type BlendError = wrong_list_count(lists: Size, sources: Size)

BlendError is Shown {
  fn text(self) -> Text {
    match self {
      :wrong_list_count(lists, sources) =>
        "got {lists.with_noun("list", "lists")} for {sources.with_noun("source", "sources")}"
    }
  }
}

// Blends one list for each of the plan's sources.
pub fn Plan.blend<T: Owned>(self, take lists: List<List<T>>) -> Batch<T> fails BlendError {
  if lists.size != @sources.size { fail :wrong_list_count(lists.size, @sources.size) }

  var schedule = Schedule.new(self, lists.map(list => list.size))
  (sources, ending) = schedule.run()
  items = deal(edit lists, sources)
  Batch { items, sources, leftovers: lists, ending }
}

// Moves an item from the front of a list to the result, for each entry of `sources`.
fn deal<T: Owned>(edit lists: List<List<T>>, sources: [Size]) -> List<T> {
  // While the lists are reversed, taking a first item doesn't shift the others.
  for edit list in lists { list.reverse() }

  var items = List<T>()
  for source in sources {
    items.push(
      lists[source].pop() else panic("a source was scheduled more often than it has items")
    )
  }

  for edit list in lists { list.reverse() }
  items
}
