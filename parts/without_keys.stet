// Moves the items for `Plan.blend`.
//
// This reverses its own lists, and doesn't use the Piles in parts/by_key.stet. A caller that has
// claims proves those of Piles again for its own type of item, which can fail if the item holds a
// stored function (see README.md). Without Piles, blending without keys has no such limit.

part of blend

// Takes a batch's items off the front of the lists, and returns them with their sources.
fn Schedule.deal<T: Owned>(
  edit self,
  edit lists: List<List<T>>,
  limit: Size?,
) -> (List<T>, List<Size>, Ending) {
  proved require @is_valid() and @position <= farthest_start and @has_counts_of(lists)
  claim @follows_from(old self, result.1) and @has_counts_of(lists)
  claim is_dealt(old lists, result.1, result.0, lists)
  claim @state().ends_with(result.2, result.1.size, limit)

  reverse_each(edit lists)
  capacity = @batch_capacity(limit)
  var (items, sources, ending) = @run(edit lists, limit, capacity)
  free_spare_capacity(edit items, capacity)
  free_spare_capacity(edit sources, capacity)
  reverse_each(edit lists)
  (items, sources, ending)
}

// Fills positions until it can't or has filled `limit`, and returns the item and the source of
// each. The lists are reversed.
fn Schedule.run<T: Owned>(
  edit self,
  edit waiting: List<List<T>>,
  limit: Size?,
  capacity: Size,
) -> (List<T>, List<Size>, Ending) {
  proved require @is_valid() and @position <= farthest_start and @has_counts_of(waiting)
  claim @follows_from(old self, result.1) and @has_counts_of(waiting)
  claim is_popped(old waiting, result.1, result.0, waiting)
  claim @state().ends_with(result.2, result.1.size, limit)

  var items = List<T>(), sources = List<Size>()
  items.reserve(capacity)
  sources.reserve(capacity)

  while sources.size != limit {
    decreases @lanes.sum(lane => lane.remaining)
    invariant @follows_from(old self, sources) and @has_counts_of(waiting)

    // The items so far are just what has been taken off the lists.
    invariant is_popped(old waiting, sources, items, waiting)

    reserver = @reserver()
    owner = @owner(reserver)
    due = owner else @furthest_behind() else return (items, sources, :none_permitted)

    // The list itself says whether it has run out. If the lane's count did, taking the item would
    // have a guard that needs claims, and no caller could release.
    item = waiting.get(due)?.pop() else return (items, sources, :ran_out(due))
    @take_turn(due, reserver, is_owner: owner is not none)
    items.push(item)
    sources.push(due)
  }

  (items, sources, :full)
}
