// Interleaves several lists in whole-number proportions, such as five posts for every two
// suggestions.

pub module

must not panic

import json { Json }

part parts/plan, parts/cursor, parts/schedule, parts/shares, parts/leads, parts/resuming
part parts/by_key, parts/memory
part parts/rules, parts/law_terms, parts/laws, parts/ratio_laws
part parts/key_rules, parts/key_laws, parts/key_placement_laws, parts/key_batch_laws
part parts/stand_in_laws, parts/catching_up_laws
part proofs/schedule, proofs/shares, proofs/leads, proofs/resuming
part proofs/states, proofs/placement, proofs/batches, proofs/refills
part proofs/cycles, proofs/ratios, proofs/stand_ins, proofs/catching_up
part proofs/by_key, proofs/repeats, proofs/key_placement, proofs/key_batches

// A source is named by its index in the plan, which is also the index of its list.
pub data Batch<T: Owned> {
  items: List<T>,
  sources: List<Size>,       // items[i] came from the source sources[i].
  leftovers: List<List<T>>,  // What wasn't used of each list, in its order.
  next: Cursor,              // Pass this and the leftovers to the next call.
  ending: Ending,
}

// Why a batch has no more items.
//   full            It has as many as its limit allows.
//   ran_out         It's the turn of this source, whose list is empty and whose policy is :stop.
//   none_permitted  No source may take the next position.
pub type Ending = full | ran_out(Size) | none_permitted

pub type BlendError = wrong_list_count(lists: Size, sources: Size) | wrong_cursor

BlendError is Shown {
  fn text(self) -> Text {
    match self {
      :wrong_list_count(lists, sources) =>
        "got {lists.with_noun("list", "lists")} for {sources.with_noun("source", "sources")}"
      :wrong_cursor => "the cursor didn't come from a blend by this plan"
    }
  }
}

// Blends one list for each of the plan's sources, into a batch of at most `limit` items.
//
// To continue, call it again with the batch's `leftovers`, and its `next` as `from`. You can append
// new items to the leftovers first. Items are never compared, so see `blend_by_key` if one can be
// in two lists.
pub fn Plan.blend<T: Owned>(
  self,
  take lists: List<List<T>>,
  limit: Size? = none,
  from: Cursor? = none,
) -> Batch<T> fails BlendError {
  claim terminates
  claim succeeds
    == ((old lists).size == @sources.size
      and (from is not some(given) or (given.position <= 1 << 55 and given.suits(self))))

  claim if succeeds { result.next.suits(self) }

  // It passes on the cursor's keys.
  claim if succeeds { result.next.sightings() == (from else @start()).sightings() }

  claim if succeeds {
    is_dealt(old lists, result.sources, result.items, result.leftovers)
  }

  // It follows parts/rules.stet at every position, and parts/laws.stet draws the consequences.
  claim if succeeds {
    first = @state(from else @start(), old lists).resumed()
    last = first.after(result.sources.size)
    first.picks(result.sources)
      and last.ends_with(result.ending, result.sources.size, limit)
      and last == @state(result.next, result.leftovers)
  }

  if lists.size != @sources.size { fail :wrong_list_count(lists.size, @sources.size) }
  cursor = from else @start()
  if not @accepts(cursor) { fail :wrong_cursor }

  var schedule = Schedule.new(self, cursor, lists.map(list => list.size))
  prove schedule.state() == @state(cursor, lists)
  schedule.resume()
  reverse_each(edit lists)
  room = schedule.room(limit)
  var (items, sources, ending) = schedule.run(edit lists, limit, room)
  free_spare_room(edit items, room)
  free_spare_room(edit sources, room)
  reverse_each(edit lists)
  next = schedule.cursor(cursor.shown)
  prove schedule.state() == @state(next, lists)
  Batch { items, sources, leftovers: lists, next, ending }
}

// Fills positions until it can't or has filled `limit`, and returns the item and the source of
// each. The lists are reversed, so that taking a first item doesn't shift the others.
fn Schedule.run<T: Owned>(
  edit self,
  edit waiting: List<List<T>>,
  limit: Size?,
  room: Size,
) -> (List<T>, List<Size>, Ending) {
  proved require @is_valid() and @position <= farthest_start and @has_counts_of(waiting)
  claim @follows_from(old self, result.1) and @has_counts_of(waiting)
  claim is_popped(old waiting, result.1, result.0, waiting)
  claim @state().ends_with(result.2, result.1.size, limit)

  var items = List<T>(), sources = List<Size>()
  items.reserve(room)
  sources.reserve(room)

  while sources.size != limit {
    decreases @lanes.sum(lane => lane.remaining)
    invariant @follows_from(old self, sources) and @has_counts_of(waiting)

    // The items so far are just what has been taken off the lists.
    invariant is_popped(old waiting, sources, items, waiting)

    reserver = @reserver()
    owner = @owner(reserver)
    due = owner else @furthest_behind() else return (items, sources, :none_permitted)

    // The list itself says whether it has run out, so there's no guard here that needs claims.
    item = waiting.get(due)?.pop() else return (items, sources, :ran_out(due))
    @take_turn(due, reserver, is_reserved: owner is not none)
    items.push(item)
    sources.push(due)
  }

  (items, sources, :full)
}

// A caller may keep many of the lists that it's given, so they hold no more spare room than if
// they'd grown by doubling.
fn free_spare_room<T: Owned>(edit list: List<T>, room: Size) {
  claim identical(list, old list)

  if 2 * list.size < room { list.shrink_to_fit() }
}

fn reverse_each<T: Owned>(edit lists: List<List<T>>) {
  claim lists.size == (old lists).size
  claim every i, list in old lists { identical(lists[i], list.reversed()) }

  for edit list in lists { list.reverse() }
}

// The nth item that's marked with a source is the nth entry of that source's list, and the entries
// after those are its leftovers. So none is moved out of order, repeated or lost.
pub spec fn is_dealt<T: Exact>(
  lists: [List<T>],
  sources: [Size],
  items: [T],
  leftovers: [List<T>],
) -> Bool {
  items.size == sources.size
    and leftovers.size == lists.size
    and (every i, source in sources {
      nth = sources[..i].count_of(source)
      source < lists.size and nth < lists[source].size and identical(items[i], lists[source][nth])
    })
    and every source, list in lists {
      used = sources.count_of(source)
      used <= list.size and identical(leftovers[source], list[used..])
    }
}
