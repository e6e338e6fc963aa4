// Interleaves several lists in whole-number proportions, such as five posts for every two
// suggestions.

pub module

must not panic

import json { Json }

// The code: what a caller passes in, who gets each position, and how the items are moved.
part parts/plan, parts/cursor, parts/beginning
part parts/schedule, parts/shares, parts/leads, parts/resuming
part parts/without_keys, parts/by_key, parts/memory, parts/lists

// The rules that the code is proved to follow, and the laws that follow from them.
part parts/rules, parts/key_rules, parts/law_terms
part parts/laws, parts/ratio_laws, parts/stand_in_laws, parts/catching_up_laws
part parts/key_laws, parts/key_placement_laws, parts/key_batch_laws

// The lemmas for the code, and then those for the laws.
part proofs/schedule, proofs/shares, proofs/leads, proofs/resuming, proofs/by_key
part proofs/states, proofs/placement, proofs/batches, proofs/refills
part proofs/cycles, proofs/ratios, proofs/stand_ins, proofs/catching_up
part proofs/repeats, proofs/key_placement, proofs/key_batches

// A source is named by its index in the plan, which is also the index of its list.
pub data Batch<T: Owned> {
  items: List<T>,
  sources: List<Size>,       // items[i] came from the source sources[i].
  leftovers: List<List<T>>,  // What wasn't used of each list, in its order.
  next: Cursor,              // Pass this and the leftovers to the next call.
  ending: Ending,
}

// Why a batch has no more items.
//   full            It has as many as its limit allows.
//   ran_out         It's the turn of this source, whose list is empty and whose policy is :stop.
//   none_permitted  No source may take the next position.
pub type Ending = full | ran_out(Size) | none_permitted

pub type BlendError = wrong_list_count(lists: Size, sources: Size) | wrong_cursor

BlendError is Shown {
  fn text(self) -> Text {
    match self {
      :wrong_list_count(lists, sources) =>
        "got {lists.with_noun("list", "lists")} for {sources.with_noun("source", "sources")}"
      :wrong_cursor => "the cursor didn't come from a blend by this plan"
    }
  }
}

// Blends one list for each of the plan's sources, into a batch of at most `limit` items.
//
// To continue, call it again with the batch's `leftovers`, and its `next` as `from`. You can append
// new items to the leftovers first. Items are never compared, so see `blend_by_key` if one can be
// in two lists.
pub fn Plan.blend<T: Owned>(
  self,
  take lists: List<List<T>>,
  limit: Size? = none,
  from: Cursor? = none,
) -> Batch<T> fails BlendError {
  claim terminates
  claim succeeds
    == ((old lists).size == @sources.size
      and (from is not some(given) or (given.position <= 1 << 55 and given.suits(self))))

  claim if succeeds { result.next.suits(self) }

  // It passes on the cursor's keys.
  claim if succeeds { result.next.sightings() == (from else @start()).sightings() }

  claim if succeeds {
    is_dealt(old lists, result.sources, result.items, result.leftovers)
  }

  // It follows parts/rules.stet at every position, and parts/laws.stet draws the consequences.
  claim if succeeds {
    first = @state(from else @start(), old lists).resumed()
    last = first.after(result.sources.size)
    first.picks(result.sources)
      and last.ends_with(result.ending, result.sources.size, limit)
      and last == @state(result.next, result.leftovers)
  }

  cursor = from else @start()
  var schedule = @begin_batch(cursor, lists)
  (items, sources, ending) = schedule.deal(edit lists, limit)
  next = schedule.cursor(cursor.shown)
  prove schedule.state() == @state(next, lists)
  Batch { items, sources, leftovers: lists, next, ending }
}
