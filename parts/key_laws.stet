// What a caller can count on about repeats, each stated for real calls of `blend_by_key`.

part of blend

// Each item is in just one of the blend, the dropped items and the leftovers, in its list's order.
pub proof fn every_item_is_accounted_for(
  plan: Plan,
  lists: List<List<Keyed>>,
  limit: Size?,
  from: Cursor?,
  memory: Size?,
) {
  claim if plan.blend_by_key(lists, its_key, limit, from, memory) returns batch {
    batch.dealt().accounts_for(lists)
  }

  if plan.blend_by_key(lists, its_key, limit, from, memory) returns _ {
    accounted_for_at_last(plan.keyed_state(from else plan.start(), lists, memory), limit, lists)
  }
}

pub spec fn Dealt.accounts_for(self, lists: List<List<T>>) -> Bool {
  @sources.size == @items.size
    and @lists.size == lists.size
    and @dropped.size == lists.size
    and (every source in @sources { source < lists.size })
    and every source, list in lists {
      used = list.size - @lists[source].size
      used >= 0
        and identical(@lists[source], list[used..])
        and is_merge(list[..used], marked_with(source, @sources, @items), @dropped[source])
    }
}

spec fn marked_with<T: Owned>(source: Int, sources: [Size], items: [T]) -> List<T> {
  if sources.size == 0 or items.size == 0 { return [] }
  earlier = marked_with(source, sources[..sources.size - 1], items[..items.size - 1])
  if sources[sources.size - 1] == source { earlier + [items[items.size - 1]] } else { earlier }
}

// Whether `whole` has just the items of `a` and of `b`, each in their order.
spec fn is_merge<T: Owned>(whole: [T], a: [T], b: [T]) -> Bool {
  if whole.size == 0 { return a.size == 0 and b.size == 0 }
  (rest, item) = (whole[..whole.size - 1], whole[whole.size - 1])
  (a.size > 0 and identical(a[a.size - 1], item) and is_merge(rest, a[..a.size - 1], b))
    or (b.size > 0 and identical(b[b.size - 1], item) and is_merge(rest, a, b[..b.size - 1]))
}

// `so_far` has the key of each position so far. If none is there twice within the memory, the same
// goes with one more batch, from any lists. The batch's cursor holds just the keys in that memory.
pub proof fn no_key_is_shown_twice(
  plan: Plan,
  so_far: [Text?],
  from: Cursor,
  lists: List<List<Keyed>>,
  limit: Size?,
  memory: Size?,
) {
  require has_no_repeat(so_far, memory) and from.remembers(so_far, memory)

  claim if plan.blend_by_key(lists, its_key, limit, from, memory) returns batch {
    keys = so_far + batch.items.map(its_key)
    has_no_repeat(keys, memory)
      and batch.next.remembers(keys, memory)
      and every it in batch.next.sightings() { is_within(memory, it.position, keys.size) }
  }

  if plan.blend_by_key(lists, its_key, limit, from, memory) returns _ {
    no_repeat_at_last(plan.keyed_state(from, lists, memory), limit, so_far)
  }
}

// That holds at the start, so it holds after any number of batches.
pub proof fn no_key_is_shown_at_the_start(plan: Plan, memory: Size?) {
  claim has_no_repeat([], memory) and plan.start().remembers([], memory)
}

pub spec fn has_no_repeat(keys: [Text?], memory: Size?) -> Bool {
  every later in 0..keys.size {
    every earlier in 0..later {
      keys[later] is none or keys[earlier] != keys[later] or not is_within(memory, earlier, later)
    }
  }
}

pub spec fn Cursor.remembers(self, keys: [Text?], memory: Size?) -> Bool {
  @position == keys.size and is_record_of(@sightings(), keys, memory)
}

// It has each key that was shown within the memory, and none that wasn't shown.
spec fn is_record_of(sightings: [Sighting], keys: [Text?], memory: Size?) -> Bool {
  (every it in sightings { 0 <= it.position < keys.size and keys[it.position] == it.key })
    and every at, key in keys {
      key is none
        or not is_within(memory, at, keys.size)
        or any it in sightings { it.position == at }
    }
}

// A dropped item's key was shown before the last position that the batch could fill, and was within
// the memory at the first. A batch can be cut into single positions, where those two are the same.
pub proof fn only_repeats_are_dropped(
  plan: Plan,
  so_far: [Text?],
  from: Cursor,
  lists: List<List<Keyed>>,
  limit: Size?,
  memory: Size?,
) {
  require from.remembers(so_far, memory)

  claim if plan.blend_by_key(lists, its_key, limit, from, memory) returns batch {
    keys = so_far + batch.items.map(its_key)
    every list in batch.dropped {
      every item in list { was_shown(its_key(item), keys, so_far.size, limit, memory) }
    }
  }

  if plan.blend_by_key(lists, its_key, limit, from, memory) returns _ {
    only_repeats_at_last(plan.keyed_state(from, lists, memory), limit, so_far)
  }
}

pub spec fn was_shown(key: Text?, keys: [Text?], start: Int, limit: Size?, memory: Size?) -> Bool {
  key is not none and any at in 0..keys.size {
    keys[at] == key
      and is_within(memory, at, start)
      and (limit is not some(most) or at < start + most - 1)
  }
}

fn no_key(_item: Int) -> Text? { none }

// Items that have no keys are never dropped, and are blended just as `blend` does.
//
// Keep a law here that has Int items. `stet add` checks generic code for panics with Int, and can
// only use the claims for types that the package itself passes.
pub proof fn items_without_keys_are_blended_as_usual(
  plan: Plan,
  lists: List<List<Int>>,
  limit: Size?,
  from: Cursor?,
) {
  claim if plan.blend_by_key(lists, no_key, limit, from) returns keyed
      and plan.blend(lists, limit, from) returns plain {
    keyed.items == plain.items
      and keyed.sources == plain.sources
      and keyed.leftovers == plain.leftovers
      and keyed.next == plain.next
      and keyed.ending == plain.ending
      and every list in keyed.dropped { list.size == 0 }
  }

  if plan.blend_by_key(lists, no_key, limit, from) returns keyed
      and plan.blend(lists, limit, from) returns plain {
    first = plan.keyed_state(from else plan.start(), lists, none)
    as_usual_at_last(first, limit, first.state, lists)
    picks_are_unique(first.state, limit, keyed.sources, keyed.ending, plain.sources, plain.ending)
    prove keyed.leftovers == plain.leftovers
    cursors_match(plan, keyed.next, plain.next, plain.leftovers)
  }
}
