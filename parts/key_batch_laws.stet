// The laws about batches and refills, for real calls of `blend_by_key` with the same memory.

part of blend

// Two batches are the same as one whose limit is the sum of theirs, or that has no limit if the
// second has none. They end at the same cursor, so that goes for any number of batches.
pub proof fn batches_match_blending_once_by_key(
  plan: Plan,
  lists: List<List<Keyed>>,
  from: Cursor?,
  memory: Size?,
  first_limit: Size,
  second_limit: Size?,
  whole_limit: Size?,
) {
  require is_longer_by(first_limit, whole_limit, second_limit)

  claim if plan.blend_by_key(lists, its_key, first_limit, from, memory) returns first
      and plan.blend_by_key(
        first.leftovers, its_key, second_limit, first.next, memory,
      ) returns second
      and plan.blend_by_key(lists, its_key, whole_limit, from, memory) returns once {
    once.is_the_join_of(first, second) and (once.ending == second.ending or second_limit == 0)
  }

  if plan.blend_by_key(lists, its_key, first_limit, from, memory) returns first
      and plan.blend_by_key(
        first.leftovers, its_key, second_limit, first.next, memory,
      ) returns second
      and plan.blend_by_key(lists, its_key, whole_limit, from, memory) returns once {
    start = plan.keyed_state(from else plan.start(), lists, memory)
    middle = start.last(first_limit, its_key)
    restart = plan.keyed_state(first.next, first.leftovers, memory)
    nothing_to_resume_at_last(start, first_limit)
    pausing_changes_nothing(start, first_limit, whole_limit)
    forgetting_twice(middle.sightings, memory, middle.state.position, middle.state.position)
    goes_on_at_last(middle, whole_limit, first.dealt(), restart, second_limit)
    cursors_match(plan, once.next, second.next, once.leftovers)
  }
}

pub spec fn KeyedBatch.is_the_join_of(self, first: KeyedBatch<T>, second: KeyedBatch<T>) -> Bool {
  @dealt().is_the_join_of(first.dealt(), second.dealt()) and @next == second.next
}

spec fn Dealt.is_the_join_of(self, first: Dealt<T>, second: Dealt<T>) -> Bool {
  identical(@items, first.items + second.items)
    and @sources == first.sources + second.sources
    and are_joined(first.dropped, second.dropped, @dropped)
    and identical(@lists, second.lists)
}

// Appending `more` to the leftovers and going on is the same as having had those items all along.
// That holds for a :stop source even if it ran out, and for a :skip source as long as it didn't.
//
// The second batch's limit can't be 0. Otherwise the single one would be full before it came to
// the repeats that the first dropped as it ran out.
pub proof fn refills_match_blending_once_by_key(
  plan: Plan,
  lists: List<List<Keyed>>,
  more: List<List<Keyed>>,
  refilled: List<List<Keyed>>,
  whole: List<List<Keyed>>,
  from: Cursor?,
  memory: Size?,
  first_limit: Size?,
  second_limit: Size?,
  whole_limit: Size?,
) {
  require are_joined(lists, more, whole) and second_limit != 0

  claim if plan.blend_by_key(lists, its_key, first_limit, from, memory) returns first
      and plan.is_refilled_in_time(first.leftovers, more)
      and are_joined(first.leftovers, more, refilled)
      and is_longer_by(first.items.size, whole_limit, second_limit)
      and plan.blend_by_key(refilled, its_key, second_limit, first.next, memory) returns second
      and plan.blend_by_key(whole, its_key, whole_limit, from, memory) returns once {
    once.is_the_join_of(first, second) and once.ending == second.ending
  }

  if plan.blend_by_key(lists, its_key, first_limit, from, memory) returns first
      and plan.is_refilled_in_time(first.leftovers, more)
      and are_joined(first.leftovers, more, refilled)
      and is_longer_by(first.items.size, whole_limit, second_limit)
      and plan.blend_by_key(refilled, its_key, second_limit, first.next, memory) returns second
      and plan.blend_by_key(whole, its_key, whole_limit, from, memory) returns once {
    cursor = from else plan.start()
    start = plan.keyed_state(cursor, lists, memory)
    middle = start.last(first_limit, its_key)
    restart = plan.keyed_state(first.next, refilled, memory)
    nothing_to_resume_at_last(start, first_limit)
    refilling_changes_nothing(start, first_limit, more, whole, refilled, whole_limit)

    // Both the single batch and the second start from a state that's been topped up.
    refill_tops_up(plan, cursor, lists, more, whole)
    refill_tops_up(plan, first.next, first.leftovers, more, refilled)
    same_resumption(plan.state(cursor, lists), more)
    same_resumption(middle.state, more)
    prove identical(plan.keyed_state(cursor, whole, memory), start.topped_up(more, whole))
    forgetting_twice(middle.sightings, memory, middle.state.position, middle.state.position)
    goes_on_at_last(
      middle.topped_up(more, refilled),
      whole_limit,
      first.dealt(),
      restart,
      second_limit,
    )
    cursors_match(plan, once.next, second.next, once.leftovers)
  }
}
