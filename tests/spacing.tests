import blend { Plan, Source }
import ./helpers { lists_of, pattern }

const posts = Source { weight: 1, when_empty: :skip }
const promotions = Source { weight: 1, when_empty: :skip, min_gap: 2 }

test "promotions keep their distance, even if that leaves them short of their share" {
  expect pattern(Plan.new([posts, promotions]).blend(lists_of([6, 3]))) == "abaabaaba"
}

test "the gap holds across batches" {
  plan = Plan.new([posts, promotions])
  first = plan.blend(lists_of([6, 3]), limit: 2)
  expect pattern(first) == "ab"
  expect pattern(plan.blend(first.leftovers, from: first.next)) == "aabaaba"
}

test "the blend ends rather than put two promotions together" {
  batch = Plan.new([posts, promotions]).blend(lists_of([2, 3]))
  expect pattern(batch) == "aba" and batch.ending == :none_permitted
  expect batch.leftovers == [[], ["b1", "b2"]]
}

test "a feed whose sources all have gaps can end for good with items left" {
  plan = Plan.new([1, 3, 3].map(min_gap => Source { ..posts, min_gap }))
  first = plan.blend(lists_of([9, 9, 9]))
  expect pattern(first) == "abca" and first.ending == :none_permitted
  expect plan.blend(first.leftovers, from: first.next).items == []
}

test "a gap that the share leaves room for costs the source nothing" {
  plan = Plan.new([Source { ..posts, weight: 3 }, Source { ..promotions, min_gap: 3 }])
  expect pattern(plan.blend(lists_of([300, 100]))) == "aaba".repeat(100)
}

test "the others keep their own ratio while promotions are held back" {
  plan = Plan.new([
    Source { ..posts, weight: 5 },
    Source { ..posts, weight: 2 },
    Source { ..promotions, weight: 7, min_gap: 7 },
  ])

  all = pattern(plan.blend(lists_of([999, 999, 999]), limit: 800))
  expect (all.count("a"), all.count("b"), all.count("c")) == (500, 200, 100)
}

test "a promotion isn't put just before its source's reserved position" {
  plan = Plan.new([posts, Source { ..promotions, reserved: [3] }])
  expect pattern(plan.blend(lists_of([5, 2]))) == "aaabaab"
}

test "a spaced source still catches up after the refill of one that forfeited nothing" {
  // Until position 40, the promotions' gap leaves no room between their reserved positions.
  slots = Source { ..promotions, reserved: List.filled_by(9, i => 5 * i) }
  plan = Plan.new([Source { ..posts, weight: 3 }, slots, Source { ..posts, weight: 0 }])
  first = plan.blend(lists_of([99, 99, 0]), limit: 41)
  expect pattern(plan.blend(lists_of([99, 99, 9]), limit: 12, from: first.next)) == "aab".repeat(4)
}

test "a source's reserved positions have to respect its own gap" {
  expect Plan.new([posts, Source { ..promotions, reserved: [6, 4] }]) fails :reserved_too_close(
    1,
    4,
    6,
  )
  plan = Plan.new([posts, Source { ..promotions, reserved: [3, 0] }])
  expect pattern(plan.blend(lists_of([2, 2]))) == "baab"
}

test "a gap can be longer than any blend" {
  plan = Plan.new([posts, Source { ..promotions, min_gap: 1 << 56 }])
  expect pattern(plan.blend(lists_of([4, 4]))) == "abaaa"
}

test "between batches, reserved positions can change but a gap can't" {
  first = Plan.new([posts, promotions]).blend(lists_of([6, 3]), limit: 2)
  later = Plan.new([posts, Source { ..promotions, reserved: [5] }])
  expect pattern(later.blend(first.leftovers, from: first.next)) == "aaabaab"

  changed = each(Source { ..promotions, reserved: [3] }, Source { ..promotions, min_gap: 0 })
  expect Plan.new([posts, changed]).blend(first.leftovers, from: first.next) fails :wrong_cursor
}
