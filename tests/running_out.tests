import blend { Plan, Source }
import ./helpers { lists_of, pattern, weighted }

test "with :stop, the batch goes on until it's the empty source's turn" {
  batch = weighted([3, 1], :stop).blend(lists_of([9, 1]))
  expect pattern(batch) == "aabaaa" and batch.ending == :ran_out(1)
  expect batch.leftovers == [["a5", "a6", "a7", "a8"], []]
}

test "with :skip, every item is used" {
  batch = weighted([3, 1], :skip).blend(lists_of([9, 1]))
  expect pattern(batch) == "aabaaaaaaa" and batch.ending == :none_permitted
  expect batch.leftovers == [[], []]
}

test "each source has its own policy" {
  plan =
    Plan.new([Source { weight: 1, when_empty: :stop }, Source { weight: 1, when_empty: :skip }])
  expect pattern(plan.blend(lists_of([4, 1]))) == "abaaa"
  expect pattern(plan.blend(lists_of([1, 4]))) == "ab"
}

test "the others keep their own ratio when a source is skipped" {
  batch = weighted([5, 2, 7], :skip).blend(lists_of([10, 4, 0]))
  expect pattern(batch) == "abaaaba".repeat(2)
}

test "light sources go on alternating after a heavy one runs out" {
  batch = weighted([1000, 1, 1], :skip).blend(lists_of([400, 4, 4]))
  expect pattern(batch).replace("a", "") == "bcbcbcbc"
}

test "a skipped source doesn't flood the blend when it's refilled" {
  plan = weighted([5, 2], :skip)
  drought = plan.blend(lists_of([each(0..7) + 700, 0]))
  after = plan.blend(lists_of([50, 50]), limit: 21, from: drought.next)
  expect not pattern(after).contains("bb")
  expect pattern(after)[7..].count("b") == 4
}

test "a light source gets its share while another keeps running out" {
  plan = weighted([5, 2, 1], :skip)
  var cursor = plan.start(), all = ""
  for page in 0..40 {
    batch = plan.blend(lists_of([3, page % 2, 3]), limit: 3, from: cursor)
    all += pattern(batch)
    cursor = batch.next
  }

  expect (all.count("a") - 5 * all.count("c")).abs() <= 5
}

test "with :stop, an empty source doesn't end the batch until its gap would let it go" {
  plan = Plan.new([
    Source { weight: 1, when_empty: :skip },
    Source { weight: 1, when_empty: :stop, min_gap: 2 },
  ])

  batch = plan.blend(lists_of([9, 1]))
  expect pattern(batch) == "abaa" and batch.ending == :ran_out(1)
}

test "with :stop, an empty source that never has a turn doesn't end the batch" {
  plan =
    Plan.new([Source { weight: 1, when_empty: :skip }, Source { weight: 0, when_empty: :stop }])

  batch = plan.blend(lists_of([3, 0]))
  expect pattern(batch) == "aaa" and batch.ending == :none_permitted
}
