import blend { Plan, Source, max_total_weight }
import ./drawing { Many }
import ./helpers { lists_of, pattern, weighted }

test "five posts for every two suggestions, evenly spread" {
  batch = weighted([5, 2]).blend(lists_of([10, 6]))
  expect batch.items.join(" ") == "a0 b0 a1 a2 a3 b1 a4 a5 b2 a6 a7 a8 b3 a9"
  expect pattern(batch) == "abaaabaabaaaba"
  expect batch.leftovers == [[], ["b4", "b5"]]
  expect batch.ending == :ran_out(0)
}

test "a tie goes to the earlier source" {
  expect pattern(weighted([1, 1, 1]).blend(lists_of([2, 2, 2]))) == "abcabc"
}

test "a heavy source isn't crowded out by many light ones" {
  expect pattern(weighted([1, 1, 1, 1, 4]).blend(lists_of([1, 1, 1, 1, 4]))) == "eaebcede"
}

fn check_cycles(weights: [Size]) {
  cycle = weights.sum()
  batch = weighted(weights).blend(lists_of(weights.map(weight => 3 * weight)))
  expect batch.sources.size == 3 * cycle
  for sources in batch.sources.chunks(cycle) {
    for source, weight in weights { expect sources.count(it => it == source) == weight }
  }
}

test "every cycle holds exactly the weighted counts" {
  check_cycles([each(0..6), each(0..6), each(0..6), each(1..4)])
}

test "cycles of large weights hold exactly their counts" (others: List<Many>) {
  var weights: List<Size> = [80, 15, 5]
  for weight in others.first_items(5) { weights.push(weight) }
  check_cycles(weights)
}

test "weights of 80, 15 and 5 are spread as evenly as 16, 3 and 1" {
  batch = weighted([80, 15, 5]).blend(lists_of([80, 15, 5]))
  expect pattern(batch) == "aabaaaaacaabaaaaabaa".repeat(5)
}

test "with no weight to go by, nothing is taken" {
  batch = weighted([0, 0]).blend(lists_of([1, 2]))
  expect batch.items.is_empty() and batch.leftovers == lists_of([1, 2])
  expect batch.ending == :none_permitted
  expect weighted([]).blend(lists_of([])).ending == :none_permitted
}

unique type Coupon { code: Int }

test "items are moved, so they needn't be copyable" {
  batch = weighted([1, 1]).blend([[Coupon { code: 1 }], [Coupon { code: 2 }]])
  expect batch.items.map(coupon => coupon.code) == [1, 2]
}

test "there has to be one list for each source" {
  expect weighted([1, 1]).blend(lists_of([3])) fails :wrong_list_count(1, 2)
}

test "the weights can add up to the limit, and no more" {
  expect pattern(weighted([max_total_weight - 1, 1]).blend(lists_of([3, 3]))) == "aaa"
  expect weighted([max_total_weight, 1]) fails :weights_too_large
  expect weighted(List.filled(200, 1 << 56)) fails :weights_too_large
}

test "equal items are separate entries, unless the caller drops the repeats first" {
  var lists: List<List<Text>> = [["owl", "fox"], ["fox", "elk"]]
  expect weighted([1, 1]).blend(lists).items == ["owl", "fox", "fox", "elk"]

  var seen = Set<Text>()
  for edit list in lists { list.retain(item => seen.add(item)) }
  expect weighted([1, 1]).blend(lists).items == ["owl", "elk", "fox"]
}
