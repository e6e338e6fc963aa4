// Blends by key. A letter is an item with that key, and * is an item with none.

import blend { Plan, Source }
import ./helpers { key_of, letters, reloaded, spelled, weighted }

const skipped = Source { weight: 1, when_empty: :skip }
const stopping = Source { weight: 1, when_empty: :stop }

test "the copy whose turn comes first is shown" {
  batch = weighted([2, 1], :skip).blend_by_key(letters(["abcxd", "xae"]), key_of)
  expect spelled(batch) == "axbced from ABAABA, dropped x|a, left |"
  expect batch.ending == :none_permitted
}

test "a source that stops runs out by dropping, and a saved cursor remembers the keys" {
  plan = Plan.new([stopping, skipped])
  first = plan.blend_by_key(letters(["ax", "xbc"]), key_of)
  expect spelled(first) == "ax from AB, dropped x|, left |bc" and first.ending == :ran_out(0)

  lists = [letters(["abd"])[0], first.leftovers[1]]
  second = plan.blend_by_key(lists, key_of, from: reloaded(first.next))
  expect spelled(second) == "bcd from ABA, dropped a|b, left |" and second.ending == :ran_out(0)
}

test "a reserved position goes to its source's first item that isn't a repeat" {
  plan = Plan.new([skipped, Source { ..skipped, weight: 0, reserved: [2] }])
  expect spelled(plan.blend_by_key(letters(["abcd", "an"]), key_of))
    == "abncd from AABAA, dropped |a, left |"
  expect spelled(plan.blend_by_key(letters(["abcd", "a"]), key_of))
    == "abcd from AAAA, dropped |a, left |"
}

test "a source that stops ends the batch if it has only repeats for its reserved position" {
  plan = Plan.new([skipped, Source { ..stopping, weight: 0, reserved: [2] }])
  batch = plan.blend_by_key(letters(["abcd", "ba"]), key_of)
  expect spelled(batch) == "ab from AA, dropped |ba, left cd|" and batch.ending == :ran_out(1)
}

test "a dropped item doesn't count toward a gap" {
  plan = Plan.new([skipped, Source { ..skipped, min_gap: 2 }])
  expect spelled(plan.blend_by_key(letters(["abcde", "apbq"]), key_of))
    == "apbcqde from ABAABAA, dropped |ab, left |"
}

test "an item without a key may recur, and a full batch drops nothing after its last item" {
  batch = Plan.new([skipped]).blend_by_key(letters(["aa**bb"]), key_of, limit: 4)
  expect spelled(batch) == "a**b from AAAA, dropped a, left b" and batch.ending == :full
}

test "repeats stay in a list until its turn comes" {
  plan = Plan.new([skipped, Source { ..skipped, weight: 0 }])
  expect spelled(plan.blend_by_key(letters(["ab", "ab"]), key_of))
    == "ab from AA, dropped |, left |ab"
}

test "a batch without keys drops nothing, and passes on its cursor's keys" {
  plan = Plan.new([skipped])
  first = plan.blend_by_key(letters(["ab"]), key_of)
  second = plan.blend(letters(["ac"]), from: first.next)
  expect second.items == ["a", "c"]

  third = plan.blend_by_key(letters(["acd"]), key_of, from: second.next)
  expect spelled(third) == "cd from AA, dropped a, left "
}

test "keys are compared exactly, even once they've been saved" {
  keys: List<Text> = ["a", "A", "a ", "", "\u{e9}", "e\u{301}", "1", "01", "\"\\\n\u{0}", "null"]
  plan = Plan.new([skipped])
  first = plan.blend_by_key([keys + keys], key => key)
  expect first.items == keys and first.dropped == [keys]
  expect plan.blend_by_key([keys], key => key, from: reloaded(first.next)).dropped == [keys]
}

unique type Coupon { id: Int, shop: Text }

test "items needn't be copied or compared, and a key can be worked out" {
  var lists = List<List<Coupon>>()
  for shop in ["north", "south"] { lists.push(List.filled_by(3, id => Coupon { id, shop })) }

  batch = weighted([1, 1], :skip).blend_by_key(lists, coupon => "{coupon.id}")
  expect batch.items.map(it => "{it.shop} {it.id}") == ["north 0", "south 1", "north 2"]
  expect batch.dropped.map(list => list.map(it => it.id)) == [[1], [0, 2]]
}

test "blending by key refuses what blending without keys does" {
  plan = weighted([5, 2])
  expect plan.blend_by_key(letters(["a"]), key_of) fails :wrong_list_count(1, 2)
  expect plan.blend_by_key(
    letters(["a", "b"]),
    key_of,
    from: weighted([2, 5]).start(),
  ) fails :wrong_cursor
}
