import blend { Plan, Source }
import ./helpers { lists_of, pattern }
import ./news_feed { news_feed, pinned_house_items }

const posts = Source { weight: 5, when_empty: :stop }
const suggestions = Source { weight: 2, when_empty: :skip }
const notices = Source { weight: 0, when_empty: :skip, reserved: [2] }

test "a notice goes in the third position, and nowhere else" {
  batch = Plan.new([posts, suggestions, notices]).blend(lists_of([10, 4, 3]))
  expect pattern(batch) == "abcaaabaabaaaba"
  expect batch.leftovers[2] == ["c1", "c2"]
}

test "positions count from the start of the first batch" {
  plan = Plan.new([posts, Source { ..notices, reserved: [6, 1, 6] }])
  first = plan.blend(lists_of([9, 9]), limit: 4)
  second = plan.blend(first.leftovers, limit: 4, from: first.next)
  expect pattern(first) == "abaa" and pattern(second) == "aaba"
}

test "a reserved item counts toward its source's share" {
  plan = Plan.new([posts, Source { ..suggestions, reserved: [0, 1] }])
  expect pattern(plan.blend(lists_of([10, 4]))) == "bbaaaaa" + "abaaaba"
}

test "a skipped source gives up its reserved position" {
  expect pattern(Plan.new([posts, suggestions, notices]).blend(lists_of([5, 2, 0]))) == "abaaaba"
}

test "with :stop, the batch ends at an empty source's reserved position" {
  batch = Plan.new([posts, Source { ..notices, when_empty: :stop }]).blend(lists_of([5, 0]))
  expect pattern(batch) == "aa" and batch.ending == :ran_out(1)
}

test "a reserved item isn't moved up when the blend ends before its position" {
  batch = Plan.new([suggestions, notices]).blend(lists_of([1, 1]))
  expect pattern(batch) == "a" and batch.ending == :none_permitted
  expect batch.leftovers == [[], ["b0"]]
}

test "two sources can't reserve one position" {
  clash = Source { ..suggestions, reserved: [9, 2] }
  expect Plan.new([posts, clash, notices]) fails :reserved_twice(2, 1, 2)
}

test "with weight 0, frequent reserved positions leave the others' ratio alone" {
  every_third = Source { ..notices, reserved: List.filled_by(70, i => 3 * i) }
  batch = Plan.new([posts, suggestions, every_third]).blend(lists_of([100, 40, 70]))
  expect pattern(batch).replace("c", "") == "abaaaba".repeat(20)
}

test "so do those of a weighted source, even if they come to more than its share" {
  every_third = Source { ..notices, weight: 1, reserved: List.filled_by(70, i => 3 * i) }
  batch = Plan.new([posts, suggestions, every_third]).blend(lists_of([999, 999, 999]), limit: 210)
  expect pattern(batch).replace("c", "")[7..] == "abaaaba".repeat(19)
}

test "sources that all have gaps keep their ratio beside one that reserves more than its share" {
  plan = Plan.new(news_feed([pinned_house_items(210)]))
  all = pattern(plan.blend(lists_of([999; 4]), limit: 840))
  expect (all.count("a"), all.count("b"), all.count("c"), all.count("d")) == (300, 300, 30, 210)
}

test "a source that's far ahead waits for the others, even once it has no reserved positions" {
  pinned = Source { ..notices, weight: 1, reserved: List.filled_by(30, i => i) }
  first = Plan.new([posts, suggestions, pinned]).blend(lists_of([999, 999, 999]), limit: 30)

  unpinned = Plan.new([posts, suggestions, Source { ..pinned, reserved: [] }])
  rest = pattern(unpinned.blend(first.leftovers, limit: 290, from: first.next))
  expect rest.starts_with("abaaaba".repeat(28))
  expect (rest.count("a"), rest.count("b"), rest.count("c")) == (200, 80, 10)
}

test "a plan can newly reserve a position that's past, which is then ignored" {
  steady = Source { weight: 1, when_empty: :skip }
  first = Plan.new([steady, Source { ..notices, reserved: [] }]).blend(lists_of([9, 9]), limit: 4)
  expect pattern(first) == "aaaa"

  changed = Plan.new([steady, Source { ..notices, reserved: [1, 5] }])
  expect pattern(changed.blend(first.leftovers, limit: 4, from: first.next)) == "abaa"
}
