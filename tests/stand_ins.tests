// Paid promotions reserve positions, and house promotions stand in for them.

import blend { Batch, Plan, Source }
import ./drawing { Cramped, Few, Some, sources_of, widened }
import ./helpers { key_of, letters, lists_of, pattern, reloaded, spelled }
import ./news_feed { house_items, news_feed, paid_items }

const posts = Source { weight: 1, when_empty: :stop }
const paid = Source { weight: 0, when_empty: :skip, reserved: [1, 4, 7], stand_in: 2 }
const house = Source { weight: 0, when_empty: :skip }

test "a stand-in has to be another of the plan's sources, even if it would never be used" {
  naming = each(paid, Source { ..paid, when_empty: :stop }, Source { ..paid, reserved: [] })
  expect Plan.new([posts, Source { ..naming, stand_in: 1 }, house]) fails :own_stand_in(1)
  expect Plan.new([posts, Source { ..naming, stand_in: 3 }, house]) fails :unknown_stand_in(1, 3)
  _ = Plan.new([posts, Source { ..naming, stand_in: each(0, 2) }, house])
}

fn lists(lines: [Str]) -> List<List<Text>> { lines.map(line => line.words().map(it => "{it}")) }

const six_posts = "a1 a2 a3 a4 a5 a6"

fn told(batch: Batch<Text>) -> Text {
  left = batch.leftovers.map(list => list.join(" ")).join("|")
  "{batch.items.join(" ")}, {batch.ending}, left {left}"
}

test "the stand-in takes the reserved positions of a source that has run out" {
  batch = Plan.new([posts, paid, house]).blend(lists([six_posts, "b1", "c1 c2 c3"]))
  expect told(batch) == "a1 b1 a2 a3 c1 a4 a5 c2 a6, ran_out(0), left ||c3"
  expect pattern(batch) == "abaacaaca"
}

test "a source that's refilled has its positions again" {
  plan = Plan.new([posts, paid, house])
  first = plan.blend(lists([six_posts, "b1", "c1 c2 c3"]), limit: 5)
  expect told(first) == "a1 b1 a2 a3 c1, full, left a4 a5 a6||c2 c3"

  second = plan.blend([first.leftovers[0], ["b2"], first.leftovers[2]], from: reloaded(first.next))
  expect told(second) == "a4 a5 b2 a6, ran_out(0), left ||c2 c3"
}

test "a skipped stand-in leaves the position to the others, and its own stand-in isn't asked" {
  expect told(Plan.new([posts, paid, house]).blend(lists([six_posts, "b1", "c1"])))
    == "a1 b1 a2 a3 c1 a4 a5 a6, ran_out(0), left ||"

  chain = Plan.new([posts, paid, Source { ..house, stand_in: 3 }, house])
  expect told(chain.blend(lists([six_posts, "b1", "c1", "d1"])))
    == "a1 b1 a2 a3 c1 a4 a5 a6, ran_out(0), left |||d1"
}

test "an empty stand-in that stops ends the batch, and can be refilled" {
  plan = Plan.new([posts, paid, Source { ..house, when_empty: :stop }])
  first = plan.blend(lists([six_posts, "b1", "c1"]))
  expect told(first) == "a1 b1 a2 a3 c1 a4 a5, ran_out(2), left a6||"
  expect told(plan.blend(lists(["a6", "", "c2"]), from: first.next)) == "c2 a6, ran_out(0), left ||"
}

test "an empty source that stops never uses its stand-in" {
  plan = Plan.new([posts, Source { ..paid, when_empty: :stop }, house])
  expect told(plan.blend(lists([six_posts, "b1", "c1 c2 c3"])))
    == "a1 b1 a2 a3, ran_out(1), left a4 a5 a6||c1 c2 c3"
}

test "a source's turns by weight don't go to its stand-in" {
  plan = Plan.new([posts, Source { ..paid, weight: 1, reserved: [3] }, house])
  expect told(plan.blend(lists([six_posts, "", "c1 c2 c3"])))
    == "a1 a2 a3 c1 a4 a5 a6, ran_out(0), left ||c2 c3"
}

test "an item that stands in counts toward the stand-in's share" {
  plan = Plan.new([
    Source { ..posts, weight: 2 },
    Source { ..paid, reserved: [0, 1] },
    Source { ..house, weight: 1 },
  ])

  expect told(plan.blend(lists([six_posts, "", "c1 c2 c3"])))
    == "c1 c2 a1 a2 a3 a4 a5 c3 a6, ran_out(0), left ||"
}

test "by key, a source that's emptied by dropping is covered, and the stand-in drops repeats" {
  batch = Plan.new([posts, paid, house]).blend_by_key(letters(["pqrstu", "p", "pxqy"]), key_of)
  expect spelled(batch) == "pxqrystu from ACAACAAA, dropped |p|pq, left ||"
  expect batch.ending == :ran_out(0)
}

test "a stand-in that's emptied by dropping follows its own policy" {
  plan = Plan.new([posts, paid, Source { ..house, when_empty: :stop }])
  batch = plan.blend_by_key(letters(["pq", "p", "pp"]), key_of)
  expect spelled(batch) == "p from A, dropped |p|pp, left q||" and batch.ending == :ran_out(2)

  expect spelled(Plan.new([posts, paid, house]).blend_by_key(letters(["pq", "p", "pp"]), key_of))
    == "pq from AA, dropped |p|pp, left ||"
}

test "a stand-in can serve several sources, and two can stand in for each other" {
  several = Plan.new([posts, paid, house, Source { ..paid, reserved: [2, 5] }])
  expect pattern(several.blend(lists_of([3, 0, 9, 1]))) == "acdaccac"

  mutual = Plan.new([posts, paid, Source { ..house, reserved: [2, 5], stand_in: 1 }])
  expect pattern(mutual.blend(lists_of([5, 3, 0]))) == "abbabaaa"
  expect pattern(mutual.blend(lists_of([5, 0, 3]))) == "accacaaa"
}

test "a stand-in can be added, changed or removed between batches" {
  plans = [none, 2, 3].map(it => Plan.new([posts, Source { ..paid, stand_in: it }, house, house]))
  (before, after) = (each(0..3), each(0..3))
  cursor = reloaded(plans[before].blend(lists_of([9, 0, 9, 9]), limit: 3).next)
  expect pattern(plans[after].blend(lists_of([9, 0, 9, 9]), limit: 5, from: cursor))
    == ["aaaaa", "acaac", "adaad"][after]
}

test "a stand-in passes up a position that's too close to its latest item, even across batches" {
  spaced = Plan.new([posts, paid, Source { ..house, min_gap: 3 }])
  first = spaced.blend(lists_of([7, 0, 9]), limit: each(0..9))
  second = spaced.blend(first.leftovers, from: reloaded(first.next))
  expect pattern(first) + pattern(second) == "acaaaaaca"

  roomy = Plan.new([posts, paid, Source { ..house, min_gap: 2 }])
  expect pattern(roomy.blend(lists_of([6, 0, 9]))) == "acaacaaca"
}

test "a stand-in passes up a position that's too close to one that it has reserved" {
  plan = Plan.new([posts, paid, Source { ..house, min_gap: 1, reserved: [5] }])
  expect pattern(plan.blend(lists_of([6, 0, 9]))) == "acaaacaca"
}

test "a stand-in that passes up a position neither drops repeats there nor ends the batch" {
  plan = Plan.new([posts, paid, Source { ..house, when_empty: :stop, min_gap: 3 }])
  batch = plan.blend(lists_of([9, 0, 1]))
  expect pattern(batch) == "acaaaaa" and batch.ending == :ran_out(2)

  expect spelled(plan.blend_by_key(letters(["pqrstu", "", "xpy"]), key_of, limit: 7))
    == "pxqrstu from ACAAAAA, dropped ||, left ||py"
}

// Without waiting, the stand-in's surplus would swell the shares, and promotions would get none.
test "sources that all have gaps keep their ratio beside a stand-in that's over its share" {
  plan = Plan.new(news_feed([house_items, paid_items(210)]))
  all = pattern(plan.blend(lists_of([999, 999, 999, 999, 0]), limit: 840))
  expect (all.count("a"), all.count("b"), all.count("c"), all.count("d")) == (300, 300, 30, 210)
}

// A call with new lists, by a plan whose stand-ins may be new too.
data Reassignment { limit: Some, sizes: [Few; 4], stand_ins: [Few; 4] }

// This only looks at what came out, and knows nothing of turns.
test "however stand-ins change, cursors go on, gaps hold and nobody's position is taken early" (
  drawn: [Cramped; 4],
  owners: List<Few>,
  calls: List<Reassignment>,
) {
  var sources = sources_of(drawn.map(widened), owners.map(it => Some(it)))
  var cursor = Plan.new(sources).start(), history = List<Size>()
  for call in calls {
    for i, it in call.stand_ins {
      sources[i].stand_in = if it == i or it == 4 { none } else { it }
    }

    var sizes = call.sizes.map(it => Size(it))
    batch = Plan.new(sources).blend(lists_of(sizes), call.limit, reloaded(cursor))
    for taker in batch.sources {
      expect not history.last_items(sources[taker].min_gap).has(taker)
      owner = sources.find_where(it => it.reserved.has(history.size))
      if owner is some(i) and i != taker { expect sizes[i] == 0 and sources[i].when_empty == :skip }
      if sources[taker].weight == 0 {
        expect owner is some(i) and (i == taker or sources[i].stand_in == taker)
      }

      history.push(taker)
      sizes[taker] -= 1
    }

    cursor = batch.next
  }
}

test "a stand-in that can never be asked changes nothing" (
  drawn: List<Cramped>,
  owners: List<Some>,
) {
  var named = sources_of(drawn.first_items(5).map(widened), owners)
  for edit source in named {
    if source.stand_in is not none and not source.reserved.is_empty() { source.when_empty = :stop }
  }

  all = lists_of(drawn.first_items(5).map(it => 4 * it.size))
  unnamed = named.map(it => Source { ..it, stand_in: none })
  expect Plan.new(named).blend(all) == Plan.new(unnamed).blend(all)
}
