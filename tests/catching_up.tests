// While a source is empty, its reserved positions go to the others, and a spaced source can't keep
// up. It mustn't make up for that at their cost once those positions are taken again.

import blend { Plan, Source }
import ./helpers { Round, last_counts, last_sources, lists_of, pattern_of }
import ./news_feed { house_items, news_feed, paid_items }

const posts = Source { weight: 1, when_empty: :skip }
const videos = Source { weight: 5, when_empty: :skip, min_gap: 1 }
const unweighted = Source { weight: 0, when_empty: :skip }
const paid = Source { ..unweighted, reserved: List.filled_by(1500, i => 2 * i + 1) }

fn drought(
  sources: List<Source>,
  first: List<Size>,
  refill: List<Size>,
  size: Size = 1000,
) -> List<Round> {
  [Round { sources, added: first, limit: size }, Round { sources, added: refill, limit: 1200 }]
}

fn expect_about(counts: [Int], expected: [Int]) {
  expect counts.size == expected.size
  for i, count in counts { expect (count - expected[i]).abs() <= 2 }
}

test "posts get their share once paid items of weight 0 are refilled" {
  rounds = drought([posts, videos, paid], [3000, 3000, 0], [0, 0, 1000])
  expect_about(last_counts(rounds), [100, 500, 600])
  expect last_sources(rounds)[..20].has(0)
}

test "posts and videos get their shares once paid items that are over their own are refilled" {
  sources = [posts, videos, Source { ..paid, weight: 1 }]
  expect_about(last_counts(drought(sources, [3000, 3000, 500], [0, 0, 1000], 1400)), [
    100, 500, 600,
  ])
}

test "posts get their share once an empty stand-in is refilled" {
  sources = [posts, videos, Source { ..paid, stand_in: 3 }, unweighted]
  rounds = drought(sources, [3000, 3000, 0, 0], [0, 0, 0, 1000])
  expect_about(last_counts(rounds), [100, 500, 0, 600])
}

test "without a refill, videos go on catching up" {
  expect last_counts(drought([posts, videos, paid], [3000, 3000, 0], [])) == [600, 600, 0]
}

test "posts that have a reserved position get their share too, whether or not it stays in the plan" {
  pinned = [Source { ..posts, reserved: [0] }, videos, paid]
  var rounds = drought(pinned, [3000, 3000, 0], [0, 0, 1000])
  if each(true, false) { rounds[1].sources[0] = posts }
  expect_about(last_counts(rounds), [100, 500, 600])
}

test "a refill ends catching up even if the posts are empty just then" {
  sources: List<Source> = [posts, videos, paid]
  rounds = [
    Round { sources, added: [500, 3000, 0], limit: 1000 },
    Round { sources, added: [0, 0, 1000], limit: 0 },
    Round { sources, added: [3000, 0, 0], limit: 1200 },
  ]

  expect_about(last_counts(rounds), [100, 500, 600])
}

test "making the empty source :stop counts as its refill" {
  var rounds = drought([posts, videos, paid], [3000, 3000, 0], [])
  rounds[1].sources[2].when_empty = :stop
  rounds.push(Round { ..rounds[1], added: [0, 0, 1000] })
  expect_about(last_counts(rounds), [100, 500, 600])
}

// These begin at position 1,001, when the videos are already far behind.
const late = Source { ..paid, reserved: paid.reserved[500..] }

test "videos go on catching up when reservations merely begin late" {
  expect last_counts(drought([posts, videos, late], [3000, 3000, 0], [0, 0, 1000])) == [0, 600, 600]
}

test "a position that a stand-in covered wasn't missed" {
  sources = [posts, videos, Source { ..late, stand_in: 3 }, unweighted]
  rounds = drought(sources, [3000, 3000, 0, 1000], [0, 0, 1000, 0], 1100)
  expect last_counts(rounds) == [0, 600, 600, 0]
}

test "an empty stand-in doesn't miss a position that its gap rules out" {
  once = Source { ..unweighted, reserved: [999], stand_in: 3 }
  house = Source { ..unweighted, min_gap: 2, reserved: [1001] }
  rest = Source { ..paid, reserved: paid.reserved[501..] }
  rounds = drought([posts, videos, once, house, rest], [3000, 3000, 0, 0, 1000], [0, 0, 0, 1, 0])
  expect last_counts(rounds) == [0, 600, 0, 1, 599]
}

// The house items cover 500 positions, run out for 200 more, and are refilled.
test "a stand-in that's over its share still waits after a refill, and doesn't set the pace" {
  house = Source { ..unweighted, weight: 1 }
  sources = [posts, videos, Source { ..paid, stand_in: 3 }, house]
  var rounds = drought(sources, [3000, 3000, 0, 500], [0, 0, 1000, 1000], 1400)
  if each(true, false) { rounds[1].sources[2] = paid }
  expect_about(last_counts(rounds), [100, 500, 600, 0])
}

test "it still waits where all the others have gaps" {
  sources = news_feed([house_items, paid_items(211)])
  rounds = drought(sources, [3000, 3000, 3000, 210, 0], [0, 0, 0, 1000, 0], 844)
  expect_about(last_counts(rounds), [571, 571, 57, 0, 0])
}

test "a former stand-in that's only ahead of spaced sources has its lead written off" {
  sources = news_feed([house_items, paid_items(211)])
  var rounds = drought(sources, [3000, 3000, 3000, 210, 0], [0, 0, 0, 1000, 0], 844)
  rounds[1].limit = 1100
  expect last_counts(rounds) == [524, 523, 53, 0, 0]

  rounds[1].sources[4].stand_in = none
  expect last_counts(rounds) == [501, 500, 50, 49, 0]
}

test "a refill that holds only a repeat ends catching up, even if it's never dropped" {
  plan = Plan.new([
    posts,
    Source { ..videos, weight: 3 },
    Source { ..unweighted, reserved: [11] },
    Source { ..unweighted, reserved: List.filled_by(14, i => 2 * i + 13) },
  ])

  first = plan.blend_by_key(lists_of([30, 30, 0, 30]), item => item, limit: 12)
  expect pattern_of(first.sources) == "ba".repeat(6)

  var lists = copy first.leftovers
  unrefilled = plan.blend_by_key(lists, item => item, limit: 16, from: first.next)
  expect pattern_of(unrefilled.sources) == "bd".repeat(8)

  lists[2].push("a0")
  refilled = plan.blend_by_key(lists, item => item, limit: 16, from: first.next)
  expect pattern_of(refilled.sources) == "bdbdbdbdadbdbdbd"
  expect refilled.dropped.all(list => list.is_empty())
}
