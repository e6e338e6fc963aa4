// While a source is empty, its reserved positions go to the others, and a spaced source can't keep
// up. It mustn't make up for that at their cost once those positions are taken again.

import blend { Source }
import ./helpers { Round, last_counts, last_sources }

const posts = Source { weight: 1, when_empty: :skip }
const videos = Source { weight: 5, when_empty: :skip, min_gap: 1 }
const unweighted = Source { weight: 0, when_empty: :skip }
const paid = Source { ..unweighted, reserved: List.filled_by(1500, i => 2 * i + 1) }

fn drought(
  sources: List<Source>,
  first: List<Size>,
  refill: List<Size>,
  size: Size = 1000,
) -> List<Round> {
  [Round { sources, added: first, limit: size }, Round { sources, added: refill, limit: 1200 }]
}

fn expect_about(counts: [Int], expected: [Int]) {
  expect counts.size == expected.size
  for i, count in counts { expect (count - expected[i]).abs() <= 2 }
}

test "posts get their share once paid items of weight 0 are refilled" {
  rounds = drought([posts, videos, paid], [3000, 3000, 0], [0, 0, 1000])
  expect_about(last_counts(rounds), [100, 500, 600])
  expect last_sources(rounds)[..20].has(0)
}

test "posts and videos get their shares once paid items that are over their own are refilled" {
  sources = [posts, videos, Source { ..paid, weight: 1 }]
  expect_about(last_counts(drought(sources, [3000, 3000, 500], [0, 0, 1000], 1400)), [
    100, 500, 600,
  ])
}

test "posts get their share once an empty stand-in is refilled" {
  sources = [posts, videos, Source { ..paid, stand_in: 3 }, unweighted]
  rounds = drought(sources, [3000, 3000, 0, 0], [0, 0, 0, 1000])
  expect_about(last_counts(rounds), [100, 500, 0, 600])
}

test "without a refill, videos go on catching up" {
  expect last_counts(drought([posts, videos, paid], [3000, 3000, 0], [])) == [600, 600, 0]
}
