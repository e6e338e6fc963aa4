// Checks that the items and sources that a caller keeps from a batch take memory in proportion to
// that batch. A test fails if the work goes over its limit.

import blend { Plan, Source }
import tasks { Limits }

// Fetches posts ten at a time, and returns how many items and sources it has kept.
fn keep_a_thousand_batches(limit: Size?) -> (Int, Int) {
  plan =
    Plan.new([Source { weight: 5, when_empty: :stop }, Source { weight: 2, when_empty: :skip }])

  var lists: List<List<Text>> = [[], List.filled(10_000, "suggestion")]
  var cursor = plan.start(), kept = List<(List<Text>, List<Size>)>()
  for _ in 0..1000 {
    lists[0].grow_by(10, "post")
    batch = plan.blend(lists, limit, from: cursor)
    (lists, cursor) = (batch.leftovers, batch.next)
    kept.push((batch.items, batch.sources))
  }

  (kept.sum(it => it.0.size), kept.sum(it => it.1.size))
}

test "a thousand small batches from a long list fit in 8 MiB" {
  limit: Size? = each(none, 14_000)
  expect tasks.isolated(Limits { memory: 8 << 20 }, () => keep_a_thousand_batches(limit))
    == (14_000, 14_000)
}
