// Checks that the items and sources that a caller keeps from a batch take memory in proportion to
// that batch. A test fails if the work goes over its limit.

import blend { Plan, Source }
import tasks { Limits }
import ./drawing { Cramped, Some, sources_of, widened }

// Fetches posts ten at a time, and returns how many items and sources it has kept.
fn keep_a_thousand_batches(limit: Size?) -> (Int, Int) {
  plan =
    Plan.new([Source { weight: 5, when_empty: :stop }, Source { weight: 2, when_empty: :skip }])

  var lists: List<List<Text>> = [[], List.filled(10_000, "suggestion")]
  var cursor = plan.start(), kept = List<(List<Text>, List<Size>)>()
  for _ in 0..1000 {
    lists[0].grow_by(10, "post")
    batch = plan.blend(lists, limit, from: cursor)
    (lists, cursor) = (batch.leftovers, batch.next)
    kept.push((batch.items, batch.sources))
  }

  (kept.sum(it => it.0.size), kept.sum(it => it.1.size))
}

test "a thousand small batches from a long list fit in 8 MiB" {
  limit: Size? = each(none, 14_000)
  expect tasks.isolated(Limits { memory: 8 << 20 }, () => keep_a_thousand_batches(limit))
    == (14_000, 14_000)
}

const long = 3000

type Limit = absent | small(Some) | large | largest

fn Limit.size(self) -> Size? {
  match self {
    :absent => none
    :small(size) => size
    :large => long
    :largest => Size.largest()
  }
}

// By key, every item but the first few of each list is a repeat.
data Call { sizes: List<Size>, limit: Size?, is_by_key: Bool }

fn Call.items_and_sources(self, plan: Plan) -> (List<Int>, List<Size>) {
  lists = @sizes.map(size => List.filled_by(size, i => i))
  if @is_by_key {
    batch = plan.blend_by_key(lists, item => if item < 9 { none } else { "repeat" }, @limit)
    (batch.items, batch.sources)
  } else {
    batch = plan.blend(lists, @limit)
    (batch.items, batch.sources)
  }
}

test "what's kept of a batch is in proportion to it, however it ended and whatever was left" (
  drawn: [Cramped; 3],
  are_long: [Bool; 3],
  owners: List<Some>,
  limit: Limit,
  is_by_key: Bool,
) {
  plan = Plan.new(sources_of(drawn.map(widened), owners))
  sizes = List.filled_by(3, i => Size(if are_long[i] { long } else { drawn[i].size }))
  call = Call { sizes, limit: limit.size(), is_by_key }
  size = call.items_and_sources(plan).0.size

  // An item and its source take 16 bytes, and a list that grows by doubling may be half empty.
  batch_bytes = 2 * 16 * size + 256
  one_call_bytes = 4 * 16 * sizes.sum() + (32 << 10)
  count = 1 + 2000 / (size + 40)
  kept = tasks.isolated(
    Limits { memory: count * batch_bytes + one_call_bytes },
    () => List.filled_by(count, _ => call.items_and_sources(plan)).sum(it => it.0.size),
  )

  expect kept == count * size
}

test "a cursor holds no spare capacity for the keys that it has forgotten" {
  plan = Plan.new([Source { weight: 1, when_empty: :stop }])
  lists: List<List<Int>> = [List.filled_by(1000, i => i)]
  count = tasks.isolated(
    Limits { memory: 512 << 10 },
    () => List.filled_by(50, _ => plan.blend_by_key(lists, it => "{it}", memory: 5).next).size,
  )

  expect count == 50
}
