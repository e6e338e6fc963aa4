// Blends millions of items in a built program. A slip that made the work quadratic in the items or
// in the reserved positions would keep this from ending.

import blend { Plan, Source }

const count = 2_000_000

const notices = Source { weight: 0, when_empty: :skip }

fn every_tenth() -> List<Size> { List.filled_by(count / 10, i => 10 * i + 2) }

// Half of the notices are missing, and a spaced source stands in for them.
fn covers_for_missing_notices() -> Bool {
  plan = Plan.new([
    Source { weight: 1, when_empty: :stop },
    Source { ..notices, reserved: every_tenth(), stand_in: 2 },
    Source { ..notices, min_gap: 9 },
  ])

  lists = [count, count / 20, count].map(size => List.filled_by(size, i => i))
  started = Clock.monotonic()
  batch = plan.blend(lists, limit: count)
  Log.line("blended {batch.items.size} items with a stand-in in {Clock.monotonic() - started}")

  batch.sources
    == List.filled_by(count, i => Size(if i % 10 != 2 { 0 } else if i < count / 2 { 1 } else { 2 }))
}

// The notices miss every other position of one batch, and are refilled for the next.
fn keeps_the_ratio_after_a_drought() -> Bool {
  plan = Plan.new([
    Source { weight: 1, when_empty: :stop },
    Source { weight: 5, when_empty: :stop, min_gap: 1 },
    Source { ..notices, reserved: List.filled_by(count, i => 2 * i + 1) },
  ])

  dry = plan.blend([count, count, 0].map(size => List.filled(size, 0)), limit: count)
  batch = plan.blend(List.filled(3, List.filled(count, 0)), limit: count, from: dry.next)
  (batch.sources.count(it => it == 0) - count / 12).abs() <= 2
}

fn main() -> u8 {
  if not keeps_the_ratio_after_a_drought() {
    Log.line("the posts didn't get their share after the refill")
    return 1
  }

  if not covers_for_missing_notices() {
    Log.line("the stand-in got the wrong positions")
    return 1
  }

  plan = Plan.new([
    Source { weight: 5, when_empty: :stop },
    Source { weight: 2, when_empty: :skip },
    Source { weight: 2, when_empty: :skip, min_gap: 5 },
    Source { ..notices, reserved: every_tenth() },
  ])

  lists = List.filled(4, List.filled_by(count, i => i))
  started = Clock.monotonic()
  batch = plan.blend(lists, limit: count)
  Log.line("blended {batch.items.size} items in {Clock.monotonic() - started}")

  var counts = [0; 4]
  for position, source in batch.sources {
    if batch.items[position] != counts[source] or (source == 3) != (position % 10 == 2) {
      Log.line("the wrong item is at position {position}")
      return 1
    }

    counts[source] += 1
  }

  if batch.items.size != count or (2 * counts[0] - 5 * counts[1]).abs() > 10 {
    Log.line("the counts are wrong: {counts}")
    return 1
  }

  0
}
