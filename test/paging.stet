// Checks in a built program that a page of a long plan takes about as long as one of a short plan.

import blend { Plan, Source }

// A page that's right takes a microsecond or two, so this leaves room for a busy machine.
const most_times_slower = 20

const posts = Source { weight: 5, when_empty: :stop }
const suggestions = Source { weight: 2, when_empty: :skip }

fn with_notices(count: Size) -> Plan {
  reserved: List<Size> = List.filled_by(count, i => 10 * i + 2)
  Plan.new([posts, suggestions, Source { weight: 0, when_empty: :skip, reserved }])
}

// Returns the best of many short runs, so that a pause in some of them doesn't count.
fn time_for_pages(plan: Plan) -> Duration {
  var cursor = plan.start(), best = 1h
  for _ in 0..20 {
    started = Clock.monotonic()
    for _ in 0..50 {
      cursor = plan.blend(List.filled(3, List.filled(40, 0)), limit: 20, from: cursor).next
    }

    best = min(best, Clock.monotonic() - started)
  }

  best
}

fn main() -> u8 {
  (short, long) = (time_for_pages(with_notices(10)), time_for_pages(with_notices(1_000_000)))
  Log.line("50 pages took {short} with ten reserved positions, and {long} with a million")
  if long > short * most_times_slower { 1 } else { 0 }
}
