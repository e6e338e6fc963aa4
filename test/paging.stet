// Checks in a built program that a page's time depends only on what README.md says: its size, the
// number of sources and the size of the lists. Those stay the same here, and all else is made huge.

import blend { Cursor, Plan, Source }

// A page that's right takes a few microseconds, so this leaves room for a busy machine.
const most_times_slower = 20

const posts = Source { weight: 5, when_empty: :stop }
const suggestions = Source { weight: 2, when_empty: :skip }
const notices = Source { weight: 0, when_empty: :skip }

// A feed of posts, suggestions and a third source, and the position where the timed pages begin.
data Feed { name: Text, third: Source, third_size: Size = 40, first_position: Size = 0 }

fn every_tenth(count: Size) -> List<Size> { List.filled_by(count, i => 10 * i + 2) }

fn huge_feeds() -> List<Feed> {
  reserving = Source { ..notices, reserved: every_tenth(1_000_000) }
  [
    Feed { name: "a million reserved positions", third: reserving },
    Feed { name: "those of a skipped source", third: reserving, third_size: 0 },
    Feed {
      name: "those with a stand-in",
      third: Source { ..reserving, stand_in: 1 },
      third_size: 0,
    },
    Feed { name: "those of a spaced source", third: Source { ..reserving, weight: 1, min_gap: 3 } },
    Feed { name: "those that are mostly past", third: reserving, first_position: 9_000_000 },
    Feed { name: "a huge gap", third: Source { ..notices, weight: 1, min_gap: 1 << 40 } },
    Feed { name: "a huge weight", third: Source { ..notices, weight: 999_999_993 } },
    Feed {
      name: "a huge weight that's skipped",
      third: Source { ..notices, weight: 999_999_993 },
      third_size: 0,
    },
  ]
}

fn cursor_at(plan: Plan, position: Size) -> Cursor {
  plan.blend(List.filled(3, List.filled(position, u8(0))), limit: position).next
}

// Returns the best of many short runs, so that a pause in some of them doesn't count.
fn Feed.time_for_pages(self) -> Duration {
  plan = Plan.new([posts, suggestions, @third])
  lists: List<List<Int>> = [List.filled(40, 0), List.filled(40, 0), List.filled(@third_size, 0)]
  var cursor = cursor_at(plan, @first_position), best = 1h
  for _ in 0..20 {
    started = Clock.monotonic()
    for _ in 0..50 {
      cursor = plan.blend(copy lists, limit: 20, from: cursor).next
    }

    best = min(best, Clock.monotonic() - started)
  }

  best
}

fn main() -> u8 {
  small = Feed { name: "ten notices", third: Source { ..notices, reserved: every_tenth(10) } }
  usual = small.time_for_pages()

  var code: u8 = 0
  for feed in huge_feeds() {
    time = feed.time_for_pages()
    if time > usual * most_times_slower {
      Log.line("50 pages took {time} with {feed.name}, and {usual} with {small.name}")
      code = 1
    }
  }

  code
}
