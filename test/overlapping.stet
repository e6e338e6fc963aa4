// Blends large lists by key in a built program, and checks that an item is checked as quickly among
// many remembered keys as among few.

import blend { Plan, Source }

const count = 250_000

// It takes a fraction of a second, and would take minutes if each key were searched for.
const time_limit = 5s

// A large index is a few times slower for missing the cache. A search would be a thousand times.
const most_times_slower = 30

fn equal_sources(source_count: Size) -> Plan {
  Plan.new(List.filled(source_count, Source { weight: 1, when_empty: :skip }))
}

fn keys_up_to(size: Size) -> List<Text> { List.filled_by(size, i => "post {i}") }

fn own_key(item: Text) -> Text? { item }

fn shows_four_equal_lists_once(memory: Size?) -> Bool {
  keys = keys_up_to(count)
  lists = List.filled(4, keys)
  started = Clock.monotonic()
  batch = equal_sources(4).blend_by_key(lists, own_key, memory: memory)
  time = Clock.monotonic() - started
  Log.line("showed {batch.items.size} items in {time}")

  time < time_limit
    and batch.items == keys
    and batch.sources == List.filled_by(count, i => Size(i % 4))
    and batch.dropped.sum(list => list.size) == 3 * count
    and batch.leftovers.all(list => list.is_empty())
}

// Returns the best of a few runs that each drop a million repeats of that many keys.
fn time_to_drop(key_count: Size, memory: Size?) -> Duration {
  (plan, keys) = (equal_sources(1), keys_up_to(key_count))
  cursor = plan.blend_by_key([keys], own_key).next
  repeats = List.filled(1_000_000 / key_count, keys).join([])

  var best = 1h
  for _ in 0..3 {
    lists: List<List<Text>> = [repeats]
    started = Clock.monotonic()
    _ = plan.blend_by_key(lists, own_key, from: cursor, memory: memory)
    best = min(best, Clock.monotonic() - started)
  }

  best
}

fn main() -> u8 {
  memories: [Size?; 2] = [none, count]
  for memory in memories {
    if not shows_four_equal_lists_once(memory) {
      Log.line("four equal lists were blended wrongly, or too slowly")
      return 1
    }

    (few, many) = (time_to_drop(100, memory), time_to_drop(count, memory))
    Log.line("a million repeats took {few} among 100 keys, and {many} among {count}")
    if many > few * most_times_slower { return 1 }
  }

  0
}
