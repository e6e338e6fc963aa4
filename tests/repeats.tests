// Pages through feeds whose lists overlap. These tests only look at what came out, and know nothing
// of turns.

import blend { KeyedBatch, Plan, Source }
import json
import ./drawing { Cramped, Few, Overlap, Some, sources_of, widened }
import ./helpers { key_of }

data Feed { drawn: List<Cramped>, owners: List<Some>, overlap: Overlap, memory: Some? }

fn Feed.sources(self) -> List<Source> { sources_of(@drawn.first_items(5).map(widened), @owners) }

fn Feed.lists(self) -> List<List<Text>> { @overlap.lists(@drawn.first_items(5).map(it => it.size)) }

fn Feed.refills(self, round: Size) -> List<List<Text>> {
  @overlap.lists(@drawn.first_items(5).map(it => it.refill), round)
}

fn Feed.blend_once(self, limit: Size? = none) -> KeyedBatch<Text> {
  Plan.new(@sources()).blend_by_key(@lists(), key_of, limit, memory: @memory)
}

// Blends one more page from the leftovers, and adds it to the batch.
fn Feed.add_page(self, edit all: KeyedBatch<Text>, limit: Size?) {
  page = Plan.new(@sources()).blend_by_key(all.leftovers, key_of, limit, all.next, @memory)
  all = KeyedBatch {
    ..page,
    items: all.items + page.items,
    sources: all.sources + page.sources,
    dropped: joined(all.dropped, page.dropped),
  }
}

fn joined(fronts: [List<Text>], backs: [List<Text>]) -> List<List<Text>> {
  List.filled_by(fronts.size, i => fronts[i] + backs[i])
}

fn Feed.is_repeat(self, item: Text, earlier: [Text]) -> Bool {
  key_of(item) is some(key)
    and earlier.last_items(@memory else earlier.size).any(it => key_of(it) == key)
}

test "no key is shown twice within the memory, and only repeats are dropped" (feed: Feed) {
  var all = feed.blend_once(limit: 0)
  for round in 1..60 {
    before = copy all
    feed.add_page(edit all, 1)
    for item in all.items[before.items.size..] { expect not feed.is_repeat(item, before.items) }
    for source, list in all.dropped {
      for item in list[before.dropped[source].size..] { expect feed.is_repeat(item, before.items) }
    }

    if round % 10 == 0 { all.leftovers = joined(all.leftovers, feed.refills(round)) }
  }
}

test "each item is in just one of the blend, the dropped and the leftovers, in its order" (
  feed: Feed,
  limit: Some?,
) {
  batch = feed.blend_once(limit)
  for source, list in feed.lists() {
    var shown = List<Text>()
    for at, item in batch.items {
      if batch.sources[at] == source { shown.push(item) }
    }

    used = list[..list.size - batch.leftovers[source].size]
    expect used + batch.leftovers[source] == list
    expect used.filter(it => shown.has(it)) == shown
    expect used.filter(it => not shown.has(it)) == batch.dropped[source]
  }
}

test "the items that are shown keep their gaps and reserved positions" (feed: Feed) {
  (sources, batch) = (feed.sources(), feed.blend_once())
  for position, taker in batch.sources {
    expect not batch.sources[..position].last_items(sources[taker].min_gap).has(taker)
    for index, source in sources {
      if index == taker or not source.reserved.has(position) { continue }
      expect source.when_empty == :skip and not batch.sources[position..].has(index)
      expect batch.leftovers[index].is_empty()
    }
  }
}

test "each full cycle holds the weighted counts, however much is dropped" (
  all_weights: List<Few>,
  overlap: Overlap,
  memory: Some?,
) {
  weights = all_weights.first_items(5)
  plan = Plan.new(weights.map(weight => Source { weight, when_empty: :stop }))
  sources = plan.blend_by_key(overlap.lists(weights.map(_ => 60)), key_of, memory: memory).sources
  size = weights.sum(it => Int(it))
  for cycle in sources.chunks(max(size, 1)).filter(it => it.size == size) {
    for source, weight in weights { expect cycle.count(it => it == source) == weight }
  }
}

test "batches by key give the same as blending once" (feed: Feed, limits: List<Few>) {
  var all = feed.blend_once(limit: 0)
  for limit in limits.first_items(12) { feed.add_page(edit all, limit) }
  feed.add_page(edit all, none)
  expect all == feed.blend_once()
  expect json.encode(all.next) == json.encode(feed.blend_once().next)
}

// A :stop source gets a few more items each time that it runs out. A :skip source is topped up
// with items until two have no key, so that it only runs out when it has nothing more.
test "refills by key give the same as having had the items all along" (feed: Feed) {
  var unfetched = feed.lists(), all = feed.blend_once(limit: 0)
  for edit list in all.leftovers { list.clear() }

  loop {
    for i, source in feed.sources() {
      while source.when_empty == :skip
          and not unfetched[i].is_empty()
          and all.leftovers[i].count(it => key_of(it) is none) < 2 {
        all.leftovers[i].push(unfetched[i].remove(0))
      }
    }

    feed.add_page(edit all, 1)
    if all.ending is :ran_out(i) and not unfetched[i].is_empty() {
      count = min(feed.drawn[i].refill + 1, unfetched[i].size)
      for _ in 0..count { all.leftovers[i].push(unfetched[i].remove(0)) }
    } else if all.ending != :full {
      break
    }
  }

  expect KeyedBatch { ..all, leftovers: joined(all.leftovers, unfetched) } == feed.blend_once()
}
