// Checks that no source floods the blend or is starved, whatever the others do. These tests only
// count what came out, and know nothing of turns or of how they're forfeited.

import blend { Plan, Source }
import ./drawing {
  Cramped, Drawn, Few, Many, Overlap, Slots, Some, is_placed_at, is_reserving, led_by, sources_of,
  widened,
}
import ./helpers { key_of, lists_of, pattern }

// A call with new lists. A source whose size is none has more items than the page can use.
data Page { limit: Many, sizes: [Some?; 6] }

// One position of a blend, which sources had no items left when it was filled, and which were given
// any since the position before.
data Filled { source: Size, is_empty: List<Bool>, is_stocked: List<Bool> }

fn Filled.is_skipped(self, sources: [Source], source: Size) -> Bool {
  @is_empty[source] and sources[source].when_empty == :skip
}

fn note_stock(edit is_stocked: List<Bool>, sizes: [Size]) {
  for i, size in sizes {
    if size > 0 { is_stocked[i] = true }
  }
}

fn run(sources: [Source], pages: [Page]) -> List<Filled> {
  plan = Plan.new(sources)
  var cursor = plan.start(), history = List<Filled>()
  var is_stocked = List.filled(sources.size, false)
  for page in pages {
    var sizes = List.filled_by(sources.size, i => Size(page.sizes[i] else page.limit))
    note_stock(edit is_stocked, sizes)
    batch = plan.blend(sizes.map(size => List.filled(size, 0)), page.limit, from: cursor)
    for source in batch.sources {
      history.push(Filled { source, is_empty: sizes.map(size => size == 0), is_stocked })
      is_stocked.fill(false)
      sizes[source] -= 1
    }

    cursor = batch.next
  }

  history
}

// The same by key. It fills one position at a time, to see when dropping has emptied a list.
fn run_by_key(sources: [Source], pages: [Page], overlap: Overlap) -> List<Filled> {
  plan = Plan.new(sources)
  var cursor = plan.start(), history = List<Filled>()
  var is_stocked = List.filled(sources.size, false)
  for round, page in pages {
    sizes = page.sizes[..sources.size]
    var lists = overlap.lists(sizes.map(size => Size(size else 10)), round)
    for i, size in sizes {
      if size is none { lists[i].grow_by(page.limit, "*") }
    }

    if page.limit > 0 { note_stock(edit is_stocked, lists.map(list => list.size)) }
    for _ in 0..page.limit {
      batch = plan.blend_by_key(lists, key_of, limit: 1, from: cursor)
      (lists, cursor) = (batch.leftovers, batch.next)
      [source] = batch.sources else break
      is_empty = List.filled_by(lists.size, i => i != source and lists[i].is_empty())
      history.push(Filled { source, is_empty, is_stocked })
      is_stocked.fill(false)
    }
  }

  history
}

// The bound in README.md: with a few items taken off a's count and added to b's, `a` is under their
// ratio. The reserved positions that it gets aren't counted. It's checked for every stretch that
// begins where `can_begin_at` allows, and in which `b` isn't skipped.
fn check_bound(
  sources: [Source],
  history: [Filled],
  a: Size,
  b: Size,
  can_begin_at: fn(Int) -> Bool,
) {
  (weight_a, weight_b) = (sources[a].weight, sources[b].weight)
  slack = 1 + sources.size / 2

  // The most that count_a * weight_b - count_b * weight_a is, in any such stretch that ends here.
  var excess: Int? = none
  for position, it in history {
    if can_begin_at(position) { excess = max(excess else 0, 0) }
    if it.is_skipped(sources, b) { excess = none }

    var most = excess else continue
    if it.source == a and not is_placed_at(sources, a, position) { most += weight_b }
    if it.source == b { most -= weight_a }
    expect most < slack * (weight_a + weight_b)
    excess = most
  }
}

// Returns the positions that follow the refill of a source that had left a reserved position to the
// others, or of an empty stand-in that would have covered one.
fn refills_after_a_miss(sources: [Source], history: [Filled]) -> Set<Int> {
  var missing = Set<Int>(), refills = Set<Int>()
  for position, it in history {
    if missing.any(i => it.is_stocked[i]) { refills.add(position) }
    missing.retain(i => not it.is_stocked[i])

    owner = sources.find_where(source => source.reserved.has(position)) else continue
    if it.source == owner or sources[owner].stand_in == it.source { continue }
    missing.add(owner)

    stand_in = sources[owner].stand_in else continue
    gap = sources[stand_in].min_gap
    is_too_close = history[..position].last_items(gap).any(earlier => earlier.source == stand_in)
      or sources[stand_in].reserved.any(later => position < later <= position + gap)
    if not is_too_close { missing.add(stand_in) }
  }

  refills
}

fn check_ratios(sources: [Source], pages: [Page]) { check_history(sources, run(sources, pages)) }

fn check_history(sources: [Source], history: [Filled]) {
  refills = refills_after_a_miss(sources, history)
  for b, plain in sources {
    if plain.weight == 0 or plain.min_gap > 0 or is_reserving(sources, b) { continue }
    for a, other in sources {
      if a == b { continue }

      // A spaced source may catch up on what its gap cost it. But it may not catch up on what it
      // missed while it was skipped, or on anything after one of those refills.
      check_bound(sources, history, a, b, position => {
        follows_its_absence = history.get(position - 1) is some(last)
          and last.source == b
          and last.is_skipped(sources, a)

        other.min_gap == 0 or follows_its_absence or refills.has(position)
      })
    }
  }
}

test "small plans keep their ratios as lists come and go" (
  drawn: List<Cramped>,
  owners: List<Some>,
  pages: List<Page>,
) {
  check_ratios(sources_of(drawn.first_items(5).map(widened), owners), pages.first_items(8))
}

test "the items that are shown by key keep their ratios, as lists of repeats come and go" (
  weights: (Few, Few),
  drawn: List<Cramped>,
  owners: List<Some>,
  overlap: Overlap,
  pages: List<Page>,
) {
  others = sources_of(drawn.first_items(3).map(widened), owners)
  var sources = led_by(Source { ..posts, weight: weights.0 + 1 }, others)
  sources.push(Source { ..posts, weight: weights.1 + 1 })
  check_history(sources, run_by_key(sources, pages.first_items(6), overlap))
}

const posts = Source { weight: 80, when_empty: :skip }
const suggestions = Source { weight: 15, when_empty: :skip }
const promotions = Source { weight: 5, when_empty: :skip }
const plenty = Page { limit: 100, sizes: [none; 6] }

// A few items from every source, then pages on which one has none, and then its refill.
fn drought(source: Size, start: Many, page_count: Size) -> List<Page> {
  var dry = plenty
  dry.sizes[source] = 0
  List.filled(1, Page { ..plenty, limit: start }) + List.filled(page_count, dry) + [plenty, plenty]
}

// Two of the sources have no placement rules, so that there's always a ratio to check.
test "large plans keep their ratios through a drought, and as lists come and go" (
  weights: (Many, Many),
  drawn: List<Drawn>,
  dry: Size,
  start: Many,
  pages: List<Page>,
) {
  others = sources_of(drawn.first_items(4), [])
  var sources = led_by(Source { ..posts, weight: weights.0 + 1 }, others)
  sources.push(Source { ..posts, weight: weights.1 + 1 })
  check_ratios(sources, drought(dry % sources.size, start, 3) + pages.first_items(4))
}

// The first source reserves a lot, and the second may be its stand-in. Both are empty for two
// pages, and then one or both are refilled. The last two are a spaced source and a plain one.
test "spaced sources keep their ratios once a source that missed reserved positions is refilled" (
  weights: (Few, Many, Few),
  spacing: (Few, Few),
  has_stand_in: Bool,
  drawn: (Cramped, Cramped?),
  still_empty: Few,
  pages: List<Page>,
  overlap: Overlap?,
) {
  plain = Drawn {
    weight: weights.0 + 1,
    when_empty: :skip,
    min_gap: none,
    slots: none,
    size: 0,
    refill: 0,
  }

  spaced = Drawn { ..plain, weight: max(weights.1, 1), min_gap: spacing.0 + 1 }
  slots = Slots { first: 1, between: spacing.1 + 1 }
  var all: List<Drawn> = [
    Drawn { ..plain, weight: weights.2, slots, stand_in: if has_stand_in { 1 } else { none } },
    Drawn { ..widened(drawn.0), when_empty: :skip },
  ]

  if drawn.1 is some(other) { all.push(widened(other)) }
  sources = sources_of(all + [spaced, plain], [])

  dry = Page { ..plenty, sizes: [0, 0, none, none, none, none] }
  var refilled = plenty
  if still_empty < 2 { refilled.sizes[still_empty] = 0 }
  feed = List.filled(2, dry) + [refilled] + pages.first_items(3)
  check_history(
    sources,
    if overlap is some(it) { run_by_key(sources, feed, it) } else { run(sources, feed) },
  )
}

// Whether the first source has missed a whole turn, in a history where it has had one drought.
fn has_missed_a_turn(sources: [Source], history: [Filled]) -> Bool {
  var counts = List.filled(sources.size, 0)
  for position, it in history {
    taker = sources[it.source]
    is_past = counts[it.source] * sources[0].weight >= (counts[0] + 1) * taker.weight
    if it.is_empty[0] and is_past and not is_placed_at(sources, it.source, position) { return true }
    counts[it.source] += 1
  }

  false
}

// A drought costs a source only the turns that it missed. From its refill on, every other source
// keeps the bound against it, whatever rules that one has.
fn check_comeback(sources: [Source], start: Many, dry_size: Many, pages: [Page]) {
  var dry = Page { ..plenty, limit: dry_size }
  dry.sizes[0] = 0
  before: List<Page> = [Page { ..plenty, limit: start }, dry]
  past = run(sources, before)
  if not has_missed_a_turn(sources, past) { return }

  var after = List.filled(2, plenty) + pages
  for edit page in after { page.sizes[0] = none }

  history = run(sources, before + after)
  for a in 1..sources.size {
    check_bound(sources, history, a, 0, position => position == past.size)
  }
}

test "a refilled source gets its share back in a small plan" (
  weight: Few,
  drawn: List<Cramped>,
  owners: List<Some>,
  sizes: (Many, Many),
  pages: List<Page>,
) {
  others = sources_of(drawn.first_items(4).map(widened), owners)
  sources = led_by(Source { ..posts, weight: weight + 1 }, others)
  check_comeback(sources, sizes.0, sizes.1, pages.first_items(4))
}

test "a refilled source gets its share back in a large plan" (
  weight: Many,
  drawn: List<Drawn>,
  sizes: (Many, Many),
  pages: List<Page>,
) {
  others = sources_of(drawn.first_items(5), [])
  sources = led_by(Source { ..posts, weight: weight + 1 }, others)
  check_comeback(sources, sizes.0, sizes.1, pages.first_items(4))
}

test "a feed of 80, 15 and 5 keeps its ratios through a long drought" {
  placed = each(
    promotions,
    Source { ..promotions, min_gap: 40 },
    Source { ..promotions, reserved: List.filled_by(800, i => 3 * i + 2) },
  )

  check_ratios([posts, suggestions, placed], drought(each(0..3), each(0, 7, 13), 20))
}

test "posts don't flood back in a feed whose promotions have reserved more than their share" {
  every_tenth = Source { ..promotions, weight: 1, reserved: List.filled_by(110, i => 10 * i + 2) }
  plan = Plan.new([posts, suggestions, every_tenth])
  dry = plan.blend(lists_of([0, 1000, 1000]), limit: 1000)
  page = pattern(plan.blend(lists_of([100, 100, 100]), limit: 100, from: dry.next))

  // Sharing 90 positions by 80 to 15 gives 75.8 and 14.2, and a suggestion has only just been
  // shown.
  expect (page.count("a"), page.count("b"), page.count("c")) == (77, 13, 10)
}

test "posts get their share back after a short drought, in a feed whose suggestions have a gap" {
  spaced = Source { ..suggestions, min_gap: 2 }
  every_tenth = Source { ..promotions, weight: 1, reserved: List.filled_by(300, i => 10 * i + 2) }
  plan = Plan.new([posts, spaced, every_tenth])
  first = plan.blend(lists_of([1000; 3]), limit: 1000)
  dry = plan.blend(lists_of([0, 2, 2]), limit: 2, from: first.next)
  rest = pattern(plan.blend(lists_of([1000; 3]), limit: 1000, from: dry.next))

  // Sharing 900 positions by 80 to 15 gives 757.9 and 142.1.
  expect (rest.count("a"), rest.count("b"), rest.count("c")) == (758, 142, 100)
}

test "posts get their share back after pages on which they had only repeats" {
  plan = Plan.new([posts, Source { ..suggestions, min_gap: each(0, 2) }, promotions])
  var cursor = plan.blend_by_key([["p"], [], []], key_of).next
  fresh: List<Text> = List.filled(100, "*")
  for _ in 0..50 {
    cursor = plan.blend_by_key([["p"], fresh, fresh], key_of, 20, cursor).next
  }

  page = plan.blend_by_key([fresh, fresh, fresh], key_of, 100, cursor).sources
  for source, weight in [80, 15, 5] { expect (page.count(it => it == source) - weight).abs() <= 1 }
}
