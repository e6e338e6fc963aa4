// Compares the package with a slow model, which works each position out from the blend so far.

import blend { Batch, Cursor, Ending, KeyedBatch, Plan, Source }
import ./drawing {
  Change, Cramped, Drawn, Few, Many, Overlap, Slots, Some, changing, is_reserving, sources_of,
  widened, with_cover,
}
import ./helpers { key_of, reloaded, saved_keys }

type Model {
  sources: List<Source>,
  lists: List<List<Text>>,
  forfeited: List<Int>,
  away: Set<Int> = Set(),     // The sources that have forfeited a turn since they last had items.
  missing: Set<Int> = Set(),  // Those that have missed a reserved position since then.
  placed: List<Size> = [],    // The source of each item that's in a reserved position.
  items: List<Text> = [],
  history: List<Size> = [],
  keys: List<Text?> = [],            // The key that's remembered for each position.
  dropped: List<(Size, Text)> = [],  // What the latest batch dropped, each with its source.
}

type Keying = without_keys | by_key(memory: Some?)

fn Model.turns(self, source: Int) -> Int { @history.count(it => it == source) + @forfeited[source] }

fn Model.is_skipped(self, source: Int) -> Bool {
  @lists[source].is_empty() and @sources[source].when_empty == :skip
}

fn Model.is_ready(self, source: Int) -> Bool { @sources[source].weight > 0 and @may_go(source) }

fn Model.may_go(self, source: Int) -> Bool { not @is_skipped(source) and @has_room(source) }

fn Model.has_room(self, source: Int) -> Bool {
  rules = @sources[source]
  here = @history.size
  not @history.last_items(rules.min_gap).has(source)
    and not rules.reserved.any(position => here < position <= here + rules.min_gap)
}

fn Model.is_permitted(self, source: Int) -> Bool { @is_ready(source) and not @is_far_ahead(source) }

// Only a source that gets reserved positions, or has had any, is asked. So this also shows that no
// other sits out.
fn Model.is_far_ahead(self, source: Int) -> Bool {
  if not is_reserving(@sources, source) and not @placed.has(source) { return false }

  any other in 0..@sources.size { @is_ready(other) and @is_far_ahead_of(source, other) }
}

fn Model.is_far_ahead_of(self, source: Int, other: Int) -> Bool {
  F64(@turns(source) - 1) / F64(@sources[source].weight)
    >= F64(@turns(other) + @sources.size / 2) / F64(@sources[other].weight)
}

// How many items a source is behind. Floats are rounded to 9 places, so that a tie is a tie.
fn Model.behind(self, source: Int, permitted: [Int]) -> F64 {
  fraction = F64(@sources[source].weight) / F64(permitted.sum(it => @sources[it].weight))
  share = fraction * F64(permitted.sum(it => @turns(it)) + 1)
  ((share - F64(@turns(source))) * 1e9).round()
}

// Returns whether it forfeited any turns.
fn Model.forfeit_up_to(edit self, source: Int, pace: Int, left_out: Int = 0) -> Bool {
  (before, turns) = (@turns(source), @turns(pace) - left_out)
  while (@turns(source) + 1) * @sources[pace].weight <= turns * @sources[source].weight {
    @forfeited[source] += 1
  }

  @turns(source) > before
}

fn Model.is_repeat(self, item: Text, keying: Keying) -> Bool {
  :by_key(memory) = keying else return false
  key_of(item) is not none and @keys.last_items(memory else @keys.size).has(key_of(item))
}

// Adds one item, or says why it can't.
fn Model.step(edit self, keying: Keying) -> Ending? {
  all = List.filled_by(@sources.size, source => source)
  reservers = all.filter(it => @sources[it].reserved.has(@history.size))
  stand_ins = reservers.filter(it => @is_skipped(it)).filter_map(it => @sources[it].stand_in)
  owners = all.filter(
    it => (reservers.has(it) and not @is_skipped(it)) or (stand_ins.has(it) and @may_go(it))
  )
  permitted = all.filter(it => @is_permitted(it))
  most_behind = permitted.map(it => @behind(it, permitted)).max()
  furthest = permitted.filter(it => @behind(it, permitted) == most_behind)

  source = (owners + furthest).first() else return :none_permitted
  while @lists[source].first() is some(item) and @is_repeat(item, keying) {
    @dropped.push((source, @lists[source].remove(0)))
  }

  if @is_skipped(source) { return @step(keying) }
  if @lists[source].is_empty() { return :ran_out(source) }

  for other in all.filter(it => owners.is_empty() and @is_skipped(it)) {
    if @forfeit_up_to(other, source) { @away.add(other) }
    if reservers.has(other) or (stand_ins.has(other) and @has_room(other)) { @missing.add(other) }
  }

  if not owners.is_empty() { @placed.push(source) }

  @keys.push(if keying is :by_key(_) { key_of(@lists[source][0]) } else { none })
  @items.push(@lists[source].remove(0))
  @history.push(source)
  none
}

// Brings every spaced source up to every source that isn't far ahead of one without a gap.
fn Model.stop_catching_up(edit self) {
  weighted = List.filled_by(@sources.size, source => source).filter(it => @sources[it].weight > 0)
  for pace in weighted {
    if weighted.any(it => @sources[it].min_gap == 0 and @is_far_ahead_of(pace, it)) { continue }

    has_rules = @sources[pace].min_gap > 0 or is_reserving(@sources, pace)
    left_out = 1 + if has_rules { @placed.count(it => it == pace) } else { 0 }
    for spaced in weighted.filter(it => @sources[it].min_gap > 0) {
      _ = @forfeit_up_to(spaced, pace, left_out)
    }
  }
}

fn Model.fill(edit self, limit: Size, keying: Keying) -> Ending {
  @dropped.clear()
  all = List.filled_by(@sources.size, source => source)
  for back in all.filter(it => @away.has(it) and not @is_skipped(it)) {
    _ = @away.swap_remove(back)
    for spaced in all.filter(it => @sources[it].min_gap > 0) { _ = @forfeit_up_to(spaced, back) }
  }

  if @missing.any(it => not @is_skipped(it)) { @stop_catching_up() }
  @missing = Set.of(all.filter(it => @missing.has(it) and @is_skipped(it)))

  var ending = Ending.full
  for _ in 0..limit {
    ending = @step(keying) else continue
    break
  }

  if keying is :by_key(some(memory)) {
    for position in 0..@keys.size - memory { @keys[position] = none }
  }

  ending
}

fn Model.dropped_by(self, source: Size) -> List<Text> {
  @dropped.filter(it => it.0 == source).map(it => it.1)
}

fn Model.remembered(self) -> List<(Text, Size)> {
  var remembered = List<(Text, Size)>()
  for position, it in @keys {
    if it is some(key) { remembered.push((key, position)) }
  }

  remembered
}

// One batch, and whether the lists are refilled after it.
data Request { limit: Many, keying: Keying, is_refilled: Bool }

// Any changes are made before the third batch. Each batch starts from a cursor that was saved.
fn check_against_model(
  drawn: [Drawn],
  owners: [Some],
  requests: [Request],
  overlap: Overlap = Overlap { letters: 0, seed: 0 },
  changes: [Change?] = [],
) {
  sources = sources_of(drawn, owners)
  var plan = Plan.new(sources)
  var lists = overlap.lists(drawn.map(it => it.size)), cursor = plan.start()
  var model = Model { sources, lists, forfeited: List.filled(drawn.size, 0) }

  for number, request in requests {
    if number == 2 {
      model.sources = changing(sources, changes)[1]
      plan = Plan.new(model.sources)
    }

    ending = model.fill(request.limit, request.keying)
    batch = request.blend(plan, lists, reloaded(cursor))
    expect batch.items == model.items[cursor.position..]
    expect batch.sources == model.history[cursor.position..]
    expect batch.dropped == List.filled_by(sources.size, source => model.dropped_by(source))
    expect batch.leftovers == model.lists and batch.ending == ending
    expect saved_keys(batch.next) == model.remembered()

    if request.is_refilled {
      for source, more in overlap.lists(drawn.map(it => it.refill), number + 1) {
        model.lists[source] += more
      }
    }

    (lists, cursor) = (model.lists, batch.next)
  }
}

fn Request.blend(self, plan: Plan, lists: List<List<Text>>, from: Cursor) -> KeyedBatch<Text> {
  if @keying is :by_key(memory) {
    return plan.blend_by_key(lists, key_of, @limit, from, memory)
  }

  Batch { items, sources, leftovers, next, ending } = plan.blend(lists, @limit, from)
  KeyedBatch { items, sources, dropped: lists.map(_ => List<Text>()), leftovers, next, ending }
}

// The lists are refilled after every other batch, so that a source has time to run dry.
fn without_keys(limits: [Many]) -> List<Request> {
  List.filled_by(limits.size, i => Request {
    limit: limits[i],
    keying: :without_keys,
    is_refilled: i % 2 == 1,
  })
}

// Limits are drawn small here, so that a memory spans several batches.
fn with_any_keying(drawn: [(Some, Keying, Bool)]) -> List<Request> {
  drawn.first_items(8).map(((limit, keying, is_refilled)) => Request { limit, keying, is_refilled })
}

test "batches with refills agree with the model" (
  drawn: List<Cramped>,
  owners: List<Some>,
  limits: List<Some>,
) {
  requests = without_keys(limits.map(it => Many(it)))
  check_against_model(drawn.first_items(5).map(widened), owners, requests)
}

test "large weights, long gaps and recurring slots agree with the model" (
  drawn: List<Drawn>,
  owners: List<Some>,
  limits: List<Many>,
) {
  check_against_model(drawn.first_items(6), owners, without_keys(limits.first_items(8)))
}

test "a feed of 80, 15 and 5 agrees with the model" {
  posts = Drawn {
    weight: 80,
    when_empty: each(:stop, :skip),
    min_gap: none,
    slots: none,
    size: 100,
    refill: 70,
  }

  suggestions = Drawn { ..posts, weight: 15, when_empty: :skip, size: each(5, 100), refill: 20 }
  promotions = Drawn {
    ..suggestions,
    weight: 5,
    min_gap: each(0, 9, 19, 30),
    slots: each(none, Slots { first: 2, between: 9 }),
  }

  check_against_model([posts, suggestions, promotions], [], without_keys([50; 8]))
}

test "plans with a busy stand-in agree with the model" (
  between: Few,
  paid: Cramped,
  others: List<Cramped>,
  owners: List<Some>,
  limits: List<Some>,
) {
  requests = without_keys(limits.first_items(8).map(it => Many(it)))
  check_against_model(with_cover(between, paid, others), owners, requests)
}

test "plans that change on the way agree with the model" (
  between: Few,
  paid: Cramped,
  others: List<Cramped>,
  owners: List<Some>,
  limits: [Many; 6],
  changes: List<Change?>,
) {
  drawn = with_cover(between, paid, others)
  check_against_model(drawn, owners, without_keys(limits), changes: changes)
}

test "batches by key agree with the model, whatever their memories" (
  drawn: List<Cramped>,
  owners: List<Some>,
  overlap: Overlap,
  requests: List<(Some, Keying, Bool)>,
) {
  check_against_model(drawn.first_items(5).map(widened), owners, with_any_keying(requests), overlap)
}

test "with large weights and long gaps, batches by key agree with the model" (
  drawn: List<Drawn>,
  owners: List<Some>,
  overlap: Overlap,
  requests: List<(Some, Keying, Bool)>,
) {
  check_against_model(drawn.first_items(6), owners, with_any_keying(requests), overlap)
}

test "with a busy stand-in, batches by key agree with the model" (
  between: Few,
  paid: Cramped,
  others: List<Cramped>,
  overlap: Overlap,
  requests: List<(Some, Keying, Bool)>,
) {
  check_against_model(with_cover(between, paid, others), [], with_any_keying(requests), overlap)
}
