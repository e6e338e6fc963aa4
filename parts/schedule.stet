// Decides which source fills each position. It never sees the items, only how many there are.
//
// Keep generic code out of this file and the others that it calls. Their guards need claims, and a
// caller's release checks generic code again without those. test/release.sh tests that.

part of blend

// One source while a batch is being scheduled. Its rules are borrowed from the plan, which may
// reserve far more positions than a batch has.
type Lane { source: read Source, is_stand_in: Bool, progress: Progress, remaining: Size }

type Schedule { position: Size, lanes: List<Lane> }

fn Schedule.new(plan: Plan, cursor: Cursor, sizes: [Size]) -> Schedule {
  proved require plan.accepts(cursor) and sizes.size == plan.sources.size
  claim result.is_valid()

  lanes = List.filled_by(sizes.size, i => Lane {
    source: plan.sources[i],
    is_stand_in: plan.is_stand_in[i],
    progress: cursor.progress[i],
    remaining: sizes[i],
  })

  Schedule { position: cursor.position, lanes }
}

fn Schedule.cursor(self, take shown: List<ShownKey>) -> Cursor {
  proved require every it in shown { it.position < @position }

  Cursor { position: @position, progress: @lanes.map(lane => lane.progress), shown }
}

// A batch may end long before its lists do, so one that's larger than this grows as it goes.
const max_capacity = 1 << 20

// How many items to allocate for at the start of a batch. Too many or too few only cost a copy.
fn Schedule.batch_capacity(self, limit: Size?) -> Size {
  proved require @is_valid()

  all_weight = @lanes.sum(lane => i128(lane.source.weight))
  var capacity =
    min(@lanes.sum(lane => i128(lane.remaining)), min(limit else max_capacity, max_capacity))
  for lane in @lanes {
    if lane.source.when_empty == :skip or lane.source.weight == 0 or lane.source.min_gap > 0 {
      continue
    }

    // The batch ends when this source runs out. Half as much again allows for reserved positions.
    expected = (i128(lane.remaining) + 1) * all_weight / lane.source.weight
    capacity = min(capacity, expected + expected / 2)
  }

  Size(capacity)
}

// Gives the next position to the source that's due. `is_owner` says that the position was kept for
// it, as the reserver or its stand-in. Otherwise it's a turn by weight, and any reserver missed it.
inline fn Schedule.take_turn(edit self, due: Size, reserver: Size?, is_owner: Bool) {
  proved require @is_valid() and @position < 1 << 56
  proved require @state().due() == due and @lanes[due].remaining > 0
  proved require reserver == @state().reserver() and is_owner == (@state().owner() is not none)
  claim @is_valid() and @has_sources_of(old self) and @position == old @position + 1
  claim @state() == (old self).state().next()
  claim every i, lane in old @lanes {
    @lanes[i].remaining == lane.remaining - if i == due { 1 } else { 0 }
  }

  if not is_owner {
    if reserver is some(index) { @miss_position(index) }
    @forfeit_skipped_turns(due)
  }

  @advance(due, is_owner)
}

fn Lane.is_skipped(self) -> Bool { @remaining == 0 and @source.when_empty == :skip }

// Returns the source that has reserved the next position.
fn Schedule.reserver(self) -> Size? {
  proved require @is_valid()
  claim result == @state().reserver()

  @lanes.find_where(lane => lane.source.next_reserved(@position) == @position)
}

// Returns the source that the next position is kept for. If the one that reserved it is skipped,
// that's the stand-in that covers for it, if any.
fn Schedule.owner(self, reserver: Size?) -> Size? {
  proved require @is_valid() and reserver == @state().reserver()
  claim result == @state().owner()

  lane = @lanes[try reserver]
  if not lane.is_skipped() { return reserver }
  if @is_covered(lane) { lane.source.stand_in } else { none }
}

// Whether the lane has a stand-in that may take the next position. An empty one that isn't skipped
// may, so that the batch stops there.
fn Schedule.is_covered(self, lane: Lane) -> Bool {
  proved require @is_valid() and lane.source.has_stand_in_among(@lanes.size)
  claim result == @state().is_covered(lane.standing())

  stand_in = @lanes[lane.source.stand_in else return false]
  not stand_in.is_skipped() and stand_in.has_room_at(@position)
}

// Whether an item here would be a gap away from its latest, and from its next reserved position.
fn Lane.has_room_at(self, position: Size) -> Bool {
  proved require @source.is_valid()
  claim result == @standing().has_room_at(position)

  @source.is_spaced(@progress.last_position, position)
    and @source.is_spaced(position, @source.next_reserved(position))
}

// Notes that the next position goes to the others because the source that reserved it is empty. A
// stand-in that has room for it must be empty too.
fn Schedule.miss_position(edit self, reserver: Size) {
  proved require @is_valid() and @state().reserver() == reserver and @state().owner() is none
  claim @is_valid() and @position == old @position
  claim @state().standings == (old self).state().with_misses()

  @lanes[reserver].progress.missed_position = @position
  edit stand_in = @lanes[@lanes[reserver].source.stand_in else return]
  if stand_in.has_room_at(@position) { stand_in.progress.missed_position = @position }
}

// Keeps each skipped source level with the one that's about to take a turn. Otherwise it would fall
// ever further behind, and flood the blend as soon as it was refilled.
fn Schedule.forfeit_skipped_turns(edit self, due: Size) {
  proved require @is_valid() and due < @lanes.size and @lanes[due].source.weight > 0
  claim @is_valid()
  claim @state().standings
    == (old self).state().standings.map(it => it.level_with((old @lanes)[due].standing()))

  pace = @lanes[due].cycles()
  for edit lane in @lanes {
    invariant every i, it in @lanes {
      it.source == (old @lanes)[i].source and it.source.accepts(it.progress, @position)
    }

    if lane.is_skipped() {
      proof pace_is_possible(pace, lane.source.weight, @position)
      level = pace.turns_at(lane.source.weight)
      if level > lane.progress.turns {
        lane.progress.turns = level
        lane.progress.awaits_refill = true
      }
    }
  }
}

// Gives the next position to a source that has an item.
fn Schedule.advance(edit self, chosen: Size, is_owner: Bool) {
  proved require @is_valid() and @position < 1 << 56
  proved require chosen < @lanes.size and @lanes[chosen].remaining > 0

  edit lane = @lanes[chosen]
  lane.remaining -= 1
  lane.progress.turns += 1
  lane.progress.last_position = @position
  if is_owner {
    lane.progress.reserved_items = (lane.progress.reserved_items else 0) + 1
  }

  @position += 1
}

// Takes an item from a source, without using a position or a turn.
fn Schedule.drop(edit self, source: Size) {
  proved require source < @lanes.size and @lanes[source].remaining > 0

  @lanes[source].remaining -= 1
}
