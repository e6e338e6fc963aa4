// What one batch has to tell the next.

part of blend

// No real blend gets this far, which would take ten years at 100 million items a second. A cursor
// that says otherwise is refused, so that counting on from it can't overflow.
const farthest_start = 1 << 55

// Where a blend has got to. It holds no items, but it does hold the keys that it remembers.
pub type Cursor {
  pub readonly position: Size,  // How many items all the earlier batches had.
  progress: List<Progress>,
  shown: List<ShownKey> = [],  // Oldest first.
}
  claim every it in @shown { it.position < @position }

pub Cursor is Equal

// A cursor without keys is saved just as it was before there were any.
pub Cursor is Json { omits_defaults = true }

data ShownKey { key: Text, position: Size }

// One source's part of a cursor.
data Progress {
  // The rules that the turns were taken under.
  weight: Size,
  min_gap: Size,

  turns: i128,  // Its items so far, and the turns that it forfeited while it was skipped.
  last_position: Size? = none,  // Where its latest item is.
  awaits_refill: Bool = false,  // It has forfeited a turn, and hasn't been refilled since.

  // How many of its items are in reserved positions, its own or another's, if any are.
  reserved_items: Size? = none,

  // The latest reserved position that went to the others because it was empty, until it's refilled.
  missed_position: Size? = none,
}

// Returns the cursor of a blend that has no items yet.
pub fn Plan.start(self) -> Cursor {
  claim result.position == 0 and result.suits(self) and result.sightings().size == 0
  claim every it in result.progress {
    it.turns == 0 and it.last_position is none and not it.awaits_refill
  }

  progress =
    @sources.map(source => Progress { weight: source.weight, min_gap: source.min_gap, turns: 0 })
  Cursor { position: 0, progress }
}

// Whether a blend by this plan can go on from the cursor, which may have been read from outside.
fn Plan.accepts(self, cursor: Cursor) -> Bool {
  claim result == (cursor.position <= farthest_start and cursor.suits(self))

  cursor.position <= farthest_start
    and cursor.progress.size == @sources.size
    and every i, source in @sources { source.accepts(cursor.progress[i], cursor.position) }
}

// Under another weight or gap, a source could be far behind, and fill whole batches to catch up.
// Its reserved positions can change, unless the next one is too close to its latest item.
fn Source.accepts(self, progress: Progress, position: Size) -> Bool {
  claim if @is_valid() { result == progress.suits(self, position) }

  progress.weight == @weight
    and progress.min_gap == @min_gap
    and progress.is_possible(position)
    and @is_spaced(progress.last_position, @next_reserved(position))
}

// No source has more than a cycle's worth of turns for each position, or an item in the future, or
// more items than there were positions. One without a weight has no turns to forfeit.
fn Progress.is_possible(self, position: Size) -> Bool {
  0 <= @turns <= i128(max(@weight, 1)) * position
    and (@last_position is not some(last) or last < position)
    and (@weight > 0 or not @awaits_refill)
    and (@reserved_items else 0) <= position
}
