// What one batch has to tell the next.

part of blend

// Where a blend has got to. It holds no items, and its size depends only on the number of sources.
pub type Cursor {
  pub readonly position: Size,  // How many items all the earlier batches had.
  progress: List<Progress>,
}

pub Cursor is Equal

// One source's part of a cursor.
data Progress {
  // The rules that the turns were taken under.
  weight: Size,
  min_gap: Size,

  turns: i128 = 0,  // Its items so far, and the turns that it forfeited while it was skipped.
  last_position: Size? = none,  // Where its latest item is.
}

// Returns the cursor of a blend that has no items yet.
pub fn Plan.start(self) -> Cursor {
  progress = @sources.map(source => Progress { weight: source.weight, min_gap: source.min_gap })
  Cursor { position: 0, progress }
}

// Whether a blend by this plan can go on from the cursor.
fn Plan.accepts(self, cursor: Cursor) -> Bool {
  cursor.progress.size == @sources.size
    and every i, source in @sources { source.accepts(cursor.progress[i], cursor.position) }
}

// Under another weight or gap, a source could be far behind, and fill whole batches to catch up.
// Its reserved positions can change, unless the next one is too close to its latest item.
fn Source.accepts(self, progress: Progress, position: Size) -> Bool {
  progress.weight == @weight
    and progress.min_gap == @min_gap
    and @is_spaced(progress.last_position, @next_reserved(position))
}
