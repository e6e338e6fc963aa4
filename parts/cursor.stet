// What one batch has to tell the next.

part of blend

// Where a blend has got to. It holds no items, and its size depends only on the number of sources.
pub type Cursor {
  pub readonly position: Size,  // How many items all the earlier batches had.
  progress: List<Progress>,
}

pub Cursor is Equal

// `turns` counts a source's items, and the turns that it forfeited while it was skipped.
// The weight is kept because turns only mean something under the weights that they were taken by.
data Progress { weight: Size, turns: i128 = 0 }

// Returns the cursor of a blend that has no items yet.
pub fn Plan.start(self) -> Cursor {
  Cursor { position: 0, progress: @sources.map(source => Progress { weight: source.weight }) }
}

// Whether a blend by this plan can go on from the cursor. Under other weights, a source would look
// far behind, and fill whole batches to catch up.
fn Plan.accepts(self, cursor: Cursor) -> Bool {
  cursor.progress.size == @sources.size
    and every i, source in @sources { cursor.progress[i].weight == source.weight }
}
