// What the caller asks for: the sources and their rules, which are checked once.

part of blend

// Shares are compared exactly, in 128 bits. With this limit that can't overflow, however long the
// blend gets.
pub const max_total_weight = 1_000_000_000

// What to do when a source has no items left.
//   stop  End the batch when its turn comes. Refill it and continue, and nothing has changed.
//   skip  Let the other sources share its turns. If it's refilled, it doesn't get those back.
pub type WhenEmpty = stop | skip

pub data Source {
  // How many items this source supplies in each cycle. With 0, it only fills reserved positions.
  weight: Size,

  when_empty: WhenEmpty,

  // The positions that go to this source, in any order. They count from 0 at the start of the first
  // batch, so the third is 2. The items there count toward the source's share.
  reserved: List<Size> = [],

  // At least this many other items come between any two of this source's, even if that leaves it
  // short of its share.
  min_gap: Size = 0,
}

// Each source's reserved positions are in rising order.
pub type Plan { sources: List<Source> }

pub type PlanError =
  | weights_too_large
  | reserved_twice(position: Size, first: Size, second: Size)
  | reserved_too_close(source: Size, earlier: Size, later: Size)

PlanError is Shown {
  fn text(self) -> Text {
    match self {
      :weights_too_large => "the weights add up to more than {max_total_weight.with_commas()}"
      :reserved_twice(position, first, second) =>
        "position {position} is reserved for both source {first} and source {second}"
      :reserved_too_close(source, earlier, later) =>
        "source {source} reserves positions {earlier} and {later}, which its min_gap doesn't allow"
    }
  }
}

pub fn Plan.new(take sources: List<Source>) -> Plan fails PlanError {
  if sources.sum(source => i128(source.weight)) > max_total_weight { fail :weights_too_large }

  var owners = Map<Size, Size>()
  for index, edit source in sources {
    source.reserved.sort()
    source.reserved.dedup()
    for i in 1..source.reserved.size {
      (earlier, later) = (source.reserved[i - 1], source.reserved[i])
      if not source.is_spaced(earlier, later) { fail :reserved_too_close(index, earlier, later) }
    }

    for position in source.reserved {
      if owners.get(position) is some(owner) { fail :reserved_twice(position, owner, index) }
      owners[position] = index
    }
  }

  Plan { sources }
}

// Returns the first of this source's reserved positions that isn't before `position`.
fn Source.next_reserved(self, position: Size) -> Size? {
  @reserved.get(@reserved.partition_point(reserved => reserved < position))
}

// Whether this source may have items at both positions. One that's none rules nothing out.
fn Source.is_spaced(self, earlier: Size?, later: Size?) -> Bool {
  (later else return true) - (earlier else return true) > @min_gap
}
