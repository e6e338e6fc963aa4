// What the caller asks for: the sources and their rules, which are checked once.

part of blend

// Shares are compared exactly, in 128 bits. With this limit that can't overflow, however long the
// blend gets.
pub const max_total_weight = 1_000_000_000

// What to do when a source has no items left.
//   stop  End the batch when its turn comes. Refill it and continue, and nothing has changed.
//   skip  Let the other sources share its turns. If it's refilled, it doesn't get those back.
pub type WhenEmpty = stop | skip

pub data Source {
  // How many items this source supplies in each cycle. With 0, it only fills reserved positions.
  weight: Size,

  when_empty: WhenEmpty,

  // The positions that go to this source, in any order. They count from 0 at the start of the first
  // batch, so the third is 2. The items there count toward the source's share.
  reserved: List<Size> = [],

  // At least this many other items come between any two of this source's, even if that leaves it
  // short of its share.
  min_gap: Size = 0,

  // The index of another source, which takes this one's reserved positions while it's skipped. It
  // passes up any that its own gap doesn't allow.
  stand_in: Size? = none,
}

pub type Plan {
  sources: List<Source>,
  is_stand_in: List<Bool>,  // For each source, whether it can be asked to cover for another.
}
  claim @sources.sum(source => source.weight) <= max_total_weight
  claim every source in @sources { source.is_valid() }
  claim have_no_clash(@sources)
  claim have_valid_stand_ins(@sources)
  claim @is_stand_in.size == @sources.size
  claim every i, it in @is_stand_in { it == covers_for_any(i, @sources) }

pub type PlanError =
  | weights_too_large
  | reserved_twice(position: Size, first: Size, second: Size)
  | reserved_too_close(source: Size, earlier: Size, later: Size)
  | own_stand_in(source: Size)
  | unknown_stand_in(source: Size, stand_in: Size)

PlanError is Shown {
  fn text(self) -> Text {
    match self {
      :weights_too_large => "the weights add up to more than {max_total_weight.with_commas()}"
      :reserved_twice(position, first, second) =>
        "position {position} is reserved for both source {first} and source {second}"
      :reserved_too_close(source, earlier, later) =>
        "source {source} reserves positions {earlier} and {later}, which its min_gap doesn't allow"
      :own_stand_in(source) => "source {source} names itself as its stand-in"
      :unknown_stand_in(source, stand_in) =>
        "source {source} names {stand_in} as its stand-in, but the plan has no such source"
    }
  }
}

// Fails if the rules contradict each other, so that no batch ever has to break one.
pub fn Plan.new(sources: [Source]) -> Plan fails PlanError {
  claim succeeds
    == (sources.sum(source => source.weight) <= max_total_weight
      and (every source in sources { source.keeps_its_gap() })
      and have_no_clash(sources)
      and have_valid_stand_ins(sources))

  // The plan has the rules that were asked for.
  claim if succeeds {
    result.sources.size == sources.size
      and every i, source in sources { result.sources[i].means_the_same_as(source) }
  }

  if sources.sum(source => i128(source.weight)) > max_total_weight { fail :weights_too_large }

  plan_sources = sources.map(source => source.tidied())
  check_gaps(plan_sources)
  check_no_clash(plan_sources)
  check_stand_ins(plan_sources)
  Plan { is_stand_in: mark_stand_ins(plan_sources), sources: plan_sources }
}

// Sorts the reserved positions, and drops any repeats.
fn Source.tidied(self) -> Source {
  claim result.means_the_same_as(self)
  claim result.is_valid() == @keeps_its_gap()

  var reserved = @reserved.sorted()
  reserved.dedup()
  Source { ..self, reserved }
}

fn check_gaps(sources: [Source]) fails PlanError {
  claim succeeds == every source in sources { source.is_valid() }

  for index, source in sources {
    for i in 1..source.reserved.size {
      (earlier, later) = (source.reserved[i - 1], source.reserved[i])
      if not source.is_spaced(earlier, later) { fail :reserved_too_close(index, earlier, later) }
    }
  }
}

fn check_no_clash(sources: [Source]) fails PlanError {
  claim succeeds == have_no_clash(sources)

  var owners = Map<Size, Size>()
  for index, source in sources {
    invariant every i in 0..index {
      every position in sources[i].reserved { owners.get(position) == i }
    }

    invariant every position, owner in owners {
      owner < index and sources[owner].reserved.has(position)
    }

    for position in source.reserved {
      if owners.get(position) is some(owner) { fail :reserved_twice(position, owner, index) }
    }

    for position in source.reserved { owners[position] = index }
  }
}

fn check_stand_ins(sources: [Source]) fails PlanError {
  claim succeeds == have_valid_stand_ins(sources)

  for index, source in sources {
    stand_in = source.stand_in else continue
    if stand_in == index { fail :own_stand_in(index) }
    if stand_in >= sources.size { fail :unknown_stand_in(index, stand_in) }
  }
}

fn mark_stand_ins(sources: [Source]) -> List<Bool> {
  proved require have_valid_stand_ins(sources)
  claim result.size == sources.size
  claim every i, it in result { it == covers_for_any(i, sources) }

  var marks = List.filled(sources.size, false)
  for source in sources {
    if source.when_empty == :stop or source.reserved.is_empty() { continue }
    if source.stand_in is some(index) { marks[index] = true }
  }

  marks
}

// Returns the first of this source's reserved positions that isn't before `position`.
fn Source.next_reserved(self, position: Size) -> Size? {
  claim if result is some(next) { next >= position and @reserved.has(next) }
  claim if @is_valid() {
    every reserved in @reserved {
      reserved < position or (result is some(next) and next <= reserved)
    }
  }

  @reserved.get(@reserved.partition_point(reserved => reserved < position))
}

// Whether this source may have items at both positions. One that's none rules nothing out.
fn Source.is_spaced(self, earlier: Size?, later: Size?) -> Bool {
  (later else return true) - (earlier else return true) > @min_gap
}

// Its reserved positions are in rising order, and keep its own gap.
spec fn Source.is_valid(self) -> Bool {
  every j in 0..@reserved.size {
    every i in 0..j { @reserved[j] - @reserved[i] > @min_gap }
  }
}

spec fn Source.keeps_its_gap(self) -> Bool {
  every a in @reserved {
    every b in @reserved { b <= a or b - a > @min_gap }
  }
}

spec fn have_no_clash(sources: [Source]) -> Bool {
  every j in 0..sources.size {
    every i in 0..j {
      every position in sources[i].reserved { not sources[j].reserved.has(position) }
    }
  }
}

spec fn have_valid_stand_ins(sources: [Source]) -> Bool {
  every i, source in sources {
    source.stand_in != i and source.has_stand_in_among(sources.size)
  }
}

spec fn Source.has_stand_in_among(self, count: Int) -> Bool {
  @stand_in is not some(index) or index < count
}

spec fn Source.means_the_same_as(self, other: Source) -> Bool {
  @weight == other.weight
    and @when_empty == other.when_empty
    and @min_gap == other.min_gap
    and @stand_in == other.stand_in
    and (every position in @reserved { other.reserved.has(position) })
    and every position in other.reserved { @reserved.has(position) }
}
