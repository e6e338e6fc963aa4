// What the caller asks for: the sources and their rules, which are checked once.

part of blend

// Shares are compared exactly, in 128 bits. With this limit that can't overflow, however long the
// blend gets.
pub const max_total_weight = 1_000_000_000

// What to do when a source has no items left.
//   stop  End the batch when its turn comes. Refill it and continue, and nothing has changed.
//   skip  Let the other sources share its turns. If it's refilled, it doesn't get those back.
pub type WhenEmpty = stop | skip

pub data Source {
  // How many items this source supplies in each cycle.
  weight: Size,

  when_empty: WhenEmpty,
}

pub type Plan { sources: List<Source> }

pub type PlanError = weights_too_large

PlanError is Shown {
  fn text(self) -> Text {
    match self {
      :weights_too_large => "the weights add up to more than {max_total_weight.with_commas()}"
    }
  }
}

pub fn Plan.new(take sources: List<Source>) -> Plan fails PlanError {
  if sources.sum(source => i128(source.weight)) > max_total_weight { fail :weights_too_large }

  Plan { sources }
}
