import blend { Batch, Plan, Source, WhenEmpty }

// Returns lists of these sizes, whose items are "a0", "a1" and so on, then "b0", "b1" and so on.
pub fn lists_of(sizes: [Size]) -> List<List<Text>> {
  List.filled_by(sizes.size, source => List.filled_by(sizes[source], i => "{letter(source)}{i}"))
}

// Spells a batch's sources, with "a" for the first.
pub fn pattern(batch: Batch<Text>) -> Text { batch.sources.map(letter).join("") }

fn letter(source: Size) -> Text { "{Char(u8(97 + source))}" }

pub fn weighted(weights: [Size], when_empty: WhenEmpty = :stop) -> Plan {
  Plan.new(weights.map(weight => Source { weight, when_empty }))
}
