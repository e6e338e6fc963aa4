// Measures how far one source is ahead of another. Their weights differ, so that's done in cycles.

part of blend

// A number of cycles, as the fraction turns / weight.
data Cycles { turns: i128, weight: Size }

fn Cycles.is_ahead_of(self, other: Cycles) -> Bool {
  proved require fits(self) and fits(other)

  @turns * other.weight > other.turns * @weight
}

// How many turns a source of this weight has after as many cycles, rounded down.
fn Cycles.turns_at(self, weight: Size) -> i128 {
  proved require fits(self) and weight <= max_total_weight

  @turns * weight / @weight
}

fn Lane.cycles(self) -> Cycles { Cycles { turns: @progress.turns, weight: @source.weight } }
