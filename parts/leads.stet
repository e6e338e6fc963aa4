// Measures how far one source is ahead of another. Their weights differ, so that's done in cycles.

part of blend

// A number of cycles, as the fraction turns / weight.
data Cycles { turns: i128, weight: Size }

fn Cycles.is_ahead_of(self, other: Cycles) -> Bool {
  proved require fits(self) and fits(other)

  @turns * other.weight > other.turns * @weight
}

// How many turns a source of this weight has after as many cycles, rounded down.
fn Cycles.turns_at(self, weight: Size) -> i128 {
  proved require fits(self) and weight <= max_total_weight

  @turns * weight / @weight
}

fn Lane.cycles(self) -> Cycles { Cycles { turns: @progress.turns, weight: @source.weight } }

// How many turns a source may trail by before the others wait for it. This is enough that weights
// alone never make them wait.
fn Schedule.leeway(self) -> Size { @lanes.size / 2 }

// The sources that a lead is measured against. All of them have weights.
//   ready    Those that could take the next position.
//   steady   Those of them that have no gap.
//   gapless  Those that have no gap, even if they're skipped.
type Rivals = ready | steady | gapless

fn Lane.is_among(self, rivals: Rivals, position: Size) -> Bool {
  proved require rivals != :ready or @is_free_at(position)
  claim result == @standing().is_among(rivals, position)

  is_gapless = @source.weight > 0 and @source.min_gap == 0
  match rivals {
    :ready => @is_ready(position)
    :steady => is_gapless and not @is_skipped()
    :gapless => is_gapless
  }
}

// Returns where the slowest of these sources would be if it were given its leeway. A source that's
// past that limit is far ahead of it.
//
// It's inline so that each caller gets a loop for its own rivals, since some run at every position.
inline fn Schedule.lead_limit(self, rivals: Rivals) -> Cycles? {
  proved require @is_valid() and (rivals != :ready or @state().owner() is none)
  claim fits(result) and @state().limits_lead_among_first(@lanes.size, result, rivals)

  var limit: Cycles? = none
  for lane in @lanes {
    if lane.is_among(rivals, @position) { limit = lane.lower(limit, @leeway()) }
  }

  limit
}

// Returns the limit, or where this source would be with its leeway if that's lower.
fn Lane.lower(self, limit: Cycles?, leeway: Size) -> Cycles {
  proved require @is_bounded() and fits(limit) and @source.weight > 0
  claim fits(result)
  claim every it: Standing {
    it.is_past(result) == (it.is_past(limit) or it.is_far_ahead_of(@standing(), leeway))
  }

  own = Cycles { turns: @progress.turns + leeway, weight: @source.weight }
  lowest = limit else return own
  if lowest.is_ahead_of(own) { own } else { lowest }
}

fn Lane.is_past(self, limit: Cycles?) -> Bool {
  proved require @is_bounded() and fits(limit)

  limit is some(most) and (@progress.turns - 1) * most.weight >= most.turns * @source.weight
}
