// Ties parts/leads.stet to the rule for being far ahead, and has the lemmas about fractions.

part of blend

spec fn Lane.is_bounded(self) -> Bool {
  @source.weight <= max_total_weight and 0 <= @progress.turns <= max_total_weight << 56
}

// Whether comparing turns with this many cycles stays within 128 bits.
spec fn fits(limit: Cycles?) -> Bool {
  limit is not some(it)
    or (0 <= it.turns <= (max_total_weight + 1) << 56 and 0 < it.weight <= max_total_weight)
}

proof fn pace_is_possible(pace: Cycles, weight: Size, position: Size) {
  require pace.weight > 0 and 0 <= pace.turns <= pace.weight * position
  claim 0 <= pace.turns * weight / pace.weight <= max(weight, 1) * position
}

// How far `standing` is ahead of `pace` in cycles, times both their weights.
spec fn Standing.lead_over(self, pace: Standing) -> Int {
  @turns * pace.source.weight - pace.turns * @source.weight
}

// For fractions, if a / b <= c / d <= e / f then a / b <= e / f, strictly so if either step is.
proof fn fractions_are_ordered(a: Int, b: Int, c: Int, d: Int, e: Int, f: Int) {
  require b > 0 and d > 0 and f > 0 and a * d <= c * b and c * f <= e * d
  claim a * f <= e * b
  claim if a * d < c * b or c * f < e * d { a * f < e * b }
}

spec fn Standing.is_past(self, limit: Cycles?) -> Bool {
  limit is some(most) and (@turns - 1) * most.weight >= most.turns * @source.weight
}

spec fn Standing.is_among(self, rivals: Rivals, position: Int) -> Bool {
  match rivals {
    :ready => @is_ready(position)
    :steady => @is_steady()
    :gapless => @source.is_gapless()
  }
}

// Whether being past `limit` is the same as being far ahead of one of the rivals, among the first
// `count` sources.
spec fn State.limits_lead_among_first(self, count: Int, limit: Cycles?, rivals: Rivals) -> Bool {
  count <= @standings.size and every it in @standings {
    it.is_past(limit) == any i in 0..count {
      @standings[i].is_among(rivals, @position) and it.is_far_ahead_of(@standings[i], @leeway())
    }
  }
}
