// Stops the spaced sources from catching up, at the start of a batch that follows a refill.
//
// While a source is skipped, the others' shares grow, perhaps by more than their gaps allow. If
// they caught up on that once it's back, another source would vanish for far longer than it was
// away.

part of blend

// Brings the spaced sources level with a refilled source that had forfeited turns. One that missed
// a reserved position may have no weight, or be far over its share, so then another sets the pace.
fn Schedule.resume(edit self) {
  proved require @is_valid()
  claim @is_valid() and @position == old @position
  claim @state() == (old self).state().resumed()

  if @leading_refilled() is some(leader) { @bring_spaced_up_to(@lanes[leader].cycles()) }
  prove @state() == (old self).state().level_with_refilled()

  spec before = @state()
  prove @lanes.any(lane => lane.is_back()) == any it in before.standings { it.is_back() }
  if @lanes.any(lane => lane.is_back()) and @pacesetter() is some(index) {
    @bring_spaced_up_to(@lanes[index].pace())
  }

  prove @state() == before.level_with_pace()
  @forget_droughts()
}

// It has forfeited a turn, and has just been refilled.
fn Lane.is_refilled(self) -> Bool { @progress.awaits_refill and not @is_skipped() }

// It has missed a reserved position, and has just been refilled.
fn Lane.is_back(self) -> Bool { @progress.missed_position is not none and not @is_skipped() }

fn Schedule.forget_droughts(edit self) {
  proved require @is_valid()
  claim @is_valid() and @position == old @position
  claim @state().standings == (old self).state().standings.map(it => it.without_drought())

  for edit lane in @lanes {
    if lane.is_skipped() { continue }
    lane.progress.awaits_refill = false
    lane.progress.missed_position = none
  }
}

fn Schedule.bring_spaced_up_to(edit self, pace: Cycles) {
  proved require @is_valid() and 0 < pace.weight <= max_total_weight
  proved require 0 <= pace.turns <= pace.weight * @position
  claim @is_valid() and @position == old @position
  claim @state() == (old self).state().with_spaced_up_to(pace.turns, pace.weight)

  for edit lane in @lanes {
    if lane.source.min_gap > 0 {
      proof pace_is_possible(pace, lane.source.weight, @position)
      lane.progress.turns = max(lane.progress.turns, pace.turns_at(lane.source.weight))
    }
  }
}

// Of the refilled sources, returns the first that has the most cycles' worth of turns.
fn Schedule.leading_refilled(self) -> Size? {
  proved require @is_valid()
  claim result == @state().leading_refilled()
  claim result is not none or every it in @state().standings { not it.is_refilled() }

  var leader: Size? = none
  for index, lane in @lanes {
    invariant @state().leads_refilled_among_first(index, leader)

    if not lane.is_refilled() { continue }
    proof a_new_leader_leads_them_all(@state(), index, leader)
    if leader is not some(best) or lane.cycles().is_ahead_of(@lanes[best].cycles()) {
      leader = index
    }
  }

  leader
}

// Where this source was before its latest turn. If it has placement rules, its reserved items are
// left out, so that they still count toward its share once the spaced sources have been brought up.
fn Lane.pace(self) -> Cycles {
  proved require @is_bounded()
  claim result.turns == @standing().pace().turns and result.weight == @source.weight

  is_plain = @source.min_gap == 0 and @source.reserved.is_empty() and not @is_stand_in
  left_out = if is_plain { 0 } else { @progress.reserved_items else 0 }
  Cycles { turns: max(@progress.turns - left_out - 1, 0), weight: @source.weight }
}

// Returns the first source whose pace is furthest on. One that's far ahead of a source without a
// gap is passed over, since a spaced source that was level with it would have to wait as it does.
fn Schedule.pacesetter(self) -> Size? {
  proved require @is_valid()
  claim result == @state().pacesetter()

  // A skipped source counts too, since it could be back before it has forfeited anything.
  limit = @lead_limit(:gapless)
  var leader: Size? = none
  for index, lane in @lanes {
    invariant @state().leads_pace_among_first(index, leader)

    if lane.source.weight == 0 or lane.is_past(limit) { continue }
    proof a_new_pacesetter_leads_them_all(@state(), index, leader)
    if leader is not some(best) or lane.pace().is_ahead_of(@lanes[best].pace()) { leader = index }
  }

  leader
}
