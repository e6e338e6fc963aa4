// Stops the spaced sources from catching up, at the start of a batch that follows a refill.
//
// While a source is skipped, the others' shares grow, perhaps by more than their gaps allow. If
// they caught up on that once it's back, another source would vanish for far longer than it was
// away.

part of blend

// What a source can lose while it's skipped. Its cursor remembers each until it's refilled.
type Loss = forfeited_turn | missed_position

fn Schedule.resume(edit self) {
  proved require @is_valid()
  claim @is_valid() and @position == old @position
  claim @state() == (old self).state().resumed()

  @stop_catching_up(:forfeited_turn)
  @stop_catching_up(:missed_position)
  @forget_losses()
}

// If a source has been refilled after this loss, brings the spaced sources level with the
// pacesetter.
fn Schedule.stop_catching_up(edit self, loss: Loss) {
  proved require @is_valid()
  claim @is_valid() and @position == old @position
  claim @state() == (old self).state().leveled_after(loss)

  if not @lanes.any(lane => lane.is_refilled_after(loss)) { return }
  if @pacesetter(loss) is some(index) { @bring_spaced_up_to(@lanes[index].pace(loss)) }
}

fn Lane.is_refilled_after(self, loss: Loss) -> Bool {
  not @is_skipped() and match loss {
    :forfeited_turn => @progress.awaits_refill
    :missed_position => @progress.missed_position is not none
  }
}

// Of the sources that may set the pace, returns the first whose pace is furthest on.
fn Schedule.pacesetter(self, loss: Loss) -> Size? {
  proved require @is_valid()
  claim result == @state().pacesetter(loss)

  // The limit counts skipped sources too, since one could be back before it has forfeited anything.
  limit = if loss == :missed_position { @lead_limit(:gapless) } else { none }
  var leader: Size? = none
  for index, lane in @lanes {
    invariant @state().sets_pace_among_first(index, leader, loss)

    if not lane.may_set_pace(loss, limit) { continue }
    proof a_new_pacesetter_leads_them_all(@state(), index, leader, loss)
    if leader is not some(best) or lane.pace(loss).is_ahead_of(@lanes[best].pace(loss)) {
      leader = index
    }
  }

  leader
}

// A source that forfeited turns was kept level with the others, so it sets the pace itself. One
// that missed a position may have no weight, or be far over its share, so then any source may. But
// not one that's past the limit, since a spaced source that was level with it would have to wait
// too.
fn Lane.may_set_pace(self, loss: Loss, limit: Cycles?) -> Bool {
  proved require @is_bounded() and fits(limit)

  match loss {
    :forfeited_turn => @is_refilled_after(loss)
    :missed_position => @source.weight > 0 and not @is_past(limit)
  }
}

// Where this source would bring the spaced ones. After a missed position, that's where it was
// before its latest turn. If it has placement rules, its reserved items are left out too, so that
// they still count toward its share afterward.
fn Lane.pace(self, loss: Loss) -> Cycles {
  proved require @is_bounded()
  claim result.turns == @standing().pace(loss).turns and result.weight == @source.weight

  if loss == :forfeited_turn { return @cycles() }
  is_plain = @source.min_gap == 0 and @source.reserved.is_empty() and not @is_stand_in
  left_out = if is_plain { 0 } else { @progress.reserved_items else 0 }
  Cycles { turns: max(@progress.turns - left_out - 1, 0), weight: @source.weight }
}

fn Schedule.bring_spaced_up_to(edit self, pace: Cycles) {
  proved require @is_valid() and 0 < pace.weight <= max_total_weight
  proved require 0 <= pace.turns <= pace.weight * @position
  claim @is_valid() and @position == old @position
  claim @state() == (old self).state().with_spaced_up_to(pace.turns, pace.weight)

  for edit lane in @lanes {
    if lane.source.min_gap > 0 {
      proof pace_is_possible(pace, lane.source.weight, @position)
      lane.progress.turns = max(lane.progress.turns, pace.turns_at(lane.source.weight))
    }
  }
}

fn Schedule.forget_losses(edit self) {
  proved require @is_valid()
  claim @is_valid() and @position == old @position
  claim @state().standings == (old self).state().standings.map(it => it.without_losses())

  for edit lane in @lanes {
    if lane.is_skipped() { continue }
    lane.progress.awaits_refill = false
    lane.progress.missed_position = none
  }
}
