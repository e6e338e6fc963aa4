// Ties the search in parts/resuming.stet to the rule, which compares every pair of sources.

part of blend

// Whether `so_far` is the first of the sources whose pace is furthest on, among the first `count`.
spec fn State.sets_pace_among_first(self, count: Int, so_far: Size?, loss: Loss) -> Bool {
  if count > @standings.size { return false }
  index = so_far else return every i in 0..count { not @may_set_pace(@standings[i], loss) }
  index < count and @may_set_pace(@standings[index], loss) and every i in 0..count {
    lead = @standings[i].pace(loss).lead_over(@standings[index].pace(loss))
    not @may_set_pace(@standings[i], loss) or lead < 0 or (lead == 0 and i >= index)
  }
}

// A source that's ahead of the furthest so far is ahead of all the earlier ones.
proof fn a_new_pacesetter_leads_them_all(state: State, index: Size, so_far: Size?, loss: Loss) {
  spec next = state.standings[index].pace(loss)

  require index < state.standings.size and state.sets_pace_among_first(index, so_far, loss)
  require state.may_set_pace(state.standings[index], loss)
  require every it in state.standings { not state.may_set_pace(it, loss) or it.source.weight > 0 }

  claim if so_far is some(leader) and next.lead_over(state.standings[leader].pace(loss)) > 0 {
    state.sets_pace_among_first(index + 1, index, loss)
  }

  if so_far is some(leader) and next.lead_over(state.standings[leader].pace(loss)) > 0 {
    best = state.standings[leader].pace(loss)
    prove every i in 0..index {
      if state.may_set_pace(state.standings[i], loss) {
        state.standings[i].pace(loss).lead_over(next) < 0
      }
    } by {
      fractions_are_ordered(
        state.standings[i].pace(loss).turns,
        state.standings[i].source.weight,
        best.turns,
        best.source.weight,
        next.turns,
        next.source.weight,
      )
    }
  }
}
