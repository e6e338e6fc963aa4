// How a batch begins, with keys or without.

part of blend

// Checks the call, and returns a schedule that's ready to fill the batch's first position. It's
// inline because a call costs a small page about 1%.
inline fn Plan.begin_batch<T: Owned>(self, cursor: Cursor, lists: [List<T>]) -> Schedule
    fails BlendError {
  from self, cursor
  claim succeeds == (lists.size == @sources.size and @accepts(cursor))
  claim if succeeds {
    result.is_valid()
      and result.position == cursor.position
      and result.has_lanes_for(self)
      and result.has_counts_of(lists)
      and result.state() == @state(cursor, lists).resumed()
  }

  if lists.size != @sources.size { fail :wrong_list_count(lists.size, @sources.size) }
  if not @accepts(cursor) { fail :wrong_cursor }

  var schedule = Schedule.new(self, cursor, lists.map(list => list.size))
  prove schedule.state() == @state(cursor, lists)
  schedule.resume()
  schedule
}
