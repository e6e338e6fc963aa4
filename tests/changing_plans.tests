// House items get far more than their share from reserved positions, and then the plan changes. The
// promotions have a gap, and still have to get theirs.

import blend { Source }
import ./helpers { Round, last_counts }

const news = Source { weight: 10, when_empty: :skip, min_gap: 1 }
const promotions = Source { weight: 1, when_empty: :skip, min_gap: 5 }
const house = Source { weight: 1, when_empty: :skip }
const unweighted = Source { weight: 0, when_empty: :skip }
const paid = Source { ..unweighted, reserved: every_fourth(210), stand_in: 3 }

fn every_fourth(count: Size) -> List<Size> { List.filled_by(count, i => 4 * i + 2) }

// Every source but the fifth has plenty of items.
fn counts_after_change(before: [Source], after: [Source]) -> List<Int> {
  added = List.filled_by(before.size, i => Size(if i == 4 { 0 } else { 2000 }))
  last_counts([
    Round { sources: before, added, limit: 840 },
    Round { sources: after, added: [], limit: 840 },
  ])
}

test "promotions get their share once a stand-in that's over its own can no longer be asked" {
  changed = each(
    paid,
    Source { ..paid, stand_in: none },
    Source { ..paid, when_empty: :stop },
    Source { ..paid, reserved: [] },
  )

  expect counts_after_change(
    [news, news, promotions, house, paid],
    [news, news, promotions, house, changed],
  ) == [400, 400, 40, 0, 0]
}

test "promotions get their share once past reserved positions are left out of the plan" {
  expect counts_after_change(
    [news, news, promotions, Source { ..house, reserved: every_fourth(210) }, unweighted],
    [news, news, promotions, house, unweighted],
  ) == [400, 400, 40, 0, 0]
}

test "promotions get their share once another stand-in takes over" {
  ongoing = Source { ..paid, reserved: every_fourth(420) }
  expect counts_after_change(
    [news, news, promotions, house, ongoing, unweighted],
    [news, news, promotions, house, Source { ..ongoing, stand_in: 5 }, unweighted],
  ) == [300, 300, 30, 0, 0, 210]
}
