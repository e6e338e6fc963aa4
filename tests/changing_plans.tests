// House items get far more than their share from reserved positions, and then the plan changes. The
// promotions have a gap, and still have to get theirs.

import blend { Source }
import ./helpers { Round, last_counts }
import ./news_feed { house_items, news_feed, paid_items, pinned_house_items }

const unweighted = Source { weight: 0, when_empty: :skip }

// Every source but the fifth has plenty of items.
fn counts_after_change(before: [Source], after: [Source]) -> List<Int> {
  added = List.filled_by(before.size, i => Size(if i == 4 { 0 } else { 2000 }))
  last_counts([
    Round { sources: before, added, limit: 840 },
    Round { sources: after, added: [], limit: 840 },
  ])
}

test "promotions get their share once a stand-in that's over its own can no longer be asked" {
  paid = paid_items(210)
  changed = each(
    paid,
    Source { ..paid, stand_in: none },
    Source { ..paid, when_empty: :stop },
    Source { ..paid, reserved: [] },
  )

  expect counts_after_change(news_feed([house_items, paid]), news_feed([house_items, changed]))
    == [400, 400, 40, 0, 0]
}

test "promotions get their share once past reserved positions are left out of the plan" {
  expect counts_after_change(
    news_feed([pinned_house_items(210), unweighted]),
    news_feed([house_items, unweighted]),
  ) == [400, 400, 40, 0, 0]
}

test "promotions get their share once another stand-in takes over" {
  ongoing = paid_items(420)
  expect counts_after_change(
    news_feed([house_items, ongoing, unweighted]),
    news_feed([house_items, Source { ..ongoing, stand_in: 5 }, unweighted]),
  ) == [300, 300, 30, 0, 0, 210]
}
