// A feed that several tests share. Its first three sources all have gaps, so they're easily crowded
// out when the house items get far more than their share from reserved positions.

import blend { Source }

const news = Source { weight: 10, when_empty: :skip, min_gap: 1 }
const promotions = Source { weight: 1, when_empty: :skip, min_gap: 5 }

// Two sources of news and one of promotions, and then these. The house items come first of them.
pub fn news_feed(rest: [Source]) -> List<Source> { List.filled(2, news) + [promotions] + rest }

pub const house_items = Source { weight: 1, when_empty: :skip }

// House items that reserve this many positions themselves.
pub fn pinned_house_items(count: Size) -> Source {
  Source { ..house_items, reserved: every_fourth(count) }
}

// Paid items that reserve this many positions, with the house items as their stand-in.
pub fn paid_items(count: Size) -> Source {
  Source { weight: 0, when_empty: :skip, reserved: every_fourth(count), stand_in: 3 }
}

fn every_fourth(count: Size) -> List<Size> { List.filled_by(count, i => 4 * i + 2) }
