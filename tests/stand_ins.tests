// Paid promotions reserve positions, and house promotions stand in for them.

import blend { Plan, Source }

const posts = Source { weight: 1, when_empty: :stop }
const paid = Source { weight: 0, when_empty: :skip, reserved: [1, 4, 7], stand_in: 2 }
const house = Source { weight: 0, when_empty: :skip }

test "a stand-in has to be another of the plan's sources, even if it would never be used" {
  naming = each(paid, Source { ..paid, when_empty: :stop }, Source { ..paid, reserved: [] })
  expect Plan.new([posts, Source { ..naming, stand_in: 1 }, house]) fails :own_stand_in(1)
  expect Plan.new([posts, Source { ..naming, stand_in: 3 }, house]) fails :unknown_stand_in(1, 3)
  _ = Plan.new([posts, Source { ..naming, stand_in: each(0, 2) }, house])
}
