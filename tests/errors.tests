// Reads each error's text from a real call, so that its numbers are checked as well as its words.

import blend { Plan, Source }
import ./helpers { lists_of, weighted }

const posts = Source { weight: 5, when_empty: :stop }

fn plan_error(sources: [Source]) -> Text {
  _ = Plan.new(sources) catch error { return "{error}" }
  "no error"
}

// Blends that many lists by these weights, from the start of a plan whose weights are 5 and 2.
fn blend_error(weights: [Size], list_count: Size) -> Text {
  (plan, from) = (weighted(weights), weighted([5, 2]).start())
  _ = plan.blend(lists_of(List.filled(list_count, 1)), from: from) catch error { return "{error}" }
  "no error"
}

test "too much weight is reported with the limit" {
  expect plan_error([posts, Source { ..posts, weight: 999_999_996 }])
    == "the weights add up to more than 1,000,000,000"
}

test "a clash is reported with its position and both sources" {
  notices = Source { ..posts, reserved: [7] }
  expect plan_error([posts, notices, posts, notices])
    == "position 7 is reserved for both source 1 and source 3"
}

test "reserved positions that are too close are reported with their source" {
  expect plan_error([posts, Source { ..posts, min_gap: 3, reserved: [20, 9, 0, 6] }])
    == "source 1 reserves positions 6 and 9, which its min_gap doesn't allow"
}

test "a stand-in that isn't another source is reported with the source that named it" {
  expect plan_error([posts, Source { ..posts, stand_in: 1 }, posts])
    == "source 1 names itself as its stand-in"
  expect plan_error([posts, Source { ..posts, stand_in: 3 }, posts])
    == "source 1 names 3 as its stand-in, but the plan has no such source"
}

test "the wrong number of lists is reported with both counts" {
  expect blend_error([5, 2], 0) == "got 0 lists for 2 sources"
  expect blend_error([5, 2], 1) == "got 1 list for 2 sources"
  expect blend_error([5], 3) == "got 3 lists for 1 source"
}

test "a cursor from another plan is reported as that" {
  expect blend_error([2, 5], 2) == "the cursor didn't come from a blend by this plan"
}
