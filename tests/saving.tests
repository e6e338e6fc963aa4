import blend { Cursor, Plan, Source, max_total_weight }
import json
import ./drawing { Drawn, Many, Some, sources_of }
import ./helpers { key_of, letters, lists_of, pattern, reloaded, spelled, weighted }

fn feed() -> Plan {
  Plan.new([
    Source { weight: 2, when_empty: :stop },
    Source { weight: 1, when_empty: :skip, min_gap: 3 },
  ])
}

// Callers keep cursors across releases, so this layout has to stay readable.
const saved = `{"position":2,"progress":[`
  + `{"weight":2,"min_gap":0,"turns":"1","last_position":0,"awaits_refill":false},`
  + `{"weight":1,"min_gap":3,"turns":"1","last_position":1,"awaits_refill":false}]}`

// The same cursor, as it was saved by releases that had no `awaits_refill`.
fn in_first_layout(text: Str) -> Text {
  text.replace(`,"awaits_refill":false`, "").replace(`,"awaits_refill":true`, "")
}

test "a blend continues from a cursor that was saved as JSON" {
  first = feed().blend(lists_of([6, 3]), limit: 2)
  expect json.encode(first.next) == saved

  loaded = json.decode<Cursor>(if each(true, false) { saved } else { in_first_layout(saved) })
  second = feed().blend(first.leftovers, from: loaded)
  expect first.items + second.items == feed().blend(lists_of([6, 3])).items
}

fn check_saving(cursor: Cursor, text: Str, next_page: Str) {
  expect json.encode(cursor) == text
  expect json.decode<Cursor>(text) == cursor

  for loaded in [json.decode<Cursor>(text), json.decode<Cursor>(in_first_layout(text))] {
    expect pattern(feed().blend(lists_of([9, 9]), limit: 6, from: loaded)) == next_page
  }
}

test "the starting cursor can be saved" {
  text = `{"position":0,"progress":[{"weight":2,"min_gap":0,"turns":"0","awaits_refill":false},`
    + `{"weight":1,"min_gap":3,"turns":"0","awaits_refill":false}]}`
  check_saving(feed().start(), text, "abaaab")
}

test "a cursor can be saved before a source has had an item" {
  text = `{"position":1,"progress":[`
    + `{"weight":2,"min_gap":0,"turns":"1","last_position":0,"awaits_refill":false},`
    + `{"weight":1,"min_gap":3,"turns":"0","awaits_refill":false}]}`
  check_saving(feed().blend(lists_of([9, 9]), limit: 1).next, text, "baaaba")
}

test "turns that were forfeited stay forfeited in a saved cursor" {
  text = `{"position":20,"progress":[`
    + `{"weight":2,"min_gap":0,"turns":"20","last_position":19,"awaits_refill":false},`
    + `{"weight":1,"min_gap":3,"turns":"9","awaits_refill":true}]}`
  check_saving(feed().blend(lists_of([20, 0])).next, text, "baaaba")
}

test "a source can forfeit more turns than 32 bits hold, and still be saved" {
  plan = weighted([max_total_weight - 1, 1], :skip)
  cursor = plan.blend(lists_of([0, 11])).next
  expect json.encode(cursor).contains(`"turns":"9999999990"`)
  expect plan.blend(lists_of([0, 0]), from: reloaded(cursor)).next == cursor
}

const saved_with_keys =
  saved.trim_suffix("}") + `,"shown":[{"key":"a","position":0},{"key":"x","position":1}]}`

fn pinned_feed() -> Plan {
  Plan.new([
    Source { weight: 2, when_empty: :stop },
    Source { weight: 1, when_empty: :skip, min_gap: 3, reserved: [1] },
  ])
}

const saved_with_reserved = saved.trim_suffix("}]}") + `,"reserved_items":1}]}`

test "a cursor counts reserved items, and one that was saved before it did still goes on" {
  first = pinned_feed().blend(lists_of([6, 3]), limit: 2)
  expect json.encode(first.next) == saved_with_reserved

  loaded = json.decode<Cursor>(if each(true, false) { saved_with_reserved } else { saved })
  second = pinned_feed().blend(first.leftovers, from: loaded)
  expect first.items + second.items == pinned_feed().blend(lists_of([6, 3])).items
}

test "a cursor names a missed position until its source is refilled" {
  missed = pinned_feed().blend(lists_of([6, 0]), limit: 2).next
  expect json.encode(missed).ends_with(`"awaits_refill":false,"missed_position":1}]}`)

  refilled = pinned_feed().blend(lists_of([6, 1]), limit: 0, from: missed).next
  expect json.encode(refilled) == json.encode(missed).replace(`,"missed_position":1`, "")
}

test "a cursor's keys are saved with their positions" {
  cursor = feed().blend_by_key(letters(["ab", "axy"]), key_of, limit: 2).next
  expect json.encode(cursor) == saved_with_keys
  expect json.decode<Cursor>(saved_with_keys) == cursor
}

test "a cursor that was saved before there were keys remembers none" {
  loaded = json.decode<Cursor>(if each(true, false) { saved } else { in_first_layout(saved) })
  expect spelled(feed().blend_by_key(letters(["axab", ""]), key_of, from: loaded))
    == "axb from AAA, dropped a|, left |"
}

test "a cursor with a key in the future doesn't load" {
  forged = saved_with_keys.replace(`"x","position":1`, `"x","position":2`)
  expect json.decode<Cursor>(forged) fails json.Error { .. }
}

test "a cursor can be saved before every page" (
  all_drawn: List<Drawn>,
  owners: List<Some>,
  limits: List<Many>,
) {
  drawn = all_drawn.first_items(6)
  plan = Plan.new(sources_of(drawn, owners))
  var lists = lists_of(drawn.map(it => it.size)), cursor = plan.start()

  for limit in limits {
    loaded = reloaded(cursor)
    expect loaded == cursor

    batch = plan.blend(lists, limit, from: loaded)
    lists = batch.leftovers
    cursor = batch.next
  }
}

test "a cursor that no blend could have reached is refused" {
  (real, forged) = each(
    (`"turns":"1"`, `"turns":"-1"`),
    (`"turns":"1"`, `"turns":"170141183460469231731687303715884105727"`),
    (`"turns":"1"`, `"turns":"3"`),
    (`"last_position":1`, `"last_position":2`),
    (`"last_position":1`, `"last_position":1,"reserved_items":3`),
    (`"position":2`, `"position":36028797018963969`),
    (`"position":2`, `"position":72057594037927936`),
  )

  cursor = json.decode<Cursor>(saved.replace(real, forged))
  expect feed().blend(lists_of([6, 3]), from: cursor) fails :wrong_cursor
}

test "a cursor is refused if a source without a weight has forfeited a turn" {
  plan = weighted([1, 0], :skip)
  cursor = json.decode<Cursor>(json.encode(plan.start()).replace("false", "true"))
  expect plan.blend(lists_of([1, 1]), from: cursor) fails :wrong_cursor
}

test "the largest weights and the farthest cursor don't overflow" {
  position = 1 << 55
  weight = max_total_weight / 2
  ahead = `{"min_gap":0,"weight":` + "{weight},\"turns\":\"{i128(weight) * position}\"}"
  behind = `{"min_gap":0,"weight":` + "{weight},\"turns\":\"0\"}"
  cursor = json.decode<Cursor>("\{\"position\":{position},\"progress\":[{ahead},{behind}]}")
  expect pattern(weighted([weight, weight], :skip).blend(lists_of([2, 2]), from: cursor)) == "bbaa"
}
