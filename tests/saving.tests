import blend { Cursor, Plan, Source, max_total_weight }
import json
import ./helpers { lists_of, pattern, weighted }

fn feed() -> Plan {
  Plan.new([
    Source { weight: 2, when_empty: :stop },
    Source { weight: 1, when_empty: :skip, min_gap: 3 },
  ])
}

// Callers keep cursors across releases, so this layout has to stay readable.
const saved = `{"position":2,"progress":[{"weight":2,"min_gap":0,"turns":"1","last_position":0},`
  + `{"weight":1,"min_gap":3,"turns":"1","last_position":1}]}`

test "a blend continues from a cursor that was saved as JSON" {
  first = feed().blend(lists_of([6, 3]), limit: 2)
  expect json.encode(first.next) == saved

  second = feed().blend(first.leftovers, from: json.decode<Cursor>(saved))
  expect first.items + second.items == feed().blend(lists_of([6, 3])).items
}

test "a cursor that no blend could have reached is refused" {
  (real, forged) = each(
    (`"turns":"1"`, `"turns":"-1"`),
    (`"turns":"1"`, `"turns":"170141183460469231731687303715884105727"`),
    (`"turns":"1"`, `"turns":"3"`),
    (`"last_position":1`, `"last_position":2`),
    (`"position":2`, `"position":36028797018963969`),
    (`"position":2`, `"position":72057594037927936`),
  )

  cursor = json.decode<Cursor>(saved.replace(real, forged))
  expect feed().blend(lists_of([6, 3]), from: cursor) fails :wrong_cursor
}

test "the largest weights and the farthest cursor don't overflow" {
  position = 1 << 55
  weight = max_total_weight / 2
  ahead = `{"min_gap":0,"weight":` + "{weight},\"turns\":\"{i128(weight) * position}\"}"
  behind = `{"min_gap":0,"weight":` + "{weight},\"turns\":\"0\"}"
  cursor = json.decode<Cursor>("\{\"position\":{position},\"progress\":[{ahead},{behind}]}")
  expect pattern(weighted([weight, weight], :skip).blend(lists_of([2, 2]), from: cursor)) == "bbaa"
}
