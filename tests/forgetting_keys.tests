// Blends by key with a memory of a few positions.

import blend { Cursor, KeyedBatch, Plan, Source }
import json
import ./helpers { key_of, letters, saved_keys, spelled, weighted }

// Blends one source, which has an item for each letter.
fn show(word: Str, memory: Size?, from: Cursor? = none) -> KeyedBatch<Text> {
  weighted([1], :skip).blend_by_key(letters([word]), key_of, from: from, memory: memory)
}

test "a key can be shown again once it's forgotten, and dropping a copy doesn't renew it" {
  batch = show("abaca", 2)
  expect spelled(batch) == "abca from AAAA, dropped a, left "
  expect saved_keys(batch.next) == [("c", 2), ("a", 3)]
}

test "showing a key again renews it" {
  expect spelled(show("abaaba", 1)) == "ababa from AAAAA, dropped a, left "
}

test "with a memory of 0, nothing is a repeat" {
  batch = show("aab", 0, from: show("ab", none).next)
  expect spelled(batch) == "aab from AAA, dropped , left " and saved_keys(batch.next) == []
}

test "the longest memory is the same as none" {
  expect show("abacab", 1 << 56) == show("abacab", none)
}

test "a shorter memory applies to the cursor's keys at once" {
  cursor = show("abc", none).next
  expect spelled(show("ba", 2, cursor)) == "a from A, dropped b, left "
  expect saved_keys(show("", 2, cursor).next) == [("b", 1), ("c", 2)]
}

test "a key that a cursor has lost stays forgotten under a longer memory" {
  batch = show("cba", each(9, none), from: show("abc", 2).next)
  expect spelled(batch) == "a from A, dropped cb, left "
  expect saved_keys(batch.next) == [("b", 1), ("c", 2), ("a", 3)]
}

test "items without keys count toward a memory" {
  expect spelled(show("a*a*a", 2)) == "a**a from AAAA, dropped a, left "
}

test "a batch without keys counts toward a memory, but forgets nothing itself" {
  cursor = weighted([1]).blend(letters(["xyz"]), from: show("ab", 2).next).next
  expect saved_keys(cursor) == [("a", 0), ("b", 1)]
  expect spelled(show("ba", 4, cursor)) == "a from A, dropped b, left "
  expect spelled(show("ba", none, cursor)) == " from , dropped ba, left "
}

test "a cursor is saved as the same text, wherever the batches were cut" {
  (word, cut) = ("abcabdacb", each(0..=9))
  second = show(word[cut..], 2, from: show(word[..cut], 2).next)
  expect json.encode(second.next) == json.encode(show(word, 2).next)
}

test "if an edited cursor has a key twice, the later position counts" {
  text = json.encode(show("abc", none).next)
  edited = text.replace(`"a","position":0`, `"a","position":2`).replace(`"b"`, `"a"`)
  expect spelled(show("a", 1, json.decode<Cursor>(edited))) == " from , dropped a, left "
}

test "a reserved position can show a key that's forgotten by then" {
  plan = Plan.new([
    Source { weight: 1, when_empty: :skip },
    Source { weight: 0, when_empty: :skip, reserved: [3] },
  ])

  lists = letters(["pqrs", "pn"])
  expect spelled(plan.blend_by_key(lists, key_of, memory: 2))
    == "pqrps from AAABA, dropped |, left |n"
  expect spelled(plan.blend_by_key(lists, key_of, memory: 3))
    == "pqrns from AAABA, dropped |p, left |"
}
