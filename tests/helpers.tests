import blend { Batch, Cursor, KeyedBatch, Plan, Source, WhenEmpty }
import json { Json }

// Returns lists of these sizes, whose items are "a0", "a1" and so on, then "b0", "b1" and so on.
pub fn lists_of(sizes: [Size]) -> List<List<Text>> {
  List.filled_by(sizes.size, source => List.filled_by(sizes[source], i => "{letter(source)}{i}"))
}

// Spells a batch's sources, with "a" for the first.
pub fn pattern(batch: Batch<Text>) -> Text { pattern_of(batch.sources) }

pub fn pattern_of(sources: [Size]) -> Text { sources.map(letter).join("") }

fn letter(source: Size) -> Text { "{Char(u8(97 + source))}" }

pub fn weighted(weights: [Size], when_empty: WhenEmpty = :stop) -> Plan {
  Plan.new(weights.map(weight => Source { weight, when_empty }))
}

// Returns a list for each word, with an item for each of its letters.
pub fn letters(words: [Str]) -> List<List<Text>> {
  words.map(word => word.char_list().map(it => "{it}"))
}

// An item's key is its first letter, and one that begins with * has none.
pub fn key_of(item: Text) -> Text? {
  if item.starts_with("*") { none } else { item.first_bytes(1) }
}

// Spells where each item went, with "A" for the first source.
pub fn spelled(batch: KeyedBatch<Text>) -> Text {
  sources = pattern_of(batch.sources).upper_ascii()
  (dropped, left) = (piles(batch.dropped), piles(batch.leftovers))
  "{batch.items.join("")} from {sources}, dropped {dropped}, left {left}"
}

fn piles(lists: [List<Text>]) -> Text { lists.map(list => list.join("")).join("|") }

// Returns the cursor as it is once it's been saved and loaded.
pub fn reloaded(cursor: Cursor) -> Cursor { json.decode<Cursor>(json.encode(cursor)) }

data SavedKey { key: Text, position: Size }
data SavedCursor is Json { shown: List<SavedKey> = [] }

// Returns each key that a saved cursor reveals, with its position.
pub fn saved_keys(cursor: Cursor) -> List<(Text, Size)> {
  json.decode<SavedCursor>(json.encode(cursor)).shown.map(it => (it.key, it.position))
}

// A batch, with how many items are added to each list before it.
pub data Round { sources: List<Source>, added: List<Size>, limit: Size }

// Returns the last round's sources, and expects the same by key and from a saved cursor.
pub fn last_sources(rounds: [Round]) -> List<Size> {
  var lists = rounds[0].sources.map(_ => List<Text>()), sources = List<Size>()
  var cursor = Plan.new(rounds[0].sources).start()
  for number, round in rounds {
    for i, size in round.added { lists[i] += List.filled_by(size, it => "{number}/{i}/{it}") }

    plan = Plan.new(round.sources)
    batch = plan.blend(lists, round.limit, cursor)
    keyed = plan.blend_by_key(lists, item => item, round.limit, reloaded(cursor), memory: 0)
    expect keyed.items == batch.items and keyed.next == batch.next
    (sources, lists, cursor) = (batch.sources, batch.leftovers, batch.next)
  }

  sources
}

// Returns how many items each source had in the last round.
pub fn last_counts(rounds: [Round]) -> List<Int> {
  sources = last_sources(rounds)
  List.filled_by(rounds[0].sources.size, i => sources.count(it => it == i))
}
