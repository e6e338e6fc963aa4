// The keys that have been shown, while a batch is being blended by key.

part of blend

type Memory {
  shown: List<ShownKey>,  // Oldest first, as the cursor keeps them.
  index: Set<Text>,
}

fn Memory.new(cursor: Cursor) -> Memory {
  var index = Set<Text>()
  for it in cursor.shown { index.add(it.key) }
  Memory { shown: cursor.shown, index }
}

fn Memory.is_repeat(self, key: Str) -> Bool { @index.has(key) }

fn Memory.add(edit self, take key: Text, position: Size) {
  @index.add(key)
  @shown.push(ShownKey { key, position })
}
