// The keys that have been shown, while a batch is being blended by key.

part of blend

type Memory {
  span: Size?,              // For how many positions a key is remembered. With none, it's for good.
  shown: List<ShownKey>,    // Oldest first. Those that are too old stay until the batch ends.
  latest: Map<Text, Size>,  // Where each of those keys was last shown.
}

fn Memory.new(cursor: Cursor, span: Size?) -> Memory {
  claim result.is_indexed() and result.span == span and result.shown == cursor.shown

  var memory = Memory { span, shown: [], latest: Map() }
  for it in cursor.shown { memory.add(it.key, it.position) }
  memory
}

fn Memory.add(edit self, take key: Text, position: Size) {
  proved require @is_indexed()
  claim @is_indexed() and @span == old @span
  claim @shown == old @shown + [ShownKey { key: old key, position }]

  edit latest = @latest.get_or_insert(key, position)
  latest = max(latest, position)
  @shown.push(ShownKey { key, position })
}

// Returns the earliest position whose key counts at this one.
fn Memory.horizon(self, position: Size) -> Int { position - (@span else return 0) }

fn Memory.is_repeat(self, key: Str, position: Size) -> Bool {
  proved require @is_indexed()
  claim result
    == any it in @sightings() { it.key == key and is_within(@span, it.position, position) }

  @latest.get(key) is some(latest) and latest >= @horizon(position)
}

// Returns the keys for a cursor at this position.
fn Memory.into_keys(take self, position: Size) -> List<ShownKey> {
  spec sightings = (old self).sightings()

  proved require @is_valid_at(position)
  claim every it in result { it.position < position }
  claim result.map(it => it.sighting())
    == sightings.filter(it => is_within(old @span, it.position, position))

  (horizon, capacity) = (@horizon(position), @shown.size)
  @shown.retain(it => it.position >= horizon)
  free_spare_capacity(edit @shown, capacity)
  take @shown
}
