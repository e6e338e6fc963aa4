// The terms that several kinds of law are stated in. Any other term is beside its law.

part of blend

spec fn Plan.weight(self, source: Int) -> Int { @sources.get(source)?.weight else 0 }

spec fn Cursor.turns(self, source: Int) -> Int { @progress.get(source)?.turns else 0 }

// It has a weight, and no placement rule.
spec fn Plan.is_plain(self, source: Size) -> Bool {
  @sources.get(source) is some(it)
    and it.weight > 0
    and not it.has_placement_rule(covers_for_any(source, @sources))
}

// Whether the source isn't skipped when it has these items. Of a batch's leftovers, that says that
// it got to the end of the batch without being skipped.
pub spec fn Plan.is_unskipped<T: Exact>(self, source: Size, leftovers: [List<T>]) -> Bool {
  source < @sources.size
    and source < leftovers.size
    and (@sources[source].when_empty == :stop or leftovers[source].size > 0)
}

// No law uses this. It stays because it's public, so a caller's own claims may name it.
pub spec fn Plan.lasts(self, source: Size, batch: Batch<Int>) -> Bool {
  @is_unskipped(source, batch.leftovers)
}

// Whether a batch that began with `earlier` could go on with this source, and keep its gap from all
// of its items and its reserved positions.
pub spec fn Plan.has_room(self, source: Size, from: Cursor, earlier: [Size]) -> Bool {
  rules = @sources.get(source) else return false
  position = from.position + earlier.size
  (from.progress.get(source)?.last_position is not some(last) or position - last > rules.min_gap)
    and (every at, it in earlier { it != source or earlier.size - at > rules.min_gap })
    and every reserved in rules.reserved {
      reserved < position or reserved - position > rules.min_gap
    }
}

pub spec fn is_longer_by(count: Int, longer: Size?, shorter: Size?) -> Bool {
  limit = shorter else return longer is none
  longer is some(whole) and whole == count + limit
}

pub spec fn are_joined<T: Exact>(fronts: [List<T>], backs: [List<T>], joined: [List<T>]) -> Bool {
  backs.size == fronts.size
    and joined.size == fronts.size
    and every i, list in joined { identical(list, fronts[i] + backs[i]) }
}

pub spec fn Plan.is_refilled_in_time<T: Exact>(
  self,
  leftovers: [List<T>],
  more: [List<T>],
) -> Bool {
  leftovers.size == @sources.size and more.size == @sources.size and every i, source in @sources {
    source.when_empty == :stop or leftovers[i].size > 0 or more[i].size == 0
  }
}

// The items that the laws about keys are stated for: a number, with any key or none.
type Keyed = (Int, Text?)

fn its_key(item: Keyed) -> Text? { item.1 }
