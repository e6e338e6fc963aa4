// Checks that no source is left waiting while the others run ahead of it, whatever rules it has,
// and however the plan changes. These tests only count what came out, from lists that never run out
// unless they start empty.

import blend { Plan, Source }
import ./drawing {
  Change, Cramped, Drawn, Few, Many, Slots, Some, changing, is_placed_at, is_reserving, sources_of,
  widened,
}

const blend_size = 300

// Whether an item at this position would keep the source's gap.
fn is_free_to_go(source: Source, last: Size?, position: Size) -> Bool {
  source.weight > 0
    and (last is not some(latest) or position - latest > source.min_gap)
    and not source.reserved.any(it => position < it <= position + source.min_gap)
}

// A source that's free to go isn't passed over for one that's well ahead of it. The exception is
// one that's catching up with a third source, whose lead doesn't come from reserved positions.
// Each of the plans blends one batch.
fn check_waiting(plans: [List<Source>], empty: Size? = none) {
  size = plans[0].size
  lists = List.filled_by(size, i => List.filled(if i == empty { 0 } else { blend_size }, 0))
  var counts = List.filled(size, 0), lasts = List<Size?>.filled(size, none)
  var cursor = Plan.new(plans[0]).start(), placed = Set<Int>()

  for sources in plans {
    batch = Plan.new(sources).blend(lists, blend_size, cursor)
    for at, taker in batch.sources {
      position = cursor.position + at
      (count, weight) = (counts[taker], sources[taker].weight)
      is_catching_up = any i, other in sources {
        not is_reserving(sources, i)
          and not placed.has(i)
          and (counts[i] - 1) * weight > count * other.weight
      }

      if is_placed_at(sources, taker, position) {
        placed.add(taker)
      } else if not is_catching_up {
        for i, other in sources {
          if i == taker or not is_free_to_go(other, lasts[i], position) { continue }
          expect count * other.weight < (counts[i] + size / 2) * weight
        }
      }

      counts[taker] += 1
      lasts[taker] = position
    }

    cursor = batch.next
  }
}

test "nobody is left waiting in a small plan" (
  drawn: List<Cramped>,
  owners: List<Some>,
  changes: List<Change?>,
) {
  check_waiting(changing(sources_of(drawn.first_items(5).map(widened), owners), changes))
}

test "nobody is left waiting in a large plan" (
  drawn: List<Drawn>,
  owners: List<Some>,
  changes: List<Change?>,
) {
  check_waiting(changing(sources_of(drawn.first_items(6), owners), changes))
}

// Gaps are short here, so that the spaced sources can fill every free position between them.
test "nobody is left waiting where one source reserves a lot, and the rest have gaps" (
  weight: Few,
  between: Few,
  spaced: List<(Many, Few)>,
  changes: List<Change?>,
) {
  slots = Slots { first: 0, between: between + 1 }
  reserving = Drawn { weight, when_empty: :stop, min_gap: none, slots, size: 0, refill: 0 }
  var drawn: List<Drawn> = [reserving]
  for it in spaced.first_items(5) {
    drawn.push(Drawn { ..reserving, weight: it.0, min_gap: it.1 + 1, slots: none })
  }

  check_waiting(changing(sources_of(drawn, []), changes))
}

test "nobody is left waiting where a stand-in covers a lot, and the rest have gaps" (
  weight: Few,
  between: Few,
  spaced: List<(Many, Few)>,
  changes: List<Change?>,
) {
  house = Drawn { weight, when_empty: :stop, min_gap: none, slots: none, size: 0, refill: 0 }
  slots = Slots { first: 0, between: between + 1 }
  var drawn: List<Drawn> = [
    Drawn { ..house, weight: 0, when_empty: :skip, slots, stand_in: 1 },
    house,
  ]
  for it in spaced.first_items(5) {
    drawn.push(Drawn { ..house, weight: it.0, min_gap: it.1 + 1 })
  }

  check_waiting(changing(sources_of(drawn, []), changes), empty: 0)
}
