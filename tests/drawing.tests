// Makes plans and lists from generated values.

import blend { Source, WhenEmpty }
import random

pub type Few = Int where 0 <= it <= 4
pub type Some = Int where 0 <= it <= 24
pub type Many = Int where 0 <= it <= 100

// The ranges are small, so that the rules often get in each other's way.
pub data Cramped { weight: Few, when_empty: WhenEmpty, min_gap: Few, size: Some, refill: Few }

// A source like a real feed's, with the size of its list and of each refill.
pub data Drawn {
  weight: Many,
  when_empty: WhenEmpty,
  min_gap: Many?,
  slots: Slots?,
  size: Many,
  refill: Many,
}

// Reserved positions that keep coming, with `between` other positions after each.
pub data Slots { first: Some, between: Some }

const slots_end = 600

pub fn widened(it: Cramped) -> Drawn {
  Cramped { weight, when_empty, min_gap, size, refill } = it
  Drawn { weight, when_empty, min_gap, slots: none, size, refill }
}

// Makes a valid plan's sources. `owners` proposes a source for each of the first positions. Those
// and the slots are ignored where there's no such source, or a gap or another owner is in the way.
pub fn sources_of(drawn: [Drawn], owners: [Some]) -> List<Source> {
  var sources = drawn.map(it => Source {
    weight: it.weight,
    when_empty: it.when_empty,
    min_gap: it.min_gap else 0,
  })

  for position in 0..max(owners.size, slots_end) {
    for index, it in drawn {
      edit source = sources[index]
      is_spaced = source.reserved.first() is not some(last) or position - last > source.min_gap
      if is_spaced and (owners.get(position) == index or it.has_slot(position)) {
        source.reserved.insert(0, position)
        break
      }
    }
  }

  sources
}

fn Drawn.has_slot(self, position: Int) -> Bool {
  slots = @slots else return false
  position >= slots.first and (position - slots.first) % (slots.between + 1) == 0
}

// How lists repeat each other. Their items have one of `letters` keys at random, or none.
pub data Overlap { letters: Some, seed: u8 }

// Returns lists of these sizes. Each item begins with its key, and no two are equal, even in the
// lists of different rounds.
pub fn Overlap.lists(self, sizes: [Size], round: Size = 0) -> List<List<Text>> {
  var rng = random.new(u64(@seed + 256 * round))
  List.filled_by(sizes.size, source => List.filled_by(sizes[source], i => {
    key = "*abcdefghijklmnopqrstuvwxyz"[rng.below(@letters + 2)]
    "{Char(key)} {round}/{source}/{i}"
  }))
}
