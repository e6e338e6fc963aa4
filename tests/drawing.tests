// Makes plans and lists from generated values.

import blend { Source, WhenEmpty }
import random

pub type Few = Int where 0 <= it <= 4
pub type Some = Int where 0 <= it <= 24
pub type Many = Int where 0 <= it <= 100

// The ranges are small, so that the rules often get in each other's way.
pub data Cramped {
  weight: Few,
  when_empty: WhenEmpty,
  min_gap: Few,
  size: Some,
  refill: Few,
  stand_in: Few?,
}

// A source like a real feed's, with the size of its list and of each refill.
pub data Drawn {
  weight: Many,
  when_empty: WhenEmpty,
  min_gap: Many?,
  slots: Slots?,
  size: Many,
  refill: Many,
  stand_in: Few? = none,  // It's ignored unless it's the index of another source.
}

// Reserved positions that keep coming, with `between` other positions after each.
pub data Slots { first: Some, between: Some }

const slots_end = 600

pub fn widened(it: Cramped) -> Drawn {
  Cramped { weight, when_empty, min_gap, size, refill, stand_in } = it
  Drawn { weight, when_empty, min_gap, slots: none, size, refill, stand_in }
}

// Makes a valid plan's sources. `owners` proposes a source for each of the first positions. Those
// and the slots are ignored where there's no such source, or a gap or another owner is in the way.
pub fn sources_of(drawn: [Drawn], owners: [Some]) -> List<Source> {
  var sources = drawn.map(it => Source {
    weight: it.weight,
    when_empty: it.when_empty,
    min_gap: it.min_gap else 0,
  })

  for index, it in drawn {
    if it.stand_in is some(other) and other != index and other < drawn.size {
      sources[index].stand_in = other
    }
  }

  for position in 0..max(owners.size, slots_end) {
    for index, it in drawn {
      edit source = sources[index]
      is_spaced = source.reserved.first() is not some(last) or position - last > source.min_gap
      if is_spaced and (owners.get(position) == index or it.has_slot(position)) {
        source.reserved.insert(0, position)
        break
      }
    }
  }

  sources
}

// Puts a source in front of the others, which keep their stand-ins.
pub fn led_by(first: Source, others: [Source]) -> List<Source> {
  List.filled(1, first) + others.map(it => Source { ..it, stand_in: it.stand_in.map(i => i + 1) })
}

// What happens to one source's rules between two batches.
pub type Change = stand_in(Few) | no_stand_in | other_policy | unreserved

// Returns the sources before and after these changes, of which the nth is to the nth source.
pub fn changing(sources: List<Source>, changes: [Change?]) -> List<List<Source>> {
  var changed = sources
  for i, change in changes.first_items(sources.size) {
    edit source = changed[i]
    match change else continue {
      :stand_in(other) => if other != i and other < sources.size { source.stand_in = other }
      :no_stand_in => source.stand_in = none
      :other_policy => source.when_empty = if source.when_empty == :skip { :stop } else { :skip }
      :unreserved => source.reserved = []
    }
  }

  [sources, changed]
}

// Whether the source reserved this position, or is the stand-in of the one that did.
pub fn is_placed_at(sources: [Source], source: Size, position: Size) -> Bool {
  sources[source].reserved.has(position)
    or sources.any(it => it.stand_in == source and it.reserved.has(position))
}

// Whether the source can get any reserved position, its own or another's.
pub fn is_reserving(sources: [Source], source: Size) -> Bool {
  not sources[source].reserved.is_empty()
    or sources.any(it => it.stand_in == source and it.when_empty == :skip and it.reserved.size > 0)
}

fn Drawn.has_slot(self, position: Int) -> Bool {
  slots = @slots else return false
  position >= slots.first and (position - slots.first) % (slots.between + 1) == 0
}

// How lists repeat each other. Their items have one of `letters` keys at random, or none.
pub data Overlap { letters: Some, seed: u8 }

// Returns lists of these sizes. Each item begins with its key, and no two are equal, even in the
// lists of different rounds.
pub fn Overlap.lists(self, sizes: [Size], round: Size = 0) -> List<List<Text>> {
  var rng = random.new(u64(@seed + 256 * round))
  List.filled_by(sizes.size, source => List.filled_by(sizes[source], i => {
    key = "*abcdefghijklmnopqrstuvwxyz"[rng.below(@letters + 2)]
    "{Char(key)} {round}/{source}/{i}"
  }))
}

// Drawn plans seldom keep a stand-in busy. Here the first source has slots, and soon runs out.
pub fn with_cover(between: Few, paid: Cramped, others: [Cramped]) -> List<Drawn> {
  covered = Drawn {
    ..widened(paid),
    when_empty: :skip,
    slots: Slots { first: 0, between },
    size: paid.refill,
    stand_in: 1,
  }

  List.filled(1, covered)
    + others.first_items(4).map(it => Drawn { ..widened(it), size: 4 * it.size })
}
