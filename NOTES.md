# Notes

## Open questions
- **Is a source still permitted when its reserved positions have put it far over its share?** We say
  no, until the others catch up. If it were, its surplus would swell their shares, so the light ones
  would lose out, and a refilled `:skip` source could flood the blend without any bound.
- **Does "no item appears twice" cover equal items in two lists?** SPEC.md gives items no identity,
  so we take it to mean that each entry of each list is used at most once. Items are never compared,
  and a post that the caller puts in two lists comes out twice.
- **Does an item in a reserved position count toward its source's share?** We say yes, so reserving
  positions for a weighted source moves its items and doesn't add to them, unless they come to more
  than its share.
- **What is a share while some source isn't permitted?** We divide among the permitted sources
  alone, so posts and suggestions stay at five to two however much the promotions are held back.
- **Is a spaced source still owed what its gap cost it, once a skipped source is refilled?** We say
  no. If it were, a short drought could leave it crowding out the refilled source for thousands of
  positions. Otherwise it's owed all of it, however long that takes to catch up.
- **Which wins when only a spaced source has items left?** The gap does. The blend ends, and those
  items are leftovers.

## Rules that must always hold
1. Every source keeps its own order, and each of my items is either in the blend once or in the
   leftovers.
2. Each position goes to the permitted source that is furthest behind its share.
3. Without placement rules or exhausted sources, each full cycle holds exactly the weighted counts.
4. A position that I reserved goes to its source, as long as that source has an item.
5. Two items of a spaced source are never closer than I allowed, even across batches.
6. A source that runs out is handled by the policy that I stated, and a batch never ends early
   without saying why.
7. Blending in several batches gives the same list as blending once, and so does refilling a
   `:stop` source that ran out.
8. A refilled `:skip` source doesn't flood the blend and isn't crowded out, and sources without
   placement rules keep their ratio whatever the others do. README.md gives the bound.
9. A plan goes on from its own cursors, saved or not, and never from those of other weights or gaps.

## Other rules
- A skipped source forfeits turns as the others take theirs: before a source takes a turn by weight,
  each skipped one is brought up to as many cycles' worth of turns as that source has, rounded down.
- A source is far ahead, and only gets its reserved positions, if without its latest turn it has as
  many cycles' worth as another would have with `n / 2` more turns, for `n` sources, rounded down.
  That other source has to have a weight and not be skipped. If it has a gap, only sources that
  reserve positions wait for it, and only where that gap lets it go.
- A position that's listed twice for one source is reserved once.
- A spaced source that was held back catches up on its share as soon as its gap allows. But when a
  source that has forfeited a turn is refilled, each spaced one is brought up to as many cycles'
  worth of turns as that source has, rounded down.
