# Notes

## Open questions
- **Does "no item appears twice" cover equal items in two lists?** SPEC.md gives items no identity,
  so we take it to mean that each entry of each list is used at most once. Items are never compared,
  and a post that the caller puts in two lists comes out twice.
- **Does an item in a reserved position count toward its source's share?** We say yes, so reserving
  positions for a weighted source moves its items and doesn't add to them. README.md says what
  happens if they come to more than its share.
- **What is a share while some source isn't permitted?** We divide among the permitted sources
  alone, so posts and suggestions stay at five to two however much the promotions are held back.
- **Which wins when only a spaced source has items left?** The gap does. The blend ends, and those
  items are leftovers.

## Rules that must always hold
1. Every source keeps its own order, and each of my items is either in the blend once or in the
   leftovers.
2. Each position goes to the permitted source that is furthest behind its share.
3. Without placement rules or exhausted sources, each full cycle holds exactly the weighted counts.
4. A position that I reserved goes to its source, as long as that source has an item.
5. Two items of a spaced source are never closer than I allowed, even across batches.
6. A source that runs out is handled by the policy that I stated, and a batch never ends early
   without saying why.
7. Blending in several batches gives the same list as blending once.

## Other rules
- A skipped source forfeits turns as the others take theirs: before a source takes a turn by weight,
  each skipped one is brought up to as many cycles' worth of turns as that source has, rounded down.
- A position that's listed twice for one source is reserved once.
- A spaced source that was held back catches up on its share as soon as its gap allows.
