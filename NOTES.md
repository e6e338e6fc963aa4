# Notes

## Open questions
None.

## Rules that must always hold
1. Every source keeps its own order, and each of my items is in exactly one of the blend, the
   dropped items and the leftovers.
2. Each position that isn't reserved goes to the permitted source that is furthest behind its share.
3. Without placement rules or exhausted sources, each full cycle holds exactly the weighted counts.
4. A position that I reserved goes to its source, as long as that source has an item that isn't a
   repeat. If the source is `:skip` and has run out, the position goes to its stand-in, as far as
   rule 6 allows, and nothing else of the source's does. If the stand-in is empty too, its own
   policy applies, and its own stand-in isn't asked.
5. An item that stands in is marked with the stand-in's index, and counts toward its share as its
   own reserved items do. So being a stand-in is a placement rule. A plan is refused if a source
   names itself or an index that isn't in the plan, and the error says which source did.
6. Two items of a spaced source are never closer than I allowed, even across batches. So a stand-in
   isn't asked for a position that's too close to its latest item or to one of its own reserved
   positions. That position goes to the others, and the stand-in drops no repeats there and doesn't
   end the batch, even if it's an empty `:stop` source. Nor is it held back to make room.
7. A source that runs out is handled by the policy that I stated, even if it ran out by dropping
   repeats, and a batch never ends early without saying why.
8. With the same memory, blending in several batches gives the same items, dropped items, leftovers
   and cursor as blending once, and so does refilling a `:stop` source that ran out.
9. No source crowds out another. Sources without placement rules keep their ratio whatever the
   others do, within README.md's bound. A refilled `:skip` source neither floods the blend nor is
   left out. Nor is a source with a gap left out because another has reserved or covered more than
   its share, even if I change stand-ins, policies or reserved positions between batches.
10. When a source is refilled after one of its reserved positions went to the others because it was
    empty, the spaced sources stop catching up, whatever its weight. The same goes for an empty
    stand-in that would have covered that position. Counting from that refill, and leaving out
    reserved positions, each spaced source keeps README.md's bound against every source that has a
    weight and no placement rules, and isn't skipped.
11. A plan goes on from its own cursors, even those that an earlier release saved, and never from
    those of other weights or gaps. I can add, change or remove a stand-in between batches.
12. When I blend by key, no key is shown twice, across any batches and refills, or twice within the
    memory if I keep to one. Only repeats are dropped, and only at their source's turn. A dropped
    item uses no position or turn, and counts toward no share, gap or limit.
13. A batch with a memory returns a cursor that holds only the keys of that many last positions, and
    a key that a cursor has lost stays forgotten. No other batch forgets a key, and a batch without
    keys drops nothing.
14. Checking an item doesn't get slower as more keys are remembered. The items and sources that I
    keep from a batch take memory in proportion to that batch, whatever the limit and however long
    the lists.
15. I can release a program that uses the package, whatever owned type my items have, and whether I
    blend by key, without keys or both. That doesn't hold yet if my calling code is under
    `must not panic`, or if my program has claims and blends by key certain items that hold a stored
    function, such as a record with no other field. README.md gives the cases that fail.

## Other rules
- Shares are divided among the permitted sources alone, so posts and suggestions stay at five to two
  however much the promotions are held back.
- A skipped source forfeits turns as the others take theirs: before a source takes a turn by weight,
  each skipped one is brought up to as many cycles' worth of turns as that source has, rounded down.
- A source is far ahead, and only gets reserved positions, if without its latest turn it has as many
  cycles' worth as another would have with `n / 2` more turns, for `n` sources, rounded down. That
  other source has to have a weight and not be skipped. If it has a gap, only stand-ins, sources
  that reserve positions and those that have ever filled one wait for it, and only where that gap
  lets it go.
- A spaced source that was held back catches up on its share as soon as its gap allows, however long
  that takes, until a refill brings it up to another source's cycles' worth of turns, rounded down.
  - If the refilled source had forfeited a turn, that's what the refilled source has.
  - Under rule 10, it's what the leading source had before its latest turn. A source with placement
    rules doesn't count its reserved items for that, and one that's far ahead of a source without a
    gap can't lead.
- A source that reserved or covered positions under an earlier plan counts as having a placement
  rule for as long as it's far ahead of a source without a gap, so rule 10 doesn't protect it. If
  it's only ahead of spaced sources, rule 10 does protect it, and that refill writes off its lead.
- A refill that holds only repeats is still a refill, so it ends a spaced source's catching up.
  Making an empty source `:stop` counts as its refill too, since by rule 8 its real refill can then
  change nothing.
- A stand-in can never be asked if its source is `:stop` or reserves nothing, and naming it there
  isn't a placement rule. Its index is still checked.
- A position that's listed twice for one source is reserved once, and one that a changed plan
  reserves in the past is ignored.
- An empty text is a key like any other.
- Positions that were filled without keys count toward a memory.
- A saved cursor doesn't load if it has a key at a position that it hasn't passed.
