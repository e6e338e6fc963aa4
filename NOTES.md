# Notes

## Open questions
- Does rule 22 protect a source that had reserved positions under an earlier plan, and is still far
  ahead of a source without a gap? To keep the bound against it, the spaced sources would have to
  wait as it does, or its reserved items would have to stop counting. Rules 17 and 21 outrank that,
  so it's treated as having a placement rule until it's no longer far ahead. If it's only ahead of
  spaced sources, rule 22 does protect it, and so that refill writes off its lead.

## Rules that must always hold
1. Every source keeps its own order, and each of my items is in exactly one of the blend, the
   dropped items and the leftovers.
2. Each position goes to the permitted source that is furthest behind its share.
3. Without placement rules or exhausted sources, each full cycle holds exactly the weighted counts.
4. A position that I reserved goes to its source, as long as that source has an item that isn't a
   repeat. Its stand-in takes it only when that source is `:skip` and has run out.
5. Two items of a spaced source are never closer than I allowed, even across batches, and even if
   it's a stand-in.
6. A source that runs out is handled by the policy that I stated, even if it ran out by dropping
   repeats, and a batch never ends early without saying why.
7. With the same memory, blending in several batches gives the same items, dropped items, leftovers
   and cursor as blending once, and so does refilling a `:stop` source that ran out.
8. A refilled `:skip` source doesn't flood the blend and isn't crowded out, and sources without
   placement rules keep their ratio whatever the others do. README.md gives the bound.
9. A plan goes on from its own cursors, saved or not, and never from those of other weights or gaps.
   I can add, change or remove a stand-in between batches. A cursor that was saved before there were
   keys remembers none, and one from before rules 21 and 22 goes on, but needn't gain from them.
10. When I blend by key, no key is shown twice, across any batches and refills, or twice within the
    memory if I keep to one. Only repeats are dropped, and only at their source's turn.
11. A dropped item uses no position or turn, and counts toward no share, gap or limit.
12. A batch with a memory returns a cursor that holds only the keys of that many last positions, and
    a key that a cursor has lost stays forgotten. No other batch forgets a key.
13. A batch without keys drops nothing, and passes on the keys that its cursor had.
14. Checking an item doesn't get slower as more keys are remembered.
15. I can release a program that uses the package, whatever the type of my items, and whether I blend
    by key, without keys or both. README.md gives two cases in which that doesn't hold yet.
16. When a `:skip` source has run out, its reserved positions go to its stand-in, as far as rule 5
    allows, and nothing else of its does. If the stand-in is empty too, its own policy applies, and
    its own stand-in isn't asked.
17. An item that stands in is marked with the stand-in's index, and counts toward its share as its
    own reserved items do. So being a stand-in is a placement rule.
18. A plan is refused if a source names itself as its stand-in, or an index that isn't in the plan,
    and the error says which source did.
19. A plan without stand-ins isn't changed or slowed by them.
20. The items and sources that I keep from a batch take memory in proportion to that batch, whatever
    the limit and however long the lists.
21. A source with a gap isn't left out because another has reserved or covered more than its share,
    even if I change stand-ins, policies or reserved positions between batches.
22. When a source is refilled after one of its reserved positions went to the others because it was
    empty, the spaced sources stop catching up, whatever its weight. The same goes for an empty
    stand-in that would have covered that position. Counting from that refill, and leaving out
    reserved positions, each spaced source keeps README.md's bound against every source that has a
    weight and no placement rules, and isn't skipped.
23. A stand-in's gap wins. If the position is too close to its latest item or to one of its own
    reserved positions, it isn't asked: the position goes to the others, it drops no repeats, and it
    doesn't end the batch even if it's an empty `:stop` source. Nor is it held back to make room.

## Other rules
- Shares are divided among the permitted sources alone, so posts and suggestions stay at five to two
  however much the promotions are held back.
- When only a spaced source has items left, its gap wins. The blend ends, and those items are
  leftovers.
- A skipped source forfeits turns as the others take theirs: before a source takes a turn by weight,
  each skipped one is brought up to as many cycles' worth of turns as that source has, rounded down.
- A source is far ahead, and only gets reserved positions, if without its latest turn it has as many
  cycles' worth as another would have with `n / 2` more turns, for `n` sources, rounded down. That
  other source has to have a weight and not be skipped. If it has a gap, only stand-ins, sources
  that reserve positions and those that have ever filled one wait for it, and only where that gap
  lets it go.
- A stand-in that can never be asked, because its source is `:stop` or reserves nothing, changes
  nothing in the blend. Its index is still checked.
- A position that's listed twice for one source is reserved once.
- A spaced source that was held back catches up on its share as soon as its gap allows, however long
  that takes. But when a source that has forfeited a turn is refilled, each spaced one is brought up
  to as many cycles' worth of turns as that source has, rounded down.
- At a refill under rule 22, each spaced source is brought up to as many cycles' worth of turns as
  the leading source had before its latest turn, rounded down. A source with placement rules doesn't
  count its reserved items for that, and one that's far ahead of a source without a gap can't lead.
- A refill that holds only repeats is still a refill, so it ends a spaced source's catching up. So
  does making an empty source `:stop`, since by rule 7 its real refill can then change nothing.
- An empty text is a key like any other.
- Positions that were filled without keys count toward a memory.
- A saved cursor doesn't load if it has a key at a position that it hasn't passed.
