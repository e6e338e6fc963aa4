# blend
Interleaves several lists in whole-number proportions, with reserved positions, spacing limits and a
policy for lists that run out. Each position goes to the permitted source that is furthest behind
its share. If the lists overlap, it can show each item just once.

Add it to your project with `stet add PATH/TO/blend feeds/blend`.

```stet
import feeds/blend { Plan, Source }

fn main() {
  plan = Plan.new([
    Source { weight: 5, when_empty: :stop },  // Five posts
    Source { weight: 2, when_empty: :skip },  // for every two suggestions,
    Source { weight: 2, when_empty: :skip, min_gap: 5 },  // promotions well apart,
    Source { weight: 0, when_empty: :skip, reserved: [2] },  // and a notice in the third position.
  ])

  posts: List<Text> = ["p1", "p2", "p3", "p4", "p5", "p6", "p7"]
  first = plan.blend([posts, ["s1", "s2"], ["ad1", "ad2", "ad3"], ["notice"]], limit: 6)
  Console.print(first.items.join(" "))  // p1 s1 notice p2 ad1 p3
  Console.print("{first.sources}")  // [0, 1, 3, 0, 2, 0]

  second = plan.blend(first.leftovers, limit: 6, from: first.next)
  Console.print(second.items.join(" "))  // p4 s2 p5 p6 ad2 p7
}
```
demo/main.stet pages through a whole feed. The items can be of any one type, so use a variant to
mix several kinds.

## Sources
| Field | Meaning |
|-|-|
| `weight` | Its items in each cycle. With 0, it only fills reserved positions. The weights may add up to 1,000,000,000. |
| `when_empty` | `:stop` ends the batch when the empty source's turn comes, so that you can refill it and go on as if nothing had happened. `:skip` gives its turns to the others, and its reserved positions too unless a stand-in takes them. It doesn't get those back if it's refilled. |
| `reserved` | Positions that go to this source, counted from 0 at the start of the first batch. No item is held back for them, so give a source weight 0 if its items belong nowhere else. |
| `min_gap` | The fewest other items between any two of its own. This outranks its weight. |
| `stand_in` | The index of another source, which takes this one's reserved positions while it's skipped. See [Stand-ins](#stand-ins). |

`Plan.new` fails if two sources reserve one position, a source's reserved positions are closer than
its gap, or a source's stand-in is itself or isn't in the plan. When two sources are equally far
behind, the earlier one goes first. The placement rules are reserved positions, a gap and being a
stand-in.

## Batches
`plan.blend(lists, limit: n, from: cursor)` takes one list for each source. Both `limit` and `from`
are optional.

| Field | Meaning |
|-|-|
| `items` | The blended list. |
| `sources` | The index of each item's source. |
| `leftovers` | What wasn't used of each list. You can append to these before the next batch. |
| `next` | The cursor from which the next batch continues. It holds no items, only any keys that it remembers, and `json.encode` can save it. |
| `ending` | `:full` at the limit, `:ran_out(source)` at the turn of an empty `:stop` source, or `:none_permitted` if every source is skipped, too close to its other items or of weight 0. |

**If every source that's left has a gap, the feed can end for good with items left.** The blend
doesn't look ahead, so it can come to a position that every gap rules out, and each later batch is
then empty too. Weights of 1 with gaps of 1, 3 and 3 end after A B C A, though A B A C could go on
for ever. To avoid that, keep items in a source that has a weight and no gap.

It fails if the number of lists is wrong, or the cursor doesn't suit the plan: it's from other
weights or gaps, or a newly reserved position is too close to its source's latest item. A cursor
isn't signed, so a client that's given one could edit it to shift its own feed, even to the point of
leaving out a source such as promotions. If that matters, keep it on the server or sign it.

A batch takes time in proportion to its size times the number of sources, plus the size of the
lists. Two million items from four sources take about 0.2 s. For small pages, pass in a few pages'
worth of each list and not millions of items. The `items` and `sources` that you keep take memory in
proportion to their batch, whatever the limit and however long the lists.

## Stand-ins
When a `:skip` source has run out, its reserved positions go to whichever source is furthest behind.
To choose who gets them, name a stand-in.

```stet
import feeds/blend { Plan, Source }

fn main() {
  plan = Plan.new([
    Source { weight: 1, when_empty: :stop },  // Posts,
    Source { weight: 0, when_empty: :skip, reserved: [1, 4, 7], stand_in: 2 },  // paid promotions,
    Source { weight: 0, when_empty: :skip },  // and house promotions for when those run out.
  ])

  posts: List<Text> = ["p1", "p2", "p3", "p4", "p5", "p6"]
  first = plan.blend([posts, ["paid1"], ["house1", "house2"]], limit: 5)
  Console.print(first.items.join(" "))  // p1 paid1 p2 p3 house1
  Console.print("{first.sources}")  // [0, 1, 0, 0, 2]

  second = plan.blend([first.leftovers[0], ["paid2"], first.leftovers[2]], from: first.next)
  Console.print(second.items.join(" "))  // p4 p5 paid2 p6
}
```
- **What's covered.** Only reserved positions are, and only while the source is empty. Its turns by
  weight go to the others. An empty `:stop` source ends the batch, so its stand-in is never used.
- **Shares.** The item is marked with the stand-in's index, and counts toward the stand-in's share
  as its own reserved items do. A stand-in may have weight 0, and may serve several sources.
- **An empty stand-in.** Its own `when_empty` applies: `:stop` ends the batch and names it, and
  `:skip` gives the position to the others. Its own stand-in isn't asked.
- **A stand-in's gap still holds.** If the position is too close to its latest item, or to a
  position that it has reserved, it isn't asked, and the position goes to the others. That's so even
  if it's an empty `:stop` source. It isn't held back to make room either, so to have it cover every
  position, give it no gap.
- **By key.** A source that's emptied by dropping has run out, and its stand-in then drops the
  repeats at its own front as usual.
- **Cursors.** You can add, change or remove a stand-in between batches.

## Showing an item once
`plan.blend` never compares items. If one can be in two lists, or come back in a refill, call
`plan.blend_by_key(lists, key_of, limit: n, from: cursor, memory: n)`. `key_of` returns an item's
key, a text that's compared exactly, or none for an item that may recur. The rest are optional.

```stet
import feeds/blend { Plan, Source }

data Post { id: Int, is_house_ad: Bool = false }

fn key_of(post: Post) -> Text? {
  if post.is_house_ad { none } else { "{post.id}" }
}

fn posts(ids: [Int]) -> List<Post> { ids.map(id => Post { id }) }

fn main() {
  plan =
    Plan.new([Source { weight: 2, when_empty: :stop }, Source { weight: 1, when_empty: :skip }])

  first = plan.blend_by_key([posts([1, 2, 3, 9]), posts([9, 1, 5])], key_of, memory: 500)
  Console.print("{first.items.map(post => post.id)}")  // [1, 9, 2, 3, 5]
  Console.print("{first.dropped.map(list => list.map(post => post.id))}")  // [[9], [1]]

  second = plan.blend_by_key([posts([5, 6]), []], key_of, from: first.next, memory: 500)
  Console.print("{second.items.map(post => post.id)}")  // [6]
}
```
It returns a `KeyedBatch`, which has the fields above and `dropped`, the items that were dropped
from each list, in their order.

- **Repeats.** An item is a repeat if its key has been shown, from any list, in this batch or an
  earlier one. So the copy whose turn comes first is shown.
- **Dropping.** A position's source is chosen as usual. It then drops the repeats at the front of
  its list, and its next item takes the position. Nothing is dropped at any other time, so the
  leftovers may hold repeats. A dropped item counts toward no share, gap or limit.
- **Running out.** If dropping empties a list, its `when_empty` applies at that same position.
- **Memory.** With `memory: n`, only the keys of the last `n` positions count, and `next` holds only
  those. Dropping a copy doesn't renew its key. Each batch can have its own memory, but a key that a
  cursor has lost stays forgotten.
- **A saved cursor reveals its keys, and grows with each one unless you give a memory.** Give one
  for an endless feed, and keep the cursor on the server if a client mustn't read the keys.
- **Without keys.** `plan.blend` drops nothing, adds no keys, and passes on those that its cursor
  had. Cursors that were saved by earlier releases still load, and remember none.

Checking an item is one lookup in a hash table. But every batch, by key or not, also takes time in
proportion to the keys that its cursor holds. Four lists of the same 250,000 keys take about 0.2 s.

## How closely a ratio is kept
Take two sources `a` and `b` that have weights and no placement rules. The others can have any
rules. In every stretch of the blend in which `b` isn't skipped, across any batches and refills:

    (a's items - slack) / a's weight  <  (b's items + slack) / b's weight

`slack` is 1 plus half the number of sources, rounded down. So with weights of 80, 15 and 5, no more
than 12 posts come without a suggestion, however long the posts were skipped before their refill.

A source with a gap can go over its ratio, to catch up on what that gap cost it. It stops catching
up when you refill any of these:
- a skipped source that missed a whole turn;
- a source of any weight, after one of its reserved positions went to the others because it was
  empty;
- an empty stand-in that would have covered that position.

Counting from a refill of the last two kinds, and leaving out its reserved positions, each spaced
source keeps the bound as `a`, against every `b` that has a weight and no placement rules and isn't
skipped.

**Reserved positions that merely begin late can hide other sources,** since no refill stops the
catching up. Take posts of weight 1, and videos of weight 5 and gap 1. If paid items reserve every
odd position from 1,001 on, the videos take all the rest for about 4,000 positions.

## Reserved items count toward their source's share
If they come to more than that share, the source waits for the rest to catch up, and only gets a
position that none of them can take. The rest keep their ratio meanwhile, as far as their gaps
allow. The same goes for a stand-in, and the positions that it covers.

The cursor remembers those items, so this still holds if you change stand-ins, policies or reserved
positions between batches. While such a source is waiting for one without a gap, it counts as having
a placement rule. A cursor that an earlier release saved loads and goes on, but it doesn't know
which of its items were reserved, or which positions were missed.

## What's proved
These hold for every plan and for lists of any length. They're checked with Int items, and the
first with Text too. The claims are on `Plan.new` and `Plan.blend`, and in parts/laws.stet,
parts/ratio_laws.stet, parts/stand_in_laws.stet and parts/catching_up_laws.stet.
- Every source keeps its order, and each entry of each list is either in the batch once, marked
  with its source, or in the leftovers.
- A position that isn't reserved goes to the permitted source that's furthest behind its share.
  parts/rules.stet defines "permitted" and "share". That alone doesn't prove that a source with
  placement rules gets its share.
- A batch ends exactly when its `ending` says, and never with `:none_permitted` while a source with
  a weight and no gap has items.
- Without placement rules, and while the lists last, each full cycle from the start holds exactly
  the weighted counts.
- A reserved position goes to its source, unless that has run out and its policy is `:skip`. The
  blend may end before it gets that far.
- Once a `:skip` source has run out, its reserved position goes to its stand-in, if that has an item
  and its gap leaves room. If there's room, but the stand-in is an empty `:stop` source, the batch
  ends and names it.
- A source of weight 0 gets only its own reserved positions, and those of the `:skip` sources that
  name it as their stand-in.
- No two items of a source are closer than its gap, with or without refills or stand-ins.
- Blending the leftovers from the cursor gives the same items, sources, leftovers and cursor as
  blending once.
- Appending to the leftovers is the same as having had those items all along, for a `:stop` source
  even if it ran out, and for a `:skip` source that still had an item left.
- Two sources that have no gap or reserved positions, and aren't stand-ins, keep their ratio within
  [the bound above](#how-closely-a-ratio-is-kept). So one that's refilled doesn't crowd out the
  other, and they keep their ratio while a third is skipped, held back or in many reserved
  positions.
- When a reserved position goes to the others, the cursor notes that for its source, and for a
  stand-in that had room, for as long as they stay skipped. From the refill of either, each spaced
  source keeps that bound against each source that has a weight and no placement rules, for as long
  as that one isn't skipped. Positions that the spaced source reserved, or that were reserved by one
  that names it as its stand-in, aren't counted.
- A plan is refused exactly for the reasons under [Sources](#sources), which include too much
  weight.
- A plan accepts its own cursors for the first 2^55 positions, even if its stand-ins have changed.
  It accepts none from a plan with other weights or gaps. `Cursor.suits` in parts/rules.stet says
  exactly which others it refuses.
- Every cursor reads back from its JSON unchanged.
- A batch without keys passes on its cursor's keys unchanged.
- A blend always ends, and never panics or overflows, even from a forged cursor.

These hold by key. They're checked with items that hold a number and an optional key. Nothing is
proved about your own `key_of`. The claims are on `Plan.blend_by_key`, and in the
parts/key_*laws.stet files and parts/stand_in_laws.stet.
- It shows and drops just what parts/key_rules.stet says, ends exactly when its `ending` says, and
  refuses the same calls as `blend`. It always ends, and never panics.
- Each entry of each list is in just one of the batch, the dropped items and the leftovers, in its
  order.
- If you keep to one memory, or to none, no key is shown twice within it, across any batches and
  refills. Only repeats are dropped, and the cursor holds just the keys within that memory.
- If `key_of` always returns none, and there's no memory, it gives just what `blend` does.
- The items shown keep their gaps and the bound on ratios, and the batch doesn't end with
  `:none_permitted` while a source with a weight and no gap has items.
- A reserved position goes to its source, unless that's `:skip` and has nothing more to show. Then
  it goes to the stand-in, unless that one's gap leaves no room, or it too is `:skip` and has
  nothing more to show. A source of weight 0 gets no other positions.
- With the same memory, batches give the same items, sources, dropped items, leftovers and cursor as
  blending once. So do the refills above, if the batch after one has a limit other than 0.

The rules about gaps, ratios and repeats are proved for any number of batches by one plan. They
don't cover a cursor that was edited, or a plan that changed on the way, even if only a stand-in
changed. No proof covers running out of memory.

## What's only tested
- A refilled `:skip` source that has placement rules of its own doesn't flood the blend. As `a`, it
  keeps the bound above, not counting the reserved positions that it has or covers. If it has a gap,
  that's for stretches that begin after an item of `b` that came while it was skipped. The bound
  isn't promised for a `b` that has placement rules.
- A refilled `:skip` source without placement rules gets its share back. If it missed a whole turn,
  then from its refill on, every other source keeps the bound against it, not counting reserved
  positions.
- By key, spaced sources keep the bound from a refill that follows a missed position. With keys or
  without, only examples show that the spaced sources still get their own share after it.
- Only reserved positions, its own or those that it covers, put a source so far ahead that it has to
  wait for the others.
- A source with a gap isn't left out because another has reserved or covered more than its share,
  even if stand-ins, policies or reserved positions change between batches.
- The items and sources that you keep take memory in proportion to their batch.
- Gaps hold across batches whose stand-ins differ, and a stand-in that can never be asked changes
  nothing.
- By key, each full cycle holds exactly the weighted counts, under the same conditions as without.
- Feeds that change their memory, or mix in batches without keys. Each of their batches is proved to
  follow its rules, but what that adds up to is only tested.
- Which error a refusal gives, the numbers in it and its text.
- The layout of a cursor's JSON, and that those of earlier releases load.
- That two million items are blended, and that a page isn't slowed by how many positions the plan
  reserves, nor an item's check by how many keys are remembered. The times above were measured by
  hand.

The tests also compare generated plans, batches and refills with a slow model, for up to six sources
with weights and gaps up to 100, with and without keys and stand-ins, and as plans change.

## Releasing your program
That a program which calls the package can be released is only tested. slow/install.sh adds the
package to a new project, and releases and runs the examples above and the programs in test/callers,
which blend many kinds of item both ways. `stet test --scripts` runs its quick form,
test/release.sh.

Your release proves parts of the package again, and there are two cases in which Stet can't:
- Your program has claims of its own, and blends by key items that hold a stored function. Blend
  their ids instead.
- Your own code that calls the package is under `must not panic`. Use
  `must only panic explicitly` there.
