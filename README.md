# blend
This package interleaves several lists in whole-number proportions. Say that you're building a home
feed, and want five posts for every two suggestions, a notice in the third position, and no two
promotions close together. You describe those sources once in a plan, and the plan then blends their
lists a page at a time. Each position goes to the permitted source that is furthest behind its
share, and every list keeps its own order.

Add it to your project with `stet add PATH/TO/blend feeds/blend`.

## Blending a feed page by page
```stet
import feeds/blend { Plan, Source }

fn main() {
  plan = Plan.new([
    Source { weight: 5, when_empty: :stop },  // Five posts
    Source { weight: 2, when_empty: :skip },  // for every two suggestions,
    Source { weight: 2, when_empty: :skip, min_gap: 5 },  // promotions well apart,
    Source { weight: 0, when_empty: :skip, reserved: [2] },  // and a notice in the third position.
  ])

  posts: List<Text> = ["p1", "p2", "p3", "p4", "p5", "p6", "p7"]
  first = plan.blend([posts, ["s1", "s2"], ["ad1", "ad2", "ad3"], ["notice"]], limit: 6)
  Console.print(first.items.join(" "))  // p1 s1 notice p2 ad1 p3
  Console.print("{first.sources}")  // [0, 1, 3, 0, 2, 0]

  // The next page goes on from the first one's leftovers and its cursor.
  second = plan.blend(first.leftovers, limit: 6, from: first.next)
  Console.print(second.items.join(" "))  // p4 s2 p5 p6 ad2 p7

  // The posts have run out, so fetch some more before the third page.
  var lists = second.leftovers
  lists[0].append(["p8", "p9"])
  third = plan.blend(lists, limit: 6, from: second.next)
  Console.print(third.items.join(" "))  // p8 p9
  Console.print("{third.ending}")  // ran_out(0)
}
```
1. Make a `Plan` with one `Source` for each list. A source is named by its index in the plan.
2. Call `plan.blend` with the lists in the same order, and the page's size as `limit`. It returns a
   batch, whose `items` are the page.
3. For the next page, pass that batch's `leftovers` as the lists, and its cursor `next` as `from`.
   You can append new items to the leftovers first, which is called a refill.
4. When a batch's `ending` isn't `:full`, refill the lists or end the feed.

The pages add up to the same list as blending once. demo/main.stet runs these steps in a loop.

All the items have to be of one type, so use a variant to mix several kinds. That type has to own
its data, as numbers, `Text` and records of them do. A borrowed type such as `Str` doesn't compile,
so copy those items into `Text` first.

## Describing the sources
| Field | Meaning |
|-|-|
| `weight` | This is how many items the source has in each cycle of the blend. With 0, it only fills reserved positions. The weights may add up to 1,000,000,000 at most. |
| `when_empty` | `:stop` ends the batch when the empty source's turn comes, so that you can refill it and go on as if nothing had happened. `:skip` gives its turns to the others, and its reserved positions too unless a stand-in takes them. It doesn't get those back if it's refilled. |
| `reserved` | These positions go to this source. They count from 0 at the start of the first batch. No item is held back for them, so give a source weight 0 if its items belong nowhere else. |
| `min_gap` | At least this many other items come between any two of its own. This outranks its weight. |
| `stand_in` | This is the index of another source, which takes this one's reserved positions while it's skipped. See [Stand-ins](#stand-ins). |

A source is *skipped* while it's empty and its policy is `:skip`, and it's *spaced* if it has a gap.
Reserved positions, a gap and being a stand-in are the *placement rules*. When two sources are
equally far behind, the earlier one goes first.

`Plan.new` fails if the weights add up to too much, two sources reserve one position, a source's
reserved positions are closer than its gap, or a source's stand-in is itself or isn't in the plan.

**If every source that's left has a gap, the feed can end for good with items left.** The blend
doesn't look ahead, so it can come to a position that every gap rules out, and each later batch is
then empty too. Weights of 1 with gaps of 1, 3 and 3 end after A B C A, though A B A C could go on
for ever. To avoid that, keep items in a source that has a weight and no gap.

## Reading a batch
`plan.blend(lists, limit: n, from: cursor)` returns these fields. Both `limit` and `from` are
optional.

| Field | Meaning |
|-|-|
| `items` | This is the blended list. |
| `sources` | This has the index of each item's source. |
| `leftovers` | This has what wasn't used of each list. |
| `next` | The next batch continues from this cursor. It holds no items, only any keys that it remembers. |
| `ending` | This is `:full` at the limit, `:ran_out(source)` at the turn of an empty `:stop` source, or `:none_permitted` if every source is skipped, too close to its other items or of weight 0. |

The call fails if the number of lists is wrong, or if the cursor doesn't suit the plan. You can
change stand-ins, policies and reserved positions between batches, but a cursor is refused if it's
from other weights or gaps, or if a newly reserved position is too close to its source's latest
item.

To keep a cursor between requests, save it with `json.encode` and load it with
`json.decode<Cursor>`. **A cursor isn't signed,** so a client that's given one could edit it to
shift its own feed, even to the point of leaving out a source such as promotions. If that matters,
keep it on the server or sign it.

A batch takes time in proportion to its size times the number of sources, plus the size of the
lists. Two million items from four sources take about 0.2 s. For small pages, pass in a few pages'
worth of each list and not millions of items. The `items` and `sources` that you keep take memory in
proportion to their batch, whatever the limit and however long the lists.

## Showing an item once
`plan.blend` never compares items. If one can be in two lists, or come back in a refill, call
`plan.blend_by_key(lists, key_of, limit: n, from: cursor, memory: n)`. `key_of` returns an item's
key, a text that's compared exactly, or none for an item that may recur. The arguments after it are
optional.

```stet
import feeds/blend { Plan, Source }

data Post { id: Int, is_house_ad: Bool = false }

fn key_of(post: Post) -> Text? {
  if post.is_house_ad { none } else { "{post.id}" }
}

fn posts(ids: [Int]) -> List<Post> { ids.map(id => Post { id }) }

fn main() {
  plan =
    Plan.new([Source { weight: 2, when_empty: :stop }, Source { weight: 1, when_empty: :skip }])

  first = plan.blend_by_key([posts([1, 2, 3, 9]), posts([9, 1, 5])], key_of, memory: 500)
  Console.print("{first.items.map(post => post.id)}")  // [1, 9, 2, 3, 5]
  Console.print("{first.dropped.map(list => list.map(post => post.id))}")  // [[9], [1]]

  second = plan.blend_by_key([posts([5, 6]), []], key_of, from: first.next, memory: 500)
  Console.print("{second.items.map(post => post.id)}")  // [6]
}
```
It returns a `KeyedBatch`, which has a batch's fields and also `dropped`. That has the items that
were dropped from each list, in their order.

- **Repeats.** An item is a repeat if its key has been shown, from any list, in this batch or an
  earlier one. So the copy whose turn comes first is shown.
- **Dropping.** A position's source is chosen as usual. It then drops the repeats at the front of
  its list, and its next item takes the position. Nothing is dropped at any other time, so the
  leftovers may hold repeats. A dropped item counts toward no share, gap or limit.
- **Running out.** If dropping empties a list, its `when_empty` applies at that same position.
- **Memory.** With `memory: n`, only the keys of the last `n` positions count, and `next` holds only
  those. Dropping a copy doesn't renew its key. Each batch can have its own memory, but a key that a
  cursor has lost stays forgotten.
- **A saved cursor reveals its keys, and grows with each one unless you give a memory.** Give one
  for an endless feed, and keep the cursor on the server if a client mustn't read the keys.
- **Without keys.** `plan.blend` drops nothing, adds no keys, and passes on those that its cursor
  had.

Checking an item is one lookup in a hash table. But every batch, by key or not, also takes time in
proportion to the keys that its cursor holds. Four lists of the same 250,000 keys take about 0.2 s.

## Stand-ins
When a `:skip` source has run out, its reserved positions go to whichever source is furthest behind.
To choose who gets them, name a stand-in.

```stet
import feeds/blend { Plan, Source }

fn main() {
  plan = Plan.new([
    Source { weight: 1, when_empty: :stop },  // Posts,
    Source { weight: 0, when_empty: :skip, reserved: [1, 4, 7], stand_in: 2 },  // paid promotions,
    Source { weight: 0, when_empty: :skip },  // and house promotions for when those run out.
  ])

  posts: List<Text> = ["p1", "p2", "p3", "p4", "p5", "p6"]
  first = plan.blend([posts, ["paid1"], ["house1", "house2"]], limit: 5)
  Console.print(first.items.join(" "))  // p1 paid1 p2 p3 house1
  Console.print("{first.sources}")  // [0, 1, 0, 0, 2]

  second = plan.blend([first.leftovers[0], ["paid2"], first.leftovers[2]], from: first.next)
  Console.print(second.items.join(" "))  // p4 p5 paid2 p6
}
```
- **What's covered.** A stand-in only covers reserved positions, and only while the source is empty.
  The source's turns by weight go to the others. An empty `:stop` source ends the batch, so its
  stand-in is never used.
- **Shares.** The item is marked with the stand-in's index, and counts toward the stand-in's share
  as its own reserved items do. A stand-in may have weight 0, and may serve several sources.
- **An empty stand-in.** Its own `when_empty` applies: `:stop` ends the batch and names it, and
  `:skip` gives the position to the others. Its own stand-in isn't asked.
- **A stand-in's gap still holds.** If the position is too close to its latest item, or to a
  position that it has reserved, it isn't asked, and the position goes to the others. That's so even
  if it's an empty `:stop` source. It isn't held back to make room either, so to have it cover every
  position, give it no gap.
- **By key.** A source that's emptied by dropping has run out, and its stand-in then drops the
  repeats at its own front as usual.
- **Changes.** You can add, change or remove a stand-in between batches.

## Fine points
### How closely a ratio is kept
Take two sources `a` and `b` that have weights and no placement rules. The others can have any
rules. This bound holds in every stretch of the blend in which `b` isn't skipped, across any batches
and refills:

    (a's items - slack) / a's weight  <  (b's items + slack) / b's weight

`slack` is 1 plus half the number of sources, rounded down. So with weights of 80, 15 and 5, no more
than 12 posts come without a suggestion, however long the posts were skipped before their refill.

### A spaced source catches up
A spaced source can go over its ratio, to catch up on what its gap cost it. It stops catching up
when you refill any of these:
- a skipped source that missed a whole turn;
- a source of any weight, after one of its reserved positions went to the others because it was
  empty;
- an empty stand-in that would have covered that position.

Counting from a refill of the last two kinds, and leaving out its reserved positions, each spaced
source keeps the bound as `a`, against every `b` that has a weight and no placement rules and isn't
skipped.

**Reserved positions that merely begin late can hide other sources,** since no refill stops the
catching up. Take posts of weight 1, and videos of weight 5 and gap 1. If paid items reserve every
odd position from 1,001 on, the videos take all the rest for about 4,000 positions.

### Reserved items count toward their source's share
If a source's reserved items come to more than its share, it waits for the rest to catch up, and
only gets a position that none of them can take. The rest keep their ratio meanwhile, as far as
their gaps allow. The same goes for a stand-in, and the positions that it covers.

The cursor remembers those items, so this still holds if you change stand-ins, policies or reserved
positions between batches. While such a source is waiting for one without a gap, it counts as having
a placement rule.

### Cursors from earlier releases
They still load and go on. One that was saved before there were keys remembers none. One from before
cursors counted reserved items doesn't know which of its items were reserved, or which positions
were missed.

### Releasing your program
Your release proves parts of the package again, for your own type of item. There are two known cases
in which Stet can't.
- **Your own code that calls the package is under `must not panic`.** Use
  `must only panic explicitly` there.
- **Your program has a claim of any kind, and calls `blend_by_key` on certain items that hold a
  stored function.** The release then says that three claims in parts/by_key.stet aren't proved. It
  fails for a bare function, for `type Widget { render: fn(Int) -> Text }`, and for that record with
  `id: Int` added after `render`. It passes with `id: Int` before `render`, or with a `Text` field,
  so it depends on the type's exact layout. If yours fails, blend the items' ids or indexes by key
  instead. `plan.blend` takes that `Widget` as it is.

## What's proved
The compiler proves these for every plan, and for lists of any length.

### Without keys
These are proved with whole numbers as the items, and the first with texts too.

**Your items are safe.**
- Every list keeps its order. Each of its items is either in the batch once, marked with its source,
  or in the leftovers.
- A blend always ends, and never panics or overflows, even from a forged cursor.
- A batch ends exactly when its `ending` says. It never ends with `:none_permitted` while a source
  with a weight and no gap has items.

**Pages and refills add up.**
- Going on from a batch's leftovers and cursor gives the same items, sources, leftovers and cursor
  as blending once.
- A refill is the same as having had those items all along. That holds for a `:stop` source even if
  it ran out, and for a `:skip` source that still had an item left.

**The weights are followed.**
- A position that isn't reserved goes to the permitted source that's furthest behind its share.
  That alone doesn't prove that a source with placement rules gets its share.
- If no source has a placement rule, then while the lists last, each full cycle from the start holds
  exactly the weighted counts.
- Two sources without placement rules keep their ratio within
  [the bound](#how-closely-a-ratio-is-kept), whatever the others do. So one that's refilled doesn't
  crowd out the other.
- When a source's reserved position goes to the others, the cursor remembers that for as long as the
  source stays skipped. It does the same for an empty stand-in whose gap would have let it cover.
  Once either is refilled, a spaced source keeps the bound against each source that has a weight and
  no placement rules, for as long as that one isn't skipped. The spaced source's reserved positions
  aren't counted, and nor are those of a source that names it as its stand-in.

**The placement rules are followed.**
- No two items of a source are closer than its gap, with or without refills or stand-ins.
- A reserved position goes to its source, unless that source is skipped. The blend may end before it
  gets that far.
- A skipped source's reserved position goes to its stand-in, if the stand-in has an item and its gap
  allows it. If its gap allows it but it's an empty `:stop` source, the batch ends and names it.
- A source of weight 0 gets only its own reserved positions, and those of the `:skip` sources that
  name it as their stand-in.

**Plans and cursors are checked.**
- A plan is refused for the reasons under [Describing the sources](#describing-the-sources), and for
  no others.
- A plan accepts its own cursors for the first 2^55 positions, even if its stand-ins have changed.
  It accepts none from a plan with other weights or gaps.
- Every cursor reads back from its JSON unchanged.
- A batch passes on its cursor's keys unchanged.

### By key
These are proved with items that hold a number and an optional key. Nothing is proved about your own
`key_of`.
- A batch follows [the rules above](#showing-an-item-once) for repeats, dropping, running out and
  memory, and ends exactly when its `ending` says. It refuses the same calls as `blend`, always
  ends, and never panics.
- Each item of each list is in just one of the batch, the dropped items and the leftovers, in its
  order.
- If you keep to one memory, or to none, no key is shown twice within it, across any batches and
  refills. Only repeats are dropped, and the cursor holds just the keys within that memory.
- If `key_of` always returns none, and there's no memory, the batch is just what `blend` gives.
- The items that are shown keep their gaps, and two sources without placement rules keep the bound.
  The batch doesn't end with `:none_permitted` while a source with a weight and no gap has items.
- A reserved position goes to its source, unless that's `:skip` and has nothing more to show. Then
  it goes to the stand-in, unless that one's gap rules it out, or it too is `:skip` and has nothing
  more to show. A source of weight 0 gets no other positions.
- With the same memory, several batches give the same items, sources, dropped items, leftovers and
  cursor as blending once. So do the refills above, if the batch after one has a limit other than 0.

### What the proofs leave out
The rules about gaps, ratios and repeats are proved for any number of batches by one plan. They
don't cover a cursor that was edited, or a plan that changed on the way, even if only a stand-in
changed. No proof covers running out of memory.

## What's only tested
**Shares**
- A refilled `:skip` source that has placement rules of its own doesn't flood the blend. As `a`, it
  keeps the bound, not counting the reserved positions that it has or covers. If it has a gap,
  that's for stretches that begin after an item of `b` that came while it was skipped. The bound
  isn't promised for a `b` that has placement rules.
- A refilled `:skip` source without placement rules gets its share back. If it missed a whole turn,
  then from its refill on, every other source keeps the bound against it, not counting reserved
  positions.
- By key, spaced sources keep the bound from a refill that follows a missed position. With keys or
  without, only examples show that the spaced sources still get their own share after it.
- Only reserved positions, its own or those that it covers, put a source so far ahead that it has to
  wait for the others.
- A spaced source isn't left out because another has reserved or covered more than its share, even
  if stand-ins, policies or reserved positions change between batches.
- By key, each full cycle holds exactly the weighted counts, under the same conditions as without.

**Feeds that change**
- Gaps hold across batches whose stand-ins differ, and a stand-in that can never be asked changes
  nothing.
- A feed can change its memory, or mix in batches without keys. Each of its batches is proved to
  follow its rules, but what that adds up to is only tested.

**Errors, saving, speed and releases**
- A refusal gives the right error, with the right numbers and text.
- A cursor's JSON keeps its layout, and those of earlier releases load.
- The items and sources that you keep take memory in proportion to their batch.
- Two million items can be blended. A page isn't slowed by how many positions the plan reserves, nor
  an item's check by how many keys are remembered. The times above were measured by hand.
- A program that calls the package can be released. The two cases that fail were found by hand.

The tests also compare generated plans, batches and refills with a slow model. They use up to six
sources with weights and gaps up to 100, with and without keys and stand-ins, and as plans change.

## Working on the package
- blend.stet has `Plan.blend`, and lists the other files by what they do. NOTES.md has the rules
  that must always hold.
- parts/rules.stet and parts/key_rules.stet say exactly what the code is proved to do, including
  what "permitted" and "share" mean and which cursors are refused. The claims behind
  [What's proved](#whats-proved) are on `Plan.new`, `Plan.blend` and `Plan.blend_by_key`, and in the
  files in parts/ whose names end in laws.stet.
- Check a change with `stet prove --thorough` and `stet test --thorough --scripts`.
- Then run slow/install.sh, since adding the package proves it again in a way that can fail where
  those pass. It adds the package to a new project, and releases and runs the examples above and the
  programs in test/callers, which blend many kinds of item both ways. test/release.sh is its quick
  form, which the tests run.
