# Reviews

## 2027-01-07, at 123787c, after stand-ins

### Bug: removing or changing a stand-in can shut another source out
**Input.** This is the plan of the test "sources that all have gaps keep their ratio beside a
stand-in that's over its share", and a second batch by the same plan without the stand-in.

```stet
import feeds/blend { Plan, Source }

fn plan(stand_in: Size?) -> Plan {
  news = Source { weight: 10, when_empty: :skip, min_gap: 1 }
  every_fourth: List<Size> = List.filled_by(210, i => 4 * i + 2)
  Plan.new([
    news,
    news,
    Source { weight: 1, when_empty: :skip, min_gap: 5 },  // Promotions,
    Source { weight: 1, when_empty: :skip },  // house items,
    Source { weight: 0, when_empty: :skip, reserved: every_fourth, stand_in },  // and paid ones.
  ])
}

fn main() {
  lists = [2000, 2000, 2000, 2000, 0].map(size => List.filled(size, 0))
  first = plan(3).blend(lists, limit: 840)
  second = plan(none).blend(first.leftovers, limit: 840, from: first.next)
  Console.print("{List.filled_by(5, i => second.sources.count(it => it == i))}")
}
```

**The right answer** is `[400, 400, 40, 0, 0]`, or within an item or two of it. That's what
`plan(3)` gives for the second batch. No reserved position is left by then, so the stand-in can't be
asked under either plan. The ticket lets a stand-in be removed between batches. README.md says that
while a stand-in is over its share "the rest keep their ratio", and that "a source with a gap isn't
left out because another has reserved or covered more than its share".

**What it did.** It printed `[420, 420, 0, 0, 0]`, with no error. The promotions have items and
their gap allows them, but the first comes after 1,088 positions, and not 10. The wait grows with
the feed: it's 116 if the first batch and the reservations run for 84 positions, and 10,808 if they
run for 8,400. The promotions also got none of the second batch's 840 positions:
- by key;
- when the reservations go on, and the stand-in is changed to a sixth source of weight 0;
- with no stand-in at all, when the house items reserve those positions themselves, and the second
  plan leaves out the reservations, which are all past.

I didn't see it when the first source had no gap.

### For the owner to decide
README.md or NOTES.md gives each of these, so they aren't bugs.
- **A stand-in with a weight and a gap misses reserved positions.** Take posts of weight 5, an empty
  paid source that reserves 9, 19, 29 and so on, and a stand-in of weight 1 and gap 3. It covers 134
  of 200 positions, and with weight 2 and gap 5 just 67, because its own turns come too close before
  them. Posts get the rest. With weight 0 and gap 3 it covers all 200. This is NOTES.md's open
  question.
- **A stand-in with a weight can vanish for a long time afterwards.** Posts have weight 20, and
  suggestions have weight 1 and cover every fifth position of the first 1,000. Once the paid source
  is refilled, the next suggestion comes after 4,012 positions. The ticket asks for this counting.
- **An edited cursor can leave a source out.** With weights 5 and 1, a cursor at position 1,000,000
  with 0 and 1,000,000 turns is accepted, and the second source gets none of the next 1,000.
- **A caller under `must not panic` can't be released.** That still holds. README.md's other limit
  didn't show: two programs with claims of their own, which blend by key items that hold a stored
  function, released and ran.

### What else I tried, and found right
- 15,000 random feeds against a separate model in Python, with up to 12 sources and 7 batches. They
  had refills, ties, huge weights, unsorted and repeated reservations, odd keys, changing stand-ins
  and memories, batches with and without keys, and a cursor that went through JSON each time.
- The bound on ratios for a `b` that's a stand-in but is never asked, in 1,500 feeds with droughts.
- No sources, no weights, the largest weight, gap, position and limit, refused plans, and cursors
  that are cut short or have negative turns.
- 1,000 sources, 500,000 reserved positions, four lists of the same 250,000 keys, and 600,000 copies
  of one key. None was slower than README.md leads one to expect.
- slow/install.sh, and releasing other callers. Borrowed items, such as the `Str`s of `lines()`,
  don't compile, though README.md says "any one type". The compiler says to copy them.

## 2027-01-07, at 738688b, a second look
The code is as it was in the review above, whose bug is still open. That bug also shows if its
second plan keeps the stand-in, and only changes the paid source from `:skip` to `:stop`.

### Bug: keeping small batches from `plan.blend` runs out of memory
**Input.** A feed has 10,000 suggestions, and its posts are fetched ten at a time. It's refilled
whenever the posts run out, as README.md describes for `:stop`, and each batch's items are kept.

```stet
import tasks
import feeds/blend { Plan, Source }

fn count_feed() -> Int {
  plan =
    Plan.new([Source { weight: 5, when_empty: :stop }, Source { weight: 2, when_empty: :skip }])

  var lists: List<List<Text>> = [[], List.filled(10_000, "suggestion")]
  var cursor = plan.start(), pages = List<List<Text>>()
  for _ in 0..1000 {
    lists[0].grow_by(10, "post")
    page = plan.blend(lists, from: cursor)
    (lists, cursor) = (page.leftovers, page.next)
    pages.push(page.items)
  }

  pages.sum(items => items.size)
}

fn main() {
  count = tasks.isolated(limits: tasks.Limits { memory: 64 << 20 }, () => count_feed())
  Console.print("{count}")
}
```

**The right answer** is 14000, since those are 14,000 short texts. With
`plan.blend_by_key(lists, _ => none, from: cursor)`, which README.md says gives just what `blend`
does, it prints that within a limit of 1 MiB. With the package as it was before 3a46c11, it does so
within 2 MiB. README.md advises short lists for small pages, but only to save time.

**What it did.** It stopped with "the work ran out of memory" and exit code 1, before its 300th
batch. Each batch of 14 items takes about 200 KB, so 128 MiB isn't enough either. It also stops:
- with `limit: 14_000`, though not with `limit: 20`;
- in a server with its default limits, where a route that makes 2,000 refills answers 507;
- as Wasm with its default limits, for 50,000 records and 2,000 refills, which work by key.

I didn't see it in a native program with no limit on its tasks' memory, or in a JavaScript build.

### For the owner to decide
README.md or NOTES.md gives each of these, so they aren't bugs.
- **Refilling a source of weight 0 can hide a source that has no placement rules.** Take posts of
  weight 1, videos of weight 5 and gap 1, and paid items of weight 0 that reserve every odd
  position. If the paid list is empty for 1,000 positions and is then refilled, the next post comes
  after 4,004 more. Had it never been empty, one in 12 would be a post. The videos are catching up,
  and a source of weight 0 never misses a turn, so its refill doesn't stop that.
- **A feed whose sources all have gaps can end for good, with every list full.** Take two sources
  of weight 1 and gap 1, of which the first reserves position 5. The blend is A B A B and then
  `:none_permitted`, and the next batch is empty too. B A B A B A would keep every rule.
  Weights of 1 with gaps of 1, 3 and 3 end at A B C A, though A B A C could go on for ever.
- **Paging by key without a memory gets slow.** 100,000 items in pages of 20 took 20 s, and 0.15 s
  with `memory: 500`.

### What else I tried, and found right
- Builds as JavaScript and as Wasm. Each matched a separate model in Python on 20,000 batches, with
  weights up to 100,000,000 and a cursor that went through JSON. Positions past 2^53 stay exact.
- On that model, README.md's tested rules on flooding, getting a share back and being far ahead, in
  250,000 feeds with droughts, stand-ins, up to 9 sources and weights up to 1,000.
- Releasing a web page, a server and a Python library that call the package, and `stet prove deps`.
- Releasing callers with claims of their own for ten types of item, with and without
  `must only panic explicitly`, and one whose claim relies on `blend_by_key`'s.
- Cursors inside a caller's own JSON record, read by `decode`, `decode_strict` and `decode_saved`.
  They held 3,000,000 keys, keys of 4,000 bytes, keys that collide in simple hashes, or every
  Unicode character.
- A plan that's a `const`, and one that reserves a million multiples of 2^32 in falling order.
