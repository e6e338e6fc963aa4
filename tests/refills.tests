// Pages through a feed whose items arrive a few at a time, and compares that with blending once.

import blend { Plan, Source }
import ./drawing { Cramped, Drawn, Few, Many, Some, sources_of, widened }
import ./helpers { lists_of }

// A :stop source starts empty, and gets its next few items each time that it ends a batch. A :skip
// source is topped up before each page, so that it only runs out when it has nothing more.
// Returns how many times a :stop source was refilled.
fn check_paging(sources: [Source], sizes: [Size], fetch_sizes: [Size], page_size: Size) -> Int {
  plan = Plan.new(sources)
  var unfetched = lists_of(sizes), lists = List.filled(sources.size, List<Text>())
  var cursor = plan.start(), items = List<Text>(), marks = List<Size>(), refills = 0
  once = plan.blend(unfetched)

  loop {
    for i, source in sources {
      if source.when_empty == :skip { lists[i] += fetch(edit unfetched[i], page_size + 1) }
    }

    page = plan.blend(lists, page_size, from: cursor)
    items += page.items
    marks += page.sources
    lists = page.leftovers
    cursor = page.next

    if page.ending is :ran_out(i) and not unfetched[i].is_empty() {
      lists[i] += fetch(edit unfetched[i], fetch_sizes[i])
      refills += 1
    } else if page.ending != :full {
      expect items == once.items and marks == once.sources
      expect cursor == once.next and page.ending == once.ending
      expect List.filled_by(lists.size, i => lists[i] + unfetched[i]) == once.leftovers
      return refills
    }
  }
}

fn fetch(edit unfetched: List<Text>, count: Size) -> List<Text> {
  rest = unfetched.split_off(min(count, unfetched.size))
  replace(edit unfetched, rest)
}

test "a home feed that's refilled as it goes is the same as one that had every item" {
  sources = [
    Source { weight: 80, when_empty: :stop },
    Source { weight: 15, when_empty: each(:stop, :skip) },
    Source { weight: 5, when_empty: each(:stop, :skip), min_gap: 24, reserved: [60] },
    Source { weight: 0, when_empty: :stop, reserved: [2, 40] },
    Source { weight: 10, when_empty: :skip },
  ]

  refills = check_paging(sources, [120, 30, 9, 2, 4], [each(1, 7); 5], page_size: each(1, 3, 20))
  expect refills >= 120 / 7
}

fn check_drawn(drawn: [Drawn], owners: [Some], page_size: Size) {
  (sizes, fetch_sizes) = (drawn.map(it => Size(it.size)), drawn.map(it => Size(it.refill + 1)))
  _ = check_paging(sources_of(drawn, owners), sizes, fetch_sizes, page_size)
}

test "refills change nothing in a small plan" (
  drawn: List<Cramped>,
  owners: List<Some>,
  page: Few,
) {
  check_drawn(drawn.first_items(5).map(widened), owners, page + 1)
}

test "refills change nothing in a large plan" (drawn: List<Drawn>, owners: List<Some>, page: Many) {
  check_drawn(drawn.first_items(6), owners, page + 1)
}
