import blend { Batch, Plan, Source }
import ./drawing { Cramped, Drawn, Few, Many, Some, sources_of, widened, with_cover }
import ./helpers { lists_of, pattern, weighted }

test "a batch can end in the middle of a cycle, and the next one picks up there" {
  plan = weighted([5, 2])
  lists = lists_of([10, 6])
  once = plan.blend(lists)
  cut = each(0..=14)

  first = plan.blend(lists, limit: cut)
  expect first.items.size == cut and first.next.position == cut and first.ending == :full

  second = plan.blend(first.leftovers, from: first.next)
  expect first.items + second.items == once.items
  expect first.sources + second.sources == once.sources
  expect second.leftovers == once.leftovers and second.next == once.next
  expect second.ending == once.ending
}

test "a source that ran out can be refilled, as if it had had the items all along" {
  plan = weighted([5, 2])
  first = plan.blend(lists_of([10, 1]))
  expect pattern(first) == "abaaa" and first.ending == :ran_out(1)

  second = plan.blend([first.leftovers[0], ["b1", "b2", "b3"]], from: first.next)
  expect first.items + second.items == plan.blend(lists_of([10, 4])).items
}

test "a cursor can be used again, to retry a batch" {
  plan = weighted([2, 1])
  first = plan.blend(lists_of([4, 2]), limit: 1)
  for _ in 0..2 {
    expect pattern(plan.blend(first.leftovers, from: first.next)) == "baaba"
  }
}

// Callers do this to move the fields, and a new field would stop their code from compiling.
test "a batch can be taken apart" {
  Batch { items, sources, leftovers, next, ending } = weighted([1]).blend(lists_of([2]), limit: 1)
  expect items == ["a0"] and sources == [0] and leftovers == [["a1"]]
  expect next.position == 1 and ending == :full
}

test "a cursor from other weights is refused" {
  cursor = weighted([5, 2]).blend(lists_of([9, 9]), limit: 3).next
  expect weighted([2, 5]).blend(lists_of([9, 9]), from: cursor) fails :wrong_cursor
  expect weighted([5]).blend(lists_of([9]), from: cursor) fails :wrong_cursor
  expect weighted([5, 2, 1]).blend(lists_of([9, 9, 9]), from: cursor) fails :wrong_cursor
}

test "a cursor is refused if any one weight or gap has changed, by however little" {
  var sources: List<Source> = [
    Source { weight: 80, when_empty: :stop, min_gap: 1 },
    Source { weight: 15, when_empty: :skip, min_gap: 1 },
    Source { weight: 5, when_empty: :skip, min_gap: 12 },
  ]

  lists = lists_of([30, 30, 30])
  cursor = Plan.new(sources).blend(lists, limit: each(0, 1, 20)).next

  edit source = sources[each(0..3)]
  if each(true, false) { source.weight += each(-1, 1) } else { source.min_gap += each(-1, 1) }
  expect Plan.new(sources).blend(lists, from: cursor) fails :wrong_cursor
}

test "a limit that's far beyond the lists is the same as none" {
  plan = weighted([2, 1])
  expect plan.blend(lists_of([3, 2]), limit: Size.largest()) == plan.blend(lists_of([3, 2]))
}

fn check_against_blending_once(drawn: [Drawn], owners: [Some], limits: [Many]) {
  plan = Plan.new(sources_of(drawn, owners))
  var lists = lists_of(drawn.map(it => it.size)), cursor = plan.start(), items = List<Text>()
  once = plan.blend(lists)

  for limit in limits {
    batch = plan.blend(lists, limit, from: cursor)
    items += batch.items
    lists = batch.leftovers
    cursor = batch.next
  }

  rest = plan.blend(lists, from: cursor)
  expect items + rest.items == once.items
  expect rest.leftovers == once.leftovers and rest.next == once.next and rest.ending == once.ending
}

test "any batches give the same list as blending once" (
  drawn: List<Cramped>,
  owners: List<Some>,
  limits: List<Few>,
) {
  check_against_blending_once(drawn.first_items(5).map(widened), owners, limits.map(it => Many(it)))
}

test "with large weights and long gaps, batches give the same list as blending once" (
  drawn: List<Drawn>,
  owners: List<Some>,
  limits: List<Some>,
) {
  check_against_blending_once(drawn.first_items(6), owners, limits.map(it => Many(it)))
}

test "with a busy stand-in, batches give the same list as blending once" (
  between: Few,
  paid: Cramped,
  others: List<Cramped>,
  owners: List<Some>,
  limits: List<Some>,
) {
  check_against_blending_once(with_cover(between, paid, others), owners, limits.map(it => Many(it)))
}
