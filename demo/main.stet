// Prints a home feed a page at a time: five posts for every two suggestions, with a notice in the
// third position and no two promotions close together.

import blend { Plan, Source }

const page_size = 8

fn numbered(name: Str, count: Size) -> List<Text> { List.filled_by(count, i => "{name} {i + 1}") }

fn main() {
  plan = Plan.new([
    Source { weight: 5, when_empty: :stop },  // The feed ends when the posts do.
    Source { weight: 2, when_empty: :skip },
    Source { weight: 2, when_empty: :skip, min_gap: 5 },
    Source { weight: 0, when_empty: :skip, reserved: [2] },
  ])

  var lists: List<List<Text>> = [
    numbered("post", 12),
    numbered("suggestion", 3),
    numbered("promotion", 6),
    numbered("notice", 1),
  ]

  var cursor = plan.start()
  loop {
    page = plan.blend(lists, limit: page_size, from: cursor)
    Console.print(page.items.join(", "))
    lists = page.leftovers
    cursor = page.next
    if page.ending != :full { break }
  }

  Console.print("Left over: {lists.flat_map(list => list).join(", ")}")
}
