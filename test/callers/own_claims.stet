// A release of a program that has claims proves many of the package's again, for its own type of
// item and without the proofs in proofs/found.

import feeds/blend { Batch, Plan, Source }

data Post { title: Text }

fn page(plan: Plan, take lists: List<List<Post>>) -> Batch<Post> {
  claim if succeeds { result.items.size == result.sources.size }

  plan.blend(lists, limit: 3)
}

fn posts(titles: [Str]) -> List<Post> { titles.map(title => Post { title }) }

fn main() {
  plan =
    Plan.new([Source { weight: 2, when_empty: :stop }, Source { weight: 1, when_empty: :skip }])

  first = page(plan, [posts(["a", "b", "c", "c"]), posts(["x", "y"])])
  Console.print(first.items.map(post => post.title).join(" "))  // a x b

  second = plan.blend_by_key(first.leftovers, post => post.title, from: first.next)
  Console.print(second.items.map(post => post.title).join(" "))  // c y
}
