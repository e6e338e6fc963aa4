import feeds/blend { Plan, Source }

fn key_of(item: Text) -> Text? { item }

fn main() {
  plan =
    Plan.new([Source { weight: 2, when_empty: :stop }, Source { weight: 1, when_empty: :skip }])

  first = plan.blend_by_key<Text>([["a", "b"], ["x"]], key_of)
  Console.print(first.items.join(" "))  // a x b

  second = plan.blend<Text>([["a", "c"], ["x"]], from: first.next)
  Console.print(second.items.join(" "))  // a x c

  third = plan.blend_by_key<Text>([["b", "d"], ["x", "y"]], key_of, from: second.next)
  Console.print(third.items.join(" "))                                    // d y
  Console.print(third.dropped.map(list => list.join(" ")).join(" and "))  // b and x
}
