import feeds/blend { Plan, Source }

fn main() {
  plan =
    Plan.new([Source { weight: 2, when_empty: :stop }, Source { weight: 1, when_empty: :skip }])

  _ = plan.blend<Int>([[1, 2, 3]]) catch error {
    Console.print("{error}")  // got 1 list for 2 sources
  }
}
