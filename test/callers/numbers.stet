import feeds/blend { Plan, Source }

fn main() {
  plan =
    Plan.new([Source { weight: 2, when_empty: :stop }, Source { weight: 1, when_empty: :skip }])

  batch = plan.blend<Int>([[1, 2, 3], [9, 1]])
  Console.print("{batch.items} from {batch.sources}")  // [1, 9, 2, 3, 1] from [0, 1, 0, 0, 1]
  Console.print("{batch.ending}")                      // ran_out(0)
}
