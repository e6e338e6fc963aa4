import feeds/blend { Plan, Source }

type Card = post(Int) | promotion(Text)

fn label(card: Card) -> Text {
  match card {
    :post(number) => "{number}"
    :promotion(name) => name
  }
}

fn main() {
  plan =
    Plan.new([Source { weight: 2, when_empty: :stop }, Source { weight: 1, when_empty: :skip }])

  batch = plan.blend<Card>([[:post(1), :post(2), :post(3)], [:promotion("x"), :promotion("y")]])
  Console.print(batch.items.map(label).join(" "))  // 1 x 2 3 y
}
