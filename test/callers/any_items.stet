// Blends both ways with each kind of type that a caller could give its items.

import feeds/blend { Plan, Source }

type Percent = Int where 0 <= it <= 100
type UserId = distinct Int
data Blank {}
type Comment = deleted | thread(text: Text, replies: List<Comment>)
type Widget { render: fn(Int) -> Text }
unique type Voucher { code: Text }
type Span { start: Int, end: Int } where start <= end

// Returns the sources of a blend without keys, and of one in which every item has the same key.
fn blended<T: Owned>(make: fn() -> T) -> Text {
  plan =
    Plan.new([Source { weight: 2, when_empty: :skip }, Source { weight: 1, when_empty: :skip }])

  plain = plan.blend(two_lists(make))
  keyed = plan.blend_by_key(two_lists(make), _ => "same")
  "{plain.sources} {keyed.sources}"
}

fn two_lists<T: Owned>(make: fn() -> T) -> List<List<T>> {
  List.filled_by(2, _ => List.filled_by(2, _ => make()))
}

fn render(width: Int) -> Text { "{width}" }

fn main() {
  results = Set.of([
    blended<Bool>(() => true),
    blended<u8>(() => 7),
    blended<F64>(() => 0.0 / 0.0),
    blended<Percent>(() => 50),
    blended(() => UserId(1)),
    blended<Text?>(() => none),
    blended<(Int, Text)>(() => (1, "a")),
    blended<[Int; 64]>(() => [0; 64]),
    blended<List<Text>>(() => ["a"]),
    blended(() => Map<Text, Int>()),
    blended(() => Frozen.of(Span { start: 1, end: 2 })),
    blended(() => Blank {}),
    blended<Comment>(() => :thread("a", [:deleted])),
    blended(() => Widget { render }),
    blended(() => Voucher { code: "a" }),
    blended(() => Span { start: 1, end: 2 }),
  ])

  Console.print(results.keys().join(" or "))  // [0, 1, 0, 1] [0]
}
