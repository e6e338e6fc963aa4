import json
import feeds/blend { Cursor, Plan, Source }

data Post { number: Int, title: Text }

fn posts(numbers: [Int]) -> List<Post> {
  numbers.map(number => Post { number, title: "Post {number}" })
}

fn main() {
  plan =
    Plan.new([Source { weight: 2, when_empty: :stop }, Source { weight: 1, when_empty: :skip }])

  first = plan.blend([posts([1, 2, 3, 4]), posts([8, 9])], limit: 4)
  Console.print("{first.items.map(post => post.number)}")  // [1, 8, 2, 3]
  Console.print("{first.ending}")                          // full

  second = plan.blend(first.leftovers, from: json.decode<Cursor>(json.encode(first.next)))
  Console.print(second.items.map(post => post.title).join(", "))  // Post 9, Post 4
  Console.print("{second.sources} {second.ending}")               // [1, 0] ran_out(0)
}
