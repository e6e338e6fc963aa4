// A program that has claims can't always blend by key items that hold a stored function, and this
// Widget is README.md's case. It can blend them without keys, and blend their indexes by key.

import feeds/blend { Plan, Source }

type Widget { render: fn(Int) -> Text }

fn render(width: Int) -> Text { "{width}" }

fn doubled(width: u8) -> Int {
  claim result >= width

  2 * Int(width)
}

fn main() {
  plan = Plan.new([Source { weight: 1, when_empty: :stop }])
  widgets = plan.blend([List.filled_by(2, _ => Widget { render })]).items
  Console.print(widgets.map(widget => widget.render(doubled(4))).join(" "))  // 8 8

  indexes = plan.blend_by_key<Int>([[0, 1, 0]], index => "{index}").items
  Console.print("{indexes}")  // [0, 1]
}
