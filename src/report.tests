import ./ends { End }
import ./rounding

fn end_from(layer: Layer, value: Number) -> End {
  source = PerLayer {
    base: layer == :base,
    product: layer == :product,
    temperature: layer == :temperature,
  }

  End { value, source }
}

test number {
  0           => "0"
  100         => "100"
  -0.5        => "-0.5"
  10.010      => "10.01"
  0.000000001 => "0.000000001"
}

test "a printed limit reads back as the same limit" (low: Number, high: Number, layer: Layer) {
  printed = limit_text("oven", Limit {
    unit: "C",
    low: end_from(layer, low),
    high: end_from(layer, high),
    top: layer,
  })

  words = printed.words().list()
  expect words.size == 6 and words[0] == "limit" and words[5] == layer.name
  expect tag_line.parse(words[1..5], Set.of(["C"]))
    == tag_line.TagLine { tag: "oven", unit: "C", setting: :pair(low, high) }
}

test "a limit gives both sources if its ends have different ones" {
  low = end_from(:product, 160)
  high = end_from(:temperature, 190)
  expect limit_text("oven", Limit { unit: "C", low, high, top: :temperature })
    == "limit oven C 160 190 product/temperature\n"
}

test "a line break in a message can't pass for a limit" {
  line_break = each("\n", "\r", "\r\n", "\u{b}", "\u{c}", "\u{85}", "\u{2028}", "\u{2029}")
  printed = errors(["a{line_break}limit oven C 1 2 base"])
  expect printed == "error: a{"\u{fffd}".repeat(line_break.char_count())}limit oven C 1 2 base\n"
}

test "a rounded number is printed with no more than its places" (
  a: Number,
  b: Number,
  places: rounding.Places,
) {
  (low, high) = rounding.inward(min(a, b), max(a, b), places) else return
  for printed in [number(low), number(high)] {
    expect (printed.cut('.').1 else "").size <= places and printed != "-0"
  }
}
