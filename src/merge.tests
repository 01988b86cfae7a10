import ./helpers { files }
import ./overrides { TracedEnd }

fn merged(base: Str, product: Str = "", temperature: Str = "") -> LimitsByTag {
  merge(layers.parse(files("units: C F\n{base}\n", "{product}\n", "{temperature}\n"))).limits
}

fn conflicts_of(base: Str, product: Str = "", temperature: Str = "") -> List<Conflict> {
  _ = merged(base, product, temperature) catch Refusal(refusal) { return refusal.conflicts }
  []
}

// The one layer that's behind both ends.
fn only_layer(limit: Limit) -> Layer {
  behind = Layer.all.filter(layer => limit.low.source.of(layer))
  expect behind.size == 1 and limit.high.source == limit.low.source
  behind[0]
}

fn from_line(value: Number, layer: Layer, line_number: Int) -> TracedEnd {
  var line_numbers = PerLayer<Int?> { base: none, product: none, temperature: none }
  line_numbers.of(layer) = line_number
  TracedEnd { value, line_numbers }
}

test "temperature wins over product, and product over base" {
  limits =
    merged("a C 1 9\nb C 1 9\nc C 1 9\nd C 1 9", "e C 2 8\nc C 2 8\nb C 2 8", "d C 3 7\nc C 3 7")
  expect limits.map((tag, limit) => "{tag} {limit.low.value.to_int(:down)} {only_layer(limit)}")
    == ["a 1 base", "b 2 product", "c 3 temperature", "d 3 temperature", "e 2 product"]
}

test "low may equal high, but not pass it" {
  expect conflicts_of("a C 1.0 1\nb C 0 -0\nc C -10 -9\nd C 9 10").is_empty()
  expect conflicts_of("a C 0 1", "a C 1.000000001 1")
    == [:low_above_high("a", from_line(1.000000001, :product, 1), from_line(1, :product, 1))]
}

test "a pair that's the wrong way round doesn't matter once it's overridden" {
  expect conflicts_of("a C 2 1", "a C 3 1", "a C 1 2").is_empty()
}

test "every conflict is named" {
  found = conflicts_of("a C 2 1\nb C 1 2\nc C 1 2", "b F 1 2", "b C 1 2\nc F 2 1")
  expect found is [
    _,
    :different_units("b", Entry { layer: :product, .. }, Entry { layer: :temperature, .. }),
    _,
    :different_units("c", Entry { layer: :base, .. }, Entry { layer: :temperature, .. }),
  ]
  expect found[0] == :low_above_high("a", from_line(2, :base, 2), from_line(1, :base, 2))
  expect found[2]
    == :low_above_high("c", from_line(2, :temperature, 2), from_line(1, :temperature, 2))
}

test "one limit in any layer is enough" {
  expect merged("") fails EmptySet {}
  (base, product, temperature) = each(("a C 1 2", "", ""), ("", "a C 1 2", ""), ("", "", "a C 1 2"))
  expect merged(base, product, temperature).keys() == ["a"]
}

fn to_one_place(base: Str, product: Str) -> LimitsByTag {
  merge_to_places(layers.parse(files("units: C\n{base}\n", "{product}\n")), 1).limits
}

test "rounding changes only a set's numbers" {
  expect to_one_place("b C 1.21 2\na C 1 2", "high: b C 1.99").entry_list()
    == merged("b C 1.3 2\na C 1 2", "high: b C 1.9").entry_list()
}

test "every pair that's too narrow to round is named, as it was before rounding" {
  expect to_one_place("b C 1.21 2\nc C 1 2\na C 0.05 0.05", "high: b C 1.29") fails TooNarrow {
    pairs: [
      NarrowPair {
        tag: "b",
        low: from_line(1.21, :base, 2),
        high: from_line(1.29, :product, 1),
        places: 1,
      },
      NarrowPair {
        tag: "a",
        low: from_line(0.05, :base, 4),
        high: from_line(0.05, :base, 4),
        places: 1,
      },
    ],
  }
}
