import ./helpers { files }
import ./layers { Layer }

fn merged(base: Str, product: Str = "", temperature: Str = "") -> LimitsByTag {
  merge(layers.parse(files("units: C F\n{base}\n", "{product}\n", "{temperature}\n"))).limits
}

fn conflicts(base: Str, product: Str = "", temperature: Str = "") -> List<Conflict> {
  _ = merged(base, product, temperature) catch Refusal(refusal) { return refusal.conflicts }
  []
}

test "temperature wins over product, and product over base" {
  limits =
    merged("a C 1 9\nb C 1 9\nc C 1 9\nd C 1 9", "e C 2 8\nc C 2 8\nb C 2 8", "d C 3 7\nc C 3 7")
  expect limits.map((tag, limit) => "{tag} {limit.low.to_int(:down)} {limit.layer}")
    == ["a 1 base", "b 2 product", "c 3 temperature", "d 3 temperature", "e 2 product"]
}

test "low may equal high, but not pass it" {
  expect conflicts("a C 1.0 1\nb C 0 -0\nc C -10 -9\nd C 9 10").is_empty()
  expect conflicts("a C 0 1", "a C 1.000000001 1")
    is [:low_above_high("a", Limit { layer: :product, .. })]
}

test "a pair that's the wrong way round doesn't matter once it's overridden" {
  expect conflicts("a C 2 1", "a C 3 1", "a C 1 2").is_empty()
}

test "every conflict is named" {
  expect conflicts("a C 2 1\nb C 1 2\nc C 1 2", "b F 1 2", "b C 1 2\nc F 2 1") is [
    :low_above_high("a", Limit { layer: :base, .. }),
    :different_units("b", Limit { layer: :product, .. }, Limit { layer: :temperature, .. }),
    :low_above_high("c", Limit { layer: :temperature, .. }),
    :different_units("c", Limit { layer: :base, .. }, Limit { layer: :temperature, .. }),
  ]
}

test "one limit in any layer is enough" {
  expect merged("") fails EmptySet {}
  (base, product, temperature) = each(("a C 1 2", "", ""), ("", "a C 1 2", ""), ("", "", "a C 1 2"))
  expect merged(base, product, temperature).keys() == ["a"]
}
