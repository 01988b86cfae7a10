import ./helpers { files }

fn product_files(number: Int) -> Contents { files("units: C\n", "oven C 0 {number}\n") }

test "a set is reused only if all three files are the same" {
  var cache = Cache.new()
  original = files("units: C\na C 1 2\n", "b C 1 2\n", "c C 1 2\n")
  expect not cache.merged(original).was_cached

  changed = each(
    files("units: C\na C 1 3\n", "b C 1 2\n", "c C 1 2\n"),
    files("units: C\na C 1 2\n", "b C 1 3\n", "c C 1 2\n"),
    files("units: C\na C 1 2\n", "b C 1 2\n", "c C 1 3\n"),
    files("units: C\na C 1 2\n", "c C 1 2\n", "b C 1 2\n"),
  )
  expect not cache.merged(changed).was_cached
  expect cache.merged(original).was_cached and cache.merged(changed).was_cached
}

test "a refusal is given again each time" {
  var cache = Cache.new()
  for _ in 0..2 { expect cache.merged(product_files(-1)) fails Refusal { .. } }
}

test "a full cache drops the set that was used longest ago" {
  var cache = Cache.new()
  for number in 0..max_sets { _ = cache.merged(product_files(number)) }
  expect cache.merged(product_files(0)).was_cached

  _ = cache.merged(product_files(max_sets))
  expect cache.merged(product_files(0)).was_cached
  expect not cache.merged(product_files(1)).was_cached
}
