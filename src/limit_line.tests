fn read_line(line: Str) -> LimitLine { parse(line.words().list(), Set.of(["C", "bar"])) }

test "a line has a tag, a unit, a low and a high" {
  expect read_line("10-TT_1.pv C -5 +200.50")
    == LimitLine { tag: "10-TT_1.pv", unit: "C", low: -5, high: 200.5 }
}

test "a line with a field too few or too many is refused" {
  expect read_line("oven C 1") fails LineError.field_count(3)
  expect read_line("oven C 1 2 3") fails LineError.field_count(5)
  expect read_line("oven C 1 2 # hot") fails LineError.field_count(6)
}

test "a tag is a plain name" {
  tag = each("-a", ".a", "_a", "a/b", "a=", "é", "units:", "a\u{1b}")
  expect read_line("{tag} C 1 2") fails LineError.bad_tag(_)
}

test "a unit has to be declared, in the same letter case" {
  unit = each("F", "c", "Bar", "1")
  expect read_line("oven {unit} 1 2") fails LineError.undeclared_unit(_)
}

test "only plain decimals are numbers" {
  word =
    each("-", "1e3", ".5", "5.", "1,5", "1.2.3", "--1", "-+1", "0x10", "1_0", "nan", "inf", "٣")
  expect read_line("oven C {word} 2") fails LineError.not_decimal(_)
  expect read_line("oven C 1 {word}") fails LineError.not_decimal(_)
}

test "a number that doesn't fit is refused, and never rounded" {
  expect read_number("0.000000001") == Number.units(1)
  expect read_number("1.50000000000000000000") == 1.5
  expect read_number("9223372036.854775807") == Number.units(Int.max_value())
  expect read_number("-9223372036.854775808") == Number.units(Int.min_value())
  expect read_number("-9223372036.854775809") fails LineError.does_not_fit(_)
  expect read_number("0.0000000001") fails LineError.does_not_fit(_)
  expect read_number("9223372036.854775808") fails LineError.does_not_fit(_)
}

test "every number reads back as it was written" (number: Number) {
  expect read_number("{number}") == number
}
