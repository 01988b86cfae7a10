fn read_line(line: Str) -> TagLine { parse(line.words().list(), Set.of(["C", "bar"])) }

test "a line has a tag, a unit, a low and a high" {
  expect read_line("10-TT_1.pv C -5 +200.50")
    == TagLine { tag: "10-TT_1.pv", unit: "C", setting: :pair(-5, 200.5) }
}

test "a line with a field too few or too many is refused" {
  expect read_line("oven C 1") fails LineError.field_count(:pair, 3)
  expect read_line("oven C 1 2 3") fails LineError.field_count(:pair, 5)
  expect read_line("oven C 1 2 # hot") fails LineError.field_count(:pair, 6)
}

test "a tag is a plain name" {
  tag = each("-a", ".a", "_a", "a/b", "a=", "é", "units:", "a\u{1b}")
  expect read_line("{tag} C 1 2") fails LineError.bad_tag(_)
}

test "a unit has to be declared, in the same letter case" {
  unit = each("F", "c", "Bar", "1")
  expect read_line("oven {unit} 1 2") fails LineError.undeclared_unit(_)
}

test "only plain decimals are numbers" {
  word =
    each("-", "1e3", ".5", "5.", "1,5", "1.2.3", "--1", "-+1", "0x10", "1_0", "nan", "inf", "٣")
  expect read_line("oven C {word} 2") fails LineError.not_decimal(_)
  expect read_line("oven C 1 {word}") fails LineError.not_decimal(_)
}

test "a keyword says what a line does with its numbers" {
  expect read_line("low: oven C -5") == TagLine { tag: "oven", unit: "C", setting: :low(-5) }
  expect read_line("high: low bar +2.5") == TagLine { tag: "low", unit: "bar", setting: :high(2.5) }
  expect read_line("shift: oven C +1 -2")
    == TagLine { tag: "oven", unit: "C", setting: :shift(1, -2) }
}

test "a keyword is a whole word, in lower case and with its colon" {
  expect read_line("{each("low", "high", "shift")} C 1 2").setting == :pair(1, 2)
  expect read_line("{each("Low:", "HIGH:", "low::", "low:oven")} C 1 2") fails LineError.bad_tag(_)
}

test "a wrong count of fields is held against the line's own keyword" {
  expect read_line("low:") fails LineError.field_count(:low, 1)
  expect read_line("low: oven C") fails LineError.field_count(:low, 3)
  expect read_line("high: oven C 1 2") fails LineError.field_count(:high, 5)
  expect read_line("shift: oven C 1 2 3") fails LineError.field_count(:shift, 6)
}

test "after a keyword, the tag, the unit and the numbers are checked as in a limit line" {
  (keyword, more) = each(("low:", ""), ("high:", ""), ("shift:", "0"))
  expect read_line("{keyword} low: F x {more}") fails LineError.bad_tag("low:")
  expect read_line("{keyword} oven F x {more}") fails LineError.undeclared_unit("F")
  expect read_line("{keyword} oven C 1e3 {more}") fails LineError.not_decimal("1e3")
  expect read_line("{keyword} oven C 0.0000000001 {more}") fails LineError.does_not_fit(_)
  expect read_line("shift: oven C 0 .5") fails LineError.not_decimal(".5")
}

test "a number that doesn't fit is refused, and never rounded" {
  expect read_number("0.000000001") == Number.units(1)
  expect read_number("1.50000000000000000000") == 1.5
  expect read_number("9223372036.854775807") == Number.units(Int.max_value())
  expect read_number("-9223372036.854775808") == Number.units(Int.min_value())
  expect read_number("-9223372036.854775809") fails LineError.does_not_fit(_)
  expect read_number("0.0000000001") fails LineError.does_not_fit(_)
  expect read_number("9223372036.854775808") fails LineError.does_not_fit(_)
}

test "every number reads back as it was written" (number: Number) {
  expect read_number("{number}") == number
}
