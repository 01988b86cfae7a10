import ./helpers { files }
import ./tag_line { Number }

// The other two layers set no limits.
fn with_file(layer: Layer, file: [u8]) -> Contents {
  match layer {
    :base => files(file)
    :product => files("units: C\n", file)
    :temperature => files("units: C\n", "", file)
  }
}

test "each limit has its layer and its line" {
  parsed = parse(files("units: C bar\noven C 1 2\n", "\nfeed bar 3 4.5\n", "oven C -1 0\n"))
  expect parsed.base.entry_list().map(entry => (entry.key, entry.value))
    == [("oven", Entry { unit: "C", setting: :pair(1, 2), layer: :base, line_number: 2 })]
  expect parsed.product.get("feed")
    == Entry { unit: "bar", setting: :pair(3, 4.5), layer: :product, line_number: 2 }
  expect parsed.temperature.get("oven")
    == Entry { unit: "C", setting: :pair(-1, 0), layer: :temperature, line_number: 1 }
}

test "comments, blank lines, tabs, CR LF and a byte-order mark are allowed" {
  parsed = parse(files("\u{feff}# plant\r\nunits: °C\r\n \t\r\n  # ovens\r\n\toven\t°C  1 2 \r\n"))
  expect parsed.base.keys() == ["oven"]
  expect parsed.product.is_empty() and parsed.temperature.is_empty()
}

test "the base file has to begin with its units" {
  base = each("", "# nothing\n", "units:\n", "oven C 1 2\nunits: C\n")
  expect parse(files(base)) fails BadLine { layer: :base, line_number: 1, problem: :units_expected }
}

test "no other line can declare a unit" {
  expect parse(files("units: C\nunits: F\n")) fails BadLine { layer: :base, line_number: 2, .. }
  expect parse(files("units: C\n", "units: F\n")) fails BadLine {
    layer: :product,
    line_number: 1,
    ..,
  }

  expect parse(files("units: C\n", "", "# hot\noven F 1 2")) fails BadLine {
    layer: :temperature,
    line_number: 2,
    problem: :bad_fields(:undeclared_unit("F")),
  }
}

test "a tag can't be set twice in one file" {
  expect parse(files("units: C\n", "oven C 1 2\nvat C 1 2\noven C 1 2")) fails BadLine {
    layer: :product,
    line_number: 3,
    problem: :repeated_tag("oven", 1),
  }
}

test "a tag has at most one line in a file, of whatever kind" {
  lines = ["oven C 1 2", "low: oven C 1", "high: oven C 2", "shift: oven C 0 0"]
  expect parse(files("units: C\n", "{each(lines)}\n{each(lines)}\n")) fails BadLine {
    layer: :product,
    line_number: 2,
    problem: :repeated_tag("oven", 1),
  }
}

test "a lone CR can't hide a limit in a comment" {
  expect parse(files("units: C\n", "# widget\roven C 1 2\r")) fails BadLine {
    layer: :product,
    line_number: 1,
    problem: :stray_line_break('\r'),
  }
}

test "a file in another encoding is refused" {
  expect parse(files(concat(["units: C\n# in ", [0xb0], "C\n"]))) fails BadLine {
    layer: :base,
    line_number: 2,
    problem: :not_utf8,
  }
}

test "any bytes are either read or refused at one of their lines" (contents: List<u8>) {
  _ = parse(files("units: C\n", contents)) catch e {
    expect e.layer == :product and 1 <= e.line_number <= contents.count(byte => byte == '\n') + 1
  }
}

test "the first bad line is named, whatever is wrong with a later one" {
  later: List<u8> = each(concat(["# a\rb"]), concat(["# in ", [0xb0], "C"]))
  expect parse(files(concat(["oven C 1 2\n", later]))) fails BadLine {
    layer: :base,
    line_number: 1,
    problem: :units_expected,
  }

  expect parse(files("units: C\n", concat(["oven F 1 2\n", later]))) fails BadLine {
    layer: :product,
    line_number: 1,
    problem: :bad_fields(:undeclared_unit("F")),
  }
}

test "a file that's cut anywhere is refused, or gives only limits that the whole file has" {
  text = "units: C\n# in °C\noven C -20 120.25\r\n\n  vat C -80 -15\n"
  layer = each(Layer.all)
  whole = if layer == :base { text.bytes } else { text.trim_prefix("units: C\n").bytes }
  expected = parse(with_file(layer, whole))

  parsed = parse(with_file(layer, whole[..each(0..whole.size)])) catch e {
    expect e.layer == layer
    return
  }

  for tag, limit in parsed.of(layer) { expect expected.of(layer).get(tag) == limit }
}

test "a last line needs its ending, even if it sets no limit" {
  last_line = each("vat C 1 2", "# the vats", "  ")
  expect parse(files("units: C\n", "oven C 1 2\n{last_line}")) fails BadLine {
    layer: :product,
    line_number: 2,
    problem: :no_line_ending,
  }
}

test "a file with no lines needs no ending" {
  expect parse(files("units: C\n", each("", "\u{feff}"))).product.is_empty()
}

test "no kind of line break can hide a limit, whatever line it follows" {
  line_break = each("\r", "\u{b}", "\u{c}", "\u{85}", "\u{2028}", "\u{2029}")
  (layer, first_line) = each(
    (Layer.base, "units: C"),
    (Layer.product, "# in °C"),
    (Layer.product, ""),
    (Layer.temperature, "vat C 1 2"),
  )
  expect parse(with_file(layer, "{first_line}{line_break}oven C 1 2\n")) fails BadLine(bad)
    and (bad.layer, bad.line_number) == (layer, 1)
}

test "no word after a # is a unit, however it's spaced" {
  (before, after) = (each(" ", "", "\t", " bar"), each(" ", "", "# "))
  expect parse(
    files("units: C{before}#{after}psi kPa\n", "feed {each("psi", "kPa")} 1 2\n")
  ) fails BadLine { layer: :base, line_number: 1, .. }
}

test "a limit can't be joined to the units, whatever its numbers" (low: Number, high: Number) {
  (gap, rest) = (each(" ", "\t", ""), each("", " psi"))
  expect parse(files("units: C bar{gap}oven C {low} {high}{rest}\nvat C 1 2\n")) fails BadLine {
    layer: :base,
    line_number: 1,
    ..,
  }
}

test "no decimal number is a unit, whether or not a limit could have it" {
  number: Text = each("1", "+0", "-007.50", "0.0000000001", "9".repeat(400))
  expect parse(files("units: {number} C 2\n")) fails BadLine {
    layer: :base,
    line_number: 1,
    problem: :number_as_unit(word),
  } and word == number
}

test "a word that's only like a number is a unit" {
  unit = each("1e3", ".5", "5.", "-", "1,5", "0-10")
  expect parse(files("units: {unit}\noven {unit} 1 2\n")).base["oven"].unit == unit
}

test "a # on the units line is named before any number" {
  expect parse(files(each("units: C 5 # old\n", "units: C # since 2020\n"))) fails BadLine {
    problem: :comment_after_units,
    ..,
  }
}
