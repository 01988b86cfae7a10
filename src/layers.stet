// The three layers, and the reading of their files.
import ./limit_line { LineError, Number }

// From the least specific to the most.
pub type Layer = base | product | temperature

pub data PerLayer<T> { base: T, product: T, temperature: T }

pub fn PerLayer.of<T>(self, layer: Layer) -> read T {
  match layer {
    :base => @base
    :product => @product
    :temperature => @temperature
  }
}

// A pair of limits, and where it was set.
pub data Limit { unit: Text, low: Number, high: Number, layer: Layer, line_number: Int }

pub type LimitsByTag = Map<Text, Limit>

pub type LineProblem =
  | not_utf8
  | stray_carriage_return
  | units_expected
  | bad_limit(LineError)
  | repeated_tag(tag: Text, first_line_number: Int)

pub data BadLine { layer: Layer, line_number: Int, problem: LineProblem }

// The lines stay as bytes, so that one which isn't UTF-8 is only refused when its turn comes.
fn split_lines(file: [u8]) -> List<[u8]> { (file.strip_prefix("\u{feff}") else file).lines() }

// Returns none for a blank line or a comment.
fn read_fields(layer: Layer, line_number: Int, line: [u8]) -> List<Str>? fails BadLine {
  text = line.utf8() else fail BadLine { layer, line_number, problem: :not_utf8 }

  // An editor may show what follows a lone CR as a new line, which a comment would then hide.
  if text.has('\r') {
    fail BadLine { layer, line_number, problem: :stray_carriage_return }
  }

  if text.is_blank() or text.trim_start().starts_with("#") { return none }
  text.words().list()
}

// The base file's line such as `units: C bar rpm`.
data Declaration { units: Set<Text>, line_number: Size }

fn read_declaration(lines: [[u8]]) -> Declaration fails BadLine {
  for index, line in lines {
    line_number = index + 1
    fields = read_fields(:base, line_number, line) else continue
    if fields is not ["units:", _, ..] {
      fail BadLine { layer: :base, line_number, problem: :units_expected }
    }

    return Declaration { units: Set.of(fields[1..].map(unit => Text(unit))), line_number }
  }

  fail BadLine { layer: :base, line_number: 1, problem: :units_expected }
}

// Reads the lines from index `start` on.
fn read_limits(layer: Layer, lines: [[u8]], start: Size, units: Set<Text>) -> LimitsByTag {
  // No line is skipped, and none replaces another.
  claim if succeeds {
    result.size == range_list(start, lines.size)
      .count(index => read_fields(layer, index + 1, lines[index]) returns some(_))
  }

  claim if succeeds {
    every _, limit in result { limit.layer == layer and units.has(limit.unit) }
  }

  var limits = Map<Text, Limit>()
  for index in start..lines.size {
    line_number = index + 1
    fields = read_fields(layer, line_number, lines[index]) else continue
    parsed = limit_line.parse(fields, units) catch e {
      fail BadLine { layer, line_number, problem: :bad_limit(e) }
    }

    if limits.get(parsed.tag) is some(first) {
      fail BadLine { layer, line_number, problem: :repeated_tag(parsed.tag, first.line_number) }
    }

    limits[parsed.tag] = Limit {
      unit: parsed.unit,
      low: parsed.low,
      high: parsed.high,
      layer,
      line_number,
    }
  }

  limits
}

// The base file begins by declaring the units that all three files may use.
pub fn parse(contents: PerLayer<List<u8>>) -> PerLayer<LimitsByTag> fails BadLine {
  claim if succeeds {
    every _, limit in result.base { limit.layer == :base }
  }

  claim if succeeds {
    every _, limit in result.product { limit.layer == :product }
  }

  claim if succeeds {
    every _, limit in result.temperature { limit.layer == :temperature }
  }

  base_lines = split_lines(contents.base)
  declaration = read_declaration(base_lines)
  units = declaration.units

  PerLayer {
    base: read_limits(:base, base_lines, declaration.line_number, units),
    product: read_limits(:product, split_lines(contents.product), 0, units),
    temperature: read_limits(:temperature, split_lines(contents.temperature), 0, units),
  }
}
