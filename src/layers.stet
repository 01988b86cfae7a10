// The three layers, and the reading of their files.
import ./limit_line { LineError, Number }

// From the least specific to the most.
pub type Layer = base | product | temperature

pub data PerLayer<T> { base: T, product: T, temperature: T }

pub fn PerLayer.of<T>(self, layer: Layer) -> read T {
  match layer {
    :base => @base
    :product => @product
    :temperature => @temperature
  }
}

// A pair of limits, and where it was set.
pub data Limit { unit: Text, low: Number, high: Number, layer: Layer, line_number: Int }

pub type LimitsByTag = Map<Text, Limit>

pub type LineProblem =
  | not_utf8
  | stray_carriage_return
  | units_expected
  | bad_limit(LineError)
  | repeated_tag(tag: Text, first_line_number: Int)

pub data BadLine { layer: Layer, line_number: Int, problem: LineProblem }

// A line that's neither blank nor a comment.
data Line { number: Int, fields: List<Str> }

fn significant_lines(layer: Layer, contents: [u8]) -> List<Line> {
  text = contents.utf8() else {
    index = contents.split('\n').list().find_where(line => line.utf8() is none)
      else panic("a file that isn't UTF-8 has a line that isn't")
    fail BadLine { layer, line_number: index + 1, problem: :not_utf8 }
  }

  var lines = List<Line>()
  for index, line in text.lines() {
    // An editor may show what follows a lone CR as a new line, which a comment would then hide.
    if line.has('\r') {
      fail BadLine { layer, line_number: index + 1, problem: :stray_carriage_return }
    }

    if line.is_blank() or line.trim_start().starts_with("#") { continue }
    lines.push(Line { number: index + 1, fields: line.words().list() })
  }

  lines
}

// Reads a line such as `units: C bar rpm`.
fn read_units(line: Line) -> Set<Text> {
  if line.fields is not ["units:", _, ..] {
    fail BadLine { layer: :base, line_number: line.number, problem: :units_expected }
  }

  Set.of(line.fields[1..].map(unit => Text(unit)))
}

fn read_limits(layer: Layer, lines: [Line], units: Set<Text>) -> LimitsByTag {
  // No line is skipped, and none replaces another.
  claim if succeeds { result.size == lines.size }
  claim if succeeds {
    every _, limit in result { limit.layer == layer and units.has(limit.unit) }
  }

  var limits = Map<Text, Limit>()
  for line in lines {
    parsed = limit_line.parse(line.fields, units) catch e {
      fail BadLine { layer, line_number: line.number, problem: :bad_limit(e) }
    }

    if limits.get(parsed.tag) is some(first) {
      problem = LineProblem.repeated_tag(parsed.tag, first.line_number)
      fail BadLine { layer, line_number: line.number, problem }
    }

    limits[parsed.tag] = Limit {
      unit: parsed.unit,
      low: parsed.low,
      high: parsed.high,
      layer,
      line_number: line.number,
    }
  }

  limits
}

// The base file begins by declaring the units that all three files may use.
pub fn parse(contents: PerLayer<List<u8>>) -> PerLayer<LimitsByTag> fails BadLine {
  claim if succeeds {
    every _, limit in result.base { limit.layer == :base }
  }

  claim if succeeds {
    every _, limit in result.product { limit.layer == :product }
  }

  claim if succeeds {
    every _, limit in result.temperature { limit.layer == :temperature }
  }

  base_lines = significant_lines(:base, contents.base)
  declaration = base_lines.first()
    else fail BadLine { layer: :base, line_number: 1, problem: :units_expected }
  units = read_units(declaration)

  PerLayer {
    base: read_limits(:base, base_lines[1..], units),
    product: read_limits(:product, significant_lines(:product, contents.product), units),
    temperature: read_limits(
      :temperature,
      significant_lines(:temperature, contents.temperature),
      units,
    ),
  }
}
