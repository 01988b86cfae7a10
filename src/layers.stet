// The three layers, and the reading of their files.
import ./tag_line { LineError, Setting }

// From the least specific to the most.
pub type Layer = base | product | temperature

pub data PerLayer<T> { base: T, product: T, temperature: T }

pub fn PerLayer.of<T>(self, layer: Layer) -> edit T {
  match layer {
    :base => @base
    :product => @product
    :temperature => @temperature
  }
}

// The bytes of each layer's file.
pub type Contents = PerLayer<List<u8>>

// What one line says about its tag, and where that line is.
pub data Entry { unit: Text, setting: Setting, layer: Layer, line_number: Int }

pub type EntriesByTag = Map<Text, Entry>

pub type LineProblem =
  | not_utf8
  | stray_line_break(Char)
  | no_line_ending
  | units_expected
  | comment_after_units
  | number_as_unit(Text)
  | bad_fields(LineError)
  | repeated_tag(tag: Text, first_line_number: Int)

pub data BadLine { layer: Layer, line_number: Int, problem: LineProblem }

// ## What the files mean
// The claims below hold the code to these definitions, so don't merge the two.

spec fn lines_of(file: [u8]) -> [[u8]] {
  (if file.starts_with("\u{feff}") { file[3..] } else { file }).line_list()
}

// Whether every line has its ending. If the last one doesn't, the rest of it may be missing.
spec fn has_whole_lines(file: [u8]) -> Bool {
  lines_of(file).size == 0 or (file.size > 0 and file[file.size - 1] == '\n')
}

// UTF-8, with none of the other characters after which Unicode requires a new line, as after LF.
spec fn is_text(line: [u8]) -> Bool {
  is_utf8(line)
    and every code in utf8_chars(line) { code is not 0x0b..=0x0d | 0x85 | 0x2028 | 0x2029 }
}

spec fn is_blank(line: [u8]) -> Bool {
  every code in utf8_chars(line) { is_blank_char(code) }
}

spec fn is_comment(line: [u8]) -> Bool {
  line.find_where(byte => byte is not ' ' | '\t' | '\n' | '\r' | 0x0c) is some(at)
    and line[at] == '#'
}

spec fn is_skipped(line: [u8]) -> Bool { is_text(line) and (is_blank(line) or is_comment(line)) }

spec fn declares_units(line: [u8]) -> Bool {
  is_text(line)
    and line.word_list().size >= 2
    and line.word_list()[0] == "units:"
    and not line.has('#')
    and every word in line.word_list()[1..] { not tag_line.spells_decimal(word) }
}

spec fn is_tag_line(line: [u8], units: Set<Text>) -> Bool {
  is_text(line) and not is_skipped(line) and tag_line.is_valid(line.word_list(), units)
}

spec fn tag_of(line: [u8]) -> [u8] {
  words = line.word_list()
  words.get(tag_line.tag_index(words)) else []
}

// Whether `entries` is exactly what the lines from index `start` on say.
spec fn is_reading_of(
  entries: EntriesByTag,
  layer: Layer,
  lines: [[u8]],
  start: Int,
  units: Set<Text>,
) -> Bool {
  (every tag, entry in entries {
    entry.layer == layer
      and 0 <= start < entry.line_number <= lines.size
      and is_tag_line(lines[entry.line_number - 1], units)
      and tag_line.says(lines[entry.line_number - 1].word_list(), tag, entry.unit, entry.setting)
  })
    and every index in max(start, 0)..lines.size {
      is_skipped(lines[index]) or any _, entry in entries { entry.line_number == index + 1 }
    }
}

// Whether the line at `index` is neither skipped nor a tag line, or is its tag's second.
spec fn is_bad(lines: [[u8]], index: Int, start: Int, units: Set<Text>) -> Bool {
  0 <= start <= index < lines.size
    and not is_skipped(lines[index])
    and (not is_tag_line(lines[index], units) or any earlier in start..index {
      not is_skipped(lines[earlier]) and tag_of(lines[earlier]) == tag_of(lines[index])
    })
}

spec fn has_no_bad_line(lines: [[u8]], start: Int, units: Set<Text>) -> Bool {
  every index in start..lines.size { not is_bad(lines, index, start, units) }
}

spec fn is_first_bad(lines: [[u8]], index: Int, start: Int, units: Set<Text>) -> Bool {
  is_bad(lines, index, start, units)
    and every earlier in start..index { not is_bad(lines, earlier, start, units) }
}

// Whether the line at `index` is the file's first bad one, counting a last line that has no ending.
spec fn is_first_fault(file: [u8], index: Int, start: Int, units: Set<Text>) -> Bool {
  lines = lines_of(file)
  is_first_bad(lines, index, start, units)
    or (has_no_bad_line(lines, start, units)
      and not has_whole_lines(file)
      and index == lines.size - 1)
}

// The index at which tag lines may begin. In the base file, the declaration comes before them.
spec fn start_of(layer: Layer, declared: Declaration) -> Int {
  if layer == :base { declared.line_number } else { 0 }
}

// ## Reading them

// The lines stay as bytes, so that one which isn't UTF-8 is only refused when its turn comes.
fn split_lines(file: [u8]) -> List<[u8]> {
  claim result == lines_of(file)

  (file.strip_prefix("\u{feff}") else file).lines()
}

// Returns none for a blank line or a comment.
fn read_fields(layer: Layer, line_number: Int, line: [u8]) -> List<Str>? fails BadLine {
  claim succeeds == is_text(line)
  claim if succeeds { (result is none) == is_skipped(line) }
  claim if succeeds and result is some(fields) { fields == line.word_list() }
  claim if fails BadLine(bad) { bad.layer == layer and bad.line_number == line_number }

  text = line.utf8() else fail BadLine { layer, line_number, problem: :not_utf8 }

  // An editor may show what follows one of these as a new line, which a comment would then hide.
  for char in text.chars {
    if char is '\r' | '\u{b}' | '\u{c}' | '\u{85}' | '\u{2028}' | '\u{2029}' {
      fail BadLine { layer, line_number, problem: :stray_line_break(char) }
    }
  }

  if text.is_blank() or text.trim_start().starts_with("#") { return none }
  text.words().list()
}

// The base file's line such as `units: C bar rpm`.
data Declaration { units: Set<Text>, line_number: Size }

fn read_declaration(lines: [[u8]]) -> Declaration fails BadLine {
  // The declaration is the first line that isn't skipped, and the units are its other words.
  claim if lines.find_where(line => not is_skipped(line)) is some(index) {
    if declares_units(lines[index]) {
      succeeds and result.line_number == index + 1 and every unit: Text {
        result.units.has(unit) == lines[index].word_list()[1..].has(unit)
      }
    } else {
      fails BadLine(bad) and bad.layer == :base and bad.line_number == index + 1
    }
  } else {
    fails BadLine { layer: :base, line_number: 1, problem: :units_expected }
  }

  // No unit comes from what its author may have meant as a comment.
  claim if succeeds {
    0 < result.line_number <= lines.size and not lines[result.line_number - 1].has('#')
  }

  // No limit is read as units: no words in a row would make a line of any kind, whatever units were
  // declared.
  claim if succeeds {
    words = lines[result.line_number - 1].word_list()
    every end in 0..=words.size {
      every start in 0..end {
        every units: Set<Text> { not tag_line.is_valid(words[start..end], units) }
      }
    }
  }

  for index, line in lines {
    line_number = index + 1
    fields = read_fields(:base, line_number, line) else continue
    if fields is not ["units:", _, ..] {
      fail BadLine { layer: :base, line_number, problem: :units_expected }
    }

    // Some write # for pounds, so this doesn't guess whether it begins a comment.
    if line.has('#') {
      fail BadLine { layer: :base, line_number, problem: :comment_after_units }
    }

    // A limit that was joined to this line would otherwise pass for more units.
    units = fields[1..]
    if units.first_where(tag_line.is_decimal) is some(number) {
      fail BadLine { layer: :base, line_number, problem: :number_as_unit(number) }
    }

    return Declaration { units: Set.of(units.map(unit => Text(unit))), line_number }
  }

  fail BadLine { layer: :base, line_number: 1, problem: :units_expected }
}

// Reads the lines from index `start` on.
fn read_entries(layer: Layer, lines: [[u8]], start: Size, units: Set<Text>) -> EntriesByTag {
  claim if succeeds { is_reading_of(result, layer, lines, start, units) }
  claim if succeeds { has_no_bad_line(lines, start, units) }
  claim if fails BadLine(bad) {
    bad.layer == layer and is_first_bad(lines, bad.line_number - 1, start, units)
  }

  var entries = Map<Text, Entry>()
  for index in start..lines.size {
    // The prover can find these by itself, but only by a long search.
    invariant every done in start..index { not is_bad(lines, done, start, units) }
    invariant every tag, entry in entries {
      start < entry.line_number <= min(index, lines.size)
        and not is_skipped(lines[entry.line_number - 1])
        and tag_of(lines[entry.line_number - 1]) == tag
    }

    line_number = index + 1
    fields = read_fields(layer, line_number, lines[index]) else continue
    parsed = tag_line.parse(fields, units) catch e {
      fail BadLine { layer, line_number, problem: :bad_fields(e) }
    }

    if entries.get(parsed.tag) is some(first) {
      fail BadLine { layer, line_number, problem: :repeated_tag(parsed.tag, first.line_number) }
    }

    entries[parsed.tag] = Entry { unit: parsed.unit, setting: parsed.setting, layer, line_number }
  }

  entries
}

// Reads a whole file, whose tag lines begin at the line with index `start`.
fn read_layer(layer: Layer, file: [u8], start: Size, units: Set<Text>) -> EntriesByTag {
  claim if succeeds { is_reading_of(result, layer, lines_of(file), start, units) }
  claim if succeeds {
    has_no_bad_line(lines_of(file), start, units) and has_whole_lines(file)
  }

  claim if fails BadLine(bad) {
    bad.layer == layer and is_first_fault(file, bad.line_number - 1, start, units)
  }

  lines = split_lines(file)
  entries = read_entries(layer, lines, start, units)

  // A server sends a file that's only partly saved as if it were whole, and 120 may then read as 1.
  if not lines.is_empty() and not file.ends_with("\n") {
    fail BadLine { layer, line_number: lines.size, problem: :no_line_ending }
  }

  entries
}

// The base file begins by declaring the units that all three files may use.
pub fn parse(contents: Contents) -> PerLayer<EntriesByTag> fails BadLine {
  // Each layer's entries are just what its own file's lines say.
  claim if succeeds {
    read_declaration(split_lines(contents.base)) returns declared and every layer: Layer {
      lines = lines_of(contents.of(layer))
      is_reading_of(result.of(layer), layer, lines, start_of(layer, declared), declared.units)
    }
  }

  // No limit is read from a file that stops partway through a line.
  claim if succeeds {
    every layer: Layer { has_whole_lines(contents.of(layer)) }
  }

  // Files are only refused for their first bad line, from the base up.
  claim if read_declaration(split_lines(contents.base)) fails problem { fails problem }
  claim if fails BadLine(bad) and read_declaration(split_lines(contents.base)) returns declared {
    every layer: Layer {
      file = contents.of(layer)
      start = start_of(layer, declared)
      if layer == bad.layer {
        is_first_fault(file, bad.line_number - 1, start, declared.units)
      } else {
        Int(layer) > Int(bad.layer)
          or (has_no_bad_line(lines_of(file), start, declared.units) and has_whole_lines(file))
      }
    }
  }

  declaration = read_declaration(split_lines(contents.base))
  units = declaration.units

  PerLayer {
    base: read_layer(:base, contents.base, declaration.line_number, units),
    product: read_layer(:product, contents.product, 0, units),
    temperature: read_layer(:temperature, contents.temperature, 0, units),
  }
}
