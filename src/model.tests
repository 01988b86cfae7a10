// A slow, plain model of the whole program, and the tests that compare the two. The model has no
// cache, and calls none of the code that it checks. Keep it that way, or one slip would change
// both.
import server/scenarios { Peers }
import ./cache { Cache }
import ./conflicts { Refusal }
import ./end_to_end/plant { FileServer, ask, etag_of, publish, with_console }
import ./helpers
import ./layers { BadLine, PerLayer }
import ./merge { EmptySet }
import ./report
import ./rounding { Places, TooNarrow }

with scenarios, Peers = FileServer.new()

// ## The model's files
// There are few tags, units and numbers, so that the layers often overlap and conflict, and a file
// often goes back to what it was before.

table ModelTag | spelling: Str | meant: Str {
  oven         | "oven"        | "oven"
  vat          | "vat"         | "vat"
  fan          | "fan"         | "fan"
  oven_title   | "Oven"        | "oven"
  oven_mixed   | "ovEN"        | "oven"
}

type ModelNumber = Int where -1 <= it <= 1
type ModelProduct = widget | gadget
type ModelBand = hot | cold
type ModelFile = base | product(ModelProduct) | temperature(ModelBand)
type ModelUnit = celsius | bar

// The model counts in hundredths, so this is the largest number that's in range.
const model_max = 922_337_203_685

table ModelAmount | value: Int {
  zero            | 0
  up              | 1
  down            | -1
  far_up          | model_max
  far_down        | -model_max
}

// The lines that a test can choose from.
type LineChoice =
  | ordered(ModelNumber)
  | any_two(ModelNumber, ModelNumber)
  | in_bar(ModelNumber)
  | only_low(ModelUnit, ModelNumber)
  | only_high(ModelUnit, ModelNumber)
  | shift(ModelUnit, ModelAmount, ModelAmount)

// `ends` has the line's number for the low and for the high, if it has one.
data ModelLine { keyword: Text = "", unit: Text, ends: [Int?; 2] }

type ModelFiles = Map<ModelFile, Map<ModelTag, ModelLine>>

fn ModelUnit.spelling(self) -> Str {
  if self == :bar { "bar" } else { "C" }
}

fn model_line(choice: LineChoice) -> ModelLine {
  match choice {
    :ordered(low) => ModelLine { unit: "C", ends: [low, low + 10] }
    :any_two(low, high) => ModelLine { unit: "C", ends: [low, high] }
    :in_bar(low) => ModelLine { unit: "bar", ends: [low, low + 10] }
    :only_low(unit, low) => ModelLine { keyword: "low: ", unit: unit.spelling(), ends: [low, none] }
    :only_high(unit, high) => ModelLine {
      keyword: "high: ",
      unit: unit.spelling(),
      ends: [none, high],
    }
    :shift(unit, low, high) => ModelLine {
      keyword: "shift: ",
      unit: unit.spelling(),
      ends: [low.value, high.value],
    }
  }
}

fn model_number(hundredths: Int) -> Text {
  sign = if hundredths < 0 { "-" } else { "" }
  (whole, fraction) = (hundredths.abs() / 100, hundredths.abs() % 100)
  if fraction == 0 { return "{sign}{whole}" }
  "{sign}{whole}.{fraction.zero_pad(2).trim_suffix("0")}"
}

fn model_text(lines: Map<ModelTag, ModelLine>) -> Text {
  lines
    .map((tag, line) => {
      numbers = line.ends.filter_map(end => model_number(try end)).join(" ")
      "{line.keyword}{tag.spelling} {line.unit} {numbers}\n"
    })
    .join("")
}

// ## The model's answers

// Moves a number by `direction`, a hundredth at a time, until the station can hold it.
fn model_rounded(hundredths: Int, direction: Int, places: Places?) -> Int {
  var value = hundredths
  while (places == 0 and value % 100 != 0) or (places == 1 and value % 10 != 0) {
    value += direction
  }

  value
}

// Where a tag is set.
data ModelSource { layer: Str, line_number: Int, line: ModelLine }

fn ModelSource.location(self) -> Text { "{@layer} line {@line_number}" }

data ModelEnd { value: Int, layers: Text, locations: Text }

fn ModelEnd.traced(self) -> Text { "{model_number(@value)} ({@locations})" }

// Looks down from the most specific line, until one sets the low (side 0) or the high (side 1).
fn model_end(defined: [ModelSource], side: Int) -> ModelEnd {
  var value = 0, behind = List<ModelSource>()
  for source in defined.reversed() {
    number = source.line.ends[side] else continue
    is_shift = source.line.keyword == "shift: "
    if is_shift and number == 0 { continue }

    value += number
    behind.insert(0, source)
    if not is_shift { break }
  }

  ModelEnd {
    value,
    layers: behind.map(source => Text(source.layer)).join("+"),
    locations: behind.map(source => source.location()).join(" + "),
  }
}

// The whole answer, with `set merged` whether or not the set was cached.
fn model_answer(
  files: ModelFiles,
  product: ModelProduct,
  band: ModelBand,
  places: Places?,
  revision: fn(Str) -> Int,
) -> Text {
  from_the_base_up: List<(Str, ModelFile, Text)> = [
    ("base", :base, "base"),
    ("product", :product(product), "products/{product}"),
    ("temperature", :temperature(band), "temperature/{band}"),
  ]
  var answer = "set merged\n", errors = "", sources = Map<ModelTag, List<ModelSource>>()
  for (layer, file, name) in from_the_base_up {
    answer.add("revision {layer} {etag_of("{revision(name)}")}\n")
    for index, entry in files[file].entry_list() {
      line_number = index + if file is :base { 2 } else { 1 }
      source = ModelSource { layer, line_number, line: entry.value }
      defined = (sources.get(entry.key) else []) + [source]
      prefix = "error: {entry.key.spelling}: {source.location()}"
      if defined[0].line.keyword != "" {
        errors.add("{prefix} changes a limit that no layer below sets\n")
      } else if [0, 1].any(side => model_end(defined, side).value.abs() > model_max) {
        errors.add("{prefix} shifts a limit out of range\n")
      } else {
        sources[entry.key] = defined
      }
    }
  }

  var too_narrow = ""
  for model_tag, defined in sources {
    tag = model_tag.spelling
    winner = defined[defined.size - 1]
    (unit, low, high) = (winner.line.unit, model_end(defined, 0), model_end(defined, 1))
    layers = if low.layers == high.layers { low.layers } else { "{low.layers}/{high.layers}" }
    (up, down) = (model_rounded(low.value, 1, places), model_rounded(high.value, -1, places))
    answer.add("limit {tag} {unit} {model_number(up)} {model_number(down)} {layers}\n")
    if places is some(count) and up > down {
      precision = if count == 1 { "1 decimal place" } else { "{count} decimal places" }
      too_narrow.add(
        "error: {tag}: low {low.traced()} would be above high {high.traced()} if rounded to {precision}\n"
      )
    }

    first = sources.keys().filter(other => other.meant == model_tag.meant)[0]
    if first != model_tag {
      first_location = sources[first][sources[first].size - 1].location()
      errors.add(
        "error: {tag}: spelling ({winner.location()}) differs only in letter case from {first.spelling} ({first_location})\n"
      )
    }

    if low.value > high.value {
      errors.add("error: {tag}: low {low.traced()} is above high {high.traced()}\n")
    }

    for other in defined.filter(source => source.line.unit != unit) {
      errors.add(
        "error: {tag}: unit {unit} ({winner.location()}) differs from {other.line.unit} ({other.location()})\n"
      )
    }
  }

  if sources.is_empty() and errors.is_empty() {
    errors.add("error: the three layers define no limits\n")
  }

  if errors.is_empty() { errors = too_narrow }
  (if errors.is_empty() { answer } else { errors }) + "end\n"
}

// ## Whole sessions against the model

type Action = set(ModelFile, ModelTag, LineChoice) | empty(ModelFile) | ask(ModelProduct, ModelBand)
type Actions = List<Action> where it.size <= 24

fn publish_model(file: ModelFile, lines: Map<ModelTag, ModelLine>) {
  text = model_text(lines)
  match file {
    :base => publish("base", "units: C bar\n{text}")
    :product(product) => publish("products/{product}", text)
    :temperature(band) => publish("temperature/{band}", text)
  }
}

fn check_answer(
  answer: Str,
  files: ModelFiles,
  product: ModelProduct,
  band: ModelBand,
  places: Places?,
) {
  expect answer.replace("set cached\n", "set merged\n")
    == model_answer(files, product, band, places, name => plant.revision_of(name))
}

test "a console's answers match a model that has no cache" (actions: Actions, has_base: Bool) {
  places: Places? = each(none, 0, 1)
  var files = Map<ModelFile, Map<ModelTag, ModelLine>>()
  for file in [
    ModelFile.base,
    :product(:widget),
    :product(:gadget),
    :temperature(:hot),
    :temperature(:cold),
  ] {
    files[file] = Map()
    publish_model(file, files[file])
  }

  // Without limits to change, most sessions would only get refusals.
  if has_base {
    for tag in [ModelTag.oven, :vat, :fan] { files[:base][tag] = model_line(:ordered(-1)) }
    publish_model(:base, files[:base])
  }

  with_console(if places is some(count) { "--places {count}" } else { "" }, console => {
    for action in actions {
      match action {
        :set(file, tag, choice) => {
          files[file][tag] = model_line(choice)
          publish_model(file, files[file])
        }
        :empty(file) => {
          files[file] = Map()
          publish_model(file, files[file])
        }
        :ask(product, band) =>
          check_answer(ask(console, "{product} {band}"), files, product, band, places)
      }
    }

    check_answer(ask(console, "widget hot"), files, :widget, :hot, places)
  })
}

// ## Single merges against the model
// A random session seldom gives one tag three lines that all matter, so the tests below try every
// combination of a few lines. They leave out the server.

fn check_layers(
  base: Map<ModelTag, ModelLine>,
  product: Map<ModelTag, ModelLine>,
  temperature: Map<ModelTag, ModelLine>,
  places: Places?,
) {
  contents =
    helpers.files("units: C bar\n{model_text(base)}", model_text(product), model_text(temperature))
  var cache = Cache.new(places)
  revisions = PerLayer<Text> { base: `"1"`, product: `"1"`, temperature: `"1"` }
  answer = report.limits(revisions, cache.merged(contents)) catch e {
    report.errors(match e {
      BadLine(bad) => [report.bad_line(bad)]
      Refusal(refusal) => refusal.conflicts.map(report.conflict)
      EmptySet(_) => [report.empty_set]
      TooNarrow(narrow) => narrow.pairs.map(report.narrow_pair)
    }) + report.end_line
  }

  files: ModelFiles =
    Map.of_pairs([(:base, base), (:product(:widget), product), (:temperature(:hot), temperature)])
  expect answer == model_answer(files, :widget, :hot, places, _ => 1)
}

// An empty file, and one for each of these lines.
fn one_line_files(tags: [ModelTag], choices: [LineChoice]) -> List<Map<ModelTag, ModelLine>> {
  var files: List<Map<ModelTag, ModelLine>> = [Map()]
  for tag in tags {
    for choice in choices { files.push(Map.of_pairs([(tag, model_line(choice))])) }
  }

  files
}

test "any three lines for a tag get the model's answer" {
  var choices: List<LineChoice> = [:any_two(-1, 1), :any_two(0, 0), :any_two(1, 0), :in_bar(0)]
  for number in [-1, 0, 1] {
    choices.extend([:only_low(:celsius, number), :only_high(:celsius, number)])
  }

  for low in ModelAmount.all {
    for high in ModelAmount.all { choices.push(:shift(:celsius, low, high)) }
  }

  places: Places? = each(none, 1)
  files = one_line_files([:oven], choices)
  for base in files {
    for product in files {
      for temperature in files { check_layers(base, product, temperature, places) }
    }
  }
}

test "any three lines that differ in unit or spelling get the model's answer" {
  var choices: List<LineChoice> = [:ordered(1), :in_bar(1)]
  for unit in ModelUnit.all {
    choices.extend([
      :only_low(unit, 0),
      :only_high(unit, 0),
      :shift(unit, :zero, :zero),
      :shift(unit, :down, :far_up),
    ])
  }

  places: Places? = each(none, 1)
  files = one_line_files([:oven, :oven_title], choices)
  for base in files {
    for product in files {
      for temperature in files { check_layers(base, product, temperature, places) }
    }
  }
}

test "files of several lines get the model's answer" (lines: [[(ModelTag, LineChoice); 4]; 3]) {
  files = lines.map(file => Map.of(file, ((tag, choice)) => (tag, model_line(choice))))
  check_layers(files[0], files[1], files[2], each(none, 0, 1, 2))
}
