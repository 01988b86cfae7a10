// Words the merged limits, and the reasons that there may be none.
import printf
import ./cache { Served }
import ./conflicts { Conflict }
import ./ends { Limit, Source }
import ./layers { BadLine, Layer, LineProblem, PerLayer }
import ./limits_server { KeepsChanging, Unavailable }
import ./overrides { TracedEnd }
import ./rounding { NarrowPair }
import ./tag_line { LineError, Number }

// Ends each answer, so that a console can tell a whole one from one that was cut off.
pub const end_line = "end\n"

pub const bad_request = "expected PRODUCT BAND, as two plain names such as widget-2 hot"
pub const empty_set = "the three layers define no limits"

// Units, revisions and bad fields come from the server, so they could hold control characters.
fn line(text: Str) -> Text {
  // Nothing that the server sends can start a line of its own.
  claim is_one_line(result)
  claim result == printf.replace_control_chars(text) + "\n"

  "{printf.replace_control_chars(text)}\n"
}

spec fn is_one_line(text: [u8]) -> Bool {
  text.size > 0 and every at, byte in text { (byte == '\n') == (at == text.size - 1) }
}

fn number(value: Number) -> Text {
  // std claims nothing of `without_trailing_zeros`.
  tested claim Number.read(result) == value

  value.text().without_trailing_zeros()
}

fn source_text(source: Source) -> Text {
  var text = ""
  for layer in Layer.all {
    if not source.of(layer) { continue }
    if not text.is_empty() { text.push('+') }
    text.add(layer.name)
  }

  text
}

fn limit_text(tag: Str, limit: Limit) -> Text {
  claim is_one_line(result)

  Limit { unit, low, high, .. } = limit
  var sources = source_text(low.source)
  if high.source != low.source { sources.add("/{source_text(high.source)}") }
  line("limit {tag} {unit} {number(low.value)} {number(high.value)} {sources}")
}

fn revision_text(layer: Layer, revision: Str) -> Text {
  claim is_one_line(result)

  line("revision {layer} {revision}")
}

fn heading(revisions: PerLayer<Text>, was_cached: Bool) -> Text {
  claim result
    == (if was_cached { "set cached\n" } else { "set merged\n" })
      + revision_text(:base, revisions.base)
      + revision_text(:product, revisions.product)
      + revision_text(:temperature, revisions.temperature)

  var text: Text = if was_cached { "set cached\n" } else { "set merged\n" }
  for layer in Layer.all { text.add(revision_text(layer, revisions.of(layer))) }
  text
}

pub fn limits(revisions: PerLayer<Text>, served: Served) -> Text {
  // There's a line for each limit of the set, in order, and nothing else.
  claim result
    == heading(revisions, served.was_cached)
      + served.set.limits.entry_list().flat_map(entry => limit_text(entry.key, entry.value).bytes)
      + "end\n"

  var text = heading(revisions, served.was_cached)
  for tag, limit in served.set.limits { text.add(limit_text(tag, limit)) }
  text + end_line
}

// Whether the text is whole lines that all begin with `error: `, so that none can pass for a limit.
pub spec fn is_only_errors(text: [u8]) -> Bool {
  (text.size == 0 or text[text.size - 1] == '\n') and every at in 0..text.size {
    (at > 0 and text[at - 1] != '\n') or appears_at(text, "error: ", at)
  }
}

pub fn errors(messages: [Text]) -> Text {
  claim is_only_errors(result)
  claim result == messages.flat_map(message => "error: " + line(message).bytes)

  var text = ""
  for message in messages { text.add("error: {line(message)}") }
  text
}

fn location(layer: Layer, line_number: Int) -> Text { "{layer} line {line_number}" }

fn traced_end(end: TracedEnd) -> Text {
  var locations = ""
  for layer in Layer.all {
    line_number = end.line_numbers.of(layer) else continue
    if not locations.is_empty() { locations.add(" + ") }
    locations.add(location(layer, line_number))
  }

  "{number(end.value)} ({locations})"
}

pub fn conflict(found: Conflict) -> Text {
  match found {
    :not_applied(tag, entry, obstacle) => {
      reason = match obstacle {
        :no_limit_below => "changes a limit that no layer below sets"
        :out_of_range => "shifts a limit out of range"
      }

      "{tag}: {location(entry.layer, entry.line_number)} {reason}"
    }
    :different_case(tag, winner, first_tag, first) => {
      here = location(winner.layer, winner.line_number)
      there = location(first.layer, first.line_number)
      "{tag}: spelling ({here}) differs only in letter case from {first_tag} ({there})"
    }
    :low_above_high(tag, low, high) =>
      "{tag}: low {traced_end(low)} is above high {traced_end(high)}"
    :different_units(tag, overridden, winner) => {
      here = location(winner.layer, winner.line_number)
      there = location(overridden.layer, overridden.line_number)
      "{tag}: unit {winner.unit} ({here}) differs from {overridden.unit} ({there})"
    }
  }
}

pub fn narrow_pair(pair: NarrowPair) -> Text {
  (low, high) = (traced_end(pair.low), traced_end(pair.high))
  precision = pair.places.with_noun("decimal place", "decimal places")
  "{pair.tag}: low {low} would be above high {high} if rounded to {precision}"
}

pub fn bad_line(bad: BadLine) -> Text {
  "{location(bad.layer, bad.line_number)}: {line_problem(bad.problem)}"
}

fn line_problem(problem: LineProblem) -> Text {
  match problem {
    :not_utf8 => "the text isn't UTF-8"
    :stray_line_break(char) => {
      name = if char == '\r' { "CR alone" } else { "U+{Int(char).hex(4).upper_ascii()}" }
      "a line has to end with LF or CR LF, and not with {name}"
    }
    :no_line_ending => "the last line has no line ending, so the file may have been cut short"
    :units_expected => "the file has to begin by declaring its units, as in 'units: C bar'"
    :comment_after_units => "a comment can't follow the units, and a unit can't have a '#'"
    :number_as_unit(word) => "'{word}' is a number, so it can't be a unit"
    :bad_fields(error) => line_error(error)
    :repeated_tag(tag, first) => "{tag} is already set on line {first}"
  }
}

fn line_error(error: LineError) -> Text {
  match error {
    :field_count(kind, count) =>
      "expected the {kind.field_count} fields {kind.form}, but found {count}"
    :bad_tag(tag) => "the tag '{tag}' {tag_line.name_rule}"
    :undeclared_unit(unit) => "the unit '{unit}' isn't declared in the base file"
    :not_decimal(word) => "'{word}' isn't a decimal number, such as -12.5"
    :does_not_fit(word) => "'{word}' has more than 9 decimal places, or is beyond 9.2 billion"
  }
}

pub fn unavailable(failure: Unavailable) -> Text {
  reason = match failure.problem {
    :no_response(description) => description
    :timed_out => "the file didn't arrive within {limits_server.time_per_try.seconds()} s"
    :stored_copy => "the response is a proxy's stored copy"
    :status(status) => "the server responded with status {status}"
    :too_large => "the file is larger than {limits_server.max_file_mib} MiB"
    :no_length => "the response has no length, so it may have been cut short"
    :no_revision => "the response has no ETag or Last-Modified to give its revision"
    :partial => "the response is only part of the file"
  }

  "can't fetch the {failure.layer} layer: {reason}"
}

pub fn keeps_changing(failure: KeepsChanging) -> Text {
  "the {failure.layer} layer kept changing while it was being read, so ask again"
}
