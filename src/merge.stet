// Merges the layers, so that the most specific one wins.
import ./ends { End, Limit, Side, TagEntries, is_limit_of, most_specific }
import ./layers { EntriesByTag, Entry, Layer, PerLayer }
import ./limit_line { Number }

pub type LimitsByTag = Map<Text, Limit>

// Limits that are fit to serve. The tags are in the order that the layers first name them, from the
// base up.
pub type MergedSet { pub readonly limits: LimitsByTag }
  claim not @limits.is_empty()
  claim every _, limit in @limits { limit.low.value <= limit.high.value }
  claim every tag, _ in @limits {
    every other, _ in @limits { not looks_alike(tag, other) }
  }

// An end's value, with the line number in each layer that's behind it.
pub data TracedEnd { value: Number, line_numbers: PerLayer<Int?> }

pub type Conflict =
  | different_case(tag: Text, winner: Entry, first_tag: Text, first: Entry)
  | low_above_high(tag: Text, low: TracedEnd, high: TracedEnd)
  | different_units(tag: Text, overridden: Entry, winner: Entry)

pub data Refusal { conflicts: List<Conflict> }

// No layer defines a limit, so the station would have no alarms.
pub data EmptySet {}

spec fn looks_alike(tag: Text, other: Text) -> Bool {
  tag != other and tag.lower_ascii() == other.lower_ascii()
}

spec fn entries_of(layers: PerLayer<EntriesByTag>, tag: Text) -> TagEntries {
  PerLayer {
    base: layers.base.get(tag),
    product: layers.product.get(tag),
    temperature: layers.temperature.get(tag),
  }
}

// Whether `limits` has just the layers' tags, each with the limit that its lines come to.
spec fn is_merge_of(layers: PerLayer<EntriesByTag>, limits: LimitsByTag) -> Bool {
  every tag: Text {
    entries = entries_of(layers, tag)
    if limits.get(tag) is some(limit) {
      is_limit_of(entries, limit)
    } else {
      most_specific(entries) is none
    }
  }
}

// Where a tag first appears, counting through the layers from the base up.
spec fn first_place(layers: PerLayer<EntriesByTag>, tag: Text) -> Int? {
  if layers.base.position(tag) is some(at) { return at }
  if layers.product.position(tag) is some(at) { return layers.base.size + at }
  layers.base.size + layers.product.size + (try layers.temperature.position(tag))
}

// Whether the layers have this tag, and none that looks like it appears earlier.
spec fn is_first_spelling(layers: PerLayer<EntriesByTag>, tag: Text) -> Bool {
  first_place(layers, tag) is some(place) and every other: Text {
    if looks_alike(tag, other) and first_place(layers, other) is some(later) { place < later }
  }
}

spec fn has_other_unit(entry: Entry?, unit: Text) -> Bool {
  entry is some(other) and other.unit != unit
}

spec fn is_out_of_order(entries: TagEntries) -> Bool {
  ends.exact_value(entries, :low) is some(low)
    and ends.exact_value(entries, :high) is some(high)
    and low > high
}

spec fn is_in_conflict(layers: PerLayer<EntriesByTag>, tag: Text) -> Bool {
  entries = entries_of(layers, tag)
  most_specific(entries) is some(winner)
    and (not is_first_spelling(layers, tag)
      or is_out_of_order(entries)
      or has_other_unit(entries.base, winner.unit)
      or has_other_unit(entries.product, winner.unit))
}

// Whether `end` has that end's value, and names every line behind it and no other.
spec fn is_trace_of(entries: TagEntries, side: Side, end: TracedEnd) -> Bool {
  ends.exact_value(entries, side) == end.value.units and every layer: Layer {
    end.line_numbers.of(layer)
      == if ends.is_behind(entries, side, layer) { entries.of(layer)?.line_number } else { none }
  }
}

// Whether the layers really have this conflict, between the very lines that it names.
spec fn has_conflict(layers: PerLayer<EntriesByTag>, conflict: Conflict) -> Bool {
  entries = entries_of(layers, tag_of(conflict))
  match conflict {
    :different_case(tag, winner, first_tag, first) => looks_alike(tag, first_tag)
      and is_first_spelling(layers, first_tag)
      and most_specific(entries) == winner
      and most_specific(entries_of(layers, first_tag)) == first
    :low_above_high(_, low, high) => is_trace_of(entries, :low, low)
      and is_trace_of(entries, :high, high)
      and low.value > high.value
    :different_units(_, overridden, winner) => most_specific(entries) == winner
      and (entries.base == overridden or entries.product == overridden)
      and overridden.unit != winner.unit
  }
}

spec fn tag_of(conflict: Conflict) -> Text {
  match conflict {
    :different_case(tag, _, _, _) | :low_above_high(tag, _, _) | :different_units(tag, _, _) => tag
  }
}

// Whether `tag` is in `limits`, and comes before every other tag there that looks like it.
spec fn leads(limits: LimitsByTag, tag: Text) -> Bool {
  limits.position(tag) is some(place) and every other: Text {
    if looks_alike(tag, other) and limits.position(other) is some(later) { place < later }
  }
}

fn override(edit limits: LimitsByTag, layer: Layer, overrides: EntriesByTag) {
  claim every tag: Text {
    if overrides.get(tag) is some(entry) {
      limits.get(tag) == Limit.new(layer, entry.unit, entry.low, entry.high)
    } else {
      limits.get(tag) == (old limits).get(tag)
    }
  }

  // A tag keeps its place, and the new ones follow in their own order.
  claim every tag: Text {
    if (old limits).has(tag) {
      limits.position(tag) == (old limits).position(tag)
    } else if limits.position(tag) is some(at) {
      at >= (old limits).size
    }
  }

  claim every tag: Text, other: Text {
    if not (old limits).has(tag)
        and not (old limits).has(other)
        and overrides.position(tag) is some(a)
        and overrides.position(other) is some(b)
        and a < b {
      limits.position(tag) is some(x) and limits.position(other) is some(y) and x < y
    }
  }

  for tag, entry in overrides {
    invariant every done: Text, other: Text {
      if not (old limits).has(done)
          and not (old limits).has(other)
          and not _rest.has(other)
          and overrides.position(done) is some(a)
          and overrides.position(other) is some(b)
          and a < b {
        limits.position(done) is some(x) and limits.position(other) is some(y) and x < y
      }
    }

    limits[tag] = Limit.new(layer, entry.unit, entry.low, entry.high)
  }
}

// Maps each tag that differs only in letter case from an earlier one to the earliest of those.
fn find_respellings(limits: LimitsByTag) -> Map<Text, Text> {
  claim every tag: Text {
    result.has(tag) == (limits.has(tag) and not leads(limits, tag))
  }

  claim every tag, first in result { looks_alike(tag, first) and leads(limits, first) }

  var first_by_lower_case = Map<Text, Int>(), respellings = Map<Text, Text>()
  first_by_lower_case.reserve(limits.size)
  for at in 0..limits.size {
    invariant every lower, first in first_by_lower_case {
      0 <= first < at
        and first < limits.size
        and limits.key_at(first).lower_ascii() == lower
        and leads(limits, limits.key_at(first))
    }

    invariant every done in 0..at { first_by_lower_case.has(limits.key_at(done).lower_ascii()) }
    invariant every tag: Text {
      respellings.has(tag)
        == (limits.position(tag) is some(done) and done < at and not leads(limits, tag))
    }

    invariant every tag, first in respellings { looks_alike(tag, first) and leads(limits, first) }

    tag = limits.key_at(at)
    first = first_by_lower_case.get_or_insert(tag.lower_ascii(), at)
    if first != at { respellings[tag] = limits.key_at(first) }
  }

  respellings
}

// The most specific line for a tag that has a limit.
fn winner_for(layers: PerLayer<EntriesByTag>, tag: Text) -> read Entry {
  layers.temperature.get(tag) else layers.product.get(tag) else layers.base[tag]
}

fn trace_end(layers: PerLayer<EntriesByTag>, tag: Text, end: End) -> TracedEnd {
  var line_numbers = PerLayer<Int?> { base: none, product: none, temperature: none }
  for layer in Layer.all {
    if end.source.of(layer) { line_numbers.of(layer) = layers.of(layer)[tag].line_number }
  }

  TracedEnd { value: end.value, line_numbers }
}

fn find_conflicts(layers: PerLayer<EntriesByTag>, limits: LimitsByTag) -> List<Conflict> {
  proved require is_merge_of(layers, limits)
  proved require every tag: Text { leads(limits, tag) == is_first_spelling(layers, tag) }
  claim every conflict in result { has_conflict(layers, conflict) }
  claim every conflict: Conflict { not has_conflict(layers, conflict) or result.has(conflict) }
  claim result.is_empty() == every tag: Text { not is_in_conflict(layers, tag) }

  respellings = find_respellings(limits)
  var conflicts = List<Conflict>()
  for tag, limit in limits {
    invariant every conflict in conflicts { has_conflict(layers, conflict) }
    invariant every conflict: Conflict {
      not has_conflict(layers, conflict) or _rest.has(tag_of(conflict)) or conflicts.has(conflict)
    }

    invariant conflicts.is_empty()
      == every done: Text { _rest.has(done) or not is_in_conflict(layers, done) }

    if respellings.get(tag) is some(first_tag) {
      first = winner_for(layers, first_tag)
      conflicts.push(:different_case(tag, winner_for(layers, tag), first_tag, first))
    }

    if limit.low.value > limit.high.value {
      low = trace_end(layers, tag, limit.low)
      conflicts.push(:low_above_high(tag, low, trace_end(layers, tag, limit.high)))
    }

    if layers.base.get(tag) is some(overridden) and overridden.unit != limit.unit {
      conflicts.push(:different_units(tag, overridden, winner_for(layers, tag)))
    }

    if layers.product.get(tag) is some(overridden) and overridden.unit != limit.unit {
      conflicts.push(:different_units(tag, overridden, winner_for(layers, tag)))
    }
  }

  conflicts
}

pub fn merge(layers: PerLayer<EntriesByTag>) -> MergedSet fails Refusal | EmptySet {
  claim if succeeds { is_merge_of(layers, result.limits) }
  claim (fails Refusal(_)) == any tag: Text { is_in_conflict(layers, tag) }
  claim (fails EmptySet(_))
    == (layers.base.is_empty() and layers.product.is_empty() and layers.temperature.is_empty())

  // A refusal lists every conflict, and no other.
  claim if fails Refusal(refusal) {
    every conflict: Conflict {
      refusal.conflicts.has(conflict) == has_conflict(layers, conflict)
    }
  }

  // An override never leaves a tag without an alarm, and never changes what its numbers measure.
  claim if succeeds {
    every tag, plant_wide in layers.base {
      result.limits.get(tag) is some(served) and served.unit == plant_wide.unit
    }
  }

  var limits = Map<Text, Limit>()
  limits.reserve(layers.base.size)
  override(edit limits, :base, layers.base)
  override(edit limits, :product, layers.product)
  override(edit limits, :temperature, layers.temperature)
  if limits.is_empty() { fail EmptySet {} }

  conflicts = find_conflicts(layers, limits)
  if not conflicts.is_empty() { fail Refusal { conflicts } }
  MergedSet { limits }
}
