// Finds the lines that keep the layers from being merged.
import ./ends { Limit, Obstacle, TagEntries, most_specific }
import ./layers { EntriesByTag, Entry, Layer, PerLayer }
import ./overrides {
  LimitsByTag, Obstacles, TracedEnd, applied, is_all_applied, is_trace_of, obstacle_at, trace_end,
}

pub type Conflict =
  | not_applied(tag: Text, entry: Entry, Obstacle)
  | different_case(tag: Text, winner: Entry, first_tag: Text, first: Entry)
  | low_above_high(tag: Text, low: TracedEnd, high: TracedEnd)
  | different_units(tag: Text, overridden: Entry, winner: Entry)

pub data Refusal { conflicts: List<Conflict> }

// ## What a conflict is
// The claims hold the code to these definitions, so don't merge the two.

pub spec fn looks_alike(tag: Text, other: Text) -> Bool {
  tag != other and tag.lower_ascii() == other.lower_ascii()
}

// Where a tag's first limit line is, counting through the layers from the base up.
spec fn first_position(layers: PerLayer<EntriesByTag>, tag: Text) -> Int? {
  if ends.is_limit_line(layers.base.get(tag)) { return layers.base.position(tag) }
  if ends.is_limit_line(layers.product.get(tag)) {
    return layers.base.size + (try layers.product.position(tag))
  }

  if not ends.is_limit_line(layers.temperature.get(tag)) { return none }
  layers.base.size + layers.product.size + (try layers.temperature.position(tag))
}

// Whether the layers have this tag, and none that looks like it appears earlier.
spec fn is_first_spelling(layers: PerLayer<EntriesByTag>, tag: Text) -> Bool {
  first_position(layers, tag) is some(at) and every other: Text {
    if looks_alike(tag, other) and first_position(layers, other) is some(later) { at < later }
  }
}

spec fn has_other_unit(entry: Entry?, unit: Text) -> Bool {
  entry is some(other) and other.unit != unit
}

spec fn is_out_of_order(entries: TagEntries) -> Bool {
  ends.exact_value(entries, :low) is some(low)
    and ends.exact_value(entries, :high) is some(high)
    and low > high
}

spec fn lines_clash(entries: TagEntries) -> Bool {
  most_specific(entries) is some(winner)
    and (is_out_of_order(entries)
      or has_other_unit(entries.base, winner.unit)
      or has_other_unit(entries.product, winner.unit))
}

pub spec fn is_in_conflict(layers: PerLayer<EntriesByTag>, tag: Text) -> Bool {
  entries = applied(layers, tag)
  lines_clash(entries)
    or (most_specific(entries) is not none and not is_first_spelling(layers, tag))
}

// Whether the layers really have this conflict, between the very lines that it names.
pub spec fn has_conflict(layers: PerLayer<EntriesByTag>, conflict: Conflict) -> Bool {
  entries = applied(layers, tag_of(conflict))
  match conflict {
    :not_applied(tag, entry, obstacle) => any layer: Layer {
      layers.of(layer).get(tag) == entry and obstacle_at(layers, layer, tag) == obstacle
    }
    :different_case(tag, winner, first_tag, first) => looks_alike(tag, first_tag)
      and is_first_spelling(layers, first_tag)
      and most_specific(entries) == winner
      and most_specific(applied(layers, first_tag)) == first
    :low_above_high(_, low, high) => is_trace_of(entries, :low, low)
      and is_trace_of(entries, :high, high)
      and low.value > high.value
    :different_units(_, overridden, winner) => most_specific(entries) == winner
      and (entries.base == overridden or entries.product == overridden)
      and overridden.unit != winner.unit
  }
}

spec fn tag_of(conflict: Conflict) -> Text {
  match conflict {
    :not_applied(tag, _, _) => tag
    :different_case(tag, _, _, _) | :low_above_high(tag, _, _) | :different_units(tag, _, _) => tag
  }
}

// Whether `tag` is in `limits`, and comes before every other tag there that looks like it.
spec fn leads(limits: LimitsByTag, tag: Text) -> Bool {
  limits.position(tag) is some(at) and every other: Text {
    if looks_alike(tag, other) and limits.position(other) is some(later) { at < later }
  }
}

// ## Finding them

// Maps each tag that differs only in letter case from an earlier one to the earliest of those.
fn find_respellings(limits: LimitsByTag) -> Map<Text, Text> {
  claim every tag: Text {
    result.has(tag) == (limits.has(tag) and not leads(limits, tag))
  }

  claim every tag, first in result { looks_alike(tag, first) and leads(limits, first) }

  var first_by_lower_case = Map<Text, Int>(), respellings = Map<Text, Text>()
  first_by_lower_case.reserve(limits.size)
  for at in 0..limits.size {
    invariant every lower, first in first_by_lower_case {
      0 <= first < at
        and first < limits.size
        and limits.key_at(first).lower_ascii() == lower
        and leads(limits, limits.key_at(first))
    }

    invariant every done in 0..at { first_by_lower_case.has(limits.key_at(done).lower_ascii()) }
    invariant every tag: Text {
      respellings.has(tag)
        == (limits.position(tag) is some(done) and done < at and not leads(limits, tag))
    }

    invariant every tag, first in respellings { looks_alike(tag, first) and leads(limits, first) }

    tag = limits.key_at(at)
    first = first_by_lower_case.get_or_insert(tag.lower_ascii(), at)
    if first != at { respellings[tag] = limits.key_at(first) }
  }

  respellings
}

// A tag's most specific line.
fn winner_for(layers: PerLayer<EntriesByTag>, tag: Text, limit: Limit) -> read Entry {
  layers.of(limit.top)[tag]
}

fn find_unapplied(
  layers: PerLayer<EntriesByTag>,
  obstacles: PerLayer<Obstacles>,
) -> List<Conflict> {
  proved require every layer: Layer, tag: Text {
    obstacles.of(layer).get(tag) == obstacle_at(layers, layer, tag)
  }

  claim every conflict in result {
    conflict is :not_applied(_, _, _) and has_conflict(layers, conflict)
  }

  claim every conflict: Conflict {
    if conflict is :not_applied(_, _, _) and has_conflict(layers, conflict) { result.has(conflict) }
  }

  claim result.is_empty() == every tag: Text { is_all_applied(layers, tag) }

  var conflicts = List<Conflict>()
  for layer in Layer.all {
    conflicts.append(
      obstacles.of(layer)
        .map((tag, obstacle) => Conflict.not_applied(tag, layers.of(layer)[tag], obstacle))
    )
  }

  prove every layer: Layer {
    every tag, obstacle in obstacles.of(layer) {
      layers.of(layer).get(tag) is some(entry) and conflicts.has(:not_applied(tag, entry, obstacle))
    }
  }

  conflicts
}

// Adds the conflicts among one tag's own lines.
fn add_pair_conflicts(
  edit conflicts: List<Conflict>,
  layers: PerLayer<EntriesByTag>,
  obstacles: PerLayer<Obstacles>,
  tag: Text,
  limit: Limit,
) {
  proved require every layer: Layer {
    obstacles.of(layer).get(tag) == obstacle_at(layers, layer, tag)
  }

  proved require ends.come_to(applied(layers, tag), limit)
  claim every conflict: Conflict {
    conflicts.has(conflict)
      == ((old conflicts).has(conflict)
        or (conflict is :low_above_high(_, _, _) | :different_units(_, _, _)
          and tag_of(conflict) == tag
          and has_conflict(layers, conflict)))
  }

  claim conflicts.is_empty()
    == ((old conflicts).is_empty() and not lines_clash(applied(layers, tag)))

  if limit.low.value > limit.high.value {
    low = trace_end(layers, tag, limit.low)
    conflicts.push(:low_above_high(tag, low, trace_end(layers, tag, limit.high)))
  }

  for layer in [Layer.base, :product] {
    if layer == limit.top { break }
    overridden = layers.of(layer).get(tag) else continue
    if overridden.unit != limit.unit and not obstacles.of(layer).has(tag) {
      conflicts.push(:different_units(tag, overridden, winner_for(layers, tag, limit)))
    }
  }
}

pub fn find_conflicts(
  layers: PerLayer<EntriesByTag>,
  obstacles: PerLayer<Obstacles>,
  limits: LimitsByTag,
) -> List<Conflict> {
  proved require every layer: Layer, tag: Text {
    obstacles.of(layer).get(tag) == obstacle_at(layers, layer, tag)
  }

  proved require every tag: Text { ends.come_to(applied(layers, tag), limits.get(tag)) }
  proved require every tag: Text { leads(limits, tag) == is_first_spelling(layers, tag) }
  claim every conflict in result { has_conflict(layers, conflict) }
  claim every conflict: Conflict { not has_conflict(layers, conflict) or result.has(conflict) }
  claim result.is_empty() == every tag: Text {
    not is_in_conflict(layers, tag) and is_all_applied(layers, tag)
  }

  var conflicts = find_unapplied(layers, obstacles)
  respellings = find_respellings(limits)
  for tag, limit in limits {
    invariant every conflict in conflicts { has_conflict(layers, conflict) }
    invariant every conflict: Conflict {
      not has_conflict(layers, conflict)
        or (conflict is not :not_applied(_, _, _) and _rest.has(tag_of(conflict)))
        or conflicts.has(conflict)
    }

    invariant conflicts.is_empty() == every done: Text {
      is_all_applied(layers, done) and (_rest.has(done) or not is_in_conflict(layers, done))
    }

    spec entries = applied(layers, tag)
    prove ends.come_to(entries, limit)

    if respellings.get(tag) is some(first_tag) {
      first = winner_for(layers, first_tag, limits[first_tag])
      conflicts.push(:different_case(tag, winner_for(layers, tag, limit), first_tag, first))
    }

    add_pair_conflicts(edit conflicts, layers, obstacles, tag, limit)
  }

  conflicts
}
