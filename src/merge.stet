// Merges the layers, so that the most specific one wins.
import ./ends { End, Limit, Obstacle, Side, TagEntries, most_specific }
import ./layers { EntriesByTag, Entry, Layer, PerLayer }
import ./tag_line { Number }
import ./rounding { Places }

pub type LimitsByTag = Map<Text, Limit>

// Limits that are fit to serve. The tags are in the order of their first limit lines, from the base
// up.
pub type MergedSet { pub readonly limits: LimitsByTag }
  claim not @limits.is_empty()
  claim every _, limit in @limits { limit.low.value <= limit.high.value }
  claim every tag, _ in @limits {
    every other, _ in @limits { not looks_alike(tag, other) }
  }

// An end's value, with the line number in each layer that's behind it.
pub data TracedEnd { value: Number, line_numbers: PerLayer<Int?> }

pub type Conflict =
  | not_applied(tag: Text, entry: Entry, Obstacle)
  | different_case(tag: Text, winner: Entry, first_tag: Text, first: Entry)
  | low_above_high(tag: Text, low: TracedEnd, high: TracedEnd)
  | different_units(tag: Text, overridden: Entry, winner: Entry)
  | too_narrow(tag: Text, low: TracedEnd, high: TracedEnd, Places)

pub data Refusal { conflicts: List<Conflict> }

// A layer's lines that can't be applied, in the order of its file.
type Obstacles = Map<Text, Obstacle>

// No layer defines a limit, so the station would have no alarms.
pub data EmptySet {}

spec fn looks_alike(tag: Text, other: Text) -> Bool {
  tag != other and tag.lower_ascii() == other.lower_ascii()
}

spec fn entries_of(layers: PerLayer<EntriesByTag>, tag: Text) -> TagEntries {
  PerLayer {
    base: layers.base.get(tag),
    product: layers.product.get(tag),
    temperature: layers.temperature.get(tag),
  }
}

// The merge goes on as if the lines that can't be applied were comments.
spec fn applied(layers: PerLayer<EntriesByTag>, tag: Text) -> TagEntries {
  ends.applied_through(entries_of(layers, tag), :temperature)
}

spec fn obstacle_at(layers: PerLayer<EntriesByTag>, layer: Layer, tag: Text) -> Obstacle? {
  ends.obstacle_at(entries_of(layers, tag), layer)
}

spec fn is_all_applied(layers: PerLayer<EntriesByTag>, tag: Text) -> Bool {
  every layer: Layer { obstacle_at(layers, layer, tag) is none }
}

// Where a tag's first limit line is, counting through the layers from the base up.
spec fn first_position(layers: PerLayer<EntriesByTag>, tag: Text) -> Int? {
  if ends.is_limit_line(layers.base.get(tag)) { return layers.base.position(tag) }
  if ends.is_limit_line(layers.product.get(tag)) {
    return layers.base.size + (try layers.product.position(tag))
  }

  if not ends.is_limit_line(layers.temperature.get(tag)) { return none }
  layers.base.size + layers.product.size + (try layers.temperature.position(tag))
}

// Whether the layers have this tag, and none that looks like it appears earlier.
spec fn is_first_spelling(layers: PerLayer<EntriesByTag>, tag: Text) -> Bool {
  first_position(layers, tag) is some(at) and every other: Text {
    if looks_alike(tag, other) and first_position(layers, other) is some(later) { at < later }
  }
}

spec fn has_other_unit(entry: Entry?, unit: Text) -> Bool {
  entry is some(other) and other.unit != unit
}

spec fn is_out_of_order(entries: TagEntries) -> Bool {
  ends.exact_value(entries, :low) is some(low)
    and ends.exact_value(entries, :high) is some(high)
    and low > high
}

spec fn lines_clash(entries: TagEntries) -> Bool {
  most_specific(entries) is some(winner)
    and (is_out_of_order(entries)
      or has_other_unit(entries.base, winner.unit)
      or has_other_unit(entries.product, winner.unit))
}

spec fn is_in_conflict(layers: PerLayer<EntriesByTag>, tag: Text) -> Bool {
  entries = applied(layers, tag)
  lines_clash(entries)
    or (most_specific(entries) is not none and not is_first_spelling(layers, tag))
}

// Whether `end` has that end's value, and names every line behind it and no other.
spec fn is_trace_of(entries: TagEntries, side: Side, end: TracedEnd) -> Bool {
  ends.exact_value(entries, side) == end.value.units and every layer: Layer {
    end.line_numbers.of(layer)
      == if ends.is_behind(entries, side, layer) { entries.of(layer)?.line_number } else { none }
  }
}

// Whether the layers really have this conflict, between the very lines that it names.
spec fn has_conflict(layers: PerLayer<EntriesByTag>, conflict: Conflict) -> Bool {
  entries = applied(layers, tag_of(conflict))
  match conflict {
    :not_applied(tag, entry, obstacle) => any layer: Layer {
      layers.of(layer).get(tag) == entry and obstacle_at(layers, layer, tag) == obstacle
    }
    :different_case(tag, winner, first_tag, first) => looks_alike(tag, first_tag)
      and is_first_spelling(layers, first_tag)
      and most_specific(entries) == winner
      and most_specific(applied(layers, first_tag)) == first
    :low_above_high(_, low, high) => is_trace_of(entries, :low, low)
      and is_trace_of(entries, :high, high)
      and low.value > high.value
    :different_units(_, overridden, winner) => most_specific(entries) == winner
      and (entries.base == overridden or entries.product == overridden)
      and overridden.unit != winner.unit
    :too_narrow(_, _, _, _) => false  // Only rounding finds these.
  }
}

spec fn tag_of(conflict: Conflict) -> Text {
  match conflict {
    :not_applied(tag, _, _) | :too_narrow(tag, _, _, _) => tag
    :different_case(tag, _, _, _) | :low_above_high(tag, _, _) | :different_units(tag, _, _) => tag
  }
}

// Whether `tag` is in `limits`, and comes before every other tag there that looks like it.
spec fn leads(limits: LimitsByTag, tag: Text) -> Bool {
  limits.position(tag) is some(at) and every other: Text {
    if looks_alike(tag, other) and limits.position(other) is some(later) { at < later }
  }
}

// Applies a layer's lines to the limits of the layers below, and returns those that it couldn't.
fn override(edit limits: LimitsByTag, layers: PerLayer<EntriesByTag>, layer: Layer) -> Obstacles {
  proved require every tag: Text {
    ends.come_to(ends.applied_below(entries_of(layers, tag), layer), limits.get(tag))
  }

  claim every tag: Text {
    ends.come_to(ends.applied_through(entries_of(layers, tag), layer), limits.get(tag))
  }

  claim every tag: Text { result.get(tag) == obstacle_at(layers, layer, tag) }

  // A tag keeps its position, and the new ones follow in their own order.
  claim every tag: Text {
    if (old limits).has(tag) {
      limits.position(tag) == (old limits).position(tag)
    } else if limits.position(tag) is some(at) {
      at >= (old limits).size
    }
  }

  claim every tag: Text, other: Text {
    if not (old limits).has(tag)
        and not (old limits).has(other)
        and limits.position(tag) is some(x)
        and limits.position(other) is some(y)
        and x < y {
      layers.of(layer).position(tag) is some(a)
        and layers.of(layer).position(other) is some(b)
        and a < b
    }
  }

  entries = layers.of(layer)
  var obstacles = Map<Text, Obstacle>()
  for tag, entry in entries {
    invariant every other: Text {
      if _rest.has(other) { limits.get(other) == (old limits).get(other) }
    }

    invariant every done: Text {
      _rest.has(done)
        or ends.come_to(ends.applied_through(entries_of(layers, done), layer), limits.get(done))
    }

    invariant every done: Text {
      obstacles.get(done) == if _rest.has(done) { none } else { obstacle_at(layers, layer, done) }
    }

    invariant every done: Text, other: Text {
      if not (old limits).has(done)
          and not (old limits).has(other)
          and limits.position(done) is some(x)
          and limits.position(other) is some(y)
          and x < y {
        entries.position(done) is some(a) and entries.position(other) is some(b) and a < b
      }
    }

    // Most lines replace the whole limit, so they're spared a lookup.
    below = if entry.setting is :pair(_, _) { none } else { limits.get(tag) }
    limit = ends.apply(layer, entry, below) catch obstacle {
      obstacles[tag] = obstacle
      continue
    }

    limits[tag] = limit
  }

  obstacles
}

// Maps each tag that differs only in letter case from an earlier one to the earliest of those.
fn find_respellings(limits: LimitsByTag) -> Map<Text, Text> {
  claim every tag: Text {
    result.has(tag) == (limits.has(tag) and not leads(limits, tag))
  }

  claim every tag, first in result { looks_alike(tag, first) and leads(limits, first) }

  var first_by_lower_case = Map<Text, Int>(), respellings = Map<Text, Text>()
  first_by_lower_case.reserve(limits.size)
  for at in 0..limits.size {
    invariant every lower, first in first_by_lower_case {
      0 <= first < at
        and first < limits.size
        and limits.key_at(first).lower_ascii() == lower
        and leads(limits, limits.key_at(first))
    }

    invariant every done in 0..at { first_by_lower_case.has(limits.key_at(done).lower_ascii()) }
    invariant every tag: Text {
      respellings.has(tag)
        == (limits.position(tag) is some(done) and done < at and not leads(limits, tag))
    }

    invariant every tag, first in respellings { looks_alike(tag, first) and leads(limits, first) }

    tag = limits.key_at(at)
    first = first_by_lower_case.get_or_insert(tag.lower_ascii(), at)
    if first != at { respellings[tag] = limits.key_at(first) }
  }

  respellings
}

// A tag's most specific line.
fn winner_for(layers: PerLayer<EntriesByTag>, tag: Text, limit: Limit) -> read Entry {
  layers.of(limit.top)[tag]
}

fn trace_end(layers: PerLayer<EntriesByTag>, tag: Text, end: End) -> TracedEnd {
  claim result.value == end.value
  claim every layer: Layer {
    result.line_numbers.of(layer)
      == if end.source.of(layer) { layers.of(layer).get(tag)?.line_number } else { none }
  }

  var line_numbers = PerLayer<Int?> { base: none, product: none, temperature: none }
  for layer in Layer.all {
    if end.source.of(layer) { line_numbers.of(layer) = layers.of(layer)[tag].line_number }
  }

  TracedEnd { value: end.value, line_numbers }
}

fn find_unapplied(
  layers: PerLayer<EntriesByTag>,
  obstacles: PerLayer<Obstacles>,
) -> List<Conflict> {
  proved require every layer: Layer, tag: Text {
    obstacles.of(layer).get(tag) == obstacle_at(layers, layer, tag)
  }

  claim every conflict in result {
    conflict is :not_applied(_, _, _) and has_conflict(layers, conflict)
  }

  claim every conflict: Conflict {
    if conflict is :not_applied(_, _, _) and has_conflict(layers, conflict) { result.has(conflict) }
  }

  claim result.is_empty() == every tag: Text { is_all_applied(layers, tag) }

  var conflicts = List<Conflict>()
  for layer in Layer.all {
    conflicts.append(
      obstacles.of(layer)
        .map((tag, obstacle) => Conflict.not_applied(tag, layers.of(layer)[tag], obstacle))
    )
  }

  prove every layer: Layer {
    every tag, obstacle in obstacles.of(layer) {
      layers.of(layer).get(tag) is some(entry) and conflicts.has(:not_applied(tag, entry, obstacle))
    }
  }

  conflicts
}

// Adds the conflicts among one tag's own lines.
fn add_pair_conflicts(
  edit conflicts: List<Conflict>,
  layers: PerLayer<EntriesByTag>,
  obstacles: PerLayer<Obstacles>,
  tag: Text,
  limit: Limit,
) {
  proved require every layer: Layer {
    obstacles.of(layer).get(tag) == obstacle_at(layers, layer, tag)
  }

  proved require ends.come_to(applied(layers, tag), limit)
  claim every conflict: Conflict {
    conflicts.has(conflict)
      == ((old conflicts).has(conflict)
        or (conflict is :low_above_high(_, _, _) | :different_units(_, _, _)
          and tag_of(conflict) == tag
          and has_conflict(layers, conflict)))
  }

  claim conflicts.is_empty()
    == ((old conflicts).is_empty() and not lines_clash(applied(layers, tag)))

  if limit.low.value > limit.high.value {
    low = trace_end(layers, tag, limit.low)
    conflicts.push(:low_above_high(tag, low, trace_end(layers, tag, limit.high)))
  }

  for layer in [Layer.base, :product] {
    if layer == limit.top { break }
    overridden = layers.of(layer).get(tag) else continue
    if overridden.unit != limit.unit and not obstacles.of(layer).has(tag) {
      conflicts.push(:different_units(tag, overridden, winner_for(layers, tag, limit)))
    }
  }
}

fn find_conflicts(
  layers: PerLayer<EntriesByTag>,
  obstacles: PerLayer<Obstacles>,
  limits: LimitsByTag,
) -> List<Conflict> {
  proved require every layer: Layer, tag: Text {
    obstacles.of(layer).get(tag) == obstacle_at(layers, layer, tag)
  }

  proved require every tag: Text { ends.come_to(applied(layers, tag), limits.get(tag)) }
  proved require every tag: Text { leads(limits, tag) == is_first_spelling(layers, tag) }
  claim every conflict in result { has_conflict(layers, conflict) }
  claim every conflict: Conflict { not has_conflict(layers, conflict) or result.has(conflict) }
  claim result.is_empty() == every tag: Text {
    not is_in_conflict(layers, tag) and is_all_applied(layers, tag)
  }

  var conflicts = find_unapplied(layers, obstacles)
  respellings = find_respellings(limits)
  for tag, limit in limits {
    invariant every conflict in conflicts { has_conflict(layers, conflict) }
    invariant every conflict: Conflict {
      not has_conflict(layers, conflict)
        or (conflict is not :not_applied(_, _, _) and _rest.has(tag_of(conflict)))
        or conflicts.has(conflict)
    }

    invariant conflicts.is_empty() == every done: Text {
      is_all_applied(layers, done) and (_rest.has(done) or not is_in_conflict(layers, done))
    }

    spec entries = applied(layers, tag)
    prove ends.come_to(entries, limit)

    if respellings.get(tag) is some(first_tag) {
      first = winner_for(layers, first_tag, limits[first_tag])
      conflicts.push(:different_case(tag, winner_for(layers, tag, limit), first_tag, first))
    }

    add_pair_conflicts(edit conflicts, layers, obstacles, tag, limit)
  }

  conflicts
}

pub fn merge(layers: PerLayer<EntriesByTag>) -> MergedSet fails Refusal | EmptySet {
  // Each limit is what all of its tag's lines come to, with none left out.
  claim if succeeds {
    every tag: Text {
      ends.come_to(entries_of(layers, tag), result.limits.get(tag))
    }
  }

  claim (fails Refusal(_)) == any tag: Text {
    is_in_conflict(layers, tag) or not is_all_applied(layers, tag)
  }

  claim (fails EmptySet(_))
    == (layers.base.is_empty() and layers.product.is_empty() and layers.temperature.is_empty())

  // A refusal lists every conflict, and no other.
  claim if fails Refusal(refusal) {
    every conflict: Conflict {
      refusal.conflicts.has(conflict) == has_conflict(layers, conflict)
    }
  }

  // An override never leaves a tag without an alarm, and never changes what its numbers measure.
  claim if succeeds {
    every tag, plant_wide in layers.base {
      result.limits.get(tag) is some(served) and served.unit == plant_wide.unit
    }
  }

  // Only a limit line adds a tag.
  claim if succeeds {
    every tag: Text {
      result.limits.has(tag) == any layer: Layer { ends.is_limit_line(layers.of(layer).get(tag)) }
    }
  }

  // No other line is silently dropped for want of a limit to change.
  claim if succeeds {
    every layer: Layer {
      every tag, entry in layers.of(layer) {
        entry.setting is :pair(_, _) or any lower: Layer {
          Int(lower) < Int(layer) and ends.is_limit_line(layers.of(lower).get(tag))
        }
      }
    }
  }

  // A band that only changes one end never moves the product's other one.
  claim if succeeds {
    every tag, band in layers.temperature {
      if layers.product.get(tag) is some(Entry { setting: :pair(low, high), .. }) {
        result.limits.get(tag) is some(served)
          and (band.setting is not :high(_) | :shift(0, _) or served.low.value == low)
          and (band.setting is not :low(_) | :shift(_, 0) or served.high.value == high)
      }
    }
  }

  var limits = Map<Text, Limit>()
  limits.reserve(layers.base.size)
  base = override(edit limits, layers, :base)
  product = override(edit limits, layers, :product)
  temperature = override(edit limits, layers, :temperature)

  conflicts = find_conflicts(layers, PerLayer { base, product, temperature }, limits)
  if not conflicts.is_empty() { fail Refusal { conflicts } }
  if limits.is_empty() { fail EmptySet {} }
  MergedSet { limits }
}

// Whether `rounded` has the same tags, units and sources, with each low rounded up and each high
// down.
spec fn is_rounding_of(rounded: LimitsByTag, exact: LimitsByTag, places: Places) -> Bool {
  every tag: Text {
    if exact.get(tag) is some(limit) {
      rounded.get(tag) is some(served) and rounds_to(limit, served, places)
    } else {
      not rounded.has(tag)
    }
  }
}

spec fn rounds_to(limit: Limit, served: Limit, places: Places) -> Bool {
  served.unit == limit.unit
    and served.low.source == limit.low.source
    and served.high.source == limit.high.source
    and rounding.rounds_up_to(limit.low.value, served.low.value, places)
    and rounding.rounds_down_to(limit.high.value, served.high.value, places)
}

spec fn is_too_narrow(limit: Limit, places: Places) -> Bool {
  rounding.is_too_narrow(limit.low.value, limit.high.value, places)
}

// Whether this pair really is too narrow, and the conflict names every line behind each end.
spec fn is_narrow_pair(layers: PerLayer<EntriesByTag>, places: Places, conflict: Conflict) -> Bool {
  conflict is :too_narrow(tag, low, high, named_places)
    and named_places == places
    and is_trace_of(entries_of(layers, tag), :low, low)
    and is_trace_of(entries_of(layers, tag), :high, high)
    and rounding.is_too_narrow(low.value, high.value, places)
}

// Whether a station that holds this many places can take every limit as it is.
pub spec fn MergedSet.fits(self, places: Places?) -> Bool {
  count = places else return true
  every _, limit in @limits {
    rounding.fits(limit.low.value, count) and rounding.fits(limit.high.value, count)
  }
}

fn round_limits(take set: MergedSet, layers: PerLayer<EntriesByTag>, places: Places) -> MergedSet
    fails Refusal {
  proved require every tag: Text { ends.come_to(entries_of(layers, tag), set.limits.get(tag)) }
  claim if succeeds { is_rounding_of(result.limits, (old set).limits, places) }
  claim fails == any _, limit in (old set).limits { is_too_narrow(limit, places) }
  claim if fails Refusal(refusal) {
    not refusal.conflicts.is_empty() and every conflict: Conflict {
      refusal.conflicts.has(conflict) == is_narrow_pair(layers, places, conflict)
    }
  }

  spec exact = set.limits
  var limits = take set.limits, conflicts = List<Conflict>()
  for tag, edit limit in limits {
    invariant every conflict: Conflict {
      conflicts.has(conflict)
        == (is_narrow_pair(layers, places, conflict) and not _rest.has(tag_of(conflict)))
    }

    invariant conflicts.is_empty()
      == every done, was in exact { _rest.has(done) or not is_too_narrow(was, places) }
    invariant every done, was in exact {
      limits.get(done) is some(now)
        and now.low.value <= now.high.value
        and if _rest.has(done) or is_too_narrow(was, places) {
          now == was
        } else {
          rounds_to(was, now, places)
        }
    }

    if rounding.inward(limit.low.value, limit.high.value, places) is some((low, high)) {
      limit.low.value = low
      limit.high.value = high
    } else {
      low = trace_end(layers, tag, limit.low)
      conflicts.push(:too_narrow(tag, low, trace_end(layers, tag, limit.high), places))
    }
  }

  if not conflicts.is_empty() { fail Refusal { conflicts } }
  MergedSet { limits }
}

// The set for a station that holds this many decimal places, or with none, all of them. Rounding
// comes last, so it has no part in a shift or in the merge's own refusals.
pub fn merge_to_places(layers: PerLayer<EntriesByTag>, places: Places?) -> MergedSet
    fails Refusal | EmptySet {
  // Whatever the merge refuses gets the same refusal.
  claim if merge(layers) fails problem { fails problem }

  claim if merge(layers) returns exact {
    if places is some(count) {
      (fails == any _, limit in exact.limits { is_too_narrow(limit, count) })
        and (fails or is_rounding_of(result.limits, exact.limits, count))
    } else {
      succeeds and identical(result, exact)
    }
  }

  // Any other refusal lists every pair that's too narrow, and nothing else.
  claim if fails and merge(layers) returns _ and places is some(count) {
    fails Refusal(refusal) and every conflict: Conflict {
      refusal.conflicts.has(conflict) == is_narrow_pair(layers, count, conflict)
    }
  }

  claim if fails Refusal(refusal) { not refusal.conflicts.is_empty() }
  claim if succeeds { result.fits(places) }

  // No alarm comes later than the files say, and none comes for a reading that the station can hold
  // and the files allow.
  claim if succeeds {
    every tag, served in result.limits {
      ends.exact_value(entries_of(layers, tag), :low) is some(low)
        and ends.exact_value(entries_of(layers, tag), :high) is some(high)
        and every reading: Number {
          is_allowed = low <= reading.units <= high
          if served.low.value <= reading <= served.high.value {
            is_allowed
          } else {
            not is_allowed or (places is some(count) and not rounding.fits(reading, count))
          }
        }
    }
  }

  set = merge(layers)
  round_limits(set, layers, places else return set)
}
