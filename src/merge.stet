// Merges the layers, so that the most specific one wins.
import ./layers { Limit, LimitsByTag, PerLayer }

// Limits that are fit to serve. The tags are in the order that the layers first name them, from the
// base up.
pub type MergedSet { pub readonly limits: LimitsByTag }
  claim not @limits.is_empty()
  claim every _, limit in @limits { limit.low <= limit.high }
  claim every tag, _ in @limits {
    every other, _ in @limits { not looks_alike(tag, other) }
  }

pub type Conflict =
  | different_case(tag: Text, limit: Limit, first_tag: Text, first: Limit)
  | low_above_high(tag: Text, limit: Limit)
  | different_units(tag: Text, overridden: Limit, winner: Limit)

pub data Refusal { conflicts: List<Conflict> }

// No layer defines a limit, so the station would have no alarms.
pub data EmptySet {}

spec fn looks_alike(tag: Text, other: Text) -> Bool {
  tag != other and tag.lower_ascii() == other.lower_ascii()
}

spec fn most_specific(layers: PerLayer<LimitsByTag>, tag: Text) -> Limit? {
  layers.temperature.get(tag) else layers.product.get(tag) else layers.base.get(tag)
}

// Where a tag first appears, counting through the layers from the base up.
spec fn first_place(layers: PerLayer<LimitsByTag>, tag: Text) -> Int? {
  if layers.base.position(tag) is some(at) { return at }
  if layers.product.position(tag) is some(at) { return layers.base.size + at }
  layers.base.size + layers.product.size + (try layers.temperature.position(tag))
}

// Whether the layers have this tag, and none that looks like it appears earlier.
spec fn is_first_spelling(layers: PerLayer<LimitsByTag>, tag: Text) -> Bool {
  first_place(layers, tag) is some(place) and every other: Text {
    if looks_alike(tag, other) and first_place(layers, other) is some(later) { place < later }
  }
}

spec fn has_other_unit(layer: LimitsByTag, tag: Text, unit: Text) -> Bool {
  layer.get(tag) is some(limit) and limit.unit != unit
}

spec fn is_in_conflict(layers: PerLayer<LimitsByTag>, tag: Text) -> Bool {
  most_specific(layers, tag) is some(winner)
    and (not is_first_spelling(layers, tag)
      or winner.low > winner.high
      or has_other_unit(layers.base, tag, winner.unit)
      or has_other_unit(layers.product, tag, winner.unit))
}

// Whether the layers really have this conflict, between the very limits that it names.
spec fn has_conflict(layers: PerLayer<LimitsByTag>, conflict: Conflict) -> Bool {
  match conflict {
    :different_case(tag, limit, first_tag, first) => looks_alike(tag, first_tag)
      and is_first_spelling(layers, first_tag)
      and most_specific(layers, tag) == limit
      and most_specific(layers, first_tag) == first
    :low_above_high(tag, limit) => most_specific(layers, tag) == limit and limit.low > limit.high
    :different_units(tag, overridden, winner) => most_specific(layers, tag) == winner
      and (layers.base.get(tag) == overridden or layers.product.get(tag) == overridden)
      and overridden.unit != winner.unit
  }
}

spec fn tag_of(conflict: Conflict) -> Text {
  match conflict {
    :different_case(tag, _, _, _) | :low_above_high(tag, _) | :different_units(tag, _, _) => tag
  }
}

// Whether `tag` is in `limits`, and comes before every other tag there that looks like it.
spec fn leads(limits: LimitsByTag, tag: Text) -> Bool {
  limits.position(tag) is some(place) and every other: Text {
    if looks_alike(tag, other) and limits.position(other) is some(later) { place < later }
  }
}

fn override(edit limits: LimitsByTag, overrides: LimitsByTag) {
  claim every tag: Text {
    limits.get(tag) == (overrides.get(tag) else (old limits).get(tag))
  }

  // A tag keeps its place, and the new ones follow in their own order.
  claim every tag: Text {
    if (old limits).has(tag) {
      limits.position(tag) == (old limits).position(tag)
    } else if limits.position(tag) is some(at) {
      at >= (old limits).size
    }
  }

  claim every tag: Text, other: Text {
    if not (old limits).has(tag)
        and not (old limits).has(other)
        and overrides.position(tag) is some(a)
        and overrides.position(other) is some(b)
        and a < b {
      limits.position(tag) is some(x) and limits.position(other) is some(y) and x < y
    }
  }

  for tag, limit in overrides {
    invariant every done: Text, other: Text {
      if not (old limits).has(done)
          and not (old limits).has(other)
          and not _rest.has(other)
          and overrides.position(done) is some(a)
          and overrides.position(other) is some(b)
          and a < b {
        limits.position(done) is some(x) and limits.position(other) is some(y) and x < y
      }
    }

    limits[tag] = limit
  }
}

// Maps each tag that differs only in letter case from an earlier one to the earliest of those.
fn find_respellings(limits: LimitsByTag) -> Map<Text, Text> {
  claim every tag: Text {
    result.has(tag) == (limits.has(tag) and not leads(limits, tag))
  }

  claim every tag, first in result { looks_alike(tag, first) and leads(limits, first) }

  var first_by_lower_case = Map<Text, Int>(), respellings = Map<Text, Text>()
  first_by_lower_case.reserve(limits.size)
  for at in 0..limits.size {
    invariant every lower, first in first_by_lower_case {
      0 <= first < at
        and first < limits.size
        and limits.key_at(first).lower_ascii() == lower
        and leads(limits, limits.key_at(first))
    }

    invariant every done in 0..at { first_by_lower_case.has(limits.key_at(done).lower_ascii()) }
    invariant every tag: Text {
      respellings.has(tag)
        == (limits.position(tag) is some(done) and done < at and not leads(limits, tag))
    }

    invariant every tag, first in respellings { looks_alike(tag, first) and leads(limits, first) }

    tag = limits.key_at(at)
    first = first_by_lower_case.get_or_insert(tag.lower_ascii(), at)
    if first != at { respellings[tag] = limits.key_at(first) }
  }

  respellings
}

fn find_conflicts(layers: PerLayer<LimitsByTag>, winners: LimitsByTag) -> List<Conflict> {
  proved require every tag: Text { winners.get(tag) == most_specific(layers, tag) }
  proved require every tag: Text { leads(winners, tag) == is_first_spelling(layers, tag) }
  claim every conflict in result { has_conflict(layers, conflict) }
  claim every conflict: Conflict { not has_conflict(layers, conflict) or result.has(conflict) }
  claim result.is_empty() == every tag: Text { not is_in_conflict(layers, tag) }

  respellings = find_respellings(winners)
  var conflicts = List<Conflict>()
  for tag, winner in winners {
    invariant every conflict in conflicts { has_conflict(layers, conflict) }
    invariant every conflict: Conflict {
      not has_conflict(layers, conflict) or _rest.has(tag_of(conflict)) or conflicts.has(conflict)
    }

    invariant conflicts.is_empty()
      == every done: Text { _rest.has(done) or not is_in_conflict(layers, done) }

    if respellings.get(tag) is some(first_tag) {
      conflicts.push(:different_case(tag, winner, first_tag, winners[first_tag]))
    }

    if winner.low > winner.high { conflicts.push(:low_above_high(tag, winner)) }
    if layers.base.get(tag) is some(overridden) and overridden.unit != winner.unit {
      conflicts.push(:different_units(tag, overridden, winner))
    }

    if layers.product.get(tag) is some(overridden) and overridden.unit != winner.unit {
      conflicts.push(:different_units(tag, overridden, winner))
    }
  }

  conflicts
}

pub fn merge(layers: PerLayer<LimitsByTag>) -> MergedSet fails Refusal | EmptySet {
  claim if succeeds {
    every tag: Text { result.limits.get(tag) == most_specific(layers, tag) }
  }

  claim (fails Refusal(_)) == any tag: Text { is_in_conflict(layers, tag) }
  claim (fails EmptySet(_))
    == (layers.base.is_empty() and layers.product.is_empty() and layers.temperature.is_empty())

  // A refusal lists every conflict, and no other.
  claim if fails Refusal(refusal) {
    every conflict: Conflict {
      refusal.conflicts.has(conflict) == has_conflict(layers, conflict)
    }
  }

  // An override never leaves a tag without an alarm, and never changes what its numbers measure.
  claim if succeeds {
    every tag, plant_wide in layers.base {
      result.limits.get(tag) is some(served) and served.unit == plant_wide.unit
    }
  }

  var limits = copy layers.base
  override(edit limits, layers.product)
  override(edit limits, layers.temperature)
  if limits.is_empty() { fail EmptySet {} }

  conflicts = find_conflicts(layers, limits)
  if not conflicts.is_empty() { fail Refusal { conflicts } }
  MergedSet { limits }
}
