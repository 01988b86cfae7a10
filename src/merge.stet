// Merges the layers, so that the most specific one wins.
import ./layers { Limit, LimitsByTag, PerLayer }

// Limits that are fit to serve. The tags are in the order that the layers first name them, from the
// base up.
pub type MergedSet { pub readonly limits: LimitsByTag }
  claim every _, limit in @limits { limit.low <= limit.high }
  claim every tag, _ in @limits {
    every other, _ in @limits { not looks_alike(tag, other) }
  }

pub type Conflict =
  | low_above_high(tag: Text, limit: Limit)
  | different_units(tag: Text, overridden: Limit, winner: Limit)

pub data Refusal { conflicts: List<Conflict> }

spec fn looks_alike(tag: Text, other: Text) -> Bool {
  tag != other and tag.lower_ascii() == other.lower_ascii()
}

spec fn most_specific(layers: PerLayer<LimitsByTag>, tag: Text) -> Limit? {
  layers.temperature.get(tag) else layers.product.get(tag) else layers.base.get(tag)
}

spec fn has_other_unit(layer: LimitsByTag, tag: Text, unit: Text) -> Bool {
  layer.get(tag) is some(limit) and limit.unit != unit
}

spec fn is_in_conflict(layers: PerLayer<LimitsByTag>, tag: Text) -> Bool {
  most_specific(layers, tag) is some(winner)
    and (winner.low > winner.high
      or has_other_unit(layers.base, tag, winner.unit)
      or has_other_unit(layers.product, tag, winner.unit))
}

// Whether the layers really have this conflict, between the very limits that it names.
spec fn has_conflict(layers: PerLayer<LimitsByTag>, conflict: Conflict) -> Bool {
  match conflict {
    :low_above_high(tag, limit) => most_specific(layers, tag) == limit and limit.low > limit.high
    :different_units(tag, overridden, winner) => most_specific(layers, tag) == winner
      and (layers.base.get(tag) == overridden or layers.product.get(tag) == overridden)
      and overridden.unit != winner.unit
  }
}

spec fn tag_of(conflict: Conflict) -> Text {
  match conflict {
    :low_above_high(tag, _) | :different_units(tag, _, _) => tag
  }
}

fn override(edit limits: LimitsByTag, overrides: LimitsByTag) {
  claim every tag: Text {
    limits.get(tag) == (overrides.get(tag) else (old limits).get(tag))
  }

  for tag, limit in overrides { limits[tag] = limit }
}

fn find_conflicts(layers: PerLayer<LimitsByTag>, winners: LimitsByTag) -> List<Conflict> {
  proved require every tag: Text { winners.get(tag) == most_specific(layers, tag) }
  claim every conflict in result { has_conflict(layers, conflict) }
  claim every conflict: Conflict { not has_conflict(layers, conflict) or result.has(conflict) }
  claim result.is_empty() == every tag: Text { not is_in_conflict(layers, tag) }

  var conflicts = List<Conflict>()
  for tag, winner in winners {
    invariant every conflict in conflicts { has_conflict(layers, conflict) }
    invariant every conflict: Conflict {
      not has_conflict(layers, conflict) or _rest.has(tag_of(conflict)) or conflicts.has(conflict)
    }

    invariant conflicts.is_empty()
      == every done: Text { _rest.has(done) or not is_in_conflict(layers, done) }

    if winner.low > winner.high { conflicts.push(:low_above_high(tag, winner)) }
    if layers.base.get(tag) is some(overridden) and overridden.unit != winner.unit {
      conflicts.push(:different_units(tag, overridden, winner))
    }

    if layers.product.get(tag) is some(overridden) and overridden.unit != winner.unit {
      conflicts.push(:different_units(tag, overridden, winner))
    }
  }

  conflicts
}

pub fn merge(layers: PerLayer<LimitsByTag>) -> MergedSet fails Refusal {
  claim if succeeds {
    every tag: Text { result.limits.get(tag) == most_specific(layers, tag) }
  }

  claim fails == any tag: Text { is_in_conflict(layers, tag) }

  // A refusal lists every conflict, and no other.
  claim if fails Refusal(refusal) {
    every conflict: Conflict {
      refusal.conflicts.has(conflict) == has_conflict(layers, conflict)
    }
  }

  // An override never leaves a tag without an alarm, and never changes what its numbers measure.
  claim if succeeds {
    every tag, plant_wide in layers.base {
      result.limits.get(tag) is some(served) and served.unit == plant_wide.unit
    }
  }

  var limits = copy layers.base
  override(edit limits, layers.product)
  override(edit limits, layers.temperature)

  conflicts = find_conflicts(layers, limits)
  if not conflicts.is_empty() { fail Refusal { conflicts } }
  MergedSet { limits }
}
