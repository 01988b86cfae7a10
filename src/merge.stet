// Merges the layers into a set that's fit to serve, or refuses them.
import ./conflicts {
  Conflict, Refusal, find_conflicts, has_conflict, is_in_conflict, looks_alike, tag_of,
}
import ./ends { Limit }
import ./layers { EntriesByTag, Entry, Layer, PerLayer }
import ./overrides { LimitsByTag, entries_of, is_all_applied, is_trace_of, override, trace_end }
import ./tag_line { Number }
import ./rounding { Places }

// Limits that are fit to serve. The tags are in the order of their first limit lines, from the base
// up.
pub type MergedSet { pub readonly limits: LimitsByTag }
  claim not @limits.is_empty()
  claim every _, limit in @limits { limit.low.value <= limit.high.value }
  claim every tag, _ in @limits {
    every other, _ in @limits { not looks_alike(tag, other) }
  }

// No layer defines a limit, so the station would have no alarms.
pub data EmptySet {}

pub fn merge(layers: PerLayer<EntriesByTag>) -> MergedSet fails Refusal | EmptySet {
  // Each limit is what all of its tag's lines come to, with none left out.
  claim if succeeds {
    every tag: Text {
      ends.come_to(entries_of(layers, tag), result.limits.get(tag))
    }
  }

  claim (fails Refusal(_)) == any tag: Text {
    is_in_conflict(layers, tag) or not is_all_applied(layers, tag)
  }

  claim (fails EmptySet(_))
    == (layers.base.is_empty() and layers.product.is_empty() and layers.temperature.is_empty())

  // A refusal lists every conflict, and no other.
  claim if fails Refusal(refusal) {
    every conflict: Conflict {
      refusal.conflicts.has(conflict) == has_conflict(layers, conflict)
    }
  }

  // An override never leaves a tag without an alarm, and never changes what its numbers measure.
  claim if succeeds {
    every tag, plant_wide in layers.base {
      result.limits.get(tag) is some(served) and served.unit == plant_wide.unit
    }
  }

  // Only a limit line adds a tag.
  claim if succeeds {
    every tag: Text {
      result.limits.has(tag) == any layer: Layer { ends.is_limit_line(layers.of(layer).get(tag)) }
    }
  }

  // No other line is silently dropped for want of a limit to change.
  claim if succeeds {
    every layer: Layer {
      every tag, entry in layers.of(layer) {
        entry.setting is :pair(_, _) or any lower: Layer {
          Int(lower) < Int(layer) and ends.is_limit_line(layers.of(lower).get(tag))
        }
      }
    }
  }

  // A band that only changes one end never moves the product's other one.
  claim if succeeds {
    every tag, band in layers.temperature {
      if layers.product.get(tag) is some(Entry { setting: :pair(low, high), .. }) {
        result.limits.get(tag) is some(served)
          and (band.setting is not :high(_) | :shift(0, _) or served.low.value == low)
          and (band.setting is not :low(_) | :shift(_, 0) or served.high.value == high)
      }
    }
  }

  var limits = Map<Text, Limit>()
  limits.reserve(layers.base.size)
  base = override(edit limits, layers, :base)
  product = override(edit limits, layers, :product)
  temperature = override(edit limits, layers, :temperature)

  conflicts = find_conflicts(layers, PerLayer { base, product, temperature }, limits)
  if not conflicts.is_empty() { fail Refusal { conflicts } }
  if limits.is_empty() { fail EmptySet {} }
  MergedSet { limits }
}

// Whether `rounded` has the same tags, units and sources, with each low rounded up and each high
// down.
spec fn is_rounding_of(rounded: LimitsByTag, exact: LimitsByTag, places: Places) -> Bool {
  every tag: Text {
    if exact.get(tag) is some(limit) {
      rounded.get(tag) is some(served) and rounds_to(limit, served, places)
    } else {
      not rounded.has(tag)
    }
  }
}

spec fn rounds_to(limit: Limit, served: Limit, places: Places) -> Bool {
  served.unit == limit.unit
    and served.low.source == limit.low.source
    and served.high.source == limit.high.source
    and rounding.rounds_up_to(limit.low.value, served.low.value, places)
    and rounding.rounds_down_to(limit.high.value, served.high.value, places)
}

spec fn is_too_narrow(limit: Limit, places: Places) -> Bool {
  rounding.is_too_narrow(limit.low.value, limit.high.value, places)
}

// Whether this pair really is too narrow, and the conflict names every line behind each end.
spec fn is_narrow_pair(layers: PerLayer<EntriesByTag>, places: Places, conflict: Conflict) -> Bool {
  conflict is :too_narrow(tag, low, high, named_places)
    and named_places == places
    and is_trace_of(entries_of(layers, tag), :low, low)
    and is_trace_of(entries_of(layers, tag), :high, high)
    and rounding.is_too_narrow(low.value, high.value, places)
}

// Whether a station that holds this many places can take every limit as it is.
pub spec fn MergedSet.fits(self, places: Places?) -> Bool {
  count = places else return true
  every _, limit in @limits {
    rounding.fits(limit.low.value, count) and rounding.fits(limit.high.value, count)
  }
}

fn round_limits(take set: MergedSet, layers: PerLayer<EntriesByTag>, places: Places) -> MergedSet
    fails Refusal {
  proved require every tag: Text { ends.come_to(entries_of(layers, tag), set.limits.get(tag)) }
  claim if succeeds { is_rounding_of(result.limits, (old set).limits, places) }
  claim fails == any _, limit in (old set).limits { is_too_narrow(limit, places) }
  claim if fails Refusal(refusal) {
    not refusal.conflicts.is_empty() and every conflict: Conflict {
      refusal.conflicts.has(conflict) == is_narrow_pair(layers, places, conflict)
    }
  }

  spec exact = set.limits
  var limits = take set.limits, conflicts = List<Conflict>()
  for tag, edit limit in limits {
    invariant every conflict: Conflict {
      conflicts.has(conflict)
        == (is_narrow_pair(layers, places, conflict) and not _rest.has(tag_of(conflict)))
    }

    invariant conflicts.is_empty()
      == every done, was in exact { _rest.has(done) or not is_too_narrow(was, places) }
    invariant every done, was in exact {
      limits.get(done) is some(now)
        and now.low.value <= now.high.value
        and if _rest.has(done) or is_too_narrow(was, places) {
          now == was
        } else {
          rounds_to(was, now, places)
        }
    }

    if rounding.inward(limit.low.value, limit.high.value, places) is some((low, high)) {
      limit.low.value = low
      limit.high.value = high
    } else {
      low = trace_end(layers, tag, limit.low)
      conflicts.push(:too_narrow(tag, low, trace_end(layers, tag, limit.high), places))
    }
  }

  if not conflicts.is_empty() { fail Refusal { conflicts } }
  MergedSet { limits }
}

// The set for a station that holds this many decimal places, or with none, all of them. Rounding
// comes last, so it has no part in a shift or in the merge's own refusals.
pub fn merge_to_places(layers: PerLayer<EntriesByTag>, places: Places?) -> MergedSet
    fails Refusal | EmptySet {
  // Whatever the merge refuses gets the same refusal.
  claim if merge(layers) fails problem { fails problem }

  claim if merge(layers) returns exact {
    if places is some(count) {
      (fails == any _, limit in exact.limits { is_too_narrow(limit, count) })
        and (fails or is_rounding_of(result.limits, exact.limits, count))
    } else {
      succeeds and identical(result, exact)
    }
  }

  // Any other refusal lists every pair that's too narrow, and nothing else.
  claim if fails and merge(layers) returns _ and places is some(count) {
    fails Refusal(refusal) and every conflict: Conflict {
      refusal.conflicts.has(conflict) == is_narrow_pair(layers, count, conflict)
    }
  }

  claim if fails Refusal(refusal) { not refusal.conflicts.is_empty() }
  claim if succeeds { result.fits(places) }

  // No alarm comes later than the files say, and none comes for a reading that the station can hold
  // and the files allow.
  claim if succeeds {
    every tag, served in result.limits {
      ends.exact_value(entries_of(layers, tag), :low) is some(low)
        and ends.exact_value(entries_of(layers, tag), :high) is some(high)
        and every reading: Number {
          is_allowed = low <= reading.units <= high
          if served.low.value <= reading <= served.high.value {
            is_allowed
          } else {
            not is_allowed or (places is some(count) and not rounding.fits(reading, count))
          }
        }
    }
  }

  set = merge(layers)
  round_limits(set, layers, places else return set)
}
