// Merges the layers into a set that's fit to serve, or refuses them. The steps are in
// overrides.stet, conflicts.stet and rounding.stet, and the claims here say what they come to
// together.
import ./conflicts { Conflict, Refusal, find_conflicts, has_conflict, is_in_conflict, looks_alike }
import ./ends { Limit }
import ./layers { EntriesByTag, Entry, Layer, PerLayer }
import ./overrides { LimitsByTag, entries_of, is_all_applied, override }
import ./rounding { NarrowPair, Places, TooNarrow }
import ./tag_line { Number }

// Limits that are fit to serve. The tags are in the order of their first limit lines, from the base
// up.
pub type MergedSet { pub readonly limits: LimitsByTag }
  claim not @limits.is_empty()
  claim every _, limit in @limits { limit.low.value <= limit.high.value }
  claim every tag, _ in @limits {
    every other, _ in @limits { not looks_alike(tag, other) }
  }

// Whether a station that holds this many places can take every limit as it is.
pub spec fn MergedSet.fits(self, places: Places?) -> Bool {
  count = places else return true
  every _, limit in @limits {
    rounding.fits(limit.low.value, count) and rounding.fits(limit.high.value, count)
  }
}

// No layer defines a limit, so the station would have no alarms.
pub data EmptySet {}

pub fn merge(layers: PerLayer<EntriesByTag>) -> MergedSet fails Refusal | EmptySet {
  // Each limit is what all of its tag's lines come to, with none left out.
  claim if succeeds {
    every tag: Text {
      ends.come_to(entries_of(layers, tag), result.limits.get(tag))
    }
  }

  claim (fails Refusal(_)) == any tag: Text {
    is_in_conflict(layers, tag) or not is_all_applied(layers, tag)
  }

  claim (fails EmptySet(_))
    == (layers.base.is_empty() and layers.product.is_empty() and layers.temperature.is_empty())

  // A refusal lists every conflict, and no other.
  claim if fails Refusal(refusal) {
    every conflict: Conflict {
      refusal.conflicts.has(conflict) == has_conflict(layers, conflict)
    }
  }

  // An override never leaves a tag without an alarm, and never changes what its numbers measure.
  claim if succeeds {
    every tag, plant_wide in layers.base {
      result.limits.get(tag) is some(served) and served.unit == plant_wide.unit
    }
  }

  // Only a limit line adds a tag.
  claim if succeeds {
    every tag: Text {
      result.limits.has(tag) == any layer: Layer { ends.is_limit_line(layers.of(layer).get(tag)) }
    }
  }

  // No other line is silently dropped for want of a limit to change.
  claim if succeeds {
    every layer: Layer {
      every tag, entry in layers.of(layer) {
        entry.setting is :pair(_, _) or any lower: Layer {
          Int(lower) < Int(layer) and ends.is_limit_line(layers.of(lower).get(tag))
        }
      }
    }
  }

  // A band that only changes one end never moves the product's other one.
  claim if succeeds {
    every tag, band in layers.temperature {
      if layers.product.get(tag) is some(Entry { setting: :pair(low, high), .. }) {
        result.limits.get(tag) is some(served)
          and (band.setting is not :high(_) | :shift(0, _) or served.low.value == low)
          and (band.setting is not :low(_) | :shift(_, 0) or served.high.value == high)
      }
    }
  }

  var limits = Map<Text, Limit>()
  limits.reserve(layers.base.size)
  base = override(edit limits, layers, :base)
  product = override(edit limits, layers, :product)
  temperature = override(edit limits, layers, :temperature)

  conflicts = find_conflicts(layers, PerLayer { base, product, temperature }, limits)
  if not conflicts.is_empty() { fail Refusal { conflicts } }
  if limits.is_empty() { fail EmptySet {} }
  MergedSet { limits }
}

// The set for a station that holds this many decimal places, or with none, all of them. Rounding
// comes last, so it has no part in a shift or in the merge's own refusals.
pub fn merge_to_places(layers: PerLayer<EntriesByTag>, places: Places?) -> MergedSet
    fails Refusal | EmptySet | TooNarrow {
  // Whatever the merge refuses gets the same refusal.
  claim if merge(layers) fails Refusal(refusal) { fails Refusal(same) and same == refusal }
  claim if merge(layers) fails EmptySet(_) { fails EmptySet(_) }

  claim if merge(layers) returns exact {
    if places is some(count) {
      (fails == any _, limit in exact.limits {
        rounding.is_too_narrow(limit.low.value, limit.high.value, count)
      }) and (fails or rounding.is_rounding_of(result.limits, exact.limits, count))
    } else {
      succeeds and identical(result, exact)
    }
  }

  // Any other refusal lists every pair that's too narrow, and nothing else.
  claim if fails and merge(layers) returns _ and places is some(count) {
    fails TooNarrow(narrow) and every pair: NarrowPair {
      narrow.pairs.has(pair) == rounding.has_narrow_pair(layers, count, pair)
    }
  }

  claim if fails TooNarrow(narrow) { not narrow.pairs.is_empty() }
  claim if fails Refusal(refusal) { not refusal.conflicts.is_empty() }
  claim if succeeds { result.fits(places) }

  // No alarm comes later than the files say, and none comes for a reading that the station can hold
  // and the files allow.
  claim if succeeds {
    every tag, served in result.limits {
      ends.exact_value(entries_of(layers, tag), :low) is some(low)
        and ends.exact_value(entries_of(layers, tag), :high) is some(high)
        and every reading: Number {
          is_allowed = low <= reading.units <= high
          if served.low.value <= reading <= served.high.value {
            is_allowed
          } else {
            not is_allowed or (places is some(count) and not rounding.fits(reading, count))
          }
        }
    }
  }

  set = merge(layers)
  count = places else return set
  MergedSet { limits: rounding.round_limits(take set.limits, layers, count) }
}
