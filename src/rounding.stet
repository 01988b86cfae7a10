// Rounds limits to the decimal places that a station can hold.
import ./ends { Limit }
import ./layers { EntriesByTag, PerLayer }
import ./overrides { LimitsByTag, TracedEnd, entries_of, is_trace_of, trace_end }
import ./tag_line { Number }

pub type Places = Int where 0 <= it <= 9

// A pair, as it was before rounding, with no number of `places` places at or between its ends.
pub data NarrowPair { tag: Text, low: TracedEnd, high: TracedEnd, places: Places }

pub data TooNarrow { pairs: List<NarrowPair> }

// ## What rounding means
// The claims hold the code to these definitions, so don't merge the two.

// Whether a number has no more than this many decimal places. Its units are billionths.
pub spec fn fits(value: Number, places: Places) -> Bool {
  match places {
    0 => value.units % 1_000_000_000 == 0
    1 => value.units % 100_000_000 == 0
    2 => value.units % 10_000_000 == 0
    3 => value.units % 1_000_000 == 0
    4 => value.units % 100_000 == 0
    5 => value.units % 10_000 == 0
    6 => value.units % 1000 == 0
    7 => value.units % 100 == 0
    8 => value.units % 10 == 0
    else => true
  }
}

// Whether `rounded` is the least number that fits and isn't below `value`.
pub spec fn rounds_up_to(value: Number, rounded: Number, places: Places) -> Bool {
  fits(rounded, places) and value <= rounded and every other: Number {
    if fits(other, places) and value <= other { rounded <= other }
  }
}

// Whether `rounded` is the greatest number that fits and isn't above `value`.
pub spec fn rounds_down_to(value: Number, rounded: Number, places: Places) -> Bool {
  fits(rounded, places) and rounded <= value and every other: Number {
    if fits(other, places) and other <= value { other <= rounded }
  }
}

pub spec fn is_too_narrow(low: Number, high: Number, places: Places) -> Bool {
  every value: Number { not (fits(value, places) and low <= value <= high) }
}

// Whether `rounded` has the same tags, units and sources, with each low rounded up and each high
// down.
pub spec fn is_rounding_of(rounded: LimitsByTag, exact: LimitsByTag, places: Places) -> Bool {
  every tag: Text {
    if exact.get(tag) is some(limit) {
      rounded.get(tag) is some(served) and rounds_to(limit, served, places)
    } else {
      not rounded.has(tag)
    }
  }
}

spec fn rounds_to(limit: Limit, served: Limit, places: Places) -> Bool {
  served.unit == limit.unit
    and served.low.source == limit.low.source
    and served.high.source == limit.high.source
    and rounds_up_to(limit.low.value, served.low.value, places)
    and rounds_down_to(limit.high.value, served.high.value, places)
}

// Whether the layers really have this pair, it's too narrow, and it names every line behind each
// end.
pub spec fn has_narrow_pair(
  layers: PerLayer<EntriesByTag>,
  places: Places,
  pair: NarrowPair,
) -> Bool {
  pair.places == places
    and is_trace_of(entries_of(layers, pair.tag), :low, pair.low)
    and is_trace_of(entries_of(layers, pair.tag), :high, pair.high)
    and is_too_narrow(pair.low.value, pair.high.value, places)
}

// ## Working it out

// Rounds the low up and the high down, so that neither alarm comes later. Returns none if no number
// of that many places is at or between them.
pub fn inward(low: Number, high: Number, places: Places) -> (Number, Number)? {
  claim (result is none) == is_too_narrow(low, high, places)
  claim if result is some((up, down)) {
    up <= down and rounds_up_to(low, up, places) and rounds_down_to(high, down, places)
  }

  // An end that would round to beyond the range of numbers has passed the other end too.
  rounded_low = try low.round(places, :ceiling)
  rounded_high = try high.round(places, :floor)
  if rounded_low > rounded_high { return none }

  prove fits(rounded_low, places) and low <= rounded_low <= high
  (rounded_low, rounded_high)
}

// `layers` is what the limits were merged from, for naming the lines behind a narrow pair.
pub fn round_limits(
  take limits: LimitsByTag,
  layers: PerLayer<EntriesByTag>,
  places: Places,
) -> LimitsByTag fails TooNarrow {
  proved require every tag: Text { ends.come_to(entries_of(layers, tag), limits.get(tag)) }
  claim if succeeds { is_rounding_of(result, old limits, places) }
  claim if succeeds {
    every _, limit in result { limit.low.value <= limit.high.value }
  }

  claim fails
    == any _, limit in old limits { is_too_narrow(limit.low.value, limit.high.value, places) }
  claim if fails TooNarrow(narrow) {
    not narrow.pairs.is_empty() and every pair: NarrowPair {
      narrow.pairs.has(pair) == has_narrow_pair(layers, places, pair)
    }
  }

  spec exact = limits
  var pairs = List<NarrowPair>()
  for tag, edit limit in limits {
    invariant every pair: NarrowPair {
      pairs.has(pair) == (has_narrow_pair(layers, places, pair) and not _rest.has(pair.tag))
    }

    invariant pairs.is_empty() == every done, was in exact {
      _rest.has(done) or not is_too_narrow(was.low.value, was.high.value, places)
    }

    invariant every done, was in exact {
      limits.get(done) is some(now)
        and if _rest.has(done) or is_too_narrow(was.low.value, was.high.value, places) {
          now == was
        } else {
          rounds_to(was, now, places) and now.low.value <= now.high.value
        }
    }

    if inward(limit.low.value, limit.high.value, places) is some((low, high)) {
      limit.low.value = low
      limit.high.value = high
    } else {
      (low, high) = (trace_end(layers, tag, limit.low), trace_end(layers, tag, limit.high))
      pairs.push(NarrowPair { tag, low, high, places })
    }
  }

  if not pairs.is_empty() { fail TooNarrow { pairs } }
  limits
}
