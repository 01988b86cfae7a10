// Rounds a limit to the decimal places that a station can hold.
import ./tag_line { Number }

pub type Places = Int where 0 <= it <= 9

// ## What rounding means
// The claims hold the code to these definitions, so don't merge the two.

// Whether a number has no more than this many decimal places. Its units are billionths.
pub spec fn fits(value: Number, places: Places) -> Bool {
  match places {
    0 => value.units % 1_000_000_000 == 0
    1 => value.units % 100_000_000 == 0
    2 => value.units % 10_000_000 == 0
    3 => value.units % 1_000_000 == 0
    4 => value.units % 100_000 == 0
    5 => value.units % 10_000 == 0
    6 => value.units % 1000 == 0
    7 => value.units % 100 == 0
    8 => value.units % 10 == 0
    else => true
  }
}

// Whether `rounded` is the least number that fits and isn't below `value`.
pub spec fn rounds_up_to(value: Number, rounded: Number, places: Places) -> Bool {
  fits(rounded, places) and value <= rounded and every other: Number {
    if fits(other, places) and value <= other { rounded <= other }
  }
}

// Whether `rounded` is the greatest number that fits and isn't above `value`.
pub spec fn rounds_down_to(value: Number, rounded: Number, places: Places) -> Bool {
  fits(rounded, places) and rounded <= value and every other: Number {
    if fits(other, places) and other <= value { other <= rounded }
  }
}

pub spec fn is_too_narrow(low: Number, high: Number, places: Places) -> Bool {
  every value: Number { not (fits(value, places) and low <= value <= high) }
}

// ## Working it out

// Rounds the low up and the high down, so that neither alarm comes later. Returns none if no number
// of that many places is at or between them.
pub fn inward(low: Number, high: Number, places: Places) -> (Number, Number)? {
  claim (result is none) == is_too_narrow(low, high, places)
  claim if result is some((up, down)) {
    up <= down and rounds_up_to(low, up, places) and rounds_down_to(high, down, places)
  }

  // An end that would round to beyond the range of numbers has passed the other end too.
  rounded_low = try low.round(places, :ceiling)
  rounded_high = try high.round(places, :floor)
  if rounded_low > rounded_high { return none }

  prove fits(rounded_low, places) and low <= rounded_low <= high
  (rounded_low, rounded_high)
}
