// Rounds a limit to the decimal places that a station can hold.
import ./limit_line { Number }

pub type Places = Int where 0 <= it <= 9

// Rounds the low up and the high down, so that neither alarm comes later. Returns none if no number
// of that many places is at or between them.
pub fn inward(low: Number, high: Number, places: Places) -> (Number, Number)? {
  // An end that would round to beyond the range of numbers has passed the other end too.
  rounded_low = try low.round(places, :ceiling)
  rounded_high = try high.round(places, :floor)
  if rounded_low > rounded_high { return none }
  (rounded_low, rounded_high)
}
