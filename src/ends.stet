// A merged limit, whose two ends may come from different layers.
import ./layers { Entry, Layer, PerLayer }
import ./limit_line { Number }

// Which layers are behind an end. The least specific of them set it.
pub type Source = PerLayer<Bool>

pub data End { value: Number, source: Source }

pub data Limit { unit: Text, low: End, high: End }

// ## What a tag's lines come to
// The claims hold the code to these definitions, so don't merge the two.

pub type Side = low | high

// One tag's line in each layer.
pub type TagEntries = PerLayer<Entry?>

pub spec fn end_of(limit: Limit, side: Side) -> End {
  if side == :low { limit.low } else { limit.high }
}

pub spec fn most_specific(entries: TagEntries) -> Entry? {
  entries.temperature else entries.product else entries.base
}

// The value that a line sets an end to.
pub spec fn value_set(entry: Entry?, side: Side) -> Number? {
  if side == :low { (try entry).low } else { (try entry).high }
}

// The most specific layer that sets an end.
spec fn setter(entries: TagEntries, side: Side) -> Layer? {
  if value_set(entries.temperature, side) is not none { return :temperature }
  if value_set(entries.product, side) is not none { return :product }
  if value_set(entries.base, side) is not none { return :base }
  none
}

// An end's value, in billionths.
pub spec fn exact_value(entries: TagEntries, side: Side) -> Int? {
  (try value_set(entries.of(try setter(entries, side)), side)).units
}

pub spec fn is_behind(entries: TagEntries, side: Side, layer: Layer) -> Bool {
  setter(entries, side) == layer
}

spec fn is_end_of(entries: TagEntries, side: Side, end: End) -> Bool {
  exact_value(entries, side) == end.value.units
    and every layer: Layer { end.source.of(layer) == is_behind(entries, side, layer) }
}

pub spec fn is_limit_of(entries: TagEntries, limit: Limit) -> Bool {
  most_specific(entries)?.unit == limit.unit
    and is_end_of(entries, :low, limit.low)
    and is_end_of(entries, :high, limit.high)
}

// ## Working it out

fn set_by(layer: Layer, value: Number) -> End {
  var source = PerLayer { base: false, product: false, temperature: false }
  source.of(layer) = true
  End { value, source }
}

pub fn Limit.new(layer: Layer, unit: Str, low: Number, high: Number) -> Limit {
  Limit { unit, low: set_by(layer, low), high: set_by(layer, high) }
}
