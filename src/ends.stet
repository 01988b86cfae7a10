// A merged limit, whose two ends may come from different layers.
import ./layers { Entry, Layer, PerLayer }
import ./limit_line { Number }

// Which layers are behind an end. The least specific of them set it.
pub type Source = PerLayer<Bool>

pub data End { value: Number, source: Source }

pub data Limit { unit: Text, low: End, high: End }

// Why a line can't be applied.
pub type Obstacle = no_limit_below

// ## What a tag's lines come to
// The claims hold the code to these definitions, so don't merge the two.

pub type Side = low | high

// One tag's line in each layer.
pub type TagEntries = PerLayer<Entry?>

pub spec fn end_of(limit: Limit, side: Side) -> End {
  if side == :low { limit.low } else { limit.high }
}

pub spec fn most_specific(entries: TagEntries) -> Entry? {
  entries.temperature else entries.product else entries.base
}

// The value that a line sets an end to.
pub spec fn value_set(entry: Entry?, side: Side) -> Number? {
  match (try entry).setting {
    :pair(low, high) => if side == :low { low } else { high }
    :low(value) => if side == :low { value } else { none }
    :high(value) => if side == :high { value } else { none }
  }
}

// The most specific layer that sets an end.
spec fn setter(entries: TagEntries, side: Side) -> Layer? {
  if value_set(entries.temperature, side) is not none { return :temperature }
  if value_set(entries.product, side) is not none { return :product }
  if value_set(entries.base, side) is not none { return :base }
  none
}

// An end's value, in billionths.
pub spec fn exact_value(entries: TagEntries, side: Side) -> Int? {
  (try value_set(entries.of(try setter(entries, side)), side)).units
}

pub spec fn is_behind(entries: TagEntries, side: Side, layer: Layer) -> Bool {
  setter(entries, side) == layer
}

spec fn is_end_of(entries: TagEntries, side: Side, end: End) -> Bool {
  exact_value(entries, side) == end.value.units
    and every layer: Layer { end.source.of(layer) == is_behind(entries, side, layer) }
}

// Whether the lines come to this limit, or to none if there are no lines.
pub spec fn come_to(entries: TagEntries, merged: Limit?) -> Bool {
  limit = merged else return most_specific(entries) is none
  most_specific(entries)?.unit == limit.unit
    and is_end_of(entries, :low, limit.low)
    and is_end_of(entries, :high, limit.high)
}

pub spec fn is_limit_line(entry: Entry?) -> Bool {
  entry is some(line) and line.setting is :pair(_, _)
}

// What keeps a line from being applied on top of the lines below it.
spec fn obstacle_to(entry: Entry?, below: TagEntries) -> Obstacle? {
  if entry is none or is_limit_line(entry) { return none }
  if not is_limit_line(below.base) and not is_limit_line(below.product) { return :no_limit_below }
  none
}

// Adds a layer's line to those below it, unless it can't be applied.
spec fn with_layer(below: TagEntries, entries: TagEntries, layer: Layer) -> TagEntries {
  if obstacle_to(entries.of(layer), below) is not none { return below }
  match layer {
    :base => PerLayer { ..below, base: entries.base }
    :product => PerLayer { ..below, product: entries.product }
    :temperature => PerLayer { ..below, temperature: entries.temperature }
  }
}

// The lines of the less specific layers, apart from those that can't be applied.
pub spec fn applied_below(entries: TagEntries, layer: Layer) -> TagEntries {
  nothing: TagEntries = PerLayer { base: none, product: none, temperature: none }
  match layer {
    :base => nothing
    :product => with_layer(nothing, entries, :base)
    :temperature => with_layer(with_layer(nothing, entries, :base), entries, :product)
  }
}

pub spec fn applied_through(entries: TagEntries, layer: Layer) -> TagEntries {
  with_layer(applied_below(entries, layer), entries, layer)
}

pub spec fn obstacle_at(entries: TagEntries, layer: Layer) -> Obstacle? {
  obstacle_to(entries.of(layer), applied_below(entries, layer))
}

// ## Working it out

fn set_by(layer: Layer, value: Number) -> End {
  var source = PerLayer { base: false, product: false, temperature: false }
  source.of(layer) = true
  End { value, source }
}

fn needed(below: read Limit?) -> read Limit fails Obstacle {
  below else fail Obstacle.no_limit_below
}

// The limit that a layer's line makes of the one that the layers below give.
pub fn apply(layer: Layer, entry: Entry, below: read Limit?) -> Limit fails Obstacle {
  (low, high) = match entry.setting {
    :pair(low, high) => (set_by(layer, low), set_by(layer, high))
    :low(value) => (set_by(layer, value), needed(below).high)
    :high(value) => (needed(below).low, set_by(layer, value))
  }

  Limit { unit: entry.unit, low, high }
}
