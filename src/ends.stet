// A merged limit, whose two ends may come from different layers.
import ./layers { Entry, Layer, PerLayer }
import ./tag_line { Number }

// Which layers are behind an end. The least specific of them set it, and the others shifted it.
pub type Source = PerLayer<Bool>

pub data End { value: Number, source: Source }

// `top` is the layer of the tag's most specific line, which may have moved neither end.
pub data Limit { unit: Text, low: End, high: End, top: Layer }

// Why a line can't be applied.
pub type Obstacle = no_limit_below | out_of_range

// ## What a tag's lines come to
// The claims hold the code to these definitions, so don't merge the two.

pub type Side = low | high

// One tag's line in each layer.
pub type TagEntries = PerLayer<Entry?>

pub spec fn most_specific(entries: TagEntries) -> Entry? {
  entries.temperature else entries.product else entries.base
}

// The value that a line sets an end to.
spec fn value_set(entry: Entry?, side: Side) -> Number? {
  match (try entry).setting {
    :pair(low, high) => if side == :low { low } else { high }
    :low(value) => if side == :low { value } else { none }
    :high(value) => if side == :high { value } else { none }
    :shift(_, _) => none
  }
}

// What a line adds to an end, in billionths.
spec fn amount(entry: Entry?, side: Side) -> Int {
  some(Entry { setting: :shift(low, high), .. }) = entry else return 0
  if side == :low { low.units } else { high.units }
}

// The most specific layer that sets an end.
spec fn setter(entries: TagEntries, side: Side) -> Layer? {
  if value_set(entries.temperature, side) is not none { return :temperature }
  if value_set(entries.product, side) is not none { return :product }
  if value_set(entries.base, side) is not none { return :base }
  none
}

// A layer's shift only counts if it's above the layer that sets that end.
spec fn shift_by(entries: TagEntries, side: Side, layer: Layer) -> Int {
  if setter(entries, side) is some(from) and Int(layer) > Int(from) {
    amount(entries.of(layer), side)
  } else {
    0
  }
}

// An end's value, in billionths. A claim's sums are exact, so they can't wrap or round.
pub spec fn exact_value(entries: TagEntries, side: Side) -> Int? {
  start = try value_set(entries.of(try setter(entries, side)), side)
  start.units + shift_by(entries, side, :product) + shift_by(entries, side, :temperature)
}

pub spec fn is_behind(entries: TagEntries, side: Side, layer: Layer) -> Bool {
  setter(entries, side) == layer or shift_by(entries, side, layer) != 0
}

spec fn is_end_of(entries: TagEntries, side: Side, end: End) -> Bool {
  exact_value(entries, side) == end.value.units
    and every layer: Layer { end.source.of(layer) == is_behind(entries, side, layer) }
}

// Whether the lines come to this limit, or to none if there are no lines.
pub spec fn come_to(entries: TagEntries, merged: Limit?) -> Bool {
  limit = merged else return most_specific(entries) is none
  most_specific(entries)?.unit == limit.unit
    and (every layer: Layer { Int(layer) <= Int(limit.top) or entries.of(layer) is none })
    and entries.of(limit.top) is not none
    and is_end_of(entries, :low, limit.low)
    and is_end_of(entries, :high, limit.high)
}

pub spec fn is_limit_line(entry: Entry?) -> Bool {
  entry is some(line) and line.setting is :pair(_, _)
}

spec fn leaves_range(entry: Entry?, below: TagEntries, side: Side) -> Bool {
  exact_value(below, side) is some(value)
    and not (-9_223_372_036_854_775_808 <= value + amount(entry, side) <= 9_223_372_036_854_775_807)
}

// What keeps a line from being applied on top of the lines below it.
spec fn obstacle_to(entry: Entry?, below: TagEntries) -> Obstacle? {
  if entry is none or is_limit_line(entry) { return none }
  if not is_limit_line(below.base) and not is_limit_line(below.product) { return :no_limit_below }
  if leaves_range(entry, below, :low) or leaves_range(entry, below, :high) { return :out_of_range }
  none
}

// Adds a layer's line to those below it, unless it can't be applied.
spec fn with_layer(below: TagEntries, entries: TagEntries, layer: Layer) -> TagEntries {
  if obstacle_to(entries.of(layer), below) is not none { return below }
  match layer {
    :base => PerLayer { ..below, base: entries.base }
    :product => PerLayer { ..below, product: entries.product }
    :temperature => PerLayer { ..below, temperature: entries.temperature }
  }
}

// The lines of the less specific layers, apart from those that can't be applied.
pub spec fn applied_below(entries: TagEntries, layer: Layer) -> TagEntries {
  nothing: TagEntries = PerLayer { base: none, product: none, temperature: none }
  match layer {
    :base => nothing
    :product => with_layer(nothing, entries, :base)
    :temperature => with_layer(with_layer(nothing, entries, :base), entries, :product)
  }
}

pub spec fn applied_through(entries: TagEntries, layer: Layer) -> TagEntries {
  with_layer(applied_below(entries, layer), entries, layer)
}

pub spec fn obstacle_at(entries: TagEntries, layer: Layer) -> Obstacle? {
  obstacle_to(entries.of(layer), applied_below(entries, layer))
}

// ## Working it out

fn set_by(layer: Layer, value: Number) -> End {
  var source = PerLayer { base: false, product: false, temperature: false }
  source.of(layer) = true
  End { value, source }
}

fn shifted_by(layer: Layer, take end: End, offset: Number) -> End fails Obstacle {
  if offset == 0 { return end }

  end.value = end.value.checked_add(offset) else fail Obstacle.out_of_range
  end.source.of(layer) = true
  end
}

fn needed(below: read Limit?) -> read Limit fails Obstacle {
  below else fail Obstacle.no_limit_below
}

// The limit that a layer's line makes of the one that the layers below give.
pub fn apply(layer: Layer, entry: Entry, below: read Limit?) -> Limit fails Obstacle {
  claim every entries: TagEntries {
    if entries.of(layer) == entry
        and (is_limit_line(entry) or come_to(applied_below(entries, layer), below)) {
      if obstacle_at(entries, layer) is some(obstacle) {
        fails obstacle
      } else {
        succeeds and come_to(applied_through(entries, layer), result)
      }
    }
  }

  // An end that the line leaves alone keeps its value and its source.
  claim if succeeds and entry.setting is :high(_) | :shift(0, _) { below?.low == result.low }
  claim if succeeds and entry.setting is :low(_) | :shift(_, 0) { below?.high == result.high }

  (low, high) = match entry.setting {
    :pair(low, high) => (set_by(layer, low), set_by(layer, high))
    :low(value) => (set_by(layer, value), needed(below).high)
    :high(value) => (needed(below).low, set_by(layer, value))
    :shift(low, high) =>
      (shifted_by(layer, needed(below).low, low), shifted_by(layer, needed(below).high, high))
  }

  Limit { unit: entry.unit, low, high, top: layer }
}
