// Applies a whole layer to the limits of those below it, and traces an end back to its lines.
import ./ends { End, Limit, Obstacle, Side, TagEntries }
import ./layers { EntriesByTag, Layer, PerLayer }
import ./tag_line { Number }

pub type LimitsByTag = Map<Text, Limit>

// A layer's lines that can't be applied, in the order of its file.
pub type Obstacles = Map<Text, Obstacle>

// An end's value, with the line number in each layer that's behind it.
pub data TracedEnd { value: Number, line_numbers: PerLayer<Int?> }

// ## Which lines apply
// The claims hold the code to these definitions, so don't merge the two.

pub spec fn entries_of(layers: PerLayer<EntriesByTag>, tag: Text) -> TagEntries {
  PerLayer {
    base: layers.base.get(tag),
    product: layers.product.get(tag),
    temperature: layers.temperature.get(tag),
  }
}

// The merge goes on as if the lines that can't be applied were comments.
pub spec fn applied(layers: PerLayer<EntriesByTag>, tag: Text) -> TagEntries {
  ends.applied_through(entries_of(layers, tag), :temperature)
}

pub spec fn obstacle_at(layers: PerLayer<EntriesByTag>, layer: Layer, tag: Text) -> Obstacle? {
  ends.obstacle_at(entries_of(layers, tag), layer)
}

pub spec fn is_all_applied(layers: PerLayer<EntriesByTag>, tag: Text) -> Bool {
  every layer: Layer { obstacle_at(layers, layer, tag) is none }
}

// Whether `end` has that end's value, and names every line behind it and no other.
pub spec fn is_trace_of(entries: TagEntries, side: Side, end: TracedEnd) -> Bool {
  ends.exact_value(entries, side) == end.value.units and every layer: Layer {
    end.line_numbers.of(layer)
      == if ends.is_behind(entries, side, layer) { entries.of(layer)?.line_number } else { none }
  }
}

// ## Applying them

// Applies a layer's lines to the limits of the layers below, and returns those that it couldn't.
pub fn override(
  edit limits: LimitsByTag,
  layers: PerLayer<EntriesByTag>,
  layer: Layer,
) -> Obstacles {
  proved require every tag: Text {
    ends.come_to(ends.applied_below(entries_of(layers, tag), layer), limits.get(tag))
  }

  claim every tag: Text {
    ends.come_to(ends.applied_through(entries_of(layers, tag), layer), limits.get(tag))
  }

  claim every tag: Text { result.get(tag) == obstacle_at(layers, layer, tag) }

  // A tag keeps its position, and the new ones follow in their own order.
  claim every tag: Text {
    if (old limits).has(tag) {
      limits.position(tag) == (old limits).position(tag)
    } else if limits.position(tag) is some(at) {
      at >= (old limits).size
    }
  }

  claim every tag: Text, other: Text {
    if not (old limits).has(tag)
        and not (old limits).has(other)
        and limits.position(tag) is some(x)
        and limits.position(other) is some(y)
        and x < y {
      layers.of(layer).position(tag) is some(a)
        and layers.of(layer).position(other) is some(b)
        and a < b
    }
  }

  entries = layers.of(layer)
  var obstacles = Map<Text, Obstacle>()
  for tag, entry in entries {
    invariant every other: Text {
      if _rest.has(other) { limits.get(other) == (old limits).get(other) }
    }

    invariant every done: Text {
      _rest.has(done)
        or ends.come_to(ends.applied_through(entries_of(layers, done), layer), limits.get(done))
    }

    invariant every done: Text {
      obstacles.get(done) == if _rest.has(done) { none } else { obstacle_at(layers, layer, done) }
    }

    invariant every done: Text, other: Text {
      if not (old limits).has(done)
          and not (old limits).has(other)
          and limits.position(done) is some(x)
          and limits.position(other) is some(y)
          and x < y {
        entries.position(done) is some(a) and entries.position(other) is some(b) and a < b
      }
    }

    // Most lines replace the whole limit, so they're spared a lookup.
    below = if entry.setting is :pair(_, _) { none } else { limits.get(tag) }
    limit = ends.apply(layer, entry, below) catch obstacle {
      obstacles[tag] = obstacle
      continue
    }

    limits[tag] = limit
  }

  obstacles
}

pub fn trace_end(layers: PerLayer<EntriesByTag>, tag: Text, end: End) -> TracedEnd {
  claim result.value == end.value
  claim every layer: Layer {
    result.line_numbers.of(layer)
      == if end.source.of(layer) { layers.of(layer).get(tag)?.line_number } else { none }
  }

  var line_numbers = PerLayer<Int?> { base: none, product: none, temperature: none }
  for layer in Layer.all {
    if end.source.of(layer) { line_numbers.of(layer) = layers.of(layer)[tag].line_number }
  }

  TracedEnd { value: end.value, line_numbers }
}
