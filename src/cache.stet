// Keeps merged sets, keyed by the content hashes of their layers.
import lru
import sha256
import ./layers { BadLine, PerLayer }
import ./merge { MergedSet, Refusal }

// A station switches among a few products and bands. A set weighs as much as its three files, and
// the largest that can be fetched fits.
const max_sets = 64
const max_total_bytes = 64 << 20

type Hashes = PerLayer<[u8; 32]>

pub type Cache { sets: lru.Lru<Hashes, MergedSet> }
  claim lru.is_well_formed(@sets)

pub data Served { set: MergedSet, was_cached: Bool }

pub fn Cache.new() -> Cache {
  Cache { sets: lru.Lru.new(max_entries: max_sets, max_weight: max_total_bytes) }
}

fn hashes_of(contents: PerLayer<List<u8>>) -> Hashes {
  claim result.base == sha256.sha256(contents.base)
  claim result.product == sha256.sha256(contents.product)
  claim result.temperature == sha256.sha256(contents.temperature)

  PerLayer {
    base: sha256.sha256(contents.base),
    product: sha256.sha256(contents.product),
    temperature: sha256.sha256(contents.temperature),
  }
}

// Returns the merged set for these files. There's no way to look one up by a product's name or a
// revision, so a caller has to have fetched the files.
pub fn Cache.merged(edit self, contents: PerLayer<List<u8>>) -> Served fails BadLine | Refusal {
  // A cached set was stored under all three of these files' hashes.
  claim if succeeds and result.was_cached {
    identical(lru.value_of((old self).sets, hashes_of(contents)), some(result.set))
  }

  // Any other was merged from these files just now.
  claim if succeeds and not result.was_cached {
    identical(result.set, merge.merge(layers.parse(contents)))
  }

  // A set is only ever stored under the hashes of the files that it was merged from.
  claim every key: Hashes {
    if lru.value_of(@sets, key) is some(kept) {
      identical(lru.value_of((old self).sets, key), some(kept))
        or (succeeds and key == hashes_of(contents) and identical(kept, result.set))
    }
  }

  hashes = hashes_of(contents)
  if @sets.get(hashes) is some(set) { return Served { set, was_cached: true } }

  set = merge.merge(layers.parse(contents))
  weight = contents.base.size + contents.product.size + contents.temperature.size
  _ = @sets.put(hashes, set, weight)
  Served { set, was_cached: false }
}
