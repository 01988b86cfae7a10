// Keeps merged sets, keyed by the content hashes of their layers.
import lru
import sha256
import ./conflicts { Refusal }
import ./layers { BadLine, Contents, PerLayer }
import ./merge { EmptySet, MergedSet }
import ./rounding { Places, TooNarrow }

// A station switches among a few products and bands. A set weighs as much as its three files, and
// the largest that can be fetched fits.
const max_sets = 64
const max_total_bytes = 64 << 20

type Hashes = PerLayer<[u8; 32]>

// `source` is the files that the set was merged from. Only proofs have it, so it takes no memory.
data Kept { set: MergedSet, source: ProofOnly<Contents> }

// Its sets are all rounded to the same `places`, so those needn't be in the key.
pub type Cache { sets: lru.Lru<Hashes, Kept>, pub readonly places: Places? }
  claim lru.is_well_formed(@sets)

  // Whatever was asked for earlier, each set is the merge of three files that have its key's
  // hashes.
  claim every key: Hashes {
    if lru.value_of(@sets, key) is some(kept) {
      hashes_of(kept.source) == key and is_merge_of(kept.set, kept.source, @places)
    }
  }

  claim every key: Hashes {
    if lru.value_of(@sets, key) is some(kept) { kept.set.fits(@places) }
  }

pub data Served { set: MergedSet, was_cached: Bool }

spec fn is_merge_of(set: MergedSet, contents: Contents, places: Places?) -> Bool {
  layers.parse(contents) returns parsed
    and merge.merge_to_places(parsed, places) returns merged
    and identical(merged, set)
}

// Whether a kept set came from other files with the very same hashes. Nobody has ever found two
// such files for SHA-256, but they exist, so a proof can't rule it out.
spec fn Cache.has_collision_with(self, contents: Contents) -> Bool {
  lru.value_of(@sets, hashes_of(contents)) is some(kept)
    and kept.source != contents
    and hashes_of(kept.source) == hashes_of(contents)
}

pub fn Cache.new(places: Places? = none) -> Cache {
  Cache { sets: lru.Lru.new(max_entries: max_sets, max_weight: max_total_bytes), places }
}

fn hashes_of(contents: Contents) -> Hashes {
  claim result.base == sha256.sha256(contents.base)
  claim result.product == sha256.sha256(contents.product)
  claim result.temperature == sha256.sha256(contents.temperature)

  PerLayer {
    base: sha256.sha256(contents.base),
    product: sha256.sha256(contents.product),
    temperature: sha256.sha256(contents.temperature),
  }
}

// Returns the merged set for these files. There's no way to look one up by a product's name or a
// revision, so a caller has to have fetched the files.
pub fn Cache.merged(edit self, contents: Contents) -> Served
    fails BadLine | Refusal | EmptySet | TooNarrow {
  // Cached or not, the answer is what merging these three files gives.
  claim if not (old self).has_collision_with(contents) {
    if succeeds { is_merge_of(result.set, contents, @places) }
  }

  // Even a hash collision can't serve more decimal places than the station holds.
  claim @places == old @places
  claim if succeeds { result.set.fits(@places) }

  // Files are only refused for what reading, merging or rounding them finds.
  claim if fails BadLine(bad) { layers.parse(contents) fails bad }
  claim if fails Refusal(refusal) {
    merge.merge_to_places(layers.parse(contents), @places) fails Refusal(found) and found == refusal
  }

  claim if fails EmptySet(_) {
    merge.merge_to_places(layers.parse(contents), @places) fails EmptySet(_)
  }

  claim if fails TooNarrow(narrow) {
    merge.merge_to_places(layers.parse(contents), @places) fails TooNarrow(found)
      and found == narrow
  }

  // A cached set was stored under all three of these files' hashes.
  claim if succeeds and result.was_cached {
    lru.value_of((old self).sets, hashes_of(contents)) is some(kept)
      and identical(kept.set, result.set)
  }

  // Any other was merged from these files just now.
  claim if succeeds and not result.was_cached {
    identical(result.set, merge.merge_to_places(layers.parse(contents), @places))
  }

  // A set is only ever stored under the hashes of the files that it was merged from.
  claim every key: Hashes {
    if lru.value_of(@sets, key) is some(kept) {
      identical(lru.value_of((old self).sets, key), some(kept))
        or (succeeds and key == hashes_of(contents) and identical(kept.set, result.set))
    }
  }

  hashes = hashes_of(contents)
  if @sets.get(hashes) is some(kept) { return Served { set: kept.set, was_cached: true } }

  set = merge.merge_to_places(layers.parse(contents), @places)
  weight = contents.base.size + contents.product.size + contents.temperature.size
  _ = @sets.put(hashes, Kept { set, source: proof_only(contents) }, weight)
  Served { set, was_cached: false }
}
