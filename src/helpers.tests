// Helpers that several modules' tests share.
import ./layers { PerLayer }

pub fn files(base: [u8], product: [u8] = [], temperature: [u8] = []) -> PerLayer<List<u8>> {
  PerLayer { base: copy base, product: copy product, temperature: copy temperature }
}
