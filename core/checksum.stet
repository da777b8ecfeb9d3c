// A checksum of a whole menu, which notices accidental changes. Each edit takes two, so it's made
// to run in vectors and on several cores. It mixes its input as XXH3 does.

import parallel
import xxh

// Each lane is a u64, and a stripe has one for each of them.
const lane_count = 8
const stripe_size = lane_count * 8
const block_size = 16 * stripe_size
const part_size = 1024 * block_size

// Each word of a block has its own key, so that moving a word changes the sum.
const keys: List<u64> = List.filled_by(block_size / 8, n => xxh.xxh64(u64(n).le_bytes()))

pub fn of(bytes: [u8]) -> u64 {
  if bytes.size <= part_size { return of_part(bytes) }

  var sums = List<u8>()
  for sum in parallel.map(bytes.chunks(part_size).list(), part => of_part(part)) {
    sums.put_le64(sum)
  }

  xxh.xxh64(sums)
}

// Whether a saved checksum is of these bytes. The first version of the package saved their XXH64.
pub fn matches(bytes: [u8], saved: u64) -> Bool { of(bytes) == saved or xxh.xxh64(bytes) == saved }

fn of_part(bytes: [u8]) -> u64 {
  whole = bytes.size - bytes.size % block_size
  xxh.xxh64(bytes[whole..], if whole == 0 { 0 } else { of_blocks(bytes[..whole]) })
}

simd fn of_blocks(bytes: [u8]) -> u64 {
  var sums = [u64(0); lane_count], start: Size = 0
  while start + block_size <= bytes.size {
    for stripe in 0..block_size / stripe_size {
      var words = [u64(0); lane_count]
      for k in 0..lane_count {
        words[k] = bytes.load_le64(start + stripe * stripe_size + k * 8)
      }

      for k in 0..lane_count {
        keyed = words[k] ^ keys[stripe * lane_count + k]
        sums[k] +%= (keyed & 0xffff_ffff) *% (keyed >> 32) +% words[k ^ 1]
      }
    }

    // Without this, two blocks could trade places.
    for k in 0..lane_count { sums[k] = (sums[k] ^ (sums[k] >> 47)) *% 0x9e37_79b1 }
    start += block_size
  }

  var state = [u8(0); stripe_size]
  for k in 0..lane_count { state.store_le64(k * 8, sums[k]) }
  xxh.xxh64(state)
}
