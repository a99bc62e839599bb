// A few words that stand for a composition, so that a search can rule most drops out without
// reading their parts.
import splitmix
import ./composition { Composition, Depth, Dye, max_depth }

// The sum of each share times a random key for its dye, modulo a prime. It's linear, so that of a
// complement follows from two others, without building the complement.
pub type Fingerprint = Int where 0 <= it < prime

const prime = (1 << 61) - 1

// Dyes are put in eight groups, and a byte holds a group's total share in 64ths, rounded down.
// A full group counts as 63, so that twice a level still fits in seven bits.
const group_count = 8
const level_shift = max_depth - 6
const top_bits: u64 = 0x8080_8080_8080_8080
const low_bits: u64 = 0x0101_0101_0101_0101

pub type Summary {
  pub readonly fingerprint: Fingerprint,
  pub readonly depth: Depth,
  dyes: u64,    // a bit for each dye that's present, modulo 64
  levels: u64,  // a byte for each group, from 0 to 63
}
  claim @levels < 1 << 62

pub fn Summary.new(contents: Composition) -> Summary {
  claim never panics
  claim terminates
  claim result.depth == contents.depth()

  var sum = i128(0), dyes = u64(0), totals = [0; group_count]
  for at, part in contents.parts {
    invariant 0 <= sum <= composition.total(contents.parts[..at]) * (1 << 61)
    invariant every so_far in totals { 0 <= so_far <= composition.total(contents.parts[..at]) }

    prove composition.total(contents.parts[..at]) + part.share <= composition.whole

    // The shares add up to 2^60 and a key is below 2^61, so the sum fits.
    sum += i128(part.share) * key(part.dye)
    dyes |= u64(1) << (part.dye % 64)
    totals[part.dye % group_count] += part.share
  }

  var levels = u64(0)
  for group, total in totals {
    invariant levels < 1 << 62

    levels |= u64(min(total >> level_shift, 63)) << (8 * group)
  }

  // 2^61 is 1 modulo the prime, so the high bits can be added to the low ones.
  fingerprint = Int((sum >> 61) + (sum & prime)) % prime
  Summary { fingerprint, depth: contents.depth(), dyes, levels }
}

// If this is false, `other` has a dye that this lacks, or more than twice as much of some dyes.
pub fn Summary.may_have_complement(self, other: Summary) -> Bool {
  // Each byte of `room` is 128 + (2 × this level + 1) - the other's, where the 1 makes up for the
  // rounding. It's from 65 to 255, so no byte borrows, and its top bit is clear if there's no room.
  room = (top_bits | (@levels << 1) | low_bits) - other.levels
  ((other.dyes & ~@dyes) | (top_bits & ~room)) == 0
}

// The fingerprint of what `other` has to be mixed with to give this, if there is such a thing.
pub fn Summary.complement_fingerprint(self, other: Summary) -> Fingerprint {
  (2 * @fingerprint + prime - other.fingerprint) % prime
}

// Without the offset, the key of one small number is sometimes just twice that of another.
fn key(dye: Dye) -> Int { Int(splitmix.mix(splitmix.increment + u64(dye)) >> 3) }
