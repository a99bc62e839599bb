// What a drop is made of, as a sparse vector of integers.
part composition_rules, proofs/composition

// Shares are counted in units of 2^-60 of a drop. That's finer than any tolerance in points that an
// order can give, apart from 0, and still leaves room to add two shares.
pub const max_depth = 60
pub const whole = 1 << max_depth

// A stock dye's position in the order.
pub type Dye = Size

// How many bits a binary fraction has after its point, and so how many mixes deep its tree is.
pub type Depth = Int where 0 <= it <= max_depth
pub type Share = Int where 0 < it <= whole
pub data Part { dye: Dye, share: Share }

// The dyes are in order, and those that are absent are left out, so `==` compares what's in a drop.
pub data Composition { parts: List<Part> }
  where every i in 1..parts.size { parts[i - 1].dye < parts[i].dye },
    parts.sum(part => part.share) == whole

pub fn pure(dye: Dye) -> Composition { Composition { parts: [Part { dye, share: whole }] } }

pub fn Composition.share(self, dye: Dye) -> Int {
  claim result == share_in(@parts, dye)

  at = @parts.partition_point(part => part.dye < dye)
  if @parts.get(at) is some(part) and part.dye == dye { part.share } else { 0 }
}

pub fn Composition.pure_dye(self) -> Dye? {
  [only] = @parts else return none
  only.dye
}

pub fn Composition.depth(self) -> Depth {
  claim never panics
  claim every depth in 0..=max_depth { fits(@parts, depth) == (result <= depth) }

  var bits = u64(0)
  for at, part in @parts {
    invariant bits < 2 * whole and (at == 0 or bits > 0)
    invariant every depth in 0..=max_depth {
      fits(@parts[..at], depth) == (bits % (1 << (max_depth - depth)) == 0)
    }

    bits |= u64(part.share)
  }

  max_depth - bits.trailing_zeros()
}

// A mix would be deeper than a share can hold.
pub data TooDeep {}

// What one drop of each becomes when they're merged and split in half.
pub fn mix(left: Composition, right: Composition) -> Composition {
  claim never panics
  claim terminates
  claim succeeds == can_mix(left, right)
  claim if succeeds { is_mix_of(result, left, right) }

  var parts = List<Part>(), i = 0, j = 0
  while i < left.parts.size or j < right.parts.size {
    invariant i <= left.parts.size and j <= right.parts.size
    invariant every part in left.parts[..i] + right.parts[..j] + parts {
      part.dye < min(dye_at(left.parts, i), dye_at(right.parts, j))
    }

    invariant 2 * total(parts) == total(left.parts[..i]) + total(right.parts[..j])
    invariant every dye: Int {
      2 * share_in(parts, dye) == share_in(left.parts[..i], dye) + share_in(right.parts[..j], dye)
    }

    dye = min(dye_at(left.parts, i), dye_at(right.parts, j))
    proof next_share(left.parts, i, dye)
    proof next_share(right.parts, j, dye)
    var sum = 0
    if dye_at(left.parts, i) == dye {
      sum += left.parts[i].share
      i += 1
    }

    if dye_at(right.parts, j) == dye {
      sum += right.parts[j].share
      j += 1
    }

    if sum % 2 != 0 { fail TooDeep {} }
    parts.push(Part { dye, share: sum / 2 })
  }

  Composition { parts }
}

// Past the end, this is a number that comes after every dye.
fn dye_at(parts: [Part], at: Size) -> Int {
  if at < parts.size { parts[at].dye } else { Int.max_value() }
}

// Returns the two compositions that this one is mixed from, in the tree that its bits describe.
//
// A bit that's worth 2^-n of a drop stands for a drop of stock that goes in n mixes before the end.
// So any bits worth half a drop make up one side of the last mix, and those left make the other.
pub fn Composition.halves(self) -> (Composition, Composition) {
  require @parts.size > 1
  claim never panics
  claim terminates
  claim is_mix_of(self, result.0, result.1)
  claim result.0.depth() < @depth() and result.1.depth() < @depth()

  taken = @half_of_the_bits()
  spec depth = @depth()
  proof none_is_whole(self)
  prove depth > 0 and fits(@parts, depth)
  var left = List<Part>(), right = List<Part>()
  for i, part in @parts {
    invariant are_in_order(left) and are_in_order(right)
    invariant every done in left + right { done.dye < dye_at(@parts, i) }
    invariant total(left) == 2 * taken[..i].sum()
    invariant total(left) + total(right) == 2 * total(@parts[..i])
    invariant fits(left, depth - 1) and fits(right, depth - 1)
    invariant every dye: Int {
      2 * share_in(@parts[..i], dye) == share_in(left, dye) + share_in(right, dye)
    }

    proof split_is_shallower(part.share, taken[i], depth)
    proof halves_fit(@parts, taken, i)
    if taken[i] > 0 { left.push(Part { ..part, share: 2 * taken[i] }) }
    if taken[i] < part.share {
      right.push(Part { ..part, share: 2 * (part.share - taken[i]) })
    }
  }

  (Composition { parts: left }, Composition { parts: right })
}

// Returns some of each part's bits, which are worth half a drop in all. Taking the largest bits
// first always reaches a half exactly, and never has to break one up.
fn Composition.half_of_the_bits(self) -> List<Int> {
  require @parts.size > 1
  claim never panics
  claim result.size == @parts.size and result.sum() == whole / 2
  claim every i, part in @parts { has_only_bits_of(result[i], part.share) }

  var taken = List.filled(@parts.size, 0), missing = whole / 2
  for level in reverse 0..max_depth {
    invariant taken.size == @parts.size and taken.sum() + missing == whole / 2
    invariant 0 <= missing <= low_bits(@parts, level) and 2 * missing % (1 << level) == 0
    invariant every i, part in @parts {
      has_only_bits_of(taken[i], part.share) and taken[i] % (1 << level) == 0
    }

    if missing == 0 { break }
    bit = 1 << level
    for i, part in @parts {
      invariant taken.size == @parts.size and taken.sum() + missing == whole / 2

      // The bits that haven't been looked at are always enough to make up what's missing.
      invariant missing <= low_bits(@parts[..i], level) + low_bits(@parts[i..], level + 1)

      proof take_bit(part.share, taken[i], missing, level)
      if missing > 0 and (part.share & bit) != 0 {
        taken[i] += bit
        missing -= bit
      }
    }
  }

  taken
}

// Returns what `other` has to be mixed with to give this, or none if it has too much of some dye.
pub fn Composition.complement(self, other: Composition) -> Composition? {
  claim never panics
  claim (result is not none) == @has_room_for(other)
  claim if result is some(other_side) { is_mix_of(self, other, other_side) }
  claim if result is some(other_side) and other.depth() < @depth() {
    other_side.depth() < @depth()
  } by {
    if result is some(other_side) and other.depth() < @depth() {
      complement_is_shallower(self, other, other_side)
    }
  }

  proof complement_fits(self, other)
  var parts = List<Part>(), j = 0
  for at, part in @parts {
    invariant j <= other.parts.size and are_in_order(parts)
    invariant every done in parts { done.dye < dye_at(@parts, at) }
    invariant every done in other.parts[..j] { done.dye < dye_at(@parts, at) }
    invariant every done in other.parts[..j] { done.share <= 2 * share_in(@parts, done.dye) }
    invariant if @has_room_for(other) { dye_at(other.parts, j) >= dye_at(@parts, at) }
    invariant total(parts) == 2 * total(@parts[..at]) - total(other.parts[..j])
    invariant every dye: Int {
      share_in(parts, dye) == 2 * share_in(@parts[..at], dye) - share_in(other.parts[..j], dye)
    }

    proof next_share(@parts, at, part.dye)
    proof if dye_at(other.parts, j) >= part.dye { next_share(other.parts, j, part.dye) }
    var share = 2 * part.share
    if dye_at(other.parts, j) == part.dye {
      share -= other.parts[j].share
      j += 1
    }

    if share < 0 or share > whole { return none }
    if share > 0 { parts.push(Part { ..part, share }) }
  }

  if j < other.parts.size { return none }
  Composition { parts }
}
