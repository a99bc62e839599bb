// The terms that the claims about compositions are written in. None of this runs.
part of composition

// The dye's share, or 0 if it's absent.
pub spec fn share_in(parts: [Part], dye: Int) -> Int {
  parts.sum(part => if part.dye == dye { part.share } else { 0 })
}

// Each of these shares is a fraction with at most `depth` bits after its point.
pub spec fn fits(parts: [Part], depth: Depth) -> Bool {
  every part in parts { part.share % (1 << (max_depth - depth)) == 0 }
}

// Nothing is rounded, so the two drops that come out hold just what went in.
pub spec fn is_mix_of(mixed: Composition, left: Composition, right: Composition) -> Bool {
  every dye: Int {
    2 * share_in(mixed.parts, dye) == share_in(left.parts, dye) + share_in(right.parts, dye)
  }
}

pub spec fn can_mix(left: Composition, right: Composition) -> Bool {
  every dye: Int {
    (share_in(left.parts, dye) + share_in(right.parts, dye)) % 2 == 0
  }
}

// Two drops of this hold as much of each dye as one of `other` does.
pub spec fn Composition.has_room_for(self, other: Composition) -> Bool {
  every part in other.parts { part.share <= 2 * share_in(@parts, part.dye) }
}

spec fn has_only_bits_of(some_bits: Int, share: Share) -> Bool {
  0 <= some_bits <= share and (u64(some_bits) & u64(share)) == some_bits
}
