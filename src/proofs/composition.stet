// Lemmas about sparse vectors of shares. None of this runs.
part of composition

pub spec fn total(parts: [Part]) -> Int { parts.sum(part => part.share) }

pub spec fn are_in_order(parts: [Part]) -> Bool {
  every i in 1..parts.size { parts[i - 1].dye < parts[i].dye }
}

pub proof fn listed_share(parts: [Part], at: Int) {
  require are_in_order(parts), 0 <= at < parts.size
  claim share_in(parts, parts[at].dye) == parts[at].share
}

// A walk through the parts in order finds a dye's share at the place where it would be.
proof fn next_share(parts: [Part], at: Int, dye: Int) {
  require are_in_order(parts), 0 <= at <= parts.size
  require at == 0 or parts[at - 1].dye < dye, at == parts.size or dye <= parts[at].dye
  claim share_in(parts, dye)
    == if at < parts.size and parts[at].dye == dye { parts[at].share } else { 0 }
}

pub proof fn found_share(parts: [Part], dye: Int) {
  require are_in_order(parts)
  claim share_in(parts, dye) == 0
    or any part in parts { part.dye == dye and part.share == share_in(parts, dye) }
}

// Looking each of some dyes up finds every share once, if they include all of the parts' dyes.
pub proof fn total_by_dyes<T: Exact>(parts: [Part], items: [T], dye_of: fn(T) -> Int) {
  require every i in 1..items.size { dye_of(items[i - 1]) < dye_of(items[i]) }
  require every part in parts {
    any item in items { dye_of(item) == part.dye }
  }

  claim items.sum(item => share_in(parts, dye_of(item))) == total(parts)

  if parts.last() is some(last) {
    total_by_dyes(parts[..parts.size - 1], items, dye_of)
    if items.find_where(item => dye_of(item) == last.dye) is some(at) {
      sum_differs_at(
        items,
        at,
        item => share_in(parts, dye_of(item)),
        item => share_in(parts[..parts.size - 1], dye_of(item)),
      )
    }
  }
}

// The shares of a complement add up to a drop, so none of them is more than that.
proof fn complement_fits(mixed: Composition, other: Composition) {
  claim if mixed.has_room_for(other) {
    every part in mixed.parts {
      0 <= 2 * part.share - share_in(other.parts, part.dye) <= whole
    }
  }

  if mixed.has_room_for(other) {
    total_by_dyes(other.parts, mixed.parts, part => part.dye)
    prove every at, part in mixed.parts {
      0 <= 2 * part.share - share_in(other.parts, part.dye)
    } by {
      listed_share(mixed.parts, at)
      found_share(other.parts, part.dye)
    }

    prove mixed.parts.sum(part => 2 * part.share - share_in(other.parts, part.dye)) == whole
  }
}

// A composition has only one form, so `==` is true of any two that hold the same.
pub proof fn same_shares(a: [Part], b: [Part]) {
  require are_in_order(a), are_in_order(b)
  require every dye: Dye { share_in(a, dye) == share_in(b, dye) }
  claim a == b

  prove every i in 0..a.size { share_in(a, a[i].dye) == a[i].share }
  prove every i in 0..b.size { share_in(b, b[i].dye) == b[i].share }

  same_members_sorted(a, b, (x, y) => x.dye < y.dye)
}

// What the bits below this level are worth.
spec fn low_bits(parts: [Part], level: Depth) -> Int {
  claim result >= 0

  parts.sum(part => part.share % (1 << level))
}

proof fn none_is_whole(drop: Composition) {
  require drop.parts.size > 1
  claim every part in drop.parts { part.share < whole }
  claim low_bits(drop.parts, max_depth) == whole
}

proof fn take_bit(share: Share, taken: Int, missing: Int, level: Int) {
  require 0 <= level < max_depth, 0 <= missing <= whole, missing % (1 << level) == 0
  require has_only_bits_of(taken, share), taken % (1 << (level + 1)) == 0

  spec bit = 1 << level
  claim share % (1 << (level + 1)) == share % bit + if (share & bit) != 0 { bit } else { 0 }
  claim if (share & bit) != 0 {
    has_only_bits_of(taken + bit, share) and (taken + bit) % bit == 0
  }

  claim if missing > 0 { missing >= bit and (missing - bit) % bit == 0 }
}

proof fn split_is_shallower(share: Share, taken: Int, depth: Depth) {
  require depth > 0, has_only_bits_of(taken, share), share % (1 << (max_depth - depth)) == 0
  claim 2 * taken % (1 << (max_depth - (depth - 1))) == 0
  claim 2 * (share - taken) % (1 << (max_depth - (depth - 1))) == 0
}

// Each side gets half a drop in all, so it gets no more than that of one part.
proof fn halves_fit(parts: [Part], taken: [Int], at: Int) {
  require taken.size == parts.size, 0 <= at < parts.size
  require total(parts) == whole, taken.sum() == whole / 2
  require every i, part in parts { 0 <= taken[i] <= part.share }
  claim taken[at] <= whole / 2 and parts[at].share - taken[at] <= whole / 2
}

proof fn complement_is_shallower(mixed: Composition, other: Composition, other_side: Composition) {
  require is_mix_of(mixed, other, other_side), other.depth() < mixed.depth()
  claim other_side.depth() < mixed.depth()

  spec depth = mixed.depth()
  prove fits(mixed.parts, depth) and fits(other.parts, depth - 1)
  prove every at, part in other_side.parts {
    part.share % (1 << (max_depth - (depth - 1))) == 0
  } by {
    listed_share(other_side.parts, at)
    found_share(mixed.parts, part.dye)
    found_share(other.parts, part.dye)
  }
}
