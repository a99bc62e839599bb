// The terms that the claims about spares are written in. None of this runs.
part of spares

spec fn are_summarized(entries: [MapEntry<Fingerprint, Spare>]) -> Bool {
  every entry in entries {
    entry.value.summary == Summary(entry.value.contents)
      and entry.key == entry.value.summary.fingerprint
      and entry.value.summary.depth == entry.value.contents.depth()
  }
}

// One of the spares, displaced or not, has these contents and is in this well.
pub spec fn Spares.has_in_well(self, contents: Composition, well: Well) -> Bool {
  @displaced.entries.get(contents) is some(pile) and pile.wells().has(well)
    or @by_fingerprint.entries.get(Summary(contents).fingerprint) is some(spare)
      and spare.contents == contents
      and spare.well == well
}

// One of the spares has these contents, and hasn't been displaced.
pub spec fn Spares.has_undisplaced(self, contents: Composition) -> Bool {
  @by_fingerprint.entries.get(Summary(contents).fingerprint) is some(spare)
    and spare.contents == contents
}

pub spec fn Spares.count_in(self, well: Int) -> Int {
  count_in_spares(@by_fingerprint.entries.values(), well)
    + count_in_piles(@displaced.entries.values(), well)
}

spec fn count_in_spares(spares: [Spare], well: Int) -> Int {
  spares.count(spare => spare.well == well)
}

spec fn count_in_piles(piles: [Pile], well: Int) -> Int {
  piles.sum(pile => count_in_wells(pile.wells(), well))
}

spec fn count_in_wells(wells: [Well], well: Int) -> Int { wells.count(held_in => held_in == well) }

// Each spare's well is still a Well, which is at most 2^56, when `first_well` is added to it.
pub spec fn Spares.can_move_up(self, first_well: Well) -> Bool {
  every contents: Composition {
    every well: Well {
      if @has_in_well(contents, well) { first_well + well < 1 << 56 }
    }
  }
}

// These are the spares of `before`, less one from the well if there is one.
pub spec fn Spares.are_left_of(self, before: Spares, taken_from: Well?) -> Bool {
  (every well: Well {
    @count_in(well) == before.count_in(well) - if taken_from == well { 1 } else { 0 }
  })
    and every contents: Composition {
      every well: Well {
        if @has_in_well(contents, well) { before.has_in_well(contents, well) }
      }
    }
}

// Each spare is one of `before`, or one of `added` that has moved up by `first_well`.
pub spec fn Spares.are_all_from(self, before: Spares, added: Spares, first_well: Well) -> Bool {
  every contents: Composition {
    every well: Well {
      if @has_in_well(contents, well) {
        before.has_in_well(contents, well)
          or well >= first_well and added.has_in_well(contents, well - first_well)
      }
    }
  }
}

// These are the same spares, in the same order.
pub spec fn Spares.are_same_as(self, other: Spares) -> Bool {
  identical(@by_fingerprint.entries.entry_list(), other.by_fingerprint.entries.entry_list())
    and identical(@displaced.entries.entry_list(), other.displaced.entries.entry_list())
}

// These are the spares that `other` had at its last commit, in the same order.
pub spec fn Spares.are_commit_of(self, other: Spares) -> Bool {
  identical(@by_fingerprint.entries.entry_list(), other.by_fingerprint.committed())
    and identical(@displaced.entries.entry_list(), other.displaced.committed())
}

pub spec fn Spares.are_committed(self) -> Bool { @are_commit_of(self) }

// Both would roll back to the same spares.
pub spec fn Spares.have_commit_of(self, other: Spares) -> Bool {
  identical(@by_fingerprint.committed(), other.by_fingerprint.committed())
    and identical(@displaced.committed(), other.displaced.committed())
}

pub spec fn Spares.are_none(self) -> Bool {
  (every well: Well { @count_in(well) == 0 }) and every contents: Composition {
    every well: Well { not @has_in_well(contents, well) }
  }
}

// The spare with this key is one side of `wanted`, and the other is shallower or is a spare too.
spec fn Spares.is_side(self, key: Fingerprint, wanted: Composition) -> Bool {
  opaque

  spare = @by_fingerprint.entries.get(key) else return false
  other_side = wanted.complement(spare.contents) else return false
  other_side.depth() < wanted.depth() or @has_undisplaced(other_side)
}

pub proof fn same_spares(a: Spares, b: Spares) {
  require a.are_same_as(b)
  claim a.are_left_of(b, none)
}

// Every spare that's counted has some contents.
pub proof fn none_in(spares: Spares, well: Well) {
  require every contents: Composition { not spares.has_in_well(contents, well) }
  claim spares.count_in(well) == 0
}
