// The drops that have been made and that no step has a use for yet. A spare is used before any more
// of its composition are mixed, so only a blend that's made separately can leave a second one.
part spares_rules

import ./composition { Composition, is_mix_of }
import ./pile { Pile }
import ./plan { Well }
import ./summary { Fingerprint, Summary }
import ./undo_map { UndoMap }

// A search for one side of a mix tries only this many spares, so that planning takes time in
// proportion to the order. They're the last in `by_fingerprint`, which are mostly the latest but
// not all: a removal moves the last entry into the gap, and a spare that displaces another takes
// its position. A spare that's an exact match is found wherever it is.
const search_window = 256

// Mixing the spare drop in `well` with a drop of `other_side` gives what was wanted.
pub data Shortcut { well: Well, other_side: Composition }

data Spare { summary: Summary, contents: Composition, well: Well }

// `by_fingerprint` holds one spare for each composition, and only these can be one side of a mix. A
// newer spare of the same composition displaces it, and it goes on top of that composition's pile
// in `displaced`. Only an exact match takes one from there, and it never moves back.
//
// Very rarely, two compositions have the same fingerprint. The newer then displaces the older in
// the same way, so a spare's contents are always compared too.
pub type Spares {
  by_fingerprint: UndoMap<Fingerprint, Spare>,
  displaced: UndoMap<Composition, Pile>,
}
  claim are_summarized(@by_fingerprint.entries.entry_list())
  claim are_summarized(@by_fingerprint.committed())

// `room` is how many spares to allocate memory for at once.
pub fn Spares.new(room: Size = 0) -> Spares {
  claim result.are_none()

  Spares { by_fingerprint: UndoMap.new(room), displaced: UndoMap.new() }
}

// Keeps the changes so far for good. Until then, a record of each one takes up memory.
pub fn Spares.commit(edit self) {
  claim @are_same_as(old self) and @are_left_of(old self, none) and @are_committed()

  @by_fingerprint.commit()
  @displaced.commit()
}

// Goes back to the spares of the last commit, in the same order, so that searches go as they would
// have then.
pub fn Spares.roll_back(edit self) {
  claim never panics
  claim terminates
  claim @are_commit_of(old self)

  @by_fingerprint.roll_back()
  @displaced.roll_back()
}

pub fn Spares.add(edit self, take contents: Composition, well: Well) {
  claim never panics
  claim @has_in_well(old contents, well) and @have_commit_of(old self)

  // No spare is lost.
  claim every other: Well {
    @count_in(other) == (old self).count_in(other) + if other == well { 1 } else { 0 }
  }

  claim every drop: Composition {
    every other: Well {
      if @has_in_well(drop, other) {
        (old self).has_in_well(drop, other) or drop == old contents and other == well
      }
    }
  }

  summary = Summary(contents)
  if @by_fingerprint.entries.get(summary.fingerprint) is some(older) {
    pile_up(edit @displaced, older.contents, older.well)
  }

  @by_fingerprint.put(summary.fingerprint, Spare { summary, contents, well })
}

fn pile_up(edit piles: UndoMap<Composition, Pile>, contents: Composition, well: Well) {
  claim every other: Well {
    count_in_piles(piles.entries.values(), other)
      == count_in_piles((old piles).entries.values(), other) + if other == well { 1 } else { 0 }
  }

  below = piles.entries.get(contents).map(pile => Frozen.of(pile))
  piles.put(contents, Pile { top: well, below })
}

// Adds the spares of another plan, whose wells start at `first_well` in this one.
pub fn Spares.add_all(edit self, other: Spares, first_well: Well) {
  proved require other.can_move_up(first_well)
  claim never panics
  claim terminates
  claim @are_all_from(old self, other, first_well)
  claim every well: Well {
    @count_in(well) == (old self).count_in(well) + other.count_in(well - first_well)
  }

  // Whichever is added last is used first, so the older ones, which were displaced, have to go
  // first.
  @add_displaced(other, first_well)
  @add_undisplaced(other, first_well)
}

// Each pile is added from the bottom up, so that its top is still the newest.
fn Spares.add_displaced(edit self, other: Spares, first_well: Well) {
  proved require other.can_move_up(first_well)
  spec piles = other.displaced.entries.values()
  claim never panics
  claim terminates
  claim @are_all_from(old self, other, first_well)
  claim every well: Well {
    @count_in(well) == (old self).count_in(well) + count_in_piles(piles, well - first_well)
  }

  for at in 0..other.displaced.entries.size {
    invariant @are_all_from(old self, other, first_well)

    contents = other.displaced.entries.key_at(at)
    oldest_first = other.displaced.entries.value_at(at).list()
    for well in oldest_first {
      prove other.has_in_well(contents, well)
      @add(contents, first_well + well)
    }
  }
}

// These keep their order too, which decides what a search tries first.
fn Spares.add_undisplaced(edit self, other: Spares, first_well: Well) {
  proved require other.can_move_up(first_well)
  spec added = other.by_fingerprint.entries.values()
  claim never panics
  claim terminates
  claim @are_all_from(old self, other, first_well)
  claim every well: Well {
    @count_in(well) == (old self).count_in(well) + count_in_spares(added, well - first_well)
  }

  for at in 0..other.by_fingerprint.entries.size {
    invariant @are_all_from(old self, other, first_well)
    invariant every well: Well {
      @count_in(well) == (old self).count_in(well) + count_in_spares(added[..at], well - first_well)
    }

    spare = other.by_fingerprint.entries.value_at(at)
    prove other.has_in_well(spare.contents, spare.well)
    @add(spare.contents, first_well + spare.well)
  }
}

// If there are spare drops with these contents, returns the newest's well, and it's no longer
// spare.
pub fn Spares.remove(edit self, contents: Composition) -> Well? {
  claim never panics
  claim @are_left_of(old self, result)
    and not @has_undisplaced(contents)
    and @have_commit_of(old self)
  claim if result is some(well) {
    (old self).has_in_well(contents, well)
  } else {
    every well: Well { not (old self).has_in_well(contents, well) }
  }

  fingerprint = Summary(contents).fingerprint
  if @by_fingerprint.entries.get(fingerprint) is some(spare) and spare.contents == contents {
    well = spare.well
    @by_fingerprint.swap_remove(fingerprint)
    return well
  }

  if @displaced.entries.is_empty() { return none }
  Pile { top, below } = try @displaced.entries.get(contents)
  if below is some(lower) {
    @displaced.put(contents, lower.value)
  } else {
    @displaced.swap_remove(contents)
  }

  top
}

// Looks for the spare drop that saves the most stock as one side of a mix that gives `wanted`. If
// any saves some, it's no longer spare.
pub fn Spares.remove_best_side(edit self, wanted: Composition) -> Shortcut? {
  claim never panics
  claim terminates
  claim @are_left_of(old self, result?.well) and @have_commit_of(old self)
  claim if result is some(shortcut) {
    any side: Composition {
      (old self).has_in_well(side, shortcut.well) and is_mix_of(wanted, side, shortcut.other_side)
    }
  }

  // What's left to obtain is shallower or is a spare too, so the planner can't go round in circles.
  claim if result is some(shortcut) and not (old self).has_undisplaced(wanted) {
    shortcut.other_side.depth() < wanted.depth() or @has_undisplaced(shortcut.other_side)
  }

  spec before = self
  best = try @find_best_side(wanted)
  spare = @by_fingerprint.entries.get(best) else panic("it's one of the spares")
  other_side =
    wanted.complement(spare.contents) else panic("the search found that it has a complement")
  prove before.has_in_well(spare.contents, spare.well)
    and is_mix_of(wanted, spare.contents, other_side)
  proof if other_side == spare.contents { composition.same_shares(wanted.parts, other_side.parts) }
  shortcut = Shortcut { well: spare.well, other_side }
  @by_fingerprint.swap_remove(best)
  shortcut
}

fn Spares.find_best_side(self, wanted: Composition) -> Fingerprint? {
  claim never panics
  claim terminates
  claim if result is some(key) { @is_side(key, wanted) }

  goal = Summary(wanted)
  var best: Fingerprint? = none, best_saving = 0
  for at in reverse max(
    @by_fingerprint.entries.size - search_window,
    0,
  )..@by_fingerprint.entries.size {
    spare = @by_fingerprint.entries.value_at(at)
    if not goal.may_have_complement(spare.summary) { continue }

    // Nothing beats a spare on each side, which takes no stock at all.
    if @by_fingerprint.entries.get(goal.complement_fingerprint(spare.summary)) is some(other)
        and wanted.complement(spare.contents) == other.contents {
      return spare.summary.fingerprint
    }

    // The other side has to be mixed, so it must be shallower, which it is just if this one is.
    if spare.summary.depth >= goal.depth { continue }
    saving = stock_saved(wanted, spare.contents) else continue
    if saving > best_saving {
      best = spare.summary.fingerprint
      best_saving = saving
    }
  }

  best
}

// How much less stock the tree of the complement takes than that of `wanted`. It's none if there's
// no complement, or if that would take more of any dye.
//
// A tree that makes one or two drops takes a drop of stock for each bit that's set. The share of a
// dye that isn't in `side` is only doubled, so that takes as much as before.
fn stock_saved(wanted: Composition, side: Composition) -> Int? {
  claim never panics
  claim if result is not none { wanted.has_room_for(side) }

  var total = 0
  for part in side.parts {
    share = wanted.share(part.dye)
    other_share = 2 * share - part.share
    if other_share < 0 { return none }
    saved = u64(share).count_ones() - u64(other_share).count_ones()
    if saved < 0 { return none }
    total += saved
  }

  total
}
