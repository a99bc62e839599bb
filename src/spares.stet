// The drops that have been made and that no step has a use for yet. There's at most one of each
// composition, since it's used before any more are mixed.
import ./composition { Composition }
import ./plan { Well }

// A search for one side of a mix tries only this many of the latest spares, so that planning takes
// time in proportion to the order. A spare that's an exact match is found however old it is.
const search_window = 256

// Mixing the spare drop in `well` with a drop of `rest` gives what was wanted.
pub data Shortcut { well: Well, rest: Composition }

pub type Spares { wells: Map<Composition, Well> }

pub fn Spares.new() -> Spares { Spares { wells: Map() } }

pub fn Spares.clear(edit self) { @wells.clear() }

pub fn Spares.add(edit self, contents: Composition, well: Well) { @wells[contents] = well }

// If there's a spare drop with these contents, returns its well, and it's no longer spare.
pub fn Spares.remove(edit self, contents: Composition) -> Well? { @wells.swap_remove(contents) }

// Looks for the spare drop that saves the most stock as one side of a mix that gives `wanted`. If
// any saves some, it's no longer spare.
pub fn Spares.remove_best_side(edit self, wanted: Composition) -> Shortcut? {
  var best: Size? = none, best_cost = tree_cost(wanted)
  for at in reverse max(@wells.size - search_window, 0)..@wells.size {
    rest = wanted.complement(@wells.key_at(at)) else continue
    if @wells.has(rest) {
      best = at
      break
    }

    if is_simpler(rest, wanted) and tree_cost(rest) < best_cost {
      best = at
      best_cost = tree_cost(rest)
    }
  }

  spare = @wells.key_at(try best)
  rest = wanted.complement(spare) else panic("the search found that it has a complement")
  well = @remove(spare) else panic("it's one of the spares")
  Shortcut { well, rest }
}

// A tree that makes one or two drops takes a drop of stock for each bit that's set.
fn tree_cost(contents: Composition) -> Int {
  contents.parts.sum(part => u64(part.share).count_ones())
}

// Whether the tree of `rest` is shallower, and takes no more of any dye.
fn is_simpler(rest: Composition, wanted: Composition) -> Bool {
  rest.depth() < wanted.depth() and rest.parts.all(part => {
    u64(part.share).count_ones() <= u64(wanted.share(part.dye)).count_ones()
  })
}
