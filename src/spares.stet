// The drops that have been made and that no step has a use for yet. There's at most one of each
// composition, since it's used before any more are mixed.
import ./composition { Composition }
import ./plan { Well }

pub type Spares { wells: Map<Composition, Well> }

pub fn Spares.new() -> Spares { Spares { wells: Map() } }

pub fn Spares.clear(edit self) { @wells.clear() }

pub fn Spares.add(edit self, contents: Composition, well: Well) { @wells[contents] = well }

// If there's a spare drop with these contents, returns its well, and it's no longer spare.
pub fn Spares.remove(edit self, contents: Composition) -> Well? { @wells.swap_remove(contents) }
