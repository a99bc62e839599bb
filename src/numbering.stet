// The two ways in which a report can number a plan's wells.
import ./plan { Well }
import ./tray { Tray }

pub trait Numbering {
  // The numbers run from 1 to this.
  count(self) -> Size

  number_of(self, well: Well) -> Int

  // The last well to get this number. No earlier one can be left with waste.
  last_well(self, number: Int) -> Well
}

// Each well has a number to itself.
pub data AsPlanned { well_count: Size }

pub AsPlanned is Numbering {
  fn count(self) -> Size { @well_count }
  fn number_of(self, well: Well) -> Int { well + 1 }
  fn last_well(self, number: Int) -> Well { number - 1 }
}

// Wells that take turns in one place have the same number.
pub Tray is Numbering {
  fn count(self) -> Size { @occupants.size }
  fn number_of(self, well: Well) -> Int { @places[well] + 1 }
  fn last_well(self, number: Int) -> Well { @occupants[number - 1] }
}
