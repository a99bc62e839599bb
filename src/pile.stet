// A stack of one or more wells. A copy shares all but the top one, so keeping an earlier version to
// go back to takes the same time however tall the pile is.
import ./plan { Well }

pub data Pile { top: Well, below: Frozen<Pile>? }

// From the bottom up.
pub spec fn Pile.wells(self) -> [Well] {
  if @below is some(lower) { lower.wells() + [@top] } else { [@top] }
}

pub fn Pile.list(self) -> List<Well> {
  claim never panics
  claim terminates
  claim result == @wells()

  var wells: List<Well> = [@top], next = @below
  while next is some(lower) {
    invariant @wells() == (if next is some(left) { left.wells() } else { [] }) + wells.reversed()
    decreases if next is some(left) { left.wells().size } else { 0 }

    wells.push(lower.top)
    next = lower.below
  }

  wells.reverse()
  wells
}
