// Keeps count of how many drops of each dye sharing has saved, and never lets that fall below 0.
import ./composition { Dye }
import ./plan { Step, taken }
import ./tally { Tally, drops_of }

pub type Savings { by_dye: Tally }
  claim every dye: Dye { drops_of(@by_dye, dye) >= 0 }

pub spec fn Savings.of(self, dye: Dye) -> Int { drops_of(@by_dye, dye) }

pub fn Savings.new() -> Savings {
  claim every dye: Dye { result.of(dye) == 0 }

  Savings { by_dye: Map() }
}

pub spec fn gain(separate: [Step], shared: [Step], dye: Dye) -> Int {
  taken(separate, :stock(dye)) - taken(shared, :stock(dye))
}

// Counts what a blend saves by taking the `shared` steps instead of the `separate` ones. If they
// take more of some dye than has been saved of it, this counts nothing and returns false.
pub fn Savings.try_add(edit self, separate: [Step], shared: [Step]) -> Bool {
  proved require every dye: Dye { @of(dye) <= tally.max_count }
  claim never panics
  claim terminates
  claim result == every dye: Dye { (old self).of(dye) + gain(separate, shared, dye) >= 0 }
  claim every dye: Dye {
    @of(dye) == (old self).of(dye) + if result { gain(separate, shared, dye) } else { 0 }
  }

  proof tally.stock_is_bounded(separate)

  // One tally for both is quicker than two.
  var gains = tally.stock_of(shared)
  tally.negate(edit gains)
  tally.add_stock(edit gains, separate)
  if gains.any((dye, drops) => drops_of(@by_dye, dye) + drops < 0) { return false }

  for dye, drops in gains {
    invariant every other: Dye {
      drops_of(@by_dye, other)
        == (old self).of(other) + if _rest.has(other) { 0 } else { drops_of(gains, other) }
    }

    @by_dye.get_or_insert(dye, 0) += drops
  }

  true
}
