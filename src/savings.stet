// Keeps count of how many drops of each dye sharing has saved, and never lets that fall below 0.
import ./composition { Dye }
import ./plan { Source, Step, taken, taken_by }

// A blend has few of the stock's dyes, and the time that it takes here depends only on those.
pub type Tally = Map<Dye, i128>

pub type Savings { by_dye: Tally }
  claim every dye: Dye { drops_of(@by_dye, dye) >= 0 }

pub spec fn Savings.of(self, dye: Dye) -> Int { drops_of(@by_dye, dye) }

pub fn Savings.new() -> Savings {
  claim every dye: Dye { result.of(dye) == 0 }

  Savings { by_dye: Map() }
}

pub spec fn gain(separate: [Step], shared: [Step], dye: Dye) -> Int {
  taken(separate, :stock(dye)) - taken(shared, :stock(dye))
}

// Counts what a blend saves by taking the `shared` steps instead of the `separate` ones. If they
// take more of some dye than has been saved of it, this counts nothing and returns false.
pub fn Savings.try_add(edit self, separate: [Step], shared: [Step]) -> Bool {
  proved require every dye: Dye { @of(dye) <= 1 << 120 }
  claim never panics
  claim terminates
  claim result == every dye: Dye { (old self).of(dye) + gain(separate, shared, dye) >= 0 }
  claim every dye: Dye {
    @of(dye) == (old self).of(dye) + if result { gain(separate, shared, dye) } else { 0 }
  }

  // This keeps the counts within an i128.
  prove every dye: Dye { 0 <= taken(separate, :stock(dye)) <= 1 << 118 } by {
    plan.taken_is_bounded(separate, :stock(dye))
  }

  var gains = Tally()
  add_stock(edit gains, separate, 1)
  add_stock(edit gains, shared, -1)
  if gains.any((dye, drops) => drops_of(@by_dye, dye) + drops < 0) { return false }

  for dye, drops in gains {
    invariant every other: Dye {
      drops_of(@by_dye, other)
        == (old self).of(other) + if _rest.has(other) { 0 } else { drops_of(gains, other) }
    }

    @by_dye.get_or_insert(dye, 0) += drops
  }

  true
}

pub fn drops_of(tally: Tally, dye: Dye) -> i128 { tally.get(dye) else 0 }

pub type Sign = Int where it == 1 or it == -1

// Counts the stock that the steps take, or with a sign of -1, takes it off the count.
pub fn add_stock(edit tally: Tally, steps: [Step], sign: Sign) {
  proved require every dye: Dye { -(1 << 120) <= drops_of(tally, dye) <= 1 << 120 }
  claim never panics
  claim every dye: Dye {
    drops_of(tally, dye) == drops_of(old tally, dye) + sign * taken(steps, :stock(dye))
  }

  for at, step in steps {
    invariant every dye: Dye {
      drops_of(tally, dye) == drops_of(old tally, dye) + sign * taken(steps[..at], :stock(dye))
    }

    prove every dye: Dye { 0 <= taken(steps[..at], :stock(dye)) <= 1 << 118 } by {
      plan.taken_is_bounded(steps[..at], :stock(dye))
    }

    match step {
      :mix(mix) => {
        add_drawn(edit tally, mix.left, sign * mix.times)
        add_drawn(edit tally, mix.right, sign * mix.times)
      }
      :deliver(delivery) => add_drawn(edit tally, delivery.from, sign * delivery.drops)
    }
  }
}

fn add_drawn(edit tally: Tally, source: Source, drops: Int) {
  if source is :stock(dye) { tally.get_or_insert(dye, 0) += drops }
}
