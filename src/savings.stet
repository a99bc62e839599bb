// Keeps count of how many drops of each dye sharing has saved, and never lets that fall below 0.
import ./composition { Dye }
import ./plan { Source, Step }

// A blend has few of the stock's dyes, and the time that it takes here depends only on those.
type Tally = Map<Dye, i128>

pub type Savings { by_dye: Tally }

pub fn Savings.new() -> Savings { Savings { by_dye: Map() } }

// Counts what a blend saves by taking the `shared` steps instead of the `separate` ones. If they
// take more of some dye than has been saved of it, this counts nothing and returns false.
pub fn Savings.try_add(edit self, separate: [Step], shared: [Step]) -> Bool {
  var gains = Tally()
  add_stock(edit gains, separate, 1)
  add_stock(edit gains, shared, -1)
  if gains.any((dye, gain) => drops_of(@by_dye, dye) + gain < 0) { return false }

  for dye, gain in gains { @by_dye.get_or_insert(dye, 0) += gain }
  true
}

fn drops_of(tally: Tally, dye: Dye) -> i128 { tally.get(dye) else 0 }

type Sign = Int where it == 1 or it == -1

fn add_stock(edit tally: Tally, steps: [Step], sign: Sign) {
  for step in steps {
    match step {
      :mix(mix) => {
        add_drawn(edit tally, mix.left, sign * mix.times)
        add_drawn(edit tally, mix.right, sign * mix.times)
      }
      :deliver(delivery) => add_drawn(edit tally, delivery.from, sign * delivery.drops)
    }
  }
}

fn add_drawn(edit tally: Tally, source: Source, drops: Int) {
  if source is :stock(dye) { tally.get_or_insert(dye, 0) += drops }
}
