// Counts how many drops of each dye some steps take from the stock.
import ./composition { Dye }
import ./plan { Source, Step, taken }

// A blend has few of the stock's dyes, and the time that it takes here depends only on those.
pub type Tally = Map<Dye, i128>

// No plan takes more of a dye than this. It has at most 2^56 steps, and each takes at most twice
// `max_drops`, which is under 2^61.
const max_plan_stock = 1 << 118

// A count that's no further from 0 than this still fits in an i128 once `max_plan_stock` is added.
pub const max_count = 1 << 120

pub fn drops_of(tally: Tally, dye: Dye) -> i128 { tally.get(dye) else 0 }

pub fn stock_of(steps: [Step]) -> Tally {
  claim never panics
  claim every dye: Dye { drops_of(result, dye) == taken(steps, :stock(dye)) }
  claim every dye: Dye { 0 <= drops_of(result, dye) <= max_plan_stock }

  proof stock_is_bounded(steps)
  var tally = Tally()
  add_stock(edit tally, steps)
  tally
}

pub fn add_stock(edit tally: Tally, steps: [Step]) {
  proved require every dye: Dye { -max_count <= drops_of(tally, dye) <= max_count }
  claim never panics
  claim every dye: Dye {
    drops_of(tally, dye) == drops_of(old tally, dye) + taken(steps, :stock(dye))
  }

  for at, step in steps {
    invariant every dye: Dye {
      drops_of(tally, dye) == drops_of(old tally, dye) + taken(steps[..at], :stock(dye))
    }

    proof stock_is_bounded(steps[..at])
    match step {
      :mix(mix) => {
        add_drawn(edit tally, mix.left, mix.times)
        add_drawn(edit tally, mix.right, mix.times)
      }
      :deliver(delivery) => add_drawn(edit tally, delivery.from, delivery.drops)
    }
  }
}

fn add_drawn(edit tally: Tally, source: Source, drops: Int) {
  if source is :stock(dye) { tally.get_or_insert(dye, 0) += drops }
}

pub fn negate(edit tally: Tally) {
  proved require every dye: Dye { 0 <= drops_of(tally, dye) }
  claim never panics
  claim every dye: Dye { drops_of(tally, dye) == -drops_of(old tally, dye) }

  for _, edit drops in tally { drops = -drops }
}

// This keeps the counts within an i128.
pub proof fn stock_is_bounded(steps: [Step]) {
  require steps.size <= 1 << 56
  claim every dye: Dye { 0 <= taken(steps, :stock(dye)) <= max_plan_stock } by {
    plan.taken_is_bounded(steps, :stock(dye))
  }
}
