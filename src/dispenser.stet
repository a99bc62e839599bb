// The simulated dispenser. It trusts nothing in a plan: it counts every drop, and works out for
// itself what's in each. All that the command reports comes from here.
import ./blend { Blend, is_within_tolerance }
import ./composition { Composition, Dye, share_in, whole }
import ./order { Order }
import ./plan { Delivery, Mix, Source, Step, Well, made, made_by, taken, taken_by }

pub type Count = Int where it >= 0
pub data Drops { contents: Composition, count: Count }

pub type Dispenser {
  pub readonly stock_used: List<Count>,  // one for each dye
  pub readonly wells: List<Drops>,       // what's still in these at the end is waste
  pub readonly delivered: List<Drops>,   // one for each blend
}

// The ways that a plan can be wrong.
pub type Fault =
  | no_such_source
  | too_few_drops
  | wrong_well
  | wrong_blend
  | wrong_quantity
  | out_of_tolerance
  | undelivered

// Carries out a plan, and returns the dispenser as the plan leaves it.
pub fn run(order: Order, steps: [Step]) -> Dispenser {
  var dispenser = Dispenser {
    stock_used: List.filled(order.dyes.size, 0),
    wells: [],
    delivered: [],
  }

  for step in steps {
    match step {
      :mix(mix) => dispenser.mix(mix)
      :deliver(delivery) => dispenser.deliver(delivery, order.blends)
    }
  }

  if dispenser.delivered.size < order.blends.size { fail Fault.undelivered }
  dispenser
}

fn Dispenser.mix(edit self, mix: Mix) {
  @draw(mix.left, mix.times)
  @draw(mix.right, mix.times)
  contents = composition.mix(@contents(mix.left), @contents(mix.right))
  @pour(mix.into, Drops { contents, count: 2 * mix.times })
}

fn Dispenser.deliver(edit self, delivery: Delivery, blends: [Blend]) {
  if delivery.blend != @delivered.size { fail Fault.wrong_blend }
  blend = blends.get(delivery.blend) else fail Fault.wrong_blend
  if delivery.drops != blend.drops { fail Fault.wrong_quantity }

  @draw(delivery.from, delivery.drops)
  contents = @contents(delivery.from)
  if not blend.target.accepts(contents) { fail Fault.out_of_tolerance }
  @delivered.push(Drops { contents, count: delivery.drops })
}

fn Dispenser.draw(edit self, source: Source, count: Count) {
  match source {
    :stock(dye) => {
      edit used = @stock_used.get(dye) else fail Fault.no_such_source
      used += count
    }
    :well(well) => {
      edit held = @wells.get(well) else fail Fault.no_such_source
      if held.count < count { fail Fault.too_few_drops }
      held.count -= count
    }
  }
}

// Fills the next new well, or tops up one that has the same contents.
fn Dispenser.pour(edit self, well: Well, take drops: Drops) {
  if well == @wells.size {
    @wells.push(drops)
  } else {
    edit held = @wells.get(well) else fail Fault.wrong_well
    if held.contents != drops.contents { fail Fault.wrong_well }
    held.count += drops.count
  }
}

fn Dispenser.contents(self, source: Source) -> Composition {
  match source {
    :stock(dye) => composition.pure(dye)
    :well(well) => @wells[well].contents
  }
}

// How much of a dye is in these drops, in shares.
pub spec fn amount(all: [Drops], dye: Int) -> Int {
  all.sum(drops => drops.count * share_in(drops.contents.parts, dye))
}

// How much of each dye is in these drops, in shares.
pub fn amounts(all: [Drops], dye_count: Size) -> List<i128> {
  var totals = List.filled(dye_count, i128(0))
  for drops in all {
    for part in drops.contents.parts { totals[part.dye] += i128(drops.count) * part.share }
  }

  totals
}
