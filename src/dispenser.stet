// The simulated dispenser. It trusts nothing in a plan: it counts every drop, and works out for
// itself what's in each. All that the command reports of its plan comes from here.
part dispenser_rules, proofs/dispenser

import ./blend { Blend, is_within_tolerance }
import ./composition { Composition, Dye, share_in, whole }
import ./order { Order }
import ./plan {
  Delivery, Mix, Request, Source, Step, Well, made, made_by, makes, never_overdraws, taken,
  taken_by,
}

pub type Count = Int where it >= 0
pub data Drops { contents: Composition, count: Count }

pub type Dispenser {
  pub readonly stock_used: List<Count>,  // one for each dye
  pub readonly wells: List<Drops>,       // what's still in these at the end is waste
  pub readonly delivered: List<Drops>,   // one for each blend
}

// The ways that a plan can be wrong.
pub type Fault =
  | no_such_source
  | too_few_drops
  | too_many_drops
  | too_deep
  | wrong_well
  | wrong_blend
  | wrong_quantity
  | out_of_tolerance
  | undelivered

// Carries out a plan, and returns the dispenser as the plan leaves it.
pub fn run(order: Order, steps: [Step]) -> Dispenser {
  claim if succeeds { result.fulfills(order) and result.conserves_every_dye() }
  claim if succeeds { never_overdraws(steps) and result.is_record_of(steps) }
  claim if succeeds { result.wells.size == plan.well_count(steps) }
  claim if succeeds {
    result.conserves_drops() and result.stock_used.sum() == plan.stock_taken(steps)
  }

  // It refuses no plan that's right.
  claim never panics
  claim terminates
  claim every requests: List<Request> {
    if makes(steps, requests) and are_for(requests, order) {
      succeeds and are_as_requested(result.delivered, requests)
    }
  }

  var dispenser = Dispenser {
    stock_used: List.filled(order.dyes.size, 0),
    wells: [],
    delivered: [],
  }

  for at, step in steps {
    // What's been delivered so far is right, and no dye has gone missing.
    invariant are_first_of(dispenser.delivered, order.blends)
      and every dye in 0..order.dyes.size { dispenser.unaccounted(dye) == 0 }

    // The dispenser keeps in step with the rules by which the planner's plans are proved right.
    invariant dispenser.mirrors(steps[..at])

    invariant dispenser.has_counted(steps[..at])
    invariant every i in 0..at { dispenser.explains(steps[i]) }
    invariant never_overdraws(steps[..at])
    invariant every requests: List<Request> {
      if makes(steps, requests) { are_as_requested(dispenser.delivered, requests) }
    }

    spec before = dispenser
    prove every requests: List<Request> {
      if makes(steps, requests) and are_for(requests, order) {
        dispenser.can_take(step, order.blends)
      }
    } by {
      right_step_is_taken(dispenser, steps, at, requests, order)
    }

    match step {
      :mix(mix) => dispenser.mix(mix)
      :deliver(delivery) => dispenser.deliver(delivery, order.blends)
    }

    proof still_mirrors(dispenser, before, steps[..at], step)
    prove every requests: List<Request> {
      if makes(steps, requests) { are_as_requested(dispenser.delivered, requests) }
    } by {
      still_as_requested(dispenser, before, steps, at, requests)
    }
  }

  if dispenser.delivered.size < order.blends.size { fail Fault.undelivered }
  dispenser
}

fn Dispenser.mix(edit self, mix: Mix) {
  claim if succeeds { @follows(old self, :mix(mix)) }
  claim if succeeds {
    every dye: Dye { @unaccounted(dye) == (old self).unaccounted(dye) }
  }

  claim @delivered == old @delivered
  claim if succeeds { @has_grown_from(old self, :mix(mix)) }
  claim never panics
  claim if (old self).can_take_mix(mix) { succeeds }

  spec before = self
  @draw(mix.left, mix.times)
  @draw(mix.right, mix.times)
  contents = composition.mix(@contents(mix.left), @contents(mix.right)) catch _ {
    fail Fault.too_deep
  }

  proof if before.can_take_mix(mix) and mix.into < @wells.size {
    composition.same_shares(@wells[mix.into].contents.parts, contents.parts)
  }

  @pour(mix.into, Drops { contents, count: 2 * mix.times })
}

fn Dispenser.deliver(edit self, delivery: Delivery, blends: [Blend]) {
  claim if succeeds { @follows(old self, :deliver(delivery)) }
  claim if succeeds {
    every dye: Dye { @unaccounted(dye) == (old self).unaccounted(dye) }
  }

  claim if succeeds and are_first_of(old @delivered, blends) { are_first_of(@delivered, blends) }
  claim if succeeds { @has_grown_from(old self, :deliver(delivery)) }
  claim never panics
  claim if (old self).can_take_delivery(delivery, blends) { succeeds }

  if delivery.blend != @delivered.size { fail Fault.wrong_blend }
  blend = blends.get(delivery.blend) else fail Fault.wrong_blend
  if delivery.drops != blend.drops { fail Fault.wrong_quantity }

  @draw(delivery.from, delivery.drops)
  contents = @contents(delivery.from)
  if not blend.target.accepts(contents) { fail Fault.out_of_tolerance }
  @delivered.push(Drops { contents, count: delivery.drops })
}

fn Dispenser.draw(edit self, source: Source, count: Count) {
  claim if succeeds {
    every dye: Dye {
      @unaccounted(dye) == (old self).unaccounted(dye) + count * @share_at(source, dye)
    }
  }

  claim @keeps_contents_of(old self)
  claim if succeeds { @has_drawn(old self, source, count) }
  claim if (old self).can_draw(source, count) { succeeds }

  match source {
    :stock(dye) => {
      edit used = @stock_used.get(dye) else fail Fault.no_such_source
      used = used.checked_add(count) else fail Fault.too_many_drops
    }
    :well(well) => {
      edit held = @wells.get(well) else fail Fault.no_such_source
      if held.count < count { fail Fault.too_few_drops }
      held.count -= count
    }
  }
}

// Fills the next new well, or tops up one that has the same contents.
fn Dispenser.pour(edit self, well: Well, take drops: Drops) {
  claim if succeeds {
    every dye: Dye {
      @unaccounted(dye) == (old self).unaccounted(dye) - amount([old drops], dye)
    }
  }

  claim @keeps_contents_of(old self)
  claim if succeeds { @has_poured(old self, well, old drops) }
  claim if (old self).can_pour(well, old drops) { succeeds }

  if well == @wells.size {
    @wells.push(drops)
  } else {
    edit held = @wells.get(well) else fail Fault.wrong_well
    if held.contents != drops.contents { fail Fault.wrong_well }
    held.count = held.count.checked_add(drops.count) else fail Fault.too_many_drops
  }
}

fn Dispenser.contents(self, source: Source) -> Composition {
  claim every dye: Dye { share_in(result.parts, dye) == @share_at(source, dye) }

  match source {
    :stock(dye) => composition.pure(dye)
    :well(well) => @wells[well].contents
  }
}

// How much of each dye is in these drops, in shares.
pub fn amounts(all: [Drops], dye_count: Size) -> List<i128> {
  claim result.size == dye_count and every dye in 0..dye_count { result[dye] == amount(all, dye) }

  var totals = List.filled(dye_count, i128(0))
  for drops in all {
    for part in drops.contents.parts { totals[part.dye] += i128(drops.count) * part.share }
  }

  totals
}
