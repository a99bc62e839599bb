// Why the dispenser accepts every plan that's right. None of this runs.
part of dispenser

// The dispenser is in the state that plan_rules.stet gives for these steps.
spec fn Dispenser.mirrors(self, steps: [Step]) -> Bool {
  @wells.size == plan.well_count(steps)
    and @delivered.size == plan.delivery_count(steps)
    and @stock_used.sum() == plan.stock_taken(steps)
    and @conserves_drops()
    and every well: Well {
      every dye: Dye {
        @share_at(:well(well), dye) == plan.share_after(steps, :well(well), dye)
      }
    }
}

// The totals and sizes are those of `before`, changed by one step.
spec fn Dispenser.has_grown_from(self, before: Dispenser, step: Step) -> Bool {
  @stock_used.sum() == before.stock_used.sum() + plan.stock_taken_by(step)
    and @conserves_drops() == before.conserves_drops()
    and match step {
      :mix(mix) => @delivered.size == before.delivered.size
        and before.has(mix.left)
        and before.has(mix.right)
        and @wells.size == before.wells.size + if mix.into == before.wells.size { 1 } else { 0 }
      :deliver(delivery) => @wells.size == before.wells.size
        and delivery.blend == before.delivered.size
        and @delivered.size == before.delivered.size + 1
    }
}

spec fn Dispenser.has_drawn(self, before: Dispenser, source: Source, count: Int) -> Bool {
  before.has(source)
    and @wells.size == before.wells.size
    and @stock_used.sum() == before.stock_used.sum() + plan.from_stock(source, count)
    and drop_count(@wells) == drop_count(before.wells) - count + plan.from_stock(source, count)
    and (every dye: Dye {
      @used(dye) == before.used(dye) + if source == :stock(dye) { count } else { 0 }
    })
    and every well: Well {
      @held(well) == before.held(well) - if source == :well(well) { count } else { 0 }
    }
}

spec fn Dispenser.has_poured(self, before: Dispenser, into: Well, drops: Drops) -> Bool {
  into < @wells.size
    and @wells.size == before.wells.size + (if into == before.wells.size { 1 } else { 0 })
    and @wells[into].contents == drops.contents
    and drop_count(@wells) == drop_count(before.wells) + drops.count
    and every well: Well {
      @held(well) == before.held(well) + if well == into { drops.count } else { 0 }
    }
}

spec fn Dispenser.can_draw(self, source: Source, count: Int) -> Bool {
  @has(source) and match source {
    :stock(_) => @stock_used.sum() + count <= Int.max_value()
    :well(well) => count <= @held(well)
  }
}

spec fn Dispenser.can_pour(self, well: Well, drops: Drops) -> Bool {
  drop_count(@wells) + drops.count <= Int.max_value()
    and (well == @wells.size or well < @wells.size and @wells[well].contents == drops.contents)
}

spec fn Dispenser.can_take(self, step: Step, blends: [Blend]) -> Bool {
  match step {
    :mix(mix) => @can_take_mix(mix)
    :deliver(delivery) => @can_take_delivery(delivery, blends)
  }
}

spec fn Dispenser.has_drops_for(self, step: Step) -> Bool {
  @conserves_drops()
    and @stock_used.sum() + plan.stock_taken_by(step) <= Int.max_value()
    and every well: Well { taken_by(step, :well(well)) <= @held(well) }
}

spec fn Dispenser.can_take_mix(self, mix: Mix) -> Bool {
  @has_drops_for(:mix(mix))
    and @has(mix.left)
    and @has(mix.right)
    and mix.into <= @wells.size
    and every dye: Dye {
      both = @share_at(mix.left, dye) + @share_at(mix.right, dye)
      both % 2 == 0 and (mix.into == @wells.size or 2 * @share_at(:well(mix.into), dye) == both)
    }
}

spec fn Dispenser.can_take_delivery(self, delivery: Delivery, blends: [Blend]) -> Bool {
  @has_drops_for(:deliver(delivery))
    and @has(delivery.from)
    and delivery.blend == @delivered.size
    and delivery.blend < blends.size
    and delivery.drops == blends[delivery.blend].drops
    and is_within_tolerance(@contents(delivery.from), blends[delivery.blend].target)
}

proof fn right_step_is_taken(
  dispenser: Dispenser,
  steps: [Step],
  at: Int,
  requests: [Request],
  order: Order,
) {
  require 0 <= at < steps.size, makes(steps, requests), are_for(requests, order)
  require dispenser.mirrors(steps[..at]), dispenser.has_counted(steps[..at])
  require dispenser.stock_used.size == order.dyes.size
  claim dispenser.can_take(steps[at], order.blends)

  prove plan.can_come_next(steps[..at], steps[at], requests)
  prove plan.stock_taken(steps[..at]) + plan.stock_taken_by(steps[at]) <= plan.stock_taken(steps)
  prove dispenser.has_drops_for(steps[at])
  prove every dye: Dye {
    if plan.is_requested(dye, requests) { dye < order.dyes.size }
  }

  if steps[at] is :deliver(delivery) {
    composition.same_shares(
      dispenser.contents(delivery.from).parts,
      requests[delivery.blend].contents.parts,
    )
  }
}

proof fn still_mirrors(after: Dispenser, before: Dispenser, steps: [Step], step: Step) {
  require before.mirrors(steps), after.follows(before, step), after.has_grown_from(before, step)
  claim after.mirrors(steps + [step])
}

proof fn still_as_requested(
  after: Dispenser,
  before: Dispenser,
  steps: [Step],
  at: Int,
  requests: [Request],
) {
  require 0 <= at < steps.size, makes(steps, requests), before.mirrors(steps[..at])
  require after.follows(before, steps[at]), after.has_grown_from(before, steps[at])
  require are_as_requested(before.delivered, requests)
  claim are_as_requested(after.delivered, requests)

  prove plan.can_come_next(steps[..at], steps[at], requests)

  if steps[at] is :deliver(delivery) {
    composition.same_shares(
      after.delivered[delivery.blend].contents.parts,
      requests[delivery.blend].contents.parts,
    )
  }
}
