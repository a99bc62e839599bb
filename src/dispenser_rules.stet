// The terms that the dispenser's claims are written in. None of this runs.
part of dispenser

// Every blend is delivered in full, and within its tolerance.
pub spec fn Dispenser.fulfills(self, order: Order) -> Bool {
  @stock_used.size == order.dyes.size
    and @delivered.size == order.blends.size
    and are_first_of(@delivered, order.blends)
}

pub spec fn are_first_of(delivered: [Drops], blends: [Blend]) -> Bool {
  delivered.size <= blends.size and every i, drops in delivered {
    drops.count == blends[i].drops and is_within_tolerance(drops.contents, blends[i].target)
  }
}

pub spec fn Dispenser.conserves_every_dye(self) -> Bool {
  every dye in 0..@stock_used.size { @unaccounted(dye) == 0 }
}

// As many drops have left the stock as are in the wells or delivered.
pub spec fn Dispenser.conserves_drops(self) -> Bool {
  @stock_used.sum() == drop_count(@wells) + drop_count(@delivered)
}

pub spec fn drop_count(all: [Drops]) -> Int { all.sum(drops => drops.count) }

// There's a request for each blend that would satisfy it, from dyes that are in stock.
pub spec fn are_for(requests: [Request], order: Order) -> Bool {
  requests.size == order.blends.size and every i, request in requests {
    request.drops == order.blends[i].drops
      and is_within_tolerance(request.contents, order.blends[i].target)
      and every part in request.contents.parts { part.dye < order.dyes.size }
  }
}

pub spec fn are_as_requested(delivered: [Drops], requests: [Request]) -> Bool {
  delivered.size <= requests.size
    and every i, drops in delivered { drops.contents == requests[i].contents }
}

// How much of a dye has left the stock, and is neither in a well nor delivered.
pub spec fn Dispenser.unaccounted(self, dye: Dye) -> Int {
  @used(dye) * whole - amount(@wells, dye) - amount(@delivered, dye)
}

// How much of a dye is in these drops, in shares.
pub spec fn amount(all: [Drops], dye: Int) -> Int {
  all.sum(drops => drops.count * share_in(drops.contents.parts, dye))
}

// All the counts and compositions here are those that the steps really give.
pub spec fn Dispenser.is_record_of(self, steps: [Step]) -> Bool {
  @has_counted(steps) and every step in steps { @explains(step) }
}

pub spec fn Dispenser.has_counted(self, steps: [Step]) -> Bool {
  (every dye: Dye { @used(dye) == taken(steps, :stock(dye)) })
    and (every well: Well { @held(well) == made(steps, well) - taken(steps, :well(well)) })
}

// A mix's well holds the average of its two sides, and a delivery holds what its source does.
pub spec fn Dispenser.explains(self, step: Step) -> Bool {
  match step {
    :mix(mix) => @has(mix.left) and @has(mix.right) and @has(:well(mix.into)) and every dye: Dye {
      2 * @share_at(:well(mix.into), dye) == @share_at(mix.left, dye) + @share_at(mix.right, dye)
    }
    :deliver(delivery) => {
      if not @has(delivery.from) or delivery.blend >= @delivered.size { return false }
      drops = @delivered[delivery.blend]
      drops.count == delivery.drops and every dye: Dye {
        share_in(drops.contents.parts, dye) == @share_at(delivery.from, dye)
      }
    }
  }
}

pub spec fn Dispenser.has(self, source: Source) -> Bool {
  match source {
    :stock(dye) => dye < @stock_used.size
    :well(well) => well < @wells.size
  }
}

pub spec fn Dispenser.used(self, dye: Dye) -> Int {
  if dye < @stock_used.size { @stock_used[dye] } else { 0 }
}

pub spec fn Dispenser.held(self, well: Well) -> Int {
  if well < @wells.size { @wells[well].count } else { 0 }
}

// The dye's share in a drop from this source.
pub spec fn Dispenser.share_at(self, source: Source, dye: Dye) -> Int {
  match source {
    :stock(stocked) => if stocked == dye { whole } else { 0 }
    :well(well) => if well < @wells.size { share_in(@wells[well].contents.parts, dye) } else { 0 }
  }
}

// This is `before`, changed by one step, in which no well gave more than it had.
spec fn Dispenser.follows(self, before: Dispenser, step: Step) -> Bool {
  @keeps_contents_of(before)
    and @explains(step)
    and (every dye: Dye { @used(dye) == before.used(dye) + taken_by(step, :stock(dye)) })
    and (every well: Well {
      taken_by(step, :well(well)) <= before.held(well)
        and @held(well) == before.held(well) + made_by(step, well) - taken_by(step, :well(well))
    })
}

spec fn Dispenser.keeps_contents_of(self, before: Dispenser) -> Bool {
  @stock_used.size == before.stock_used.size
    and before.delivered.is_prefix_of(@delivered)
    and @wells.size >= before.wells.size
    and every well, drops in before.wells { @wells[well].contents == drops.contents }
}

// The totals and sizes are those of `before`, changed by one step.
spec fn Dispenser.has_grown_from(self, before: Dispenser, step: Step) -> Bool {
  @stock_used.sum() == before.stock_used.sum() + plan.stock_taken_by(step)
    and @conserves_drops() == before.conserves_drops()
    and match step {
      :mix(mix) => @delivered.size == before.delivered.size
        and before.has(mix.left)
        and before.has(mix.right)
        and @wells.size == before.wells.size + if mix.into == before.wells.size { 1 } else { 0 }
      :deliver(delivery) => @wells.size == before.wells.size
        and delivery.blend == before.delivered.size
        and @delivered.size == before.delivered.size + 1
    }
}

spec fn Dispenser.has_drawn(self, before: Dispenser, source: Source, count: Int) -> Bool {
  before.has(source)
    and @wells.size == before.wells.size
    and @stock_used.sum() == before.stock_used.sum() + plan.from_stock(source, count)
    and drop_count(@wells) == drop_count(before.wells) - count + plan.from_stock(source, count)
    and (every dye: Dye {
      @used(dye) == before.used(dye) + if source == :stock(dye) { count } else { 0 }
    })
    and every well: Well {
      @held(well) == before.held(well) - if source == :well(well) { count } else { 0 }
    }
}

spec fn Dispenser.has_poured(self, before: Dispenser, into: Well, drops: Drops) -> Bool {
  into < @wells.size
    and @wells.size == before.wells.size + (if into == before.wells.size { 1 } else { 0 })
    and @wells[into].contents == drops.contents
    and drop_count(@wells) == drop_count(before.wells) + drops.count
    and every well: Well {
      @held(well) == before.held(well) + if well == into { drops.count } else { 0 }
    }
}

spec fn Dispenser.can_draw(self, source: Source, count: Int) -> Bool {
  @has(source) and match source {
    :stock(_) => @stock_used.sum() + count <= Int.max_value()
    :well(well) => count <= @held(well)
  }
}

spec fn Dispenser.can_pour(self, well: Well, drops: Drops) -> Bool {
  drop_count(@wells) + drops.count <= Int.max_value()
    and (well == @wells.size or well < @wells.size and @wells[well].contents == drops.contents)
}

spec fn Dispenser.has_drops_for(self, step: Step) -> Bool {
  @conserves_drops()
    and @stock_used.sum() + plan.stock_taken_by(step) <= Int.max_value()
    and every well: Well { taken_by(step, :well(well)) <= @held(well) }
}

spec fn Dispenser.can_take_mix(self, mix: Mix) -> Bool {
  @has_drops_for(:mix(mix))
    and @has(mix.left)
    and @has(mix.right)
    and mix.into <= @wells.size
    and every dye: Dye {
      both = @share_at(mix.left, dye) + @share_at(mix.right, dye)
      both % 2 == 0 and (mix.into == @wells.size or 2 * @share_at(:well(mix.into), dye) == both)
    }
}

spec fn Dispenser.can_take_delivery(self, delivery: Delivery, blends: [Blend]) -> Bool {
  @has_drops_for(:deliver(delivery))
    and @has(delivery.from)
    and delivery.blend == @delivered.size
    and delivery.blend < blends.size
    and delivery.drops == blends[delivery.blend].drops
    and is_within_tolerance(@contents(delivery.from), blends[delivery.blend].target)
}
