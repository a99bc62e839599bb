// What it means for a plan to be right. The planner proves that its plans are, and the dispenser
// that it accepts all such plans. None of this runs.
part of plan

// Each step can be done in its turn, every request is delivered, and the drops can be counted.
pub spec fn makes(steps: [Step], requests: [Request]) -> Bool {
  is_on_course(steps, requests)
    and delivery_count(steps) == requests.size
    and stock_taken(steps) <= Int.max_value()
}

pub spec fn is_on_course(steps: [Step], requests: [Request]) -> Bool {
  every at in 0..steps.size { can_come_next(steps[..at], steps[at], requests) }
}

pub spec fn can_come_next(before: [Step], step: Step, requests: [Request]) -> Bool {
  (every well: Well { taken_by(step, :well(well)) <= held(before, well) }) and match step {
    :mix(mix) => is_ready(before, mix.left, requests)
      and is_ready(before, mix.right, requests)
      and mix.into <= well_count(before)
      and every dye: Dye {
        both = share_after(before, mix.left, dye) + share_after(before, mix.right, dye)
        both % 2 == 0
          and (mix.into == well_count(before)
            or 2 * share_after(before, :well(mix.into), dye) == both)
      }
    :deliver(delivery) => is_ready(before, delivery.from, requests)
      and delivery.blend == delivery_count(before)
      and delivery.blend < requests.size
      and delivery.drops == requests[delivery.blend].drops
      and gives(before, delivery.from, requests[delivery.blend].contents)
  }
}

// The source is a dye that some request has, or a well that has been filled.
pub spec fn is_ready(steps: [Step], source: Source, requests: [Request]) -> Bool {
  match source {
    :stock(dye) => is_requested(dye, requests)
    :well(well) => well < well_count(steps)
  }
}

pub spec fn is_requested(dye: Dye, requests: [Request]) -> Bool {
  any request in requests { share_in(request.contents.parts, dye) > 0 }
}

// After these steps, a drop from the source has these contents.
pub spec fn gives(steps: [Step], source: Source, contents: Composition) -> Bool {
  every dye: Dye {
    share_after(steps, source, dye) == share_in(contents.parts, dye)
  }
}

pub spec fn share_after(steps: [Step], source: Source, dye: Dye) -> Int {
  match source {
    :stock(stocked) => if stocked == dye { whole } else { 0 }
    :well(well) => {
      last = steps.last() else return 0
      before = steps[..steps.size - 1]
      if last is :mix(mix) and mix.into == well {
        return (share_after(before, mix.left, dye) + share_after(before, mix.right, dye)) / 2
      }

      share_after(before, source, dye)
    }
  }
}

pub spec fn well_count(steps: [Step]) -> Int {
  claim 0 <= result <= steps.size

  last = steps.last() else return 0
  before = well_count(steps[..steps.size - 1])
  if last is :mix(mix) and mix.into == before { before + 1 } else { before }
}

// Wells are numbered in the order that they're first filled, and none is drawn on before that.
pub spec fn fills_wells_in_order(steps: [Step]) -> Bool {
  every at in 0..steps.size {
    (if steps[at] is :mix(mix) { mix.into <= well_count(steps[..at]) }) and every well: Well {
      if taken_by(steps[at], :well(well)) > 0 { well < well_count(steps[..at]) }
    }
  }
}

// No blend but those in `excused` starts a new well for a composition while a spare drop of it is
// waiting: all the drops of it that were made before then have been used by that blend's delivery.
pub spec fn passes_over_no_spare(steps: [Step], excused: [Size]) -> Bool {
  every at in 0..steps.size {
    if steps[at] is :deliver(delivery) and not excused.has(delivery.blend) {
      every well: Well {
        must_be_used(steps[..at], well) <= taken(steps[..at + 1], :well(well))
      }
    }
  }
}

// If a mix since the last delivery has started a new well for what this one holds, this is how many
// drops had been made in this one by then.
pub spec fn must_be_used(steps: [Step], well: Well) -> Int {
  last = steps.last() else return 0
  :mix(mix) = last else return 0
  before = steps[..steps.size - 1]
  if starts_well_like(before, mix, well) { made(before, well) } else { must_be_used(before, well) }
}

pub spec fn starts_well_like(before: [Step], mix: Mix, well: Well) -> Bool {
  mix.into == well_count(before) and well < mix.into and every dye: Dye {
    2 * share_after(before, :well(well), dye)
      == share_after(before, mix.left, dye) + share_after(before, mix.right, dye)
  }
}

// No drop is used twice or before it exists: up to and including any step, no more drops have been
// taken from a well than the steps before that one put there.
pub spec fn never_overdraws(steps: [Step]) -> Bool {
  every at in 0..steps.size {
    every well: Well {
      taken(steps[..at + 1], :well(well)) <= made(steps[..at], well)
    }
  }
}

// How many drops a step takes from a source.
pub spec fn taken_by(step: Step, source: Source) -> Int {
  match step {
    :mix(mix) => (if mix.left == source { mix.times } else { 0 })
      + (if mix.right == source { mix.times } else { 0 })
    :deliver(delivery) => if delivery.from == source { delivery.drops } else { 0 }
  }
}

// How many drops a step puts in a well.
pub spec fn made_by(step: Step, well: Well) -> Int {
  if step is :mix(mix) and mix.into == well { 2 * mix.times } else { 0 }
}

pub spec fn taken(steps: [Step], source: Source) -> Int {
  steps.sum(step => taken_by(step, source))
}

pub spec fn made(steps: [Step], well: Well) -> Int { steps.sum(step => made_by(step, well)) }

pub spec fn delivery_count(steps: [Step]) -> Int { steps.count(step => step is :deliver(_)) }

pub spec fn held(steps: [Step], well: Well) -> Int { made(steps, well) - taken(steps, :well(well)) }

// How many drops the steps take from the stock, of all dyes.
pub spec fn stock_taken(steps: [Step]) -> Int { steps.sum(step => stock_taken_by(step)) }

pub spec fn stock_taken_by(step: Step) -> Int {
  match step {
    :mix(mix) => from_stock(mix.left, mix.times) + from_stock(mix.right, mix.times)
    :deliver(delivery) => from_stock(delivery.from, delivery.drops)
  }
}

pub spec fn from_stock(source: Source, drops: Int) -> Int {
  if source is :stock(_) { drops } else { 0 }
}

pub proof fn taken_is_bounded(steps: [Step], source: Source) {
  claim 0 <= taken(steps, source) <= 2 * max_drops * steps.size
}
