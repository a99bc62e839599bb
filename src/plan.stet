// The steps that the dispenser can take. A plan is a list of them.
part plan_rules

import ./blend { Quantity, max_drops }
import ./composition { Composition, Dye, share_in, whole }

// What a plan has to make for one blend.
pub data Request { contents: Composition, drops: Quantity }

// A well holds drops of one composition. Wells are numbered in the order that they're first filled.
pub type Well = Size
pub type Source = stock(Dye) | well(Well)

// Each time, this merges one drop from each side, and splits the result into two drops.
pub data Mix { left: Source, right: Source, times: Quantity, into: Well }

// `blend` is a position in the order.
pub data Delivery { blend: Size, from: Source, drops: Quantity }

pub type Step = mix(Mix) | deliver(Delivery)

// Where a step of one blend's separate plan goes in a longer plan, in which that blend has this
// position and its wells start at `first_well`.
pub fn moved(step: Step, blend: Size, first_well: Well) -> Step {
  match step {
    :mix(mix) => :mix(Mix {
      left: moved_source(mix.left, first_well),
      right: moved_source(mix.right, first_well),
      times: mix.times,
      into: first_well + mix.into,
    })
    :deliver(delivery) => :deliver(Delivery {
      blend,
      from: moved_source(delivery.from, first_well),
      drops: delivery.drops,
    })
  }
}

pub fn moved_source(source: Source, first_well: Well) -> Source {
  if source is :well(well) { :well(first_well + well) } else { source }
}

// How many drops a step takes from a source.
pub spec fn taken_by(step: Step, source: Source) -> Int {
  match step {
    :mix(mix) => (if mix.left == source { mix.times } else { 0 })
      + (if mix.right == source { mix.times } else { 0 })
    :deliver(delivery) => if delivery.from == source { delivery.drops } else { 0 }
  }
}

// How many drops a step puts in a well.
pub spec fn made_by(step: Step, well: Well) -> Int {
  if step is :mix(mix) and mix.into == well { 2 * mix.times } else { 0 }
}

pub spec fn taken(steps: [Step], source: Source) -> Int {
  steps.sum(step => taken_by(step, source))
}

pub spec fn made(steps: [Step], well: Well) -> Int { steps.sum(step => made_by(step, well)) }

// No drop is used twice or before it exists: up to and including any step, no more drops have been
// taken from a well than the steps before that one put there.
pub spec fn never_overdraws(steps: [Step]) -> Bool {
  every at in 0..steps.size {
    every well: Well {
      taken(steps[..at + 1], :well(well)) <= made(steps[..at], well)
    }
  }
}
