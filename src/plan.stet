// The steps that the dispenser can take. A plan is a list of them.
part plan_rules

import ./blend { Quantity, max_drops }
import ./composition { Composition, Dye, share_in, whole }

// What a plan has to make for one blend.
pub data Request { contents: Composition, drops: Quantity }

// A well holds drops of one composition. Wells are numbered in the order that they're first filled.
pub type Well = Size
pub type Source = stock(Dye) | well(Well)

// Each time, this merges one drop from each side, and splits the result into two drops.
pub data Mix { left: Source, right: Source, times: Quantity, into: Well }

// `blend` is a position in the order.
pub data Delivery { blend: Size, from: Source, drops: Quantity }

pub type Step = mix(Mix) | deliver(Delivery)

// Where a step of one blend's separate plan goes in a longer plan, in which that blend has this
// position and its wells start at `first_well`.
pub fn moved(step: Step, blend: Size, first_well: Well) -> Step {
  match step {
    :mix(mix) => :mix(Mix {
      left: moved_source(mix.left, first_well),
      right: moved_source(mix.right, first_well),
      times: mix.times,
      into: first_well + mix.into,
    })
    :deliver(delivery) => :deliver(Delivery {
      blend,
      from: moved_source(delivery.from, first_well),
      drops: delivery.drops,
    })
  }
}

pub fn moved_source(source: Source, first_well: Well) -> Source {
  if source is :well(well) { :well(first_well + well) } else { source }
}
