import random
import ./composition
import ./samples { deliver_step, mix_step }

const water = Source.stock(0)

fn fill(well: Well) -> Step { mix_step(water, water, into: well) }

// How many drops are in each well after these steps.
fn counts_after(steps: [Step]) -> List<Int> {
  var counts = List<Int>()
  for step in steps {
    match step {
      :mix(mix) => {
        if mix.left is :well(well) { counts[well] -= mix.times }
        if mix.right is :well(well) { counts[well] -= mix.times }
        if mix.into == counts.size { counts.push(0) }
        counts[mix.into] += 2 * mix.times
      }
      :deliver(delivery) => if delivery.from is :well(well) { counts[well] -= delivery.drops }
    }
  }

  counts
}

fn tray_for(steps: [Step]) -> Tray {
  fit(steps, counts_after(steps).map(count => Drops { contents: composition.pure(0), count }))
}

test "a place is free after a delivery or a mix takes its last drop, but not for that mix" {
  expect tray_for([fill(0), deliver_step(:well(0), 2), fill(1)]).places == [0, 0]
  expect tray_for([fill(0), mix_step(:well(0), water, into: 1, times: 2), fill(2)]).places
    == [0, 1, 0]
}

test "the lowest free place is taken, whenever it was freed" {
  freed = each([0, 1, 2], [2, 1, 0], [1, 0, 2]).map(well => deliver_step(:well(well), 2))
  tray = tray_for([fill(0), fill(1), fill(2)] + freed + [fill(3), fill(4)])
  expect tray.places == [0, 1, 2, 0, 1] and tray.occupants == [3, 4, 2]
}

test "a well with waste in it keeps its place" {
  expect tray_for([fill(0), deliver_step(:well(0), 1), fill(1)]).places == [0, 1]
  expect tray_for([fill(0), fill(1)]).places == [0, 1]
}

test "a well that will be topped up keeps its place, even while it's empty" {
  expect tray_for([
    fill(0),
    deliver_step(:well(0), 2),
    fill(1),
    fill(0),
    deliver_step(:well(0), 2),
    fill(2),
  ]).places == [0, 1, 0]
}

test "a well that's both sides of a mix is freed once" {
  expect tray_for([fill(0), mix_step(:well(0), :well(0), into: 1), fill(2), fill(3)]).places
    == [0, 1, 0, 2]
}

fn takes_from(step: Step, well: Well) -> Bool {
  match step {
    :mix(mix) => mix.left == :well(well) or mix.right == :well(well)
    :deliver(delivery) => delivery.from == :well(well)
  }
}

// Tries each place in turn, and searches the rest of the plan for the wells that have been there.
fn plain_places(steps: [Step]) -> List<Int> {
  waste = counts_after(steps)
  var places = List<Int>()
  for at, step in steps {
    if step is :mix(mix) and mix.into == places.size {
      var taken = Set<Int>(), lowest = 0
      for well, place in places {
        if waste[well] > 0 or steps[at..].any(later => takes_from(later, well)) { taken.add(place) }
      }

      while taken.has(lowest) { lowest += 1 }
      places.push(lowest)
    }
  }

  places
}

fn any_source(edit rng: random.Rng, steps: [Step]) -> Source {
  var sources: List<Source> = [water]
  for well, count in counts_after(steps) {
    if count > 0 { sources.push(:well(well)) }
  }

  sources[rng.below(sources.size)]
}

// These plans top up any well, even one that's empty or is a side of the mix.
test "any plan gets the places that a plain search finds" (seed: u32) {
  var rng = random.new(seed), steps = List<Step>()
  for _ in 0..rng.below(60) {
    (left, right) = (any_source(edit rng, steps), any_source(edit rng, steps))
    well_count = counts_after(steps).size
    steps.push(match rng.below(4) {
      0 => deliver_step(left, 1 + rng.below(2))
      1 => mix_step(left, right, into: rng.below(well_count + 1))
      else => mix_step(left, right, into: well_count)
    })

    if counts_after(steps).any(count => count < 0) { _ = steps.pop() }
  }

  expect tray_for(steps).places == plain_places(steps)
}
