import random
import ./composition
import ./report_helpers { pinned, report_for }
import ./samples { deliver_step, mix_step }

const water = Source.stock(0)

fn fill(well: Well) -> Step { mix_step(water, water, into: well) }

// How many drops are in each well after these steps.
fn counts_after(steps: [Step]) -> List<Int> {
  var counts = List<Int>()
  for step in steps {
    match step {
      :mix(mix) => {
        if mix.left is :well(well) { counts[well] -= mix.times }
        if mix.right is :well(well) { counts[well] -= mix.times }
        if mix.into == counts.size { counts.push(0) }
        counts[mix.into] += 2 * mix.times
      }
      :deliver(delivery) => if delivery.from is :well(well) { counts[well] -= delivery.drops }
    }
  }

  counts
}

fn tray_for(steps: [Step]) -> Tray {
  fit(steps, counts_after(steps).map(count => Drops { contents: composition.pure(0), count }))
}

test "a place is free after a delivery or a mix takes its last drop, but not for that mix" {
  expect tray_for([fill(0), deliver_step(:well(0), 2), fill(1)]).places == [0, 0]
  expect tray_for([fill(0), mix_step(:well(0), water, into: 1, times: 2), fill(2)]).places
    == [0, 1, 0]
}

test "the lowest free place is taken, whenever it was freed" {
  freed = each([0, 1, 2], [2, 1, 0], [1, 0, 2]).map(well => deliver_step(:well(well), 2))
  tray = tray_for([fill(0), fill(1), fill(2)] + freed + [fill(3), fill(4)])
  expect tray.places == [0, 1, 2, 0, 1] and tray.occupants == [3, 4, 2]
}

test "a well with waste in it keeps its place" {
  expect tray_for([fill(0), deliver_step(:well(0), 1), fill(1)]).places == [0, 1]
  expect tray_for([fill(0), fill(1)]).places == [0, 1]
}

test "a well that will be topped up keeps its place, even while it's empty" {
  expect tray_for([
    fill(0),
    deliver_step(:well(0), 2),
    fill(1),
    fill(0),
    deliver_step(:well(0), 2),
    fill(2),
  ]).places == [0, 1, 0]
}

test "a well that's both sides of a mix is freed once" {
  expect tray_for([fill(0), mix_step(:well(0), :well(0), into: 1), fill(2), fill(3)]).places
    == [0, 1, 0, 2]
}

fn takes_from(step: Step, well: Well) -> Bool {
  match step {
    :mix(mix) => mix.left == :well(well) or mix.right == :well(well)
    :deliver(delivery) => delivery.from == :well(well)
  }
}

// Tries each place in turn, and searches the rest of the plan for the wells that have been there.
fn plain_places(steps: [Step]) -> List<Int> {
  waste = counts_after(steps)
  var places = List<Int>()
  for at, step in steps {
    if step is :mix(mix) and mix.into == places.size {
      var taken = Set<Int>(), lowest = 0
      for well, place in places {
        if waste[well] > 0 or steps[at..].any(later => takes_from(later, well)) { taken.add(place) }
      }

      while taken.has(lowest) { lowest += 1 }
      places.push(lowest)
    }
  }

  places
}

fn any_source(edit rng: random.Rng, steps: [Step]) -> Source {
  var sources: List<Source> = [water]
  for well, count in counts_after(steps) {
    if count > 0 { sources.push(:well(well)) }
  }

  sources[rng.below(sources.size)]
}

// These plans top up any well, even one that's empty or is a side of the mix.
test "any plan gets the places that a plain search finds" (seed: u32) {
  var rng = random.new(seed), steps = List<Step>()
  for _ in 0..rng.below(60) {
    (left, right) = (any_source(edit rng, steps), any_source(edit rng, steps))
    well_count = counts_after(steps).size
    steps.push(match rng.below(4) {
      0 => deliver_step(left, 1 + rng.below(2))
      1 => mix_step(left, right, into: rng.below(well_count + 1))
      else => mix_step(left, right, into: well_count)
    })

    if counts_after(steps).any(count => count < 0) { _ = steps.pop() }
  }

  expect tray_for(steps).places == plain_places(steps)
}

test "a chain of mixes takes turns in two wells" {
  printed = report_for(
    """
      stock red water
      blend pink 8 drops red 1 water 7 within 0%
      """,
    reuse_wells: true,
  )

  expect printed.contains("mix 4 x (water + #2) -> 8 in #1:")
  expect printed.ends_with("Needs 2 wells.\n")
  expect printed == pinned("chain_in_two_wells")
}

test "without the option, it takes three" {
  printed = report_for("""
    stock red water
    blend pink 8 drops red 1 water 7 within 0%
    """)

  expect printed.contains("mix 4 x (water + #2) -> 8 in #3:")
  expect not printed.contains("Needs")
  expect printed == pinned("chain_in_three_wells")
}

test "a spare keeps its well until a later blend takes it" {
  printed = report_for(
    """
      stock red blue water
      blend pink 1 drop red 1 water 1 within 0%
      blend plum 8 drops red 31% blue 25% water rest within 2%rel
      blend sky 2 drops blue 1 water 1 within 0%
      """,
    reuse_wells: true,
  )

  // Pink's spare is in #1 until step 4.
  expect printed.contains("3. mix 2 x (red + blue) -> 4 in #2:")
  expect printed.contains("5. mix 2 x (water + #3) -> 4 in #1:")
  expect printed == pinned("spare_keeps_its_well")
}

test "a mix that tops up a well still does" {
  printed = report_for(
    """
      stock red blue water
      blend pink 1 drop red 1 blue 1 water 2 within 0%
      blend slate 6 drops red 1 blue 5 water 2 within 0%
      """,
    reuse_wells: true,
  )

  expect printed.contains("deliver 1 from #2 as pink\n  4. mix 1 x (#1 + water) -> 2 in #2:")
  expect printed == pinned("top_up_keeps_its_well")
}

test "one well can do for several blends" {
  printed = report_for(
    """
      stock red blue water
      blend pink 2 drops red 1 water 1 within 0%
      blend sky 4 drops blue 1 water 1 within 0%
      blend violet 1 drop red 1 blue 1 within 0%
      """,
    reuse_wells: true,
  )

  expect printed.ends_with("Needs 1 well.\n")
  expect printed == pinned("one_well")
}

test "a spare drop that's never used doesn't get into a later blend" {
  printed = report_for(
    """
      stock red blue water
      blend pink 1 drop red 1 water 1 within 0%
      blend sky 2 drops blue 1 water 1 within 0%
      """,
    reuse_wells: true,
  )

  expect printed.starts_with("""
    Steps
      1. mix 1 x (red + water) -> 2 in #1: red 1/2, water 1/2
      2. deliver 1 from #1 as pink
      3. mix 1 x (blue + water) -> 2 in #2: blue 1/2, water 1/2
      4. deliver 2 from #2 as sky
    """)

  expect printed.contains("Waste\n  1 in #1: red 1/2, water 1/2\n\n")
  expect printed.ends_with("Needs 2 wells.\n")
}

test "a blend that's made separately isn't mixed with an earlier spare, even of the same dyes" {
  printed = report_for(
    """
      stock red blue water
      blend sky 2 drops blue 5 water 3 within 0%
      blend mauve 1 drop red 6 blue 3 water 7 within 0%
      """,
    reuse_wells: true,
  )

  expect printed.contains("6. mix 1 x (blue + water) -> 2 in #4: blue 1/2, water 1/2\n")
  expect printed.contains("Waste\n  1 in #1: blue 1/2, water 1/2\n")
  expect printed.ends_with("of some dye: mauve\nNeeds 7 wells.\n")
}

test "a well has no capacity" {
  expect report_for("stock a b\nblend x 1000000 drops a 1 b 1 within 0%", reuse_wells: true)
    .ends_with("Needs 1 well.\n")
}
