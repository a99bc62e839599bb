import random
import ./blend { Blend }
import ./composition { whole }
import ./dispenser { Dispenser }
import ./order { Order }
import ./samples { pieces, ratio, target, twins }

const dye_count = 4

fn request(numbers: [Int], drops: Int) -> Request { Request { contents: ratio(numbers), drops } }

// Runs a plan against an order that asks for exactly these compositions.
fn carry_out(requests: [Request], steps: [Step]) -> Dispenser {
  blends = requests.map(wanted => {
    weights = List.filled_by(dye_count, dye => {
      wanted.contents.share(dye) >> (composition.max_depth - wanted.contents.depth())
    })

    Blend { name: "blend", drops: wanted.drops, target: target(weights, 0) }
  })

  dispenser.run(Order { dyes: List.filled(dye_count, "dye"), blends }, steps)
}

fn stock_separately(requests: [Request]) -> List<Int> {
  carry_out(requests, all_separately(requests)).stock_used.map(count => Int(count))
}

fn stock_shared(requests: [Request]) -> List<Int> {
  carry_out(requests, shared(requests)).stock_used.map(count => Int(count))
}

fn stock_partly_shared(requests: [Request]) -> List<Int> {
  carry_out(requests, partly_shared(requests).steps).stock_used.map(count => Int(count))
}

test "a tree, worked by hand" {
  // 5/16 is 0.0101 in binary, and 11/16 is 0.1011.
  wanted = request([5, 11], 1)
  tree: List<Step> = [
    :mix(Mix { left: :stock(0), right: :stock(1), times: 1, into: 0 }),
    :mix(Mix { left: :stock(1), right: :well(0), times: 1, into: 1 }),
    :mix(Mix { left: :stock(0), right: :well(1), times: 1, into: 2 }),
    :mix(Mix { left: :stock(1), right: :well(2), times: 1, into: 3 }),
    :deliver(Delivery { blend: 0, from: :well(3), drops: 1 }),
  ]

  expect shared([wanted]) == tree and plan_separately(wanted).steps == tree
}

test "a separate plan gives each request new wells" {
  expect all_separately([request([1, 1], 1), request([0, 1], 2), request([1, 3], 1)]) == [
    :mix(Mix { left: :stock(0), right: :stock(1), times: 1, into: 0 }),
    :deliver(Delivery { blend: 0, from: :well(0), drops: 1 }),
    :deliver(Delivery { blend: 1, from: :stock(1), drops: 2 }),
    :mix(Mix { left: :stock(0), right: :stock(1), times: 1, into: 1 }),
    :mix(Mix { left: :stock(1), right: :well(1), times: 1, into: 2 }),
    :deliver(Delivery { blend: 2, from: :well(2), drops: 1 }),
  ]
}

test "a pure dye comes straight from the stock" {
  expect shared([request([0, 1], 9)])
    == [:deliver(Delivery { blend: 0, from: :stock(1), drops: 9 })]
}

test "a large quantity takes no more steps, and a round one wastes nothing" {
  requests = [request([5, 11], 16_000_000_000)]
  expect all_separately(requests).size == 5
  expect stock_separately(requests) == [5_000_000_000, 11_000_000_000, 0, 0]
}

test "only a shared plan uses another blend's spare drops" {
  requests = [request([1, 3], 1), request([3, 1], 1), request([1, 3], 1)]
  expect stock_separately(requests) == [4, 5, 0, 0]
  expect stock_shared(requests) == [2, 2, 0, 0]
}

test "a spare drop counts toward a larger quantity" {
  expect stock_shared([request([1, 1], 1), request([1, 1], 3)]) == [2, 2, 0, 0]
}

test "two spare drops make a new blend with no stock" {
  // 5/16 leaves 1/2, 1/4 and 5/8, and 7/16 is halfway between the last two.
  first = request([5, 11], 2)
  expect stock_shared([first, request([7, 9], 2)]) == stock_shared([first])
}

test "a spare drop replaces part of a tree" {
  // The first leaves a 1:1:0 and a 1:1:2. That and a new 0:1:0:1 give the second.
  requests = [request([1, 1, 2], 1), request([1, 3, 2, 2], 1)]
  expect stock_shared(requests) == [1, 2, 1, 1] and stock_separately(requests) == [2, 3, 2, 1]
}

test "a spare drop is still used after another has been made with the same fingerprint" {
  first = Request { contents: twins.0, drops: 1 }
  second = Request { contents: twins.1, drops: 1 }

  // Each leaves a spare of itself, so making both again takes only the two deliveries.
  expect shared([first, second, first, second]).size == shared([first, second]).size + 2
  expect stock_shared([first, second, second, first]) == stock_shared([first, second])
}

// These are shallow and few, so that requests often have a composition in common.
type SmallDepth = Int where 0 <= it <= 6
type FewDrops = Int where 1 <= it <= 9
data Sample { depth: SmallDepth, cuts: [u64; 3], drops: FewDrops }

fn requests_of(samples: [Sample]) -> List<Request> {
  samples.map(sample => request(pieces(1 << sample.depth, sample.cuts), sample.drops))
}

// What the plain trees take, with no reuse at all: a bit that's worth 2^-n of a drop goes into a
// mix that's n before the end, which is done 2^-n times for each drop, rounded up.
fn stock_of_plain_trees(requests: [Request], dye: Size) -> Int {
  var total = 0
  for wanted in requests {
    for n in 0..=composition.max_depth {
      if (wanted.contents.share(dye) & (whole >> n)) != 0 { total += wanted.drops.ceil_div(1 << n) }
    }
  }

  total
}

test "each plan can be carried out, and takes no more than the plain trees" (
  samples: List<Sample>,
) {
  requests = requests_of(samples)
  for stock in [stock_separately(requests), stock_shared(requests), stock_partly_shared(requests)] {
    for dye, used in stock { expect used <= stock_of_plain_trees(requests, dye) }
  }
}

test "the separate plan takes what each request takes by itself" (samples: List<Sample>) {
  requests = requests_of(samples)
  for dye, used in stock_separately(requests) {
    expect used == requests.sum(wanted => stock_shared([wanted])[dye])
  }
}

// Sharing would cost the second one more drop of dye 0, and save it one of dye 2.
const plum = request([2, 1, 1], 2)
const mauve = request([3, 3, 2], 1)

test "a request that shares badly is made separately, and the attempt leaves nothing" {
  expect stock_shared([plum, mauve]) == [3, 2, 1, 0]
    and stock_separately([plum, mauve]) == [2, 2, 2, 0]
  expect partly_shared([plum, mauve])
    == PartlyShared { steps: all_separately([plum, mauve]), made_separately: [1] }
}

test "later requests use the spares that it passed over, and those that it left" {
  later = request(each([0, 1, 1], [1, 1, 2], [3, 3, 2]), 1)
  expect stock_partly_shared([plum, mauve, later]) == [2, 2, 2, 0]
}

test "if it leaves a spare like one that it passed over, a later request uses one of them" {
  requests = [request([3, 5, 8], 2), request([3, 7, 6], 1)]
  half = request([1, 1], 1)
  waste = carry_out(requests, partly_shared(requests).steps).wells.filter(drops => drops.count > 0)
  expect waste.count(drops => drops.contents == half.contents) == 2
  expect stock_partly_shared(requests + [half]) == stock_partly_shared(requests)
}

// The plain version tries each request on a copy of the planner, and has the dispenser count the
// stock from the start each time. It makes a request separately by hiding the spares from it.
fn plain_partly_shared(requests: [Request]) -> PartlyShared {
  var planner = Planner { requests: proof_only(requests) }, made_separately = List<Size>()
  for blend, wanted in requests {
    var tried = copy planner
    tried.deliver(blend, wanted)
    used = carry_out(requests[..blend + 1], tried.steps).stock_used
    limits = stock_separately(requests[..blend + 1])
    if dye_count.all_below(dye => used[dye] <= limits[dye]) {
      planner = tried
      continue
    }

    passed_over = replace(edit planner.spares, Spares.new())
    planner.deliver(blend, wanted)
    left = replace(edit planner.spares, passed_over)
    planner.spares.add_all(left, 0)
    made_separately.push(blend)
  }

  PartlyShared { steps: planner.steps, made_separately }
}

test "the partly shared plan agrees with a plain version" (samples: List<Sample>) {
  requests = [plum, mauve] + requests_of(samples)
  expect partly_shared(requests) == plain_partly_shared(requests)
}

// Savings soon build up, so it's short orders that have requests that are made separately.
test "it also does for many short orders" {
  var rng = random.new(1), separately = 0
  for _ in 0..1000 {
    requests = List.filled_by(6, _ => {
      request(pieces(8 << rng.below(3), [rng.next(), rng.next(), rng.next()]), 1 + rng.below(3))
    })

    planned = partly_shared(requests)
    expect planned == plain_partly_shared(requests)
    separately += planned.made_separately.size
  }

  expect separately >= 100
}

// Orders one more drop of each that the plan leaves over, the newest first. Each has to come from
// its own well, with no more mixes.
fn check_leftovers_are_used(requests: [Request]) {
  var steps = partly_shared(requests).steps, more = List<Request>()
  wells = carry_out(requests, steps).wells
  var left_over = Set<Well>()
  for step in reverse steps {
    if step is :mix(mix) and wells[mix.into].count > 0 { left_over.add(mix.into) }
  }

  for well in left_over {
    steps.push(:deliver(Delivery { blend: requests.size + more.size, from: :well(well), drops: 1 }))
    more.push(Request { contents: wells[well].contents, drops: 1 })
  }

  expect partly_shared(requests + more).steps == steps
}

// The last two are made separately, and each of the three leaves a spare of `ratio([1, 1])`.
const piling_up: List<Request> = [
  request([3, 5, 8], 2),
  request([3, 7, 6], 1),
  request([5, 15, 12], 2),
]

test "every drop that's left over is used by a request for it, the newest first" (
  samples: List<Sample>,
) {
  check_leftovers_are_used(each(List<Request>(), piling_up) + requests_of(samples))
}
