// Plans the mixes that make some compositions. The dispenser checks every plan, so a mistake here
// can't reach the user as a wrong blend.
import ./blend { Quantity }
import ./composition { Composition }
import ./plan { Delivery, Mix, Request, Source, Step, Well }
import ./spares { Spares }

type Planner { steps: List<Step> = [], well_count: Size = 0, spares: Spares = Spares.new() }

// Makes each request as if it were the only one.
pub fn separate(requests: [Request]) -> List<Step> {
  var planner = Planner {}
  for blend, request in requests {
    planner.spares.clear()
    planner.deliver(blend, request)
  }

  take planner.steps
}

// Lets each request use the drops that those before it left over.
pub fn shared(requests: [Request]) -> List<Step> {
  var planner = Planner {}
  for blend, request in requests { planner.deliver(blend, request) }
  take planner.steps
}

fn Planner.deliver(edit self, blend: Size, request: Request) {
  from = @obtain(request.contents, request.drops)
  @steps.push(:deliver(Delivery { blend, from, drops: request.drops }))
}

// Adds the steps that make `count` drops, and returns where they are. They're set aside for the
// caller. Each call asks only for a spare or for shallower compositions, so the recursion ends
// within about 60 levels.
fn Planner.obtain(edit self, wanted: Composition, count: Quantity) -> Source {
  if wanted.pure_dye() is some(dye) { return :stock(dye) }

  spare_well = @spares.remove(wanted)
  if spare_well is some(well) and count == 1 { return :well(well) }

  missing = if spare_well is none { count } else { count - 1 }
  times = missing.ceil_div(2)
  (left, right) = @obtain_inputs(wanted, times)
  into = spare_well else @new_well()
  @steps.push(:mix(Mix { left, right, times, into }))
  if 2 * times > missing { @spares.add(wanted, into) }
  :well(into)
}

fn Planner.obtain_inputs(edit self, wanted: Composition, times: Quantity) -> (Source, Source) {
  // A spare is a single drop, so it can only replace the tree if there's a single mix to do.
  if times == 1 and @spares.remove_best_side(wanted) is some(shortcut) {
    return (:well(shortcut.well), @obtain(shortcut.rest, 1))
  }

  (left, right) = wanted.halves()
  left_source = @obtain(left, times)
  (left_source, @obtain(right, times))
}

fn Planner.new_well(edit self) -> Well {
  @well_count += 1
  @well_count - 1
}
