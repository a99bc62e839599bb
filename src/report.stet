// Writes a schedule out for the user.
import unicode
import ./blend { Blend, Leeway, Target, hundred_percent }
import ./composition { Composition, whole }
import ./dispenser { Dispenser, Drops }
import ./numbering { AsPlanned, Numbering }
import ./numbers
import ./order { Order }
import ./plan { Source, Step }
import ./schedule { Schedule }
import ./tray

// Passes the report to `print` a piece at a time, since it can be far longer than the order.
pub fn write<E>(schedule: Schedule, print: fn([u8]) fails E, reuse_wells: Bool = false) {
  wells = schedule.outcome.wells
  if reuse_wells {
    fitted = tray.fit(schedule.steps, wells)
    needed = fitted.count()  // Reading this now frees the tray before the stock's table is built.
    write_plan(schedule, fitted, print)
    write_summary(schedule, print)
    print(wells_line(needed))
  } else {
    write_plan(schedule, AsPlanned { well_count: wells.size }, print)
    write_summary(schedule, print)
  }
}

fn write_plan<E>(schedule: Schedule, numbering: any Numbering, print: fn([u8]) fails E) {
  order = schedule.order
  outcome = schedule.outcome
  write_section("Steps", schedule.steps.size, print, (edit out, at) => {
    out.add("  {at + 1}. ")
    add_step(edit out, schedule.steps[at], order, outcome.wells, numbering)
  })

  write_section("\nDelivered", order.blends.size, print, (edit out, at) => {
    add_blend(edit out, order.blends[at], outcome.delivered[at], order.dyes)
  })

  write_section("\nWaste", numbering.count(), print, (edit out, at) => {
    number = at + 1
    add_waste(edit out, number, outcome.wells[numbering.last_well(number)], order.dyes)
  })
}

fn write_summary<E>(schedule: Schedule, print: fn([u8]) fails E) {
  order = schedule.order
  outcome = schedule.outcome
  print("\nStock, in drops\n{stock_table(schedule)}\n")
  print(totals_line(outcome))
  print(saving_line(schedule))
  if made_separately_line(schedule) is some(line) { print(line) }
  for at, blend in order.blends {
    if warning_line(blend, outcome.delivered[at].contents, order.dyes) is some(line) { print(line) }
  }
}

// Prints a heading, and then the lines that `add_item` adds for each item, if there are any.
fn write_section<E>(
  heading: Str,
  item_count: Size,
  print: fn([u8]) fails E,
  add_item: fn(edit Text, Size),
) {
  print("{heading}\n")
  var lines = "", is_empty = true
  for at in 0..item_count {
    lines.clear()
    add_item(edit lines, at)
    if not lines.is_empty() { is_empty = false }
    print(lines)
  }

  if is_empty { print("  none\n") }
}

fn add_step(edit out: Text, step: Step, order: Order, wells: [Drops], numbering: any Numbering) {
  match step {
    :mix(mix) => {
      out.add("mix {mix.times} x (")
      add_source(edit out, mix.left, order.dyes, numbering)
      out.add(" + ")
      add_source(edit out, mix.right, order.dyes, numbering)
      out.add(") -> {2 * mix.times} in #{numbering.number_of(mix.into)}: ")
      add_composition(edit out, wells[mix.into].contents, order.dyes)
    }
    :deliver(delivery) => {
      out.add("deliver {delivery.drops} from ")
      add_source(edit out, delivery.from, order.dyes, numbering)
      out.add(" as {order.blends[delivery.blend].name}")
    }
  }

  out.push('\n')
}

// A well can't be mistaken for a dye, since no name has a #.
fn add_source(edit out: Text, source: Source, dyes: [Text], numbering: any Numbering) {
  match source {
    :stock(dye) => out.add(dyes[dye])
    :well(well) => out.add("#{numbering.number_of(well)}")
  }
}

fn add_composition(edit out: Text, contents: Composition, dyes: [Text]) {
  for i, part in contents.parts {
    if i > 0 { out.add(", ") }
    out.add("{dyes[part.dye]} ")
    numbers.add_fraction(edit out, part.share)
  }
}

fn add_blend(edit out: Text, blend: Blend, drops: Drops, dyes: [Text]) {
  tolerance = numbers.tolerance_text(blend.target.tolerance)
  out.add("  {blend.name}: {count_text(drops.count)}, within {tolerance}\n")
  for wanted in blend.target.ingredients {
    share = drops.contents.share(wanted.dye)
    out.add("    {dyes[wanted.dye]} ")
    numbers.add_fraction(edit out, share)
    out.add(" = ")
    numbers.add_share_percent(edit out, share)
    out.add(" (wanted {weight_text(wanted.weight, blend.target)}{leeway_text(wanted.leeway)})\n")
  }
}

// A Target doesn't record how its amounts were written, but percentages always add up to
// `hundred_percent`. Parts only do if there are 10^18, and then the percentages say just the same.
fn weight_text(weight: Int, target: Target) -> Text {
  if target.total == hundred_percent { return numbers.percent_text(weight) }
  "{weight} in {target.total}"
}

fn leeway_text(leeway: Leeway) -> Text {
  match leeway {
    :usual => ""
    :own(tolerance) => ", within {numbers.tolerance_text(tolerance)}"
    :rest => ", the rest"
  }
}

fn add_waste(edit out: Text, number: Int, drops: Drops, dyes: [Text]) {
  if drops.count == 0 { return }
  out.add("  {drops.count} in #{number}: ")
  add_composition(edit out, drops.contents, dyes)
  out.push('\n')
}

fn stock_table(schedule: Schedule) -> Text {
  dyes = schedule.order.dyes
  outcome = schedule.outcome
  delivered = dispenser.amounts(outcome.delivered, dyes.size)
  wasted = dispenser.amounts(outcome.wells, dyes.size)

  var rows: List<List<Text>> = [["  dye", "used", "delivered", "wasted", "if separate"]]
  for dye, name in dyes {
    rows.push([
      "  {name}",
      "{outcome.stock_used[dye]}",
      numbers.drops_text(delivered[dye]),
      numbers.drops_text(wasted[dye]),
      "{schedule.stock_if_separate[dye]}",
    ])
  }

  unicode.format_table(rows, [:left, :right, :right, :right, :right])
}

fn totals_line(outcome: Dispenser) -> Text {
  used = outcome.stock_used.sum()
  delivered = outcome.delivered.sum(drops => drops.count)
  wasted = outcome.wells.sum(drops => drops.count)
  "Used {count_text(used)} of stock: {delivered} delivered and {wasted} wasted.\n"
}

fn saving_line(schedule: Schedule) -> Text {
  spec saving = schedule.stock_if_separate.sum() - schedule.outcome.stock_used.sum()
  claim result == "Sharing saves {count_text(saving)}.\n"

  used = schedule.outcome.stock_used.sum()
  "Sharing saves {count_text(schedule.stock_if_separate.sum() - used)}.\n"
}

fn made_separately_line(schedule: Schedule) -> Text? {
  if schedule.made_separately.is_empty() { return none }
  names = schedule.made_separately.map(at => schedule.order.blends[at].name).join(" ")
  "Made separately, since sharing would take more of some dye: {names}\n"
}

fn warning_line(blend: Blend, delivered: Composition, dyes: [Text]) -> Text? {
  left_out = blend.target.left_out_of(delivered)
  if left_out.is_empty() { return none }
  "Warning: left out of {blend.name}: {left_out.map(dye => dyes[dye]).join(" ")}\n"
}

fn wells_line(count: Size) -> Text {
  if count == 1 { "Needs 1 well.\n" } else { "Needs {count} wells.\n" }
}

fn count_text(drops: i128) -> Text {
  if drops == 1 { "1 drop" } else { "{drops} drops" }
}
