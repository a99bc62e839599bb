// Checks the rules on the printed report, as a user with a real dispenser would: it follows the
// steps one drop at a time, in its own arithmetic, and uses nothing of the planner or dispenser.
import big { Integer }
import random
import ./report_helpers { report_for }
import ./samples { pieces }
import ./schedule

const dyes: List<Text> = ["red", "blue", "gold", "black", "white", "water"]

// A drop is its amount of each dye, in units of 1 / full.
const full = 1 << 60
type Drop = List<Int>

type FewDrops = Int where 1 <= it <= 20
type Places = Int where 0 <= it <= 16
type Digits = Int where 1 <= it <= 100

// A blend of 10^18 parts is reported in percentages, and has a test of its own in report.tests.
type Parts = Int where 1 <= it < 1_000_000_000_000_000_000
type Unit = percent(Places) | parts(Parts)
type Cuts = List<u64> where it.size <= 5

// A tolerance of `digits / 10^places` percent.
data Limit { digits: Digits, places: Places, is_relative: Bool = false }

type DyeNumber = Int where 0 <= it < 6

// An exception or a rest that the blend can't have isn't written in the order.
data Wish {
  unit: Unit,
  cuts: Cuts,
  drops: FewDrops,
  tolerance: Limit,
  exceptions: [Limit?; 6] = [none; 6],
  rest: DyeNumber? = none,
}

// Writes `digits / 10^places` percent, with no zeros to spare.
fn percent_word(digits: Int, places: Int) -> Text {
  if places == 0 { return "{digits}%" }
  if digits % 10 == 0 { return percent_word(digits / 10, places - 1) }
  "{digits / 10.pow(places)}.{(digits % 10.pow(places)).zero_pad(places)}%"
}

fn Wish.total(self) -> Int {
  match @unit {
    :percent(places) => 100 * 10.pow(places)
    :parts(total) => total
  }
}

fn Wish.weights(self) -> List<Int> {
  weights = pieces(@total(), @cuts)
  List.filled(dyes.size - weights.size, 0) + weights
}

fn Limit.word(self) -> Text {
  "{percent_word(@digits, @places)}{if @is_relative { "rel" } else { "" }}"
}

fn Wish.is_rest(self, dye: Int) -> Bool {
  @unit is :percent(_) and @rest is some(rest) and rest == dye
}

fn Wish.exception(self, dye: Int) -> Limit? {
  if @is_rest(dye) or @weights()[dye] == 0 { none } else { @exceptions[dye] }
}

fn Wish.amount_word(self, weight: Int) -> Text {
  if @unit is :percent(places) { percent_word(weight, places) } else { "{weight}" }
}

fn product(factors: [Int]) -> Integer {
  var total = Integer.from_int(1)
  for factor in factors { total = total.mul_int(factor) }
  total
}

fn Wish.allows(self, amount: Int, dye: Int) -> Bool {
  weight = @weights()[dye]
  limit = @exception(dye) else @tolerance
  error = product([amount, @total()]).sub(product([weight, full])).abs()
  allowed = product([limit.digits, if limit.is_relative { weight } else { @total() }, full])
  @is_rest(dye) or error.mul_int(100 * 10.pow(limit.places)).compare(allowed) <= 0
}

// What the report should say after a dye's amount.
fn Wish.remark(self, dye: Int) -> Text {
  if @is_rest(dye) { return " the rest" }
  if @exception(dye) is some(limit) { " within {limit.word()}" } else { "" }
}

fn order_text(wishes: [Wish]) -> Text {
  var text = "stock {dyes.join(" ")}\n"
  for i, wish in wishes {
    text.add("blend {i} {wish.drops} drops")
    var exceptions = ""
    for dye, weight in reverse wish.weights() {
      if weight == 0 { continue }
      text.add(" {dyes[dye]} {if wish.is_rest(dye) { "rest" } else { wish.amount_word(weight) }}")
      if wish.exception(dye) is some(limit) { exceptions.add(" {dyes[dye]} {limit.word()}") }
    }

    text.add(" within {wish.tolerance.word()}")
    text.add(if exceptions.is_empty() { "\n" } else { " except{exceptions}\n" })
  }

  text
}

// The lines under a heading, as words without punctuation.
fn section(printed: Str, heading: Str) -> List<List<Text>> {
  below = printed.cut_text("{heading}\n").1 else panic("there's no {heading}")
  lines = below.cut_text("\n\n").0.lines().filter(line => line != "  none")
  lines.map(line => line.words().map(word => Text(word.trim_chars(punctuation))))
}

const punctuation = ascii_set("(),:")

fn number(word: Str) -> Int { word.to_int() else panic("{word} isn't a number") }

fn fraction(word: Str) -> Int {
  (top, bottom) = word.cut('/')
  parts = number(bottom else "1")
  expect full % parts == 0 and number(top).gcd(parts) == 1
  number(top) * (full / parts)
}

// Whether a word such as 31.25% is this amount, to its last digit.
fn is_percent_of(word: Str, amount: Int) -> Bool {
  (units, decimals) = (word.strip_suffix("%") else return false).cut('.')
  digits = Integer.parse_decimal("{units}{decimals else ""}") else return false
  digits.mul_int(full) == product([amount, 100] + List.filled((decimals else "").size, 10))
}

fn dye_named(name: Str) -> Int {
  dyes.find_where(dye => dye == name) else panic("no dye {name}")
}

// Reads words such as `red 1/4 water 3/4`.
fn drop_of(words: [Text]) -> Drop {
  var drop = List.filled(dyes.size, 0)
  for at in 0..words.size by 2 { drop[dye_named(words[at])] = fraction(words[at + 1]) }
  drop
}

type Bench {
  wells: Map<Text, List<Drop>> = Map(),
  stock_used: List<Int> = List.filled(dyes.size, 0),
  cups: Map<Int, List<Drop>> = Map(),
  blend: Int = 0,             // the one that's being made
  old_well_count: Int = 0,    // how many wells there were at the last delivery
  reusers: Set<Int> = Set(),  // the blends that took a drop from one of those

  // The wells that held a composition when this blend started a new well for it, and that it hasn't
  // emptied since. If there are any at its delivery, it has passed over a spare.
  waiting: Set<Text> = Set(),
  passers: Set<Int> = Set(),
}

fn Bench.pick_up(edit self, source: Str) -> Drop {
  if source.strip_prefix("#") is some(well) {
    if number(well) <= @old_well_count { @reusers.add(@blend) }
    drop = @wells.get_or_insert(source, []).pop() else panic("{source} is empty")
    if @wells[source].is_empty() { @waiting.swap_remove(source) }
    return drop
  }

  @stock_used[dye_named(source)] += 1
  drop_of([source, "1"])
}

fn Bench.follow(edit self, step: [Text]) {
  match step {
    [_, "mix", times, "x", left, "+", right, "->", made, "in", well, ..] => {
      expect number(made) == 2 * number(times)
      expect @wells.has(well) or well == "#{@wells.size + 1}"
      if not @wells.has(well) {
        contents = drop_of(step[11..])
        @waiting.extend(@wells.keys().filter(other => @wells[other].has(contents)))
      }

      for _ in 0..number(times) {
        (a, b) = (@pick_up(left), @pick_up(right))
        mixed = List.filled_by(dyes.size, dye => (a[dye] + b[dye]) / 2)
        expect mixed.sum() == full and mixed == drop_of(step[11..])
        edit held = @wells.get_or_insert(well, [])
        expect held.all(drop => drop == mixed)
        held.append([mixed, mixed])
      }
    }
    [_, "deliver", count, "from", source, "as", name] => {
      for _ in 0..number(count) {
        drop = @pick_up(source)
        @cups.get_or_insert(number(name), []).push(drop)
      }

      if not @waiting.is_empty() { @passers.add(@blend) }
      @waiting.clear()
      @blend += 1
      @old_well_count = @wells.size
    }
    else => panic("this isn't a step: {step}")
  }
}

fn Bench.check_deliveries(self, wishes: [Wish], lines: [List<Text>]) {
  expect @cups.size == wishes.size
  var at = 0
  for i, wish in wishes {
    drop = @cups[i][0]
    expect @cups[i] == List.filled(wish.drops, drop)
    expect lines[at].join(" ") == "{i} {drops_phrase(wish.drops)} within {wish.tolerance.word()}"
    at += 1
    for dye, weight in wish.weights() {
      if weight == 0 {
        expect drop[dye] == 0
        continue
      }

      expect wish.allows(drop[dye], dye)
      [name, strength, "=", percent, "wanted", _, ..] = lines[at] else panic("{lines[at]}")
      expect name == dyes[dye] and fraction(strength) == drop[dye]
      expect is_percent_of(percent, drop[dye])
      out_of = if wish.unit is :parts(total) { " in {total}" } else { "" }
      expect lines[at][5..].join(" ") == "{wish.amount_word(weight)}{out_of}{wish.remark(dye)}"
      at += 1
    }
  }

  expect at == lines.size
}

fn Bench.check_waste(self, lines: [List<Text>]) {
  listed = Map.of(lines, line => (line[2], List.filled(number(line[0]), drop_of(line[3..]))))
  expect listed == @wells.filter((_, drops) => drops.size > 0)
}

// Writes the total of one dye as the stock table does, in one or two words.
fn total_words(groups: [List<Drop>], dye: Int) -> List<Text> {
  var total = i128(0)
  for drops in groups {
    for drop in drops { total += drop[dye] }
  }

  if total % full == 0 { return ["{total / full}"] }
  divisor = Int(total % full).gcd(full)
  remainder = "{total % full / divisor}/{full / divisor}"
  if total < full { [remainder] } else { ["{total / full}", remainder] }
}

fn Bench.check_stock(self, rows: [List<Text>]) {
  expect rows.size == dyes.size
  for dye, row in rows {
    used = @stock_used[dye]
    before_last: List<Text> = [dyes[dye], "{used}"]
    expect row[..row.size - 1]
      == before_last + total_words(@cups.values(), dye) + total_words(@wells.values(), dye)
    expect used <= number(row[row.size - 1])
  }
}

fn stock_rows(printed: Str) -> List<List<Text>> { copy section(printed, "Stock, in drops")[1..] }

fn drops_phrase(count: Int) -> Text {
  if count == 1 { "1 drop" } else { "{count} drops" }
}

// A line for each cup that lacks a dye which its blend lists.
fn Bench.warnings(self, wishes: [Wish]) -> Text {
  var lines = ""
  for i, wish in wishes {
    var lacking = ""
    for dye, weight in wish.weights() {
      if weight > 0 and @cups[i][0][dye] == 0 { lacking.add(" {dyes[dye]}") }
    }

    if not lacking.is_empty() { lines.add("Warning: left out of {i}:{lacking}\n") }
  }

  lines
}

// The last lines have to agree with the drops on the bench, and with the table's last column.
fn Bench.check_verdict(self, wishes: [Wish], printed: Str) {
  warnings = @warnings(wishes)
  expect printed.ends_with(warnings)

  used = @stock_used.sum()
  delivered = @cups.values().sum(drops => drops.size)
  wasted = @wells.values().sum(drops => drops.size)
  saved = stock_rows(printed).sum(row => number(row[row.size - 1])) - used
  (before, names) = printed.trim_suffix(warnings)
    .cut_text("Made separately, since sharing would take more of some dye: ")
  [.., totals, sharing] = before.lines() else panic("a report has more lines than that")

  expect used == delivered + wasted
  expect totals == "Used {drops_phrase(used)} of stock: {delivered} delivered and {wasted} wasted."
  expect sharing == "Sharing saves {drops_phrase(saved)}."

  // Only a blend that's made separately may start a new well while an exact spare is waiting.
  named = (names else "").words().map(name => number(name))
  for blend in @passers { expect named.has(blend) }
  if names is some(line) {
    expect line
      == "{@cups.keys().filter(blend => named.has(blend)).map(blend => "{blend}").join(" ")}\n"
    for blend in named { expect not @reusers.has(blend) }
  }
}

fn follow_report(wishes: [Wish], printed: Str) -> Bench {
  var bench = Bench {}
  for at, step in section(printed, "Steps") {
    expect step[0] == "{at + 1}."
    bench.follow(step)
  }

  bench.check_deliveries(wishes, section(printed, "Delivered"))
  bench.check_waste(section(printed, "Waste"))
  bench.check_stock(stock_rows(printed))
  bench
}

// The new number for each old one, as a user would work them out from the report without the
// option.
fn numbers_by_hand(printed: Str) -> Map<Text, Int> {
  steps = section(printed, "Steps")
  var last_taken = Map<Text, Int>(), numbers = Map<Text, Int>()
  for at, step in steps {
    last_taken[step[4]] = at
    if step[1] == "mix" { last_taken[step[6]] = at }
  }

  for line in section(printed, "Waste") { last_taken[line[2]] = steps.size }
  var busy_until = List<Int>()
  for at, step in steps {
    if step[1] != "mix" or numbers.has(step[10]) { continue }
    lowest = busy_until.find_where(last => last < at) else busy_until.size
    busy_until.grow_to(lowest + 1, 0)
    busy_until[lowest] = last_taken[step[10]]
    numbers[step[10]] = lowest + 1
  }

  numbers
}

// The report that --reuse-wells should give, made by editing the one without it.
fn renumbered_by_hand(printed: Str) -> Text {
  numbers = numbers_by_hand(printed)
  parts = printed.split('#').list()
  var text = Text(parts[0])
  for piece in parts[1..] {
    digits = piece.skip(0, ascii_set("0123456789"))
    text.add("#{numbers["#{piece[..digits]}"]}{piece[digits..]}")
  }

  waste = (text.cut_text("Waste\n").1 else panic("it has no such section")).cut_text("\n\n").0
  in_order = waste.lines().sorted_by(line => {
    if line.cut('#').1 is some(after) { number(after.cut(':').0) } else { 0 }
  })

  count = Set.of(numbers.values()).size
  text.replace("Waste\n{waste}", "Waste\n{in_order.join("\n")}")
    + if count == 1 { "Needs 1 well.\n" } else { "Needs {count} wells.\n" }
}

fn check_report(wishes: [Wish]) {
  printed = report_for(order_text(wishes))
  follow_report(wishes, printed).check_verdict(wishes, printed)

  reused = report_for(order_text(wishes), reuse_wells: true)
  _ = follow_report(wishes, reused)
  expect reused == renumbered_by_hand(printed)
}

// A relative tolerance may be too fine for any fractions. One that allows 2^-60 either way never
// is.
fn Wish.is_too_fine(self) -> Bool {
  weights = @weights()
  not weights.size.all_below(dye => {
    floor = Int(i128(weights[dye]) * full / @total())
    weights[dye] == 0 or (@allows(floor, dye) and @allows(floor + 1, dye))
  })
}

// Leaves out the blends that are refused, once it has checked that they may be.
fn possible(wishes: [Wish]) -> List<Wish> {
  wishes.filter(wish => {
    _ = report_for(order_text([wish])) catch schedule.Impossible(_) {
      expect wish.is_too_fine()
      return false
    }

    true
  })
}

test "following the printed steps gives the printed results" (wishes: List<Wish>) {
  check_report(possible(wishes))
}

test "it also does for a long order, which wastes and saves hundreds of drops" {
  var rng = random.new(1)
  check_report(List.filled_by(150, i => Wish {
    unit: if i % 2 == 0 { :percent(i % 3) } else { :parts(i) },
    cuts: [rng.next(), rng.next(), rng.next()],
    drops: 1 + i % 3,
    tolerance: Limit { digits: 5, places: 1 },
  }))
}

test "it also does for a long order with relative tolerances, exceptions and rests" {
  var rng = random.new(4)
  check_report(List.filled_by(150, i => {
    var exceptions: [Limit?; 6] = [none; 6]
    exceptions[rng.below(6)] = Limit { digits: 5, places: 0, is_relative: true }
    exceptions[rng.below(6)] = Limit { digits: 1 + rng.below(100), places: 1 }
    Wish {
      unit: if i % 3 == 0 { :parts(i + 1) } else { :percent(1) },
      cuts: [rng.next(), rng.next(), rng.next()],
      drops: 1 + i % 3,
      tolerance: Limit { digits: 10, places: 0, is_relative: i % 2 == 0 },
      exceptions,
      rest: rng.below(6),
    }
  }))
}

test "it also does for short orders, in which some blends are made separately" {
  var rng = random.new(3), partly_shared = 0
  for _ in 0..800 {
    wishes = List.filled_by(5, _ => Wish {
      unit: :parts(16),
      cuts: [rng.next(), rng.next(), rng.next()],
      drops: 1 + rng.below(2),
      tolerance: Limit { digits: 1, places: 0 },
    })

    check_report(wishes)
    if report_for(order_text(wishes)).contains("Made separately") { partly_shared += 1 }
  }

  expect partly_shared >= 10
}

fn exactly(parts: Int, cuts: [u64], drops: Int) -> Wish {
  Wish { unit: :parts(parts), cuts, drops, tolerance: Limit { digits: 1, places: 2 } }
}

test "it also does for orders that leave several spares of one composition" {
  // The last two are made separately, and all three leave a spare of the same half and half.
  start = [exactly(16, [3, 8], 2), exactly(16, [3, 10], 1), exactly(32, [5, 20], 2)]
  var rng = random.new(5)
  for _ in 0..200 {
    check_report(
      start + List.filled_by(1 + rng.below(5), _ => {
        parts = 2 << rng.below(2)
        exactly(parts, [rng.next(), u64(parts)], 1 + rng.below(3))
      })
    )
  }
}

test "it also does with every dye, the longest amounts and the finest tolerance" {
  var rng = random.new(2)
  check_report(List.filled_by(4, i => Wish {
    unit: if i % 2 == 0 { :percent(16) } else { :parts(10.pow(18) - 1) },
    cuts: List.filled_by(dyes.size - 1, _ => rng.next()),
    drops: 1 + i,
    tolerance: Limit { digits: 1, places: 16 },
  }))
}

test "the last column is what an order for each blend would use" (drawn: List<Wish>) {
  wishes = possible(drawn)
  separate = wishes.map(wish => stock_rows(report_for(order_text([wish]))))
  for dye, row in stock_rows(report_for(order_text(wishes))) {
    expect number(row[row.size - 1]) == separate.sum(rows => number(rows[dye][1]))
  }
}
