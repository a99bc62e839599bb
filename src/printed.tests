// Checks the rules on the printed report, as a user with a real dispenser would: it follows the
// steps one drop at a time, in its own arithmetic, and uses nothing of the planner or dispenser.
import random
import ./order
import ./report
import ./samples { pieces }
import ./schedule

const dyes: List<Text> = ["red", "blue", "gold", "water"]

// A drop is its amount of each dye, in units of 1 / full.
const full = 1 << 20
type Drop = List<Int>

type FewDrops = Int where 1 <= it <= 20
type Permille = Int where 1 <= it <= 200
data Wish { cuts: [u64; 3], drops: FewDrops, tolerance: Permille }

fn Wish.percents(self) -> List<Int> { pieces(100, @cuts) }

fn report_for(wishes: [Wish]) -> Text {
  var text = "stock {dyes.join(" ")}\n"
  for i, wish in wishes {
    text.add("blend {i} {wish.drops} drops")
    for dye, percent in wish.percents() {
      if percent > 0 { text.add(" {dyes[dye]} {percent}%") }
    }

    text.add(" within {wish.tolerance / 10}.{wish.tolerance % 10}%\n")
  }

  wanted = order.parse(text)
  var bytes = List<u8>()
  report.write(schedule.make(wanted), piece => bytes.extend(piece))
  bytes.into_text() else panic("a report is text")
}

// The lines under a heading, as words without punctuation.
fn section(printed: Str, heading: Str) -> List<List<Text>> {
  rest = printed.cut_text("{heading}\n").1 else panic("there's no {heading}")
  lines = rest.cut_text("\n\n").0.lines().filter(line => line != "  none")
  lines.map(line => line.words().map(word => Text(word.trim_chars(punctuation))))
}

const punctuation = ascii_set("(),:")

fn number(word: Str) -> Int { word.to_int() else panic("{word} isn't a number") }

fn fraction(word: Str) -> Int {
  (top, bottom) = word.cut('/')
  number(top) * full / number(bottom else "1")
}

fn dye_named(name: Str) -> Int {
  dyes.find_where(dye => dye == name) else panic("no dye {name}")
}

// Reads words such as `red 1/4 water 3/4`.
fn drop_of(words: [Text]) -> Drop {
  var drop = List.filled(dyes.size, 0)
  for at in 0..words.size by 2 { drop[dye_named(words[at])] = fraction(words[at + 1]) }
  drop
}

type Bench {
  wells: Map<Text, List<Drop>> = Map(),
  stock_used: List<Int> = [0, 0, 0, 0],
  cups: Map<Int, List<Drop>> = Map(),
}

fn Bench.pick_up(edit self, source: Str) -> Drop {
  if source.starts_with("#") {
    return @wells.get_or_insert(source, []).pop() else panic("{source} is empty")
  }

  @stock_used[dye_named(source)] += 1
  drop_of([source, "1"])
}

fn Bench.follow(edit self, step: [Text]) {
  match step {
    [_, "mix", times, "x", left, "+", right, "->", made, "in", well, ..] => {
      expect number(made) == 2 * number(times)
      for _ in 0..number(times) {
        (a, b) = (@pick_up(left), @pick_up(right))
        mixed = List.filled_by(dyes.size, dye => (a[dye] + b[dye]) / 2)
        expect mixed.sum() == full and mixed == drop_of(step[11..])
        @wells.get_or_insert(well, []).append([mixed, mixed])
      }
    }
    [_, "deliver", count, "from", source, "as", name] => for _ in 0..number(count) {
      drop = @pick_up(source)
      @cups.get_or_insert(number(name), []).push(drop)
    }
    else => panic("this isn't a step: {step}")
  }
}

fn Bench.check_deliveries(self, wishes: [Wish], lines: [List<Text>]) {
  expect @cups.size == wishes.size
  var at = 0
  for i, wish in wishes {
    drop = @cups[i][0]
    expect @cups[i] == List.filled(wish.drops, drop)
    expect lines[at][..2] == ["{i}", "{wish.drops}"]
    at += 1
    for dye, percent in wish.percents() {
      if percent == 0 {
        expect drop[dye] == 0
        continue
      }

      expect (drop[dye] * 1000 - percent * 10 * full).abs() <= wish.tolerance * full
      expect lines[at][0] == dyes[dye] and fraction(lines[at][1]) == drop[dye]
      expect lines[at][3].trim_suffix("%").to_float() == F64(drop[dye] * 100) / F64(full)
      at += 1
    }
  }
}

fn Bench.check_waste(self, lines: [List<Text>]) {
  listed = Map.of(lines, line => (line[2], List.filled(number(line[0]), drop_of(line[3..]))))
  expect listed == @wells.filter((_, drops) => drops.size > 0)
}

// Writes the total of one dye as the stock table does, in one or two words.
fn total_words(groups: [List<Drop>], dye: Int) -> List<Text> {
  total = groups.sum(drops => drops.sum(drop => drop[dye]))
  if total % full == 0 { return ["{total / full}"] }
  divisor = total.gcd(full)
  rest = "{total % full / divisor}/{full / divisor}"
  if total < full { [rest] } else { ["{total / full}", rest] }
}

fn Bench.check_stock(self, rows: [List<Text>]) {
  for dye, row in rows {
    used = @stock_used[dye]
    before_last: List<Text> = [dyes[dye], "{used}"]
    expect row[..row.size - 1]
      == before_last + total_words(@cups.values(), dye) + total_words(@wells.values(), dye)
    expect used <= number(row[row.size - 1])
  }
}

fn stock_rows(printed: Str) -> List<List<Text>> { copy section(printed, "Stock, in drops")[1..] }

fn drops_phrase(count: Int) -> Text {
  if count == 1 { "1 drop" } else { "{count} drops" }
}

// The last two lines have to agree with the drops on the bench, and with the table's last column.
fn Bench.check_verdict(self, printed: Str) {
  used = @stock_used.sum()
  delivered = @cups.values().sum(drops => drops.size)
  wasted = @wells.values().sum(drops => drops.size)
  saved = stock_rows(printed).sum(row => number(row[row.size - 1])) - used
  [.., totals, sharing] = printed.lines() else panic("a report has more lines than that")

  expect used == delivered + wasted
  expect totals == "Used {drops_phrase(used)} of stock: {delivered} delivered and {wasted} wasted."
  if sharing == "The blends are made separately, since sharing would take more of some dye." {
    expect saved == 0
  } else {
    expect sharing == "Sharing saves {drops_phrase(saved)}."
  }
}

fn check_report(wishes: [Wish]) {
  printed = report_for(wishes)
  var bench = Bench {}
  for step in section(printed, "Steps") { bench.follow(step) }
  bench.check_deliveries(wishes, section(printed, "Delivered"))
  bench.check_waste(section(printed, "Waste"))
  bench.check_stock(stock_rows(printed))
  bench.check_verdict(printed)
}

test "following the printed steps gives the printed results" (wishes: List<Wish>) {
  check_report(wishes)
}

test "it also does for a long order, which wastes and saves hundreds of drops" {
  var rng = random.new(1)
  check_report(List.filled_by(150, i => Wish {
    cuts: [rng.next(), rng.next(), rng.next()],
    drops: 1 + i % 3,
    tolerance: 5,
  }))
}

test "the last column is what an order for each blend would use" (wishes: List<Wish>) {
  alone = wishes.map(wish => stock_rows(report_for([wish])))
  for dye, row in stock_rows(report_for(wishes)) {
    expect number(row[row.size - 1]) == alone.sum(rows => number(rows[dye][1]))
  }
}
