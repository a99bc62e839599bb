# dilute

Plans how to make blends of dye on a dispenser that can only merge two equal drops and split the
result in half. It picks the shortest binary fractions within each dye's tolerance, reads a mixing
tree from their bits, and uses the drops that one blend leaves over to make the next.

Build it with `stet release -o out/dilute`. It reads an order from a file or from standard input:

    out/dilute <<END
    stock red water
    blend pink  2 drops  red 30% water 70%  within 2%
    blend rose  2 drops  red 4 water 5      within 1%
    END

That prints:

    Steps
      1. mix 1 x (red + water) -> 2 in #1: red 1/2, water 1/2
      2. mix 1 x (water + #1) -> 2 in #2: red 1/4, water 3/4
      3. mix 1 x (red + #2) -> 2 in #3: red 5/8, water 3/8
      4. mix 1 x (water + #3) -> 2 in #4: red 5/16, water 11/16
      5. deliver 2 from #4 as pink
      6. mix 1 x (#3 + #2) -> 2 in #5: red 7/16, water 9/16
      7. deliver 2 from #5 as rose

    Delivered
      pink: 2 drops, within 2%
        red 5/16 = 31.25% (wanted 30%)
        water 11/16 = 68.75% (wanted 70%)
      rose: 2 drops, within 1%
        red 7/16 = 43.75% (wanted 4 in 9)
        water 9/16 = 56.25% (wanted 5 in 9)

    Waste
      1 in #1: red 1/2, water 1/2

    Stock, in drops
      dye    used  delivered  wasted  if separate
      red       2      1 1/2     1/2            5
      water     3      2 1/2     1/2            5

    Used 5 drops of stock: 4 delivered and 1 wasted.
    Sharing saves 5 drops.

`mix 3 x (a + b)` is done three times, so it takes three drops from each side and makes six. `#1` is
a well, where drops wait until they're used. Here, rose is made entirely from pink's spare drops.

The blends are made in the order that they're listed, and each may use the spare drops of those
before it. A plan never takes more of any dye than making the blends separately would. Each dye is
counted by itself, so a saving of red can pay for an extra drop of red, but a saving of water can't.
If sharing throughout would take more, each blend in turn shares only if the blends so far then stay
within that limit. Any other is made as an order for just that blend would be, and is named at the
end of the report:

    Made separately, since sharing would take more of some dye: mauve moss

Later blends can still use its spare drops, and those that it passed over. If several are of just
the composition that a step needs, it takes the newest, and tops up that well if it needs more.

## A smaller tray
Nearly every mix starts a new well. With `--reuse-wells`, before or after the order's file, such a
mix goes in the lowest-numbered well that the plan has finished with, if there is one. That's never
a well that it takes from. A mix that tops up a well still tops up that well.

    out/dilute --reuse-wells <<END
    stock red water
    blend pink 8 drops red 1 water 7 within 0%
    END

That takes two wells, where it would have taken three:

    Steps
      1. mix 1 x (red + water) -> 2 in #1: red 1/2, water 1/2
      2. mix 2 x (water + #1) -> 4 in #2: red 1/4, water 3/4
      3. mix 4 x (water + #2) -> 8 in #1: red 1/8, water 7/8
      4. deliver 8 from #1 as pink

The steps and the stock are the same. The whole report uses the new numbers, the waste is listed in
their order, and it ends with one more line, such as `Needs 2 wells.`

**A well that's left with waste is never reused,** even for the same composition, and no step
empties a well. So the tray needs at least one well for each line under "Waste".

## Orders
- `stock DYE...` names pure dyes, above the blends that use them. Water is a dye like any other.
  The stock never runs out.
- `blend NAME COUNT drops DYE AMOUNT... within TOLERANCE` asks for a blend. Its amounts are either
  percentages that add up to 100%, or whole numbers of parts. The tolerance applies to each dye.
- A tolerance such as `2%` is in percentage points. One such as `5%rel` is that much of the dye's
  own wanted strength, so 0.5% may be 0.475% to 0.525%. Both ends are included. An amount can't be
  in `%rel`.
- `except DYE TOLERANCE...` may follow. Each pair replaces the blend's tolerance for that dye,
  whether it's tighter or looser.
- Among percentages, one dye's amount may be `rest`. It's wanted at 100% less the others, and has no
  tolerance: any strength will do, even none.
- `#` starts a comment.

For example, `blend jade 2 drops blue 30% gold 0.5% water rest within 2% except gold 5%rel` gives:

    jade: 2 drops, within 2%
      blue 5/16 = 31.25% (wanted 30%)
      gold 5/1024 = 0.48828125% (wanted 0.5%, within 5%rel)
      water 699/1024 = 68.26171875% (wanted 69.5%, the rest)

A blend gets the shortest fractions that keep every dye within its tolerance. With a rest, each
other dye takes the shortest fraction that its own tolerance allows, and the rest takes what's left.
If those come to more than 1, or there's no rest, it gets the nearest of the shortest fractions.

**A dye that's wanted at no more than its tolerance may be left out altogether.** For example,
`red 1% water 99% within 1%` gives pure water. The exit code is still 0, but the report ends with a
line for each blend that gets none of a dye that it lists, even if that's its rest:

    Warning: left out of pink: red

To hold a faint dye, use `%rel`, as in `except red 10%rel`. One that's held to less than 100%rel is
never left out.

The exit code is 1 for an order that's wrong or can't be made, 2 for a bad command line or an
unreadable file, and 3 if the output couldn't be written. If its reader stops early, as `head` does,
it's 141.

## Limits
Names are compared byte for byte, even if they look alike. So `café` with its accent encoded in two
ways, or `red` with and without a zero-width space, are different names.

The last line needs no line ending. So an order that's been cut short, say just before `except`, may
still be valid, and is planned as it stands.

Wells have no capacity. A million drops of one composition go in one well.

The plans are good, but not always the cheapest possible, and ordering fewer drops can take more
stock. One drop each of `a 5 b 3` and `a 21 b 11`, within 0%, takes 8 drops, and two of each takes
only 6.

A percentage has at most 16 decimal places. A blend's parts, and an order's drops, add up to at most
10^18. A fraction's denominator is at most 2^60, and if no such fractions fit a blend, the whole
order is refused. That can happen with a tolerance of 0%, or with a tight `%rel` on a faint dye. It
never does if all of a blend's tolerances are in points and above 0%.

## Time and memory
**Memory** follows the size of the order and of the printed plan, in which a step counts for each
dye in its mix. Two other plans are held for a while: that of one blend alone, and the one that
shares throughout, which is dropped first if sharing has to be decided for each blend.

**Time** follows the plan for making every blend separately, even where the printed one is far
shorter, since each blend is planned alone to fill the "if separate" column. So it grows with the
number of blends, the dyes in each and the length of their fractions, and hardly with their drops.
Deciding for each blend about doubles it. `--reuse-wells` adds very little to time or memory.

| 100,000 blends | Time | Memory |
|-|-|-|
| of four dyes, all different, within 0.1% | 0.9 s | 140 MB |
| of twelve dyes, all the same, within 5% | 0.5 s | 165 MB |
| of twelve dyes, all the same, within 0.001% | 1.3 s | 180 MB |

## What's checked
It's **proved** that reading an order never panics, and that for every order that's been read:
- Planning ends without a panic, and gives a plan. The one exception is an order with a blend that
  no fractions with denominators up to 2^60 fit, which is refused with that blend's name. That
  takes a tolerance that's 0% or relative, and amounts that equal mixes can't make exactly.
- Every blend is delivered in the quantity ordered, with each dye within the tolerance that applies
  to it, and no other dye in it. A dye whose tolerance is less than its wanted strength is never
  left out.
- The dyes that are found for a blend's warning are exactly those that it lists and its drops lack,
  in the stock's order. Printing them is only tested.
- A blend's fractions are the shortest that keep every dye within its tolerance.
- With a rest, each other dye has the shortest fraction that its own tolerance allows, unless those
  add up to more than 1. If both 0 and 1 fit, it has the nearer, or 1 at a tie.
- If they do add up to more, or there's no rest, the blend has the nearest of the shortest fractions
  that fit: those with the smallest worst error, then the smallest next worst, and so on.
- Each dye is conserved exactly: the stock used equals what's delivered plus what's wasted. So is
  the number of drops.
- No drop is used twice, or before it exists.
- The stock, waste and strengths that the dispenser records are those that the steps give.
- No plan takes more of any dye than "if separate", which is the total of what the planner takes
  for each blend alone. "Sharing saves" is that total less the stock used.
- Every blend shares if that takes no more of any dye.
- When the planner has to decide for a blend, it makes it separately, and lists it as such, exactly
  when sharing would take the blends so far over that limit. The blend then takes just what it would
  alone. That each blend in turn is put to this decision is only tested.
- A blend that shares never starts a new well for a composition while a spare drop of it is waiting:
  every drop of it that was made before then has been used by the time that blend is delivered.
  That the newest spare goes first is only tested.
- Renumbering for `--reuse-wells` ends without a panic. A mix that would start a new well goes in
  the lowest-numbered one that's unused or finished with, and no number is skipped.
- A well is reused only once it's empty, and never by a mix that takes from it. So unrelated drops
  never meet, and a well that's left with waste is never reused.

Each plan is also **checked on every run** by the simulated dispenser, which is where the report's
numbers come from, apart from "if separate". It's proved to accept every plan that the planner
makes.

The proofs start at the order as it was read, and stop before the report is printed. They say that
sharing never costs stock, but not that it saves any. They assume that memory and the stack don't
run out (the planner recurses about 120 calls deep), and that Stet's library does what it says, such
as sorting.

These are **only tested**:
- The order is read as it was written, and a wrong one gets the right message and exit code.
  Generated orders are read back with all kinds of spacing, comments and line breaks. `%rel`,
  `except` and `rest` are read in examples, and in the orders of the next test.
- The report shows what the dispenser recorded, and writing it doesn't panic. One test follows the
  printed steps a drop at a time, in its own arithmetic, and compares the outcome with the rest of
  the report, including the tolerances, the wanted amounts, the totals and the warnings. It has up
  to six dyes, in percentages and in parts, with every kind of tolerance, down to the finest. One
  report for nearly 10^18 drops is worked by hand.
- With `--reuse-wells`, the report prints the new numbers, lists the waste by them and counts them,
  and nothing else changes. That test follows these reports too, and compares each with the plain
  one, renumbered by a simpler method.
- A refusal gives the right one of its two reasons.
- The "Made separately" line names just the blends that were put on the list, in order.
- A blend that's planned alone takes what the command would print for an order of just that blend.
- Later blends use the spares that a separate blend left or passed over. Ordering every drop that a
  plan leaves over takes no more mixes, and of several with one composition, the newest goes first.
  The partly shared plan is compared with a plain version, which tries each blend in turn on a copy
  of the planner.
- Memory follows the order and the printed plan. Orders that share well and badly are run under a
  limit that comes from their size and their report's. The figures above were measured by hand.
- How much sharing saves. The stock for five plates of 96 blends is pinned to the drop, at what the
  planner achieves today, which isn't known to be the least.
- The fast search for spare drops agrees with a plain one. It tries 256 spares for one side of a
  mix, and finds an exact match however old it is.
- A tie for the nearest fractions gives more to the dye that's first in the stock. The fractions for
  up to five dyes are compared with a search of all those with denominators up to 32.

## The code
An order goes through these modules in src/:

| Module | Its job |
|-|-|
| order, blend | Reads the order, and says when a drop is close enough to a blend |
| fractions, rounding, composition | Chooses the fractions, and keeps them as integer vectors |
| planner, spares, summary, pile | Builds the trees, and finds spare drops to use in them |
| savings, undo_map | Counts stock and what sharing has saved, and takes back an attempt to share |
| plan, dispenser | Defines the steps, and carries them out |
| schedule | Chooses between sharing throughout and deciding for each blend |
| tray | Renumbers the wells for `--reuse-wells` |
| report, numbers | Prints the result |

The terms that the claims use are beside their code or in the `_rules` files, and the lemmas are in
src/proofs/. None of that runs.
