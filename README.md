# dilute

`dilute` plans how to make blends of dye on a dispenser that can only merge two equal drops and
split the result in half. You tell it which dyes you have, which blends you want and how close each
has to be. It prints the steps to follow, the exact strengths that you'll get, and the stock that's
used and wasted. To save dye, it uses the drops that one blend leaves over to make the next.

## Running it
Build it with `stet release -o out/dilute`. Then give it an order, either in a file that you name on
the command line or on standard input:

    out/dilute <<END
    stock red water
    blend pink  2 drops  red 30% water 70%  within 2%
    blend rose  2 drops  red 4 water 5      within 1%
    END

That prints:

    Steps
      1. mix 1 x (red + water) -> 2 in #1: red 1/2, water 1/2
      2. mix 1 x (water + #1) -> 2 in #2: red 1/4, water 3/4
      3. mix 1 x (red + #2) -> 2 in #3: red 5/8, water 3/8
      4. mix 1 x (water + #3) -> 2 in #4: red 5/16, water 11/16
      5. deliver 2 from #4 as pink
      6. mix 1 x (#3 + #2) -> 2 in #5: red 7/16, water 9/16
      7. deliver 2 from #5 as rose

    Delivered
      pink: 2 drops, within 2%
        red 5/16 = 31.25% (wanted 30%)
        water 11/16 = 68.75% (wanted 70%)
      rose: 2 drops, within 1%
        red 7/16 = 43.75% (wanted 4 in 9)
        water 9/16 = 56.25% (wanted 5 in 9)

    Waste
      1 in #1: red 1/2, water 1/2

    Stock, in drops
      dye    used  delivered  wasted  if separate
      red       2      1 1/2     1/2            5
      water     3      2 1/2     1/2            5

    Used 5 drops of stock: 4 delivered and 1 wasted.
    Sharing saves 5 drops.

A step such as `mix 3 x (a + b)` is done three times, so it takes three drops from each side and
makes six. `#1` is a well, where drops wait until they're used. Here, rose is made entirely from
pink's spare drops. The "if separate" column is what the blends would take if each were ordered by
itself, and "Sharing saves" is that column's total less the stock used.

The exit code is 0 if a plan was printed, 1 for an order that's wrong or can't be made, 2 for a bad
command line or an unreadable file, and 3 if the output couldn't be written. If its reader stops
early, as `head` does, it's 141.

## Writing an order
An order has two kinds of line, and `#` starts a comment.

- `stock DYE...` names pure dyes, and goes above the blends that use them. Water is a dye like any
  other, and the stock never runs out.
- `blend NAME COUNT drops DYE AMOUNT... within TOLERANCE` asks for a blend. Its amounts are either
  percentages that add up to 100%, or whole numbers of parts.

The tolerance says how far each dye may be from its wanted strength, and both ends are included. One
such as `2%` is in percentage points. One such as `5%rel` is that much of the dye's own wanted
strength, so 0.5% may be 0.475% to 0.525%. An amount can't be in `%rel`.

A blend may end with `except DYE TOLERANCE...`. Each pair replaces the blend's tolerance for that
dye, whether it's tighter or looser.

Among percentages, one dye's amount may be `rest`. It's wanted at 100% less the others, and has no
tolerance, so any strength will do, even none. This order has both an exception and a rest:

    out/dilute <<END
    stock blue gold water
    blend jade 2 drops blue 30% gold 0.5% water rest within 2% except gold 5%rel
    END

Its report includes these lines:

    Delivered
      jade: 2 drops, within 2%
        blue 5/16 = 31.25% (wanted 30%)
        gold 5/1024 = 0.48828125% (wanted 0.5%, within 5%rel)
        water 699/1024 = 68.26171875% (wanted 69.5%, the rest)

## The strengths that you get
Equal mixes can only make fractions whose denominator is a power of two, and a shorter fraction,
with a smaller denominator, needs a shorter chain of mixes. So a blend gets the shortest fractions
that keep every dye within its tolerance. With a rest, each other dye takes the shortest fraction
that its own tolerance allows, and the rest takes what's left. If those come to more than 1, or
there's no rest, the blend gets the nearest of the shortest fractions.

**A dye that's wanted at no more than its tolerance may be left out altogether.** For example, this
order gives pure water:

    out/dilute <<END
    stock red water
    blend pink 2 drops red 1% water 99% within 1%
    END

The exit code is still 0, but the report warns of each blend that gets none of a dye that it lists,
even if that's its rest:

    Warning: left out of pink: red

To hold a faint dye, use `%rel`, as in `except red 10%rel`. A dye that's held to less than 100%rel
is never left out.

## Sharing spare drops
The blends are made in the order that they're listed, and each may use the spare drops of those
before it. A plan never takes more of any dye than making the blends separately would. Each dye is
counted by itself, so a saving of red can pay for an extra drop of red, but a saving of water can't.

Sometimes sharing would take more, as it would here:

    out/dilute <<END
    stock red blue water
    blend plum  2 drops  red 2 blue 1 water 1  within 0%
    blend mauve 1 drop   red 3 blue 3 water 2  within 0%
    END

Each blend in turn then shares only if the blends so far stay within that limit. Any other is made
as an order for just that blend would be, and the report names it:

    Made separately, since sharing would take more of some dye: mauve

Later blends can still use its spare drops, and those that it passed over.

## Using fewer wells
Nearly every mix starts a new well. With `--reuse-wells`, before or after the order's file, such a
mix goes in the lowest-numbered well that the plan has finished with, if there is one. That's never
a well that it takes from. A mix that tops up a well still tops up that well.

    out/dilute --reuse-wells <<END
    stock red water
    blend pink 8 drops red 1 water 7 within 0%
    END

That takes two wells, where it would have taken three:

    Steps
      1. mix 1 x (red + water) -> 2 in #1: red 1/2, water 1/2
      2. mix 2 x (water + #1) -> 4 in #2: red 1/4, water 3/4
      3. mix 4 x (water + #2) -> 8 in #1: red 1/8, water 7/8
      4. deliver 8 from #1 as pink

The steps and the stock are the same. The whole report uses the new numbers, the waste is listed in
their order, and it ends with one more line, such as `Needs 2 wells.`

**A well that's left with waste is never reused,** even for the same composition, and no step
empties a well. So the tray needs at least one well for each line under "Waste".

## Limits
Names are compared byte for byte, even if they look alike. So `café` with its accent encoded in two
ways, or `red` with and without a zero-width space, are different names.

The last line needs no line ending. So an order that's been cut short, say just before `except`, may
still be valid, and is planned as it stands.

Wells have no capacity. A million drops of one composition go in one well.

The plans are good, but not always the cheapest possible, and ordering fewer drops can take more
stock. One drop each of `a 5 b 3` and `a 21 b 11`, within 0%, takes 8 drops, and two of each takes
only 6.

A percentage has at most 16 decimal places. A blend's parts, and an order's drops, add up to at most
10^18. A fraction's denominator is at most 2^60, and if no such fractions fit a blend, the whole
order is refused. That can happen with a tolerance of 0%, or with a tight `%rel` on a faint dye. It
never does if all of a blend's tolerances are in points and above 0%.

## Time and memory
**Memory** follows the size of the order and of the printed plan, in which a step counts for each
dye in its mix. Two other plans are held for a while: that of one blend made separately, and the one
that shares throughout, which is dropped first if sharing has to be decided for each blend.

**Time** follows the plan for making every blend separately, even where the printed one is far
shorter, since each blend is planned separately to fill the "if separate" column. So it grows with
the number of blends, the dyes in each and the length of their fractions, and hardly with their
drops. Deciding for each blend about doubles it. `--reuse-wells` adds very little to time or memory.

| 100,000 blends | Time | Memory |
|-|-|-|
| of four dyes, all different, within 0.1% | 0.9 s | 140 MB |
| of twelve dyes, all the same, within 5% | 0.5 s | 165 MB |
| of twelve dyes, all the same, within 0.001% | 1.3 s | 180 MB |

## What's checked
It's **proved** that reading an order never crashes, and that these hold for every order once it's
been read:
- Planning ends with a plan, unless there's a blend that no fractions within the limit fit.
- Every blend is delivered in the quantity ordered, with each dye within its tolerance and no other
  dye in it.
- Each blend has the shortest fractions that fit, made up with its rest or else the nearest, as
  described above.
- The stock used of each dye equals what's delivered plus what's wasted. No drop is used twice, or
  before it exists.
- No plan takes more of any dye than the planner takes for the blends separately. Every blend shares
  if that keeps within this limit.
- A blend that shares never passes over an exact spare. If it starts a new well for a composition,
  every earlier drop of that has been used by the time the blend is delivered.
- The dyes that are found for a blend's warning are exactly those that it lists and doesn't get.
- The wells that are chosen for `--reuse-wells` are the lowest free ones, and unrelated drops never
  meet in one.

The proofs assume that memory and the stack don't run out, and that Stet's library does what it
says.

These are **only tested**:
- An order is read as it was written, and a wrong one gets the right message and exit code.
- The printed report shows the plan that was made, with its warnings and its wells' numbers, and
  printing it doesn't crash.
- When not every blend can share, just the right ones are made separately and named. The choice for
  one blend is proved, but not that each is put to it in turn.
- The "if separate" column matches what the command prints for an order of each blend by itself.
- Sharing finds useful spares, takes the newest first, and saves stock.
- A tie between the nearest fractions goes to the dye that's first in the stock.
- Memory follows the order and the printed plan. The figures above were measured by hand.

## The code
An order goes through these modules in src/:

| Module | Its job |
|-|-|
| order, blend | Reads the order, and says when a drop is close enough to a blend |
| fractions, rounding, composition | Chooses the fractions, and keeps them as integer vectors |
| planner, separately | Builds the mixing trees, for blends that share and those that don't |
| spares, summary, pile, undo_map | Finds spare drops, and takes back an attempt to share |
| tally, savings | Counts stock, and what sharing has saved |
| plan, dispenser | Defines the steps, and carries them out, which checks each plan on every run |
| schedule | Chooses between sharing throughout and deciding for each blend |
| tray, numbering | Numbers the wells, with or without `--reuse-wells` |
| report, numbers | Prints the result |

The terms that a module's claims use are in its `_rules` file, or beside its code if it has none.
The lemmas, and the terms that only proofs use, are in src/proofs/. Nothing in the `_rules` files or
src/proofs/ runs.

A module's tests are in the `.tests` file of the same name, and the whole reports that they compare
with are in test/pinned/. Run `stet prove` for the proofs, and `stet test --scripts` for the tests.
