# dilute

Plans how to make blends of dye on a dispenser that can only merge two equal drops and split the
result in half. It picks the shortest binary fractions within each blend's tolerance, reads a mixing
tree from their bits, and uses the drops that one blend leaves over to make the next.

Build it with `stet release -o out/dilute`. It reads an order from a file or from standard input:

    out/dilute <<END
    stock red water
    blend pink  2 drops  red 30% water 70%  within 2%
    blend rose  2 drops  red 4 water 5      within 1%
    END

That prints:

    Steps
      1. mix 1 x (red + water) -> 2 in #1: red 1/2, water 1/2
      2. mix 1 x (water + #1) -> 2 in #2: red 1/4, water 3/4
      3. mix 1 x (red + #2) -> 2 in #3: red 5/8, water 3/8
      4. mix 1 x (water + #3) -> 2 in #4: red 5/16, water 11/16
      5. deliver 2 from #4 as pink
      6. mix 1 x (#3 + #2) -> 2 in #5: red 7/16, water 9/16
      7. deliver 2 from #5 as rose

    Delivered
      pink: 2 drops, within 2%
        red 5/16 = 31.25% (wanted 30%)
        water 11/16 = 68.75% (wanted 70%)
      rose: 2 drops, within 1%
        red 7/16 = 43.75% (wanted 4 in 9)
        water 9/16 = 56.25% (wanted 5 in 9)

    Waste
      1 in #1: red 1/2, water 1/2

    Stock, in drops
      dye    used  delivered  wasted  if separate
      red       2      1 1/2     1/2            5
      water     3      2 1/2     1/2            5

    Used 5 drops of stock: 4 delivered and 1 wasted.
    Sharing saves 5 drops.

`mix 3 x (a + b)` is done three times, so it takes three drops from each side and makes six. `#1` is
a well, where drops wait until they're used. Here, rose is made entirely from pink's spare drops.

## Orders
- `stock DYE...` names pure dyes, above the blends that use them. Water is a dye like any other.
- `blend NAME COUNT drops DYE AMOUNT... within TOLERANCE%` asks for a blend. Its amounts are either
  percentages that add up to 100%, or whole numbers of parts. The tolerance is in percentage points,
  and applies to each dye.
- `#` starts a comment.

A percentage has at most 16 decimal places. A blend's parts, and an order's drops, add up to at most
10^18. Any tolerance above 0% can be met.

The exit code is 1 for an order that's wrong or can't be made, 2 for a bad command line or an
unreadable file, and 3 if the output couldn't be written.

The plans are good, but not always the cheapest possible. An order of 100,000 four-dye blends takes
about 1.5 s and 260 MB, and both grow in proportion to the plan.

## What's checked
The planner isn't proved. Its plans are **checked on every run** by a simulated dispenser, and the
command panics instead of printing one that fails. It's **proved** that in any plan that passes:
- Every blend is delivered in the quantity ordered, with each dye within its tolerance and no other
  dye in it.
- Each dye is conserved exactly: the stock used equals what's delivered plus what's wasted.
- No drop is used twice, or before it exists.
- The stock, waste and strengths that the dispenser records are those that the steps give.

It's also **proved** that the shared plan is chosen exactly when it takes no more of any dye than
the separate plan does.

These are **only tested**:
- The planner's plans always pass, and the separate plan takes what an order for each blend would.
- The fractions are the shortest within the tolerance, and the nearest of those. A blend is refused
  only if it has none.
- The order is read as it was written, and the report shows what the dispenser recorded. One test
  follows the printed steps a drop at a time, and compares the outcome with the rest of the report.
- The fast search for spare drops agrees with a plain one.

## The code
An order goes through these modules in src/:

| Module | Its job |
|-|-|
| order, blend | Reads the order, and says when a drop is close enough to a blend |
| fractions, composition | Chooses the fractions, and keeps them as integer vectors |
| planner, spares, summary | Builds the trees, and finds spare drops to use in them |
| plan, dispenser | Defines the steps, and carries them out |
| schedule | Chooses between the shared plan and the separate one |
| report, numbers | Prints the result |
