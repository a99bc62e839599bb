Steps
  1. mix 1 x (within + except) -> 2 in #1: within 1/2, except 1/2
  2. mix 1 x (rest + #1) -> 2 in #2: within 1/4, except 1/4, rest 1/2
  3. deliver 2 from #2 as odd

Delivered
  odd: 2 drops, within 0%
    within 1/4 = 25% (wanted 25%, within 1%rel)
    except 1/4 = 25% (wanted 25%, within 1%)
    rest 1/2 = 50% (wanted 50%, the rest)

Waste
  1 in #1: within 1/2, except 1/2

Stock, in drops
  dye     used  delivered  wasted  if separate
  within     1        1/2     1/2            1
  except     1        1/2     1/2            1
  rest       1          1       0            1

Used 3 drops of stock: 2 delivered and 1 wasted.
Sharing saves 0 drops.
