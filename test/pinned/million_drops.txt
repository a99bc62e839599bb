Steps
  1. mix 500001 x (gold + water) -> 1000002 in #1: gold 1/2, water 1/2
  2. deliver 1000001 from #1 as straw
  3. mix 500000 x (gold + water) -> 1000000 in #1: gold 1/2, water 1/2
  4. deliver 1000001 from #1 as sand

Delivered
  straw: 1000001 drops, within 0%
    gold 1/2 = 50% (wanted 1 in 2)
    water 1/2 = 50% (wanted 1 in 2)
  sand: 1000001 drops, within 0%
    gold 1/2 = 50% (wanted 1 in 2)
    water 1/2 = 50% (wanted 1 in 2)

Waste
  none

Stock, in drops
  dye       used  delivered  wasted  if separate
  gold   1000001    1000001       0      1000002
  water  1000001    1000001       0      1000002

Used 2000002 drops of stock: 2000002 delivered and 0 wasted.
Sharing saves 2 drops.
