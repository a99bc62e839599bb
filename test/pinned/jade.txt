Steps
  1. mix 1 x (gold + water) -> 2 in #1: gold 1/2, water 1/2
  2. mix 1 x (water + #1) -> 2 in #2: gold 1/4, water 3/4
  3. mix 1 x (gold + #2) -> 2 in #3: gold 5/8, water 3/8
  4. mix 1 x (water + #3) -> 2 in #4: gold 5/16, water 11/16
  5. mix 1 x (water + #4) -> 2 in #5: gold 5/32, water 27/32
  6. mix 1 x (water + #5) -> 2 in #6: gold 5/64, water 59/64
  7. mix 1 x (blue + #6) -> 2 in #7: blue 1/2, gold 5/128, water 59/128
  8. mix 1 x (water + #7) -> 2 in #8: blue 1/4, gold 5/256, water 187/256
  9. mix 1 x (blue + #8) -> 2 in #9: blue 5/8, gold 5/512, water 187/512
  10. mix 1 x (water + #9) -> 2 in #10: blue 5/16, gold 5/1024, water 699/1024
  11. deliver 2 from #10 as jade

Delivered
  jade: 2 drops, within 2%
    blue 5/16 = 31.25% (wanted 30%)
    gold 5/1024 = 0.48828125% (wanted 0.5%, within 5%rel)
    water 699/1024 = 68.26171875% (wanted 69.5%, the rest)

Waste
  1 in #1: gold 1/2, water 1/2
  1 in #2: gold 1/4, water 3/4
  1 in #3: gold 5/8, water 3/8
  1 in #4: gold 5/16, water 11/16
  1 in #5: gold 5/32, water 27/32
  1 in #6: gold 5/64, water 59/64
  1 in #7: blue 1/2, gold 5/128, water 59/128
  1 in #8: blue 1/4, gold 5/256, water 187/256
  1 in #9: blue 5/8, gold 5/512, water 187/512

Stock, in drops
  dye    used  delivered     wasted  if separate
  blue      2        5/8      1 3/8            2
  gold      2      5/512  1 507/512            2
  water     7  1 187/512  5 325/512            7

Used 11 drops of stock: 2 delivered and 9 wasted.
Sharing saves 0 drops.
