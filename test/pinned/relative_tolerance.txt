Steps
  1. mix 1 x (dye + water) -> 2 in #1: dye 1/2, water 1/2
  2. mix 1 x (dye + #1) -> 2 in #2: dye 3/4, water 1/4
  3. mix 1 x (water + #2) -> 2 in #3: dye 3/8, water 5/8
  4. mix 1 x (water + #3) -> 2 in #4: dye 3/16, water 13/16
  5. mix 1 x (water + #4) -> 2 in #5: dye 3/32, water 29/32
  6. deliver 2 from #5 as tenth
  7. mix 1 x (#1 + water) -> 2 in #6: dye 1/4, water 3/4
  8. mix 1 x (water + #6) -> 2 in #7: dye 1/8, water 7/8
  9. mix 1 x (#4 + #7) -> 2 in #8: dye 5/32, water 27/32
  10. mix 1 x (water + #8) -> 2 in #9: dye 5/64, water 59/64
  11. mix 1 x (water + #9) -> 2 in #10: dye 5/128, water 123/128
  12. mix 1 x (water + #10) -> 2 in #11: dye 5/256, water 251/256
  13. mix 1 x (water + #11) -> 2 in #12: dye 5/512, water 507/512
  14. deliver 2 from #12 as hundredth
  15. deliver 1 from #6 as edge

Delivered
  tenth: 2 drops, within 10%rel
    dye 3/32 = 9.375% (wanted 1 in 10)
    water 29/32 = 90.625% (wanted 9 in 10)
  hundredth: 2 drops, within 10%rel
    dye 5/512 = 0.9765625% (wanted 1 in 100)
    water 507/512 = 99.0234375% (wanted 99 in 100)
  edge: 1 drop, within 25%rel
    dye 1/4 = 25% (wanted 1 in 5)
    water 3/4 = 75% (wanted 4 in 5)

Waste
  1 in #2: dye 3/4, water 1/4
  1 in #3: dye 3/8, water 5/8
  1 in #7: dye 1/8, water 7/8
  1 in #8: dye 5/32, water 27/32
  1 in #9: dye 5/64, water 59/64
  1 in #10: dye 5/128, water 123/128
  1 in #11: dye 5/256, water 251/256

Stock, in drops
  dye    used  delivered     wasted  if separate
  dye       2    117/256  1 139/256            5
  water    10  4 139/256  5 117/256           14

Used 12 drops of stock: 5 delivered and 7 wasted.
Sharing saves 7 drops.
