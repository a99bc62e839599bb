Steps
  1. deliver 2 from water as pink

Delivered
  pink: 2 drops, within 1%
    red 0 = 0% (wanted 1%)
    water 1 = 100% (wanted 99%)

Waste
  none

Stock, in drops
  dye    used  delivered  wasted  if separate
  red       0          0       0            0
  water     2          2       0            2

Used 2 drops of stock: 2 delivered and 0 wasted.
Sharing saves 0 drops.
Warning: left out of pink: red
