Steps
  1. deliver 3 from water as blank

Delivered
  blank: 3 drops, within 0%
    water 1 = 100% (wanted 100%)

Waste
  none

Stock, in drops
  dye    used  delivered  wasted  if separate
  red       0          0       0            0
  blue      0          0       0            0
  water     3          3       0            3

Used 3 drops of stock: 3 delivered and 0 wasted.
Sharing saves 0 drops.
Needs 0 wells.
