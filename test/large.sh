#!/bin/sh
# Runs the built program, $PROGRAM, on orders that are large in each of the ways that one can be.
set -eu

# Prints the stock, and then some blends of 1 to 6 drops. Its arguments are the number of dyes in
# stock, the number of blends, the dyes in each blend and the tolerance.
generate() {
  awk -v dyes="$1" -v blends="$2" -v each="$3" -v tolerance="$4" '
    function below(n) { seed = seed * 16807 % 2147483647; return seed % n }
    BEGIN {
      seed = 1
      for (d = 0; d < dyes; d++) print "stock d" d
      for (b = 0; b < blends; b++) {
        printf "blend b%d %d drops", b, b % 6 + 1
        first = below(dyes)
        for (d = 0; d < each; d++) printf " d%d %d", (first + d) % dyes, below(1000) + 1
        print " within " tolerance
      }
    }'
}

# Plans the order on standard input, and checks the last lines before any warnings. A run that fails
# doesn't print them.
expect_totals() {
  "$PROGRAM" | grep -v '^Warning: ' | tail -n 3 > totals
  for pattern in "$@"; do
    grep -q -- "$pattern" totals || { echo "expected '$pattern', but got: $(cut -c 1-200 totals)"; exit 1; }
  done
}

# Many blends.
generate 4 120000 4 0.1% | expect_totals ': 420000 delivered' '^Sharing saves [1-9]'

# The same with wells reused. Only the numbers may change, and the last line has to count them.
generate 4 120000 4 0.1% > order
"$PROGRAM" order > report
"$PROGRAM" --reuse-wells order > reused
without_wells() { sed 's/#[0-9]*/#/g; /^Needs /d; /^Waste$/,/^$/d' "$1" | cksum; }
waste_in() { sed -n '/^Waste$/,/^$/s/#[0-9]*//p' "$1" | sort | cksum; }
[ "$(without_wells reused)" = "$(without_wells report)" ]
[ "$(waste_in reused)" = "$(waste_in report)" ]
named=$(grep -o '#[0-9]*' reused | awk '!seen[$0]++ { count++ } END { print count }')
[ "$(tail -n 1 reused)" = "Needs $named wells." ]

# Its warnings name just the dyes that are delivered at 0.
awk '/^  b[0-9]*: / { blend = $1 } / 0 = 0% / { print blend, $1 }' report > lacking
awk '/^Warning: left out of / { for (i = 6; i <= NF; i++) print $5, $i }' report > warned
[ -s lacking ]
cmp lacking warned

# Many wells that keep their waste, so that the lowest free one is ever further on. This would be
# quadratic if each mix searched the tray for it.
awk 'BEGIN {
  print "stock water"
  for (b = 0; b < 100000; b++) {
    print "stock d" b
    print "blend b" b " 7 drops d" b " 1 water 7 within 0%"
  }
}' | "$PROGRAM" --reuse-wells | tail -n 1 | grep -qx 'Needs 100001 wells\.'

# A saving of over a million drops. Each blend takes 51 separately, and together they take 30,040.
awk 'BEGIN {
  print "stock gold water"
  for (b = 0; b < 30000; b++) print "blend b" b " 1 drop gold 1 water 1125899906842623 within 0%"
}' | expect_totals '^Used 30040 drops of stock: 30000 delivered' '^Sharing saves 1499960 drops\.$'

# Many blends that are made separately, among more and more dyes and spares. This would be
# quadratic if each of them copied the spares or looked at every dye.
awk 'BEGIN {
  for (b = 0; b < 100000; b++) {
    print "stock r" b " b" b " w" b
    print "blend plum" b " 2 drops r" b " 2 b" b " 1 w" b " 1 within 0%"
    print "blend mauve" b " 1 drop r" b " 3 b" b " 3 w" b " 2 within 0%"
  }
}' | expect_totals '^Used 600000 drops of stock: 300000 delivered' '^Sharing saves 0 drops\.$' \
  '^Made separately, .*: mauve0 mauve1 .* mauve99999$'
[ "$(tail -n 1 totals | cut -d : -f 2 | wc -w)" -eq 100000 ]

# Many spares of one composition. Each mauve is made separately and leaves a half and half, so the
# last blends take no stock. This would be quadratic if adding or using one copied the others.
awk 'BEGIN {
  print "stock a b"
  for (b = 0; b < 100000; b++) {
    print "stock r" b " b" b " w" b
    print "blend plum" b " 2 drops r" b " 2 b" b " 1 w" b " 1 within 0%"
    print "blend mauve" b " 1 drop r" b " 5 b" b " 5 w" b " 4 a 1 b 1 within 0%"
  }
  for (b = 0; b < 50000; b++) print "blend half" b " 1 drop a 1 b 1 within 0%"
}' | expect_totals '^Used 800000 drops of stock: 350000 delivered' '^Sharing saves 100000 drops\.$'

# Many dyes in each blend, at the finest tolerance.
generate 2000 3 2000 1e-16% | expect_totals ': 6 delivered'

# Many dyes after except. Each faint dye has to be rounded up, and water makes up for them all. This
# would be quadratic if each exception were searched for, or if water gave way a unit at a time.
awk 'BEGIN {
  dyes = 100000
  print "stock water"
  for (d = 0; d < dyes; d++) print "stock d" d
  for (b = 0; b < 2; b++) {
    printf "blend b%d 1 drop water %s", b, b == 0 ? "rest" : "50%"
    for (d = 0; d < dyes; d++) printf " d%d 0.0005%%", d
    printf " within 50%% except"
    for (d = dyes - 1; d >= 0; d--) printf " d%d 60%%rel", d
    print ""
  }
}' > order
"$PROGRAM" order > report
[ "$(grep -c '^    d[0-9]* 1/131072 = .*, within 60%rel)$' report)" -eq 200000 ]
[ "$(grep -c '^    water 971/4096 = ' report)" -eq 2 ]

# The most drops, at the finest tolerance.
expect_totals ': 1000000000000000000 delivered' <<END
stock a b c
blend most 999999999999999999 drops a 1 b 1 c 999999999999999997 within 1e-16%
blend third 1 drop a 1 b 2 within 1e-16%
END

# The same in a plan that's partly shared.
expect_totals ': 1000000000000000000 delivered' '^Made separately, .*: mauve$' <<END
stock a b c red blue water
blend most 999999999999999997 drops a 1 b 1 c 999999999999999997 within 1e-16%
blend plum 2 drops red 2 blue 1 water 1 within 0%
blend mauve 1 drop red 3 blue 3 water 2 within 0%
END
