#!/bin/sh
# Runs the built program, $PROGRAM, in an empty folder.
set -eu

expect_text() {
  grep -qF -- "$2" "$1" || { echo "expected '$2' in $1"; head -20 "$1"; exit 1; }
}

expect_well_formed() {
  python3 -c 'import sys, xml.etree.ElementTree as tree; [tree.parse(f) for f in sys.argv[1:]]' "$@"
}

printf 'repeat 2 x 2\nspacing 5mm\ntie 0,0 1,0\ntie 1,1 2,1\n' > honeycomb

# A bedspread, with a third of a million dots.
"$PROGRAM" honeycomb --width 200cm --height 200cm > out
expect_text out 'Mark       400 x 231 repeats: 801 x 463 dots'
expect_text out 'Stretch    none'
test "$(grep -c '<circle' smocking/dots.svg)" = $((801 * 463))
test "$(grep -c '<circle' smocking/gathered.svg)" = $((400 * 463))

# A flagged plan is still saved, and both pictures carry the warning.
code=0
"$PROGRAM" honeycomb --width 10cm --height 5cm --fullness 1.5 --out a/b > out 2> err || code=$?
test "$code" = 4
for file in out a/b/dots.svg a/b/gathered.svg; do expect_text "$file" 'WOULD STRETCH'; done
expect_well_formed a/b/dots.svg a/b/gathered.svg

# In this repeat of mostly loose dots, the cloth from one knot to the next along the row is
# 14 columns and 1 row, or 14.036 cm.
printf 'repeat 16 x 16\nspacing 10mm\ntie 0,0 2,1\n' > sparse
"$PROGRAM" sparse --width 50cm --height 50cm > out
expect_text out 'gathers to 14.036 x 14.967 cm'
expect_text out 'Stretch    none'
expect_well_formed smocking/dots.svg smocking/gathered.svg

# The widest cloth that there can be. As asked, this plan would take 30 million dots.
printf 'repeat 2 x 2\nspacing 10cm\ntie 0,0 1,0\ntie 1,1 2,1\n' > coarse
"$PROGRAM" coarse --width 40000cm --height 1cm --fullness 2500 --cloth 100000cm > out
expect_text out 'Mark       5000 x 1 repeats: 10001 x 3 dots'
expect_text out 'Fits       a width of 100000 cm at fullness 2.5, with 0 cm to spare'
test "$(grep -c '<circle' smocking/dots.svg)" = $((10001 * 3))

# Ties that each need a detour, on a large panel, and five very long pleats that find none.
printf 'repeat 2 x 2\nspacing 5mm\ntie 0,0 6,5\n' > slanted
"$PROGRAM" slanted --width 20cm --height 20cm --paper a3 > out
test "$(cat smocking/dots.svg smocking/dots-pages.html | grep -c CROWDED)" = 0
printf 'repeat 100 x 1\nspacing 10mm\n' > nested
for at in 0 1 2 3 4; do echo "tie $at,0 $((9099 - at)),0" >> nested; done
"$PROGRAM" nested --width 0.001mm --height 1mm > out
expect_text smocking/dots.svg 'TIES TOO CROWDED'
expect_well_formed smocking/dots.svg

# The most pages that there can be. Each is well formed, and together they have every dot once, and
# the shared ones again.
"$PROGRAM" honeycomb --width 170cm --height 203cm --paper a4 > out
expect_text out 'Mark       340 x 235 repeats: 681 x 471 dots'
expect_text out 'Print      200 pages of A4, upright, 20 across and 10 down'
test "$(grep -c '<circle' smocking/dots-pages.html)" = $(((681 + 19) * (471 + 9)))
sed -n '/^<body>/,/^<\/body>/p' smocking/dots-pages.html > body.xml
expect_well_formed body.xml

"$PROGRAM" honeycomb --width 1cm --height 1cm > out
test ! -e smocking/dots-pages.html
