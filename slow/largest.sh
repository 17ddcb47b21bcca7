#!/bin/sh
# Runs the built program, $PROGRAM, on the largest grid and the largest repeats. It takes several
# minutes, 1.5 GB of memory and 900 MB of disk.
set -eu

project=$(cd "$(dirname "$0")/.." && pwd)
PROGRAM=$(realpath "$PROGRAM")
folder=$(mktemp -d)
trap 'rm -r "$folder"' EXIT

printf 'repeat 2 x 2\nspacing 5mm\ntie 0,0 1,0\ntie 1,1 2,1\n' > "$folder/small"
"$PROGRAM" "$folder/small" --width 4995mm --height 8650mm --out "$folder" > "$folder/out"
grep -F '999 x 999 repeats: 1999 x 1999 dots' "$folder/out"

# The same grid, lowered to fit the cloth.
"$PROGRAM" "$folder/small" --width 4995mm --height 8650mm --fullness 3 --cloth 9990mm \
  --out "$folder" > "$folder/out"
grep -F '999 x 999 repeats: 1999 x 1999 dots' "$folder/out"
grep -F 'a width of 9990 mm at fullness 2, with 0 mm to spare' "$folder/out"

# As many dots, close enough together to print.
sed 's/5mm/2mm/' "$folder/small" > "$folder/fine"
"$PROGRAM" "$folder/fine" --width 1998mm --height 3460mm --paper a3 --out "$folder" > "$folder/out"
grep -F '1999 x 1999 dots' "$folder/out"
grep -F '187 pages of A3' "$folder/out"

# The same honeycomb, with 50 x 50 of it written out as one repeat.
awk 'BEGIN {
  print "repeat 100 x 100\nspacing 5mm"
  for (row = 0; row < 100; row++)
    for (column = row % 2; column < 100; column += 2) print "tie " column "," row, column + 1 "," row
}' > "$folder/large"
start=$(date +%s)
"$PROGRAM" "$folder/large" --width 1mm --height 1mm --out "$folder" > "$folder/out"
grep -F 'gathers to 250 x 433.01 mm' "$folder/out"

# No repeat with at most 20 knots takes longer than that honeycomb just did.
cd "$folder"
"$project/test/scattered.py" 100 $(($(date +%s) - start))
