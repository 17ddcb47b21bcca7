#!/bin/sh
# Times the built program, $PROGRAM, on small motifs on a plain ground. Each has ten seconds.
set -eu

# Takes a pattern and then the options. The report has to be the one on standard input.
expect_plan() {
  printf '%b' "$1" > pattern
  shift
  timeout 10 "$PROGRAM" pattern "$@" > out || { echo "exit $? for $*"; cat pattern; exit 1; }
  diff - out
}

flower='spacing 10mm\ntie 1,1 2,1 2,2 1,2\n'

expect_plan "repeat 40 x 40\n$flower" --width 60cm --height 60cm <<END
Repeat     40 x 40 cm gathers to 39 x 39 cm
Shrinkage  2.5% in width, 2.5% in height
Mark       2 x 2 repeats: 81 x 81 dots, 1 x 1 cm apart
Cloth      80 x 80 cm from the first dot to the last, before seam allowances
Sew        4 knots of 16 dots, which gathers 6,561 dots into 6,549 points
Finished   about 78 x 78 cm, for a panel of 60 x 60 cm
Stretch    none
Saved      smocking/dots.svg and smocking/gathered.svg
END

expect_plan 'repeat 32 x 32\nspacing 1/4in\ntie 0,0 2,1\n' --width 7in --height 7in <<END
Repeat     8 x 8 in gathers to 7.504 x 7.746 in
Shrinkage  6.2% in width, 3.2% in height
Mark       1 x 1 repeats: 33 x 33 dots, 0.25 x 0.25 in apart
Cloth      8 x 8 in from the first dot to the last, before seam allowances
Sew        1 knot of 2 dots, which gathers 1,089 dots into 1,088 points
Finished   about 7.504 x 7.746 in, for a panel of 7 x 7 in
Stretch    none
Saved      smocking/dots.svg and smocking/gathered.svg
END

expect_plan 'repeat 48 x 48\nspacing 3/8in\ntie 0,0 1,1 2,0\n' --width 34-1/2in --height 17in <<END
Repeat     18 x 18 in gathers to 17.25 x 17.629 in
Shrinkage  4.2% in width, 2.1% in height
Mark       2 x 1 repeats: 97 x 49 dots, 0.375 x 0.375 in apart
Cloth      36 x 18 in from the first dot to the last, before seam allowances
Sew        2 knots of 6 dots, which gathers 4,753 dots into 4,749 points
Finished   about 34.5 x 17.629 in, for a panel of 34.5 x 17 in
Stretch    none
Saved      smocking/dots.svg and smocking/gathered.svg
END

expect_plan 'repeat 50 x 50\nspacing 10mm\n' --width 50cm --height 50cm <<END
Repeat     50 x 50 cm gathers to 50 x 50 cm
Shrinkage  0% in width, 0% in height
Mark       1 x 1 repeats: 51 x 51 dots, 1 x 1 cm apart
Cloth      50 x 50 cm from the first dot to the last, before seam allowances
Sew        0 knots of 0 dots, which gathers 2,601 dots into 2,601 points
Finished   about 50 x 50 cm, for a panel of 50 x 50 cm
Stretch    none
Saved      smocking/dots.svg and smocking/gathered.svg
END

expect_plan "repeat 48 x 48\n$flower" --width 60cm --height 40cm --fullness 1.5 <<END
Repeat     48 x 48 cm gathers to 32 x 47 cm
Shrinkage  33.3% in width, 2.1% in height
Mark       2 x 1 repeats: 97 x 49 dots, 1 x 1 cm apart
Cloth      96 x 48 cm from the first dot to the last, before seam allowances
Sew        2 knots of 8 dots, which gathers 4,753 dots into 4,747 points
Finished   about 64 x 47 cm, for a panel of 60 x 40 cm
Stretch    none
Saved      smocking/dots.svg and smocking/gathered.svg
END
