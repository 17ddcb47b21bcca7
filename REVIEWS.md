# Reviews

## 2027-01-08, at 849a7ea

### Bugs

**1. An exact fit is called too narrow where the dots are 3/16 in apart.**

    repeat 2 x 2
    spacing 3/16in x 3/8in
    tie 0,0 1,0
    tie 1,1 2,1

    tmp/main p.smock --width 18in --height 3in --cloth 36in

- Right answer: the plan without `--cloth`, which is 96 repeats, with 0 in to spare. Its 192 spacings
  of 3/16 in are exactly 36 in, and the ticket says that an exact fit counts.
- The program exits with 1: `the cloth is too narrow, since the dots only fit at fullness 1.97 or
  less, which would stretch it`. Without `--cloth`, it gives the span as 36.004 in.
- `--width 15in --height 3in --fullness 3 --cloth 45in` is exact too, at 120 repeats. It's lowered
  to 2.97 and 119 repeats.
- NOTES.md allows this, with 1/6in as its example, but the ticket doesn't. Sixteenths are on every
  inch ruler, and the refusal sends her for more cloth when hers would do.

**2. Two long ties can be drawn as one line, so the chart doesn't say which dots to sew together.**

    repeat 8 x 8
    spacing 10mm
    tie 0,0 6,5
    tie 1,1 7,6

    tmp/main p.smock --width 1cm --height 1cm --paper a4

- Right answer: two ties that can each be followed from end to end. By NOTES.md, a tie on the chart
  joins only the two dots at its ends, and there's no tie that wasn't asked for (rule 5).
- In dots.svg and on the page, both ties run along the same line from 20,15 to 50,45 mm. All four dots
  are joined, under the words "Draw each group of joined dots into one knot". It exits with 0.
- With `tie 0,0 7,6` and `tie 1,1 6,5` instead, the chart looks just the same, though that repeat
  gathers to 1.581 cm and the first to 2.55 cm.
- One tie is enough. With `repeat 2 x 2`, `tie 0,0 6,5` and a 2 x 2 cm panel, each diagonal's ties
  form one line, and there seem to be straight ties such as 4,4 to 6,5.
- Nested pleats run together in the middle too: `repeat 10 x 2`, `tie 0,0 7,0` and `tie 1,0 6,0`.

### For the owner to decide

README.md or NOTES.md allows each of these, but it could hurt.

- **Should `--cloth` warn when lowering the fullness costs a lot of height?** Take a honeycomb with
  `spacing 20mm x 10mm`, and `--width 47.8cm --height 20cm`. On `--cloth 140cm` it needs 136 x 30 cm.
  On `--cloth 100cm` it's lowered to 2.09 and needs 100 x 70 cm, since a repeat is pulled nearly flat,
  to 0.581 cm high from 1.414. The report gives those sizes, and exits with 0.
- **Should a flagged plan name a fullness that the cloth can't hold?** patterns/honeycomb.smock with
  `--width 30cm --height 8cm --fullness 1.6 --cloth 50cm` says `try --fullness 2, or leave it out`.
  Either is then refused as too narrow. NOTES.md's open question is about the same cloth.
- **Should a stopped run leave an old preview?** A run that was killed while saving left a chart of
  400 x 319 repeats beside a preview of 10 x 4. Both files were whole, and the old pages were gone.

### Tried, with nothing wrong

- About 11,500 random patterns of up to 20 x 20 dots. None panicked, was slow, or was flagged with no
  fullness. Each gathered to the same size when transposed, or written out twice as wide. Each fullness
  to try worked. With `--cloth`, no plan was too wide, and each report was the one for the fullness named.
- 50 x 50 repeats with 20 knots of 2 to 100 dots, which took at most 3.3 s. Nearly 4 million dots with
  `--cloth` and `--paper` took 10 s.
- Mixed line endings, ties in comments, repeated ties, a file cut short, and odd lengths and fullnesses.
- The pattern as a pipe, as a link and as one of the outputs. Outputs that are links or folders, a
  full standard output, and four runs at once in one folder.
- Charts, previews and pages, looked at in Chromium. Nothing was printed.

## 2027-01-08, a second review, at 5340028

The code is the same as above, so those two bugs are still open.

### Bugs

**1. Cloth that holds a good plan is called too narrow, if a fullness was given.**

    repeat 4 x 4
    spacing 10mm
    tie 1,1 2,1 2,2 1,2

    tmp/main p.smock --width 60cm --height 9cm --fullness 1.5 --cloth 83.9cm

- The program exits with 1: `the cloth is too narrow, since the dots only fit at fullness 1.33 or
  less, which would stretch it`. So does `--cloth 80cm`.
- That's untrue. With no `--fullness`, or with 1.3333, the same cloth gets 20 repeats, with 3.9 cm to
  spare and no stretch. These flowers' own fullness is 4/3, which lies between two hundredths.
- Right answer: those 20 repeats, or at least a message that says to leave the fullness out. The
  ticket refuses a run only if no fullness will do. NOTES.md allows this refusal, but it sends her for
  more cloth when hers would do, and unlike its open question, there's a good plan to give.

**2. The preview draws the panel hanging off cloth that covers it.**

    repeat 20 x 1
    spacing 10mm
    tie 0,0 5,0 10,0

    tmp/main p.smock --width 30cm --height 10cm

- Right answer: the dashed panel lies on the cloth. These box pleats have straight edges, and finish at
  exactly 30 x 10 cm, as the report and the preview's own caption say (rule 3).
- In gathered.svg, the dashed panel runs from 0 to 300 mm across, and the cloth from about 25 to 325.
  So at true size, the panel's left 2.5 cm is over blank paper, and each pleat is shown 2.5 cm from
  its place in the panel. It exits with 0.
- Plain tucks do it too: `repeat 10 x 1` and `tie 0,0 5,0`, for 20 x 8 cm. With `repeat 1 x 12`,
  `tie 0,0 0,2` and `tie 0,3 0,5`, for 20 x 16 cm, the panel hangs off the top.

### For the owner to decide

- **Should the estimate count cloth that's left unsewn at the edge?** Write bug 2's pleat as
  `tie -5,0 0,0 5,0`. Its grid then has 5 more columns, and the first, cut pleat is left out. Two
  repeats are 45 cm with two pleats of 10 cm, which sews to 25 cm, but the report says 20. So
  `--width 25cm --height 10cm --cloth 45cm` is refused as too narrow. So is a 30 cm panel on 60 cm,
  which fits as bug 2 writes the pleat.
- **Should the closing row be sewn under a plain ground?** A yoke with `repeat 2 x 40`, 10 mm apart,
  and honeycomb in rows 0 to 3 alone, needs one repeat down for 30 x 39 cm. The chart also has 30
  knots on row 40, which gather the hem. NOTES.md says that every knot that fits is sewn.
- **Should the ties' total length have a limit?** NOTES.md's limits don't keep the memory from filling.
  With `repeat 2 x 2`, 10 mm apart, `tie 0,0 101,100` and a 10 x 10 cm panel take 2 GB, and save 837 MB.
  With `tie 0,0 1001,500` and `tie 0,1 1001,501`, a 6 x 18 mm panel had passed 12 GB when I stopped it,
  after 69 s. Only a slip would give such ties.

### Tried, with nothing wrong

- 4,000 random patterns of up to 12 x 12 dots, each also shifted, mirrored, with its ties reversed,
  and on a grid twice as fine. The sizes agreed. One was flagged only on the finer grid, which marks
  more dots.
- About 2,700 charts with a tie up to 60 dots long, at spacings of 1 to 170 mm, read back with any
  pages. The chart had just the expected ties, the pages had every dot, and no tie touched a dot that it passes.
- 100 x 100 repeats. With up to 20 knots, at two spacings and three fullnesses, they took at most 28 s.
  The four patterns, written out that large, gathered as the small ones do. The honeycomb took 61 s,
  against README.md's 22 s on its machine, and the lattice and arrows took 138 and 162 s, run together.
- 200 pages of Letter and 180 of A4, printed to PDF in Chromium, made as many sheets of that size.
  No real printer was tried.
- Pictures of 9 dots, of 317,000 dots and of a 6 m strip, and previews of sparse motifs, in Chromium.
- Old pages that are a link to another file or a hard link to the pattern, and odd names for `--out`.
