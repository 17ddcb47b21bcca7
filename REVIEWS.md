# Reviews

## 2027-01-08, at 849a7ea

### Bugs

**1. An exact fit is called too narrow where the dots are 3/16 in apart.**

    repeat 2 x 2
    spacing 3/16in x 3/8in
    tie 0,0 1,0
    tie 1,1 2,1

    tmp/main p.smock --width 18in --height 3in --cloth 36in

- Right answer: the plan without `--cloth`, which is 96 repeats, with 0 in to spare. Its 192 spacings
  of 3/16 in are exactly 36 in, and the ticket says that an exact fit counts.
- The program exits with 1: `the cloth is too narrow, since the dots only fit at fullness 1.97 or
  less, which would stretch it`. Without `--cloth`, it gives the span as 36.004 in.
- `--width 15in --height 3in --fullness 3 --cloth 45in` is exact too, at 120 repeats. It's lowered
  to 2.97 and 119 repeats.
- NOTES.md allows this, with 1/6in as its example, but the ticket doesn't. Sixteenths are on every
  inch ruler, and the refusal sends her for more cloth when hers would do.

**2. Two long ties can be drawn as one line, so the chart doesn't say which dots to sew together.**

    repeat 8 x 8
    spacing 10mm
    tie 0,0 6,5
    tie 1,1 7,6

    tmp/main p.smock --width 1cm --height 1cm --paper a4

- Right answer: two ties that can each be followed from end to end. By NOTES.md, a tie on the chart
  joins only the two dots at its ends, and there's no tie that wasn't asked for (rule 5).
- In dots.svg and on the page, both ties run along the same line from 20,15 to 50,45 mm. All four dots
  are joined, under the words "Draw each group of joined dots into one knot". It exits with 0.
- With `tie 0,0 7,6` and `tie 1,1 6,5` instead, the chart looks just the same, though that repeat
  gathers to 1.581 cm and the first to 2.55 cm.
- One tie is enough. With `repeat 2 x 2`, `tie 0,0 6,5` and a 2 x 2 cm panel, each diagonal's ties
  form one line, and there seem to be straight ties such as 4,4 to 6,5.
- Nested pleats run together in the middle too: `repeat 10 x 2`, `tie 0,0 7,0` and `tie 1,0 6,0`.

### For the owner to decide

README.md or NOTES.md allows each of these, but it could hurt.

- **Should `--cloth` warn when lowering the fullness costs a lot of height?** Take a honeycomb with
  `spacing 20mm x 10mm`, and `--width 47.8cm --height 20cm`. On `--cloth 140cm` it needs 136 x 30 cm.
  On `--cloth 100cm` it's lowered to 2.09 and needs 100 x 70 cm, since a repeat is pulled nearly flat,
  to 0.581 cm high from 1.414. The report gives those sizes, and exits with 0.
- **Should a flagged plan name a fullness that the cloth can't hold?** patterns/honeycomb.smock with
  `--width 30cm --height 8cm --fullness 1.6 --cloth 50cm` says `try --fullness 2, or leave it out`.
  Either is then refused as too narrow. NOTES.md's open question is about the same cloth.
- **Should a stopped run leave an old preview?** A run that was killed while saving left a chart of
  400 x 319 repeats beside a preview of 10 x 4. Both files were whole, and the old pages were gone.

### Tried, with nothing wrong

- About 11,500 random patterns of up to 20 x 20 dots. None panicked, was slow, or was flagged with no
  fullness. Each gathered to the same size when transposed, or written out twice as wide. Each fullness
  to try worked. With `--cloth`, no plan was too wide, and each report was the one for the fullness named.
- 50 x 50 repeats with 20 knots of 2 to 100 dots, which took at most 3.3 s. Nearly 4 million dots with
  `--cloth` and `--paper` took 10 s.
- Mixed line endings, ties in comments, repeated ties, a file cut short, and odd lengths and fullnesses.
- The pattern as a pipe, as a link and as one of the outputs. Outputs that are links or folders, a
  full standard output, and four runs at once in one folder.
- Charts, previews and pages, looked at in Chromium. Nothing was printed.
