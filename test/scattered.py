#!/usr/bin/env python3
# Times the built program, $PROGRAM, on random repeats of up to 50 x 50 dots with at most 20 knots.
# Each is planned with no fullness, with one that's in reach, and pulled out flat.
#
# slow/largest.sh passes a larger side, and the seconds that each run then has.
import os, random, subprocess, sys

side, seconds = map(int, sys.argv[1:] or [50, 10])


def scattered(rng):
    columns, rows = (rng.choice([side, side, rng.randint(side // 2, side)]) for _ in range(2))
    across, down = (rng.choice(["10mm", "10mm", "3/8in", "1mm", "30cm"]) for _ in range(2))
    lines = [f"repeat {columns} x {rows}", f"spacing {across} x {down}"]
    reach, tied = rng.choice([1, 2, 8]), set()
    for _ in range(rng.choice([1, 2, 20, rng.randint(0, 20)])):
        left, top, dots = rng.randrange(columns), rng.randrange(rows), []
        for _ in range(rng.randint(2, 2 + reach * reach)):
            column, row = left + rng.randint(0, reach), top + rng.randint(0, reach)
            # No dot is tied twice, so no chain is endless.
            if (column % columns, row % rows) not in tied:
                tied.add((column % columns, row % rows))
                dots.append(f"{column},{row}")
        if len(dots) > 1:
            lines.append("tie " + " ".join(dots))
    return "\n".join(lines)


def plan(pattern, *options):
    with open("pattern", "w") as file:
        file.write(pattern)
    command = [os.environ["PROGRAM"], "pattern", "--width", "10cm", "--height", "10cm", *options]
    try:
        return subprocess.run(command, capture_output=True, text=True, timeout=seconds)
    except subprocess.TimeoutExpired:
        sys.exit(f"{pattern}\ntook over {seconds} seconds, with the options {options}")


for seed in range(8):
    pattern = scattered(random.Random(seed))
    usual = plan(pattern)
    assert usual.returncode == 0, pattern

    # The report begins like "Repeat 50 x 50 cm gathers to 48 x 49 cm".
    words = usual.stdout.split()
    fullness = float(words[1]) / float(words[7])
    assert plan(pattern, "--fullness", str(1.3 * fullness)).returncode == 0, pattern
    assert plan(pattern, "--fullness", "1").returncode == (4 if fullness > 1 else 0), pattern

# This knot needs a grid that's hundreds of repeats long, however small the panel.
assert plan(f"repeat {side} x {side}\nspacing 100000cm\ntie -10000,0 9975,0").returncode == 0
