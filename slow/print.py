#!/usr/bin/env python3
"""Prints the pages of the built program, $PROGRAM, to PDF on each paper, and measures the sheets.

It needs Chromium, which is why it isn't in test/.
"""
import os
import re
import subprocess
import tempfile
import zlib

PROGRAM = os.path.realpath(os.environ["PROGRAM"])
PAPERS = {"a4": (210, 297), "a3": (297, 420), "letter": (215.9, 279.4)}
MM = 25.4 / 72


def run(*command):
    return subprocess.run(command, check=True, capture_output=True, text=True, timeout=120).stdout


def dots_on(content):
    """The center of each filled circle that a sheet draws, in mm from its bottom left corner."""
    matrix, saved, numbers, curve, dots = (1, 0, 0, 1, 0, 0), [], [], [], []
    for word in content.decode("latin1").split():
        if re.fullmatch(r"-?[\d.]+", word):
            numbers.append(float(word))
            continue
        a, b, c, d, e, f = matrix
        if word == "q":
            saved.append(matrix)
        elif word == "Q":
            matrix = saved.pop()
        elif word == "cm":
            g, h, i, j, x, y = numbers
            matrix = (g * a + h * c, g * b + h * d, i * a + j * c, i * b + j * d,
                      x * a + y * c + e, x * b + y * d + f)
        elif word == "m":
            curve = []
        elif word == "c":
            x, y = numbers[4:]
            curve.append((MM * (x * a + y * c + e), MM * (x * b + y * d + f)))
        elif word == "f" and curve:
            # A join's dashes are filled curves too, but they're oblong.
            (left, right), (bottom, top) = [(min(side), max(side)) for side in zip(*curve)]
            if abs((right - left) - (top - bottom)) < 0.02 and right - left > 1:
                dots.append(((left + right) / 2, (bottom + top) / 2))
            curve = []
        numbers = []
    return dots


def check(paper, way, size, count):
    """Prints a row of pages that are each one spacing wide and high, and as full as can be."""
    width, height = size
    across, down = round(width - 40, 1), round(height - 60, 1)
    with open("pattern", "w") as pattern:
        pattern.write(f"repeat 1 x 1\nspacing {across}mm x {down}mm\n")
    report = run(PROGRAM, "pattern", "--width", f"{count * across - 1:.1f}mm", "--height", "1mm",
                 "--paper", paper)
    assert f"{way}, {count} across and 1 down" in report, report

    run("chromium", "--headless", "--no-sandbox", "--user-data-dir=profile",
        "--print-to-pdf=pages.pdf", "smocking/dots-pages.html")
    with open("pages.pdf", "rb") as file:
        pdf = file.read()
    boxes = re.findall(rb"/MediaBox \[0 0 (\S+) (\S+)\]", pdf)
    assert len(boxes) == count, f"{len(boxes)} sheets for {count} pages"
    for box in boxes:
        assert all(abs(float(side) * MM - wanted) < 0.4 for side, wanted in zip(box, size)), box

    contents = re.findall(rb"/Contents (\d+) 0 R", pdf)
    assert len(contents) == count
    for number in contents:
        stream = re.search(rb"\n" + number + rb" 0 obj.*?stream\n", pdf, re.S)
        dots = dots_on(zlib.decompressobj().decompress(pdf[stream.end():]))
        assert len(dots) == 4, dots
        (left, top), (right, bottom) = dots[0], dots[-1]
        assert abs(right - left - across) < 0.02 and abs(top - bottom - down) < 0.02, dots
        assert abs(left - 24) < 0.3 and abs(bottom - 24) < 0.4, dots
    print(f"{count} of {paper}, {way}: true size")


with tempfile.TemporaryDirectory() as folder:
    os.chdir(folder)
    for paper, (short, long) in PAPERS.items():
        for count in (1, 200):
            check(paper, "upright", (short, long), count)
            check(paper, "sideways", (long, short), count)
