#!/usr/bin/env python3
"""Has Chromium print the built program's sets and single sheets to PDF, and reads back what's on each page.

measure_sheets.py checks that a drawing stays inside its picture, so this only looks at the picture's edges.
"""
import re
import zlib
from collections import namedtuple
from pathlib import Path

from harness import LARGEST_SEED, MARGIN, PAPERS, make, run_chromium

POINT = 25.4 / 72  # in millimeters

# `text` has no spaces, since a line break takes the place of one, and `font_sizes` has the size in points
# of each of its characters. `places` has the corners of the picture, and the start of each piece of text.
# Heights are measured up from the foot of the paper.
Page = namedtuple("Page", "size text font_sizes places picture_tops ruled_lines")


def print_to_pdf(file, settings):
    # The added rule stands in for what's chosen in the print dialog.
    page = Path("printed").with_suffix(Path(file).suffix)
    end = "</head>" if page.suffix == ".html" else "</svg>"
    page.write_text(Path(file).read_text().replace(end, f"<style>@page {{ {settings} }}</style>{end}"))
    Path("printed.pdf").unlink(missing_ok=True)
    run_chromium(page, "--no-pdf-header-footer", "--print-to-pdf=printed.pdf")
    return Path("printed.pdf").read_bytes().decode("latin-1")


def read_pdf(pdf):
    """Understands only as much of PDF as Chromium uses for these files."""
    objects = dict(re.findall(r"(\d+) 0 obj\n(.*?)\nendobj", pdf, re.DOTALL))

    def stream(owner, key):
        packed = objects[re.search(rf"/{key} (\d+)", owner)[1]].split("stream\n", 1)[1]
        return zlib.decompress(packed.encode("latin-1")).decode("latin-1")

    for page in (one for one in objects.values() if re.match(r"<</Type /Page\s", one)):
        size = [float(side) * POINT for side in re.search(r"/MediaBox \[0 0 (.*?)]", page)[1].split()]
        fonts = {name: read_font(stream(objects[at], "ToUnicode")) for name, at in re.findall(r"(/F\d+) (\d+)", page)}
        yield read_page(size, fonts, stream(page, "Contents"))


def read_font(table):
    """Returns the text that each glyph stands for."""
    letters = {}
    for first, last, text in re.findall(r"<(\w+)> (?:<(\w+)> )?<(\w+)>", table.split("endcodespacerange")[1]):
        text = bytes.fromhex(text).decode("utf-16-be")
        for step, glyph in enumerate(range(int(first, 16), int(last or first, 16) + 1)):
            letters[f"{glyph:04X}"] = text[:-1] + chr(ord(text[-1]) + step)
    return letters


def read_page(size, fonts, commands):
    text, font_sizes, places, picture_tops, ruled_lines = "", [], [], [], []
    transforms = [(1, 0, 0, 1, 0, 0)]

    def on_paper(x, y):
        a, b, c, d, e, f = transforms[-1]
        return a * x + c * y + e, b * x + d * y + f

    for *values, command in (line.split() for line in commands.splitlines() if line):
        if command == "q":
            transforms.append(transforms[-1])
        elif command == "Q":
            transforms.pop()
        elif command == "cm":
            a, b, c, d, e, f = map(float, values)
            A, B, C, D, _, _ = transforms[-1]
            transforms[-1] = (a * A + b * C, a * B + b * D, c * A + d * C, c * B + d * D, *on_paper(e, f))
        elif command == "Tf":
            font, font_size = fonts[values[0]], float(values[1]) * transforms[-1][0]
        elif command == "Tm":
            places.append(on_paper(float(values[4]), float(values[5])))
        elif command == "Tj":
            written = unspaced("".join(font[glyph] for glyph in re.findall(r"\w{4}", values[-1])))
            text += written
            font_sizes += [font_size] * len(written)
        elif command == "re" and values[:3] == ["0", "0", "760"]:  # A picture's white background.
            places += [on_paper(0, 0), on_paper(760, float(values[3]))]
            picture_tops.append(on_paper(0, 0)[1] * POINT)
        elif command == "re" and values[3] == "1":
            ruled_lines.append(on_paper(0, float(values[1]) + 1)[1] * POINT)
    return Page(size, text, font_sizes, [(x * POINT, y * POINT) for x, y in places], picture_tops, ruled_lines)


def unspaced(text):
    return text.replace(" ", "")


def print_pages(file, paper, margin):
    # A set has its own margins, but a single sheet gets the print dialog's.
    has_margin = margin == MARGIN and file.endswith(".html")
    settings = f"size: {paper}" + ("" if has_margin else f"; margin: {margin}mm")
    pages = list(read_pdf(print_to_pdf(file, settings)))
    for number, page in enumerate(pages, 1):
        for axis, length in enumerate(PAPERS[paper]):
            # Chromium rounds the paper and its margins to pixels, which are about a quarter of a millimeter.
            assert abs(page.size[axis] - length) < 0.5, f"{file} isn't printed on {paper}"
            is_inside = all(margin - 0.5 < place[axis] < length - margin + 0.5 for place in page.places)
            assert is_inside, f"{file}: page {number} runs into the margin of {paper}"
    return pages


def check_legible(page, where):
    """A page begins with its heading, and ends with its code."""
    heading, code = re.fullmatch(r"(.*?(?:eachlevel|sofar)\.).*(Puzzle.*)", page.text).groups()
    smallest = min(page.font_sizes[: len(heading)] + page.font_sizes[-len(code) :])
    assert smallest >= 8, f"{where}: the heading or the code is {smallest:.1f} point"


def check_single(made, paper):
    for file in made.files:
        [page] = print_pages(file, paper, MARGIN)
        assert page.text.endswith(f"Puzzle{made.name}"), f"{file} on {paper}"
        check_legible(page, f"{file} on {paper}")


def check_set(made, paper, margin=MARGIN):
    """Returns how many pages the marking list takes."""
    name, _, rows, files = made
    puzzles, keys = (print_pages(file, paper, margin) for file in files)
    marking, keys = keys[: -len(rows)], keys[-len(rows) :]
    where = f"set {name} on {paper}"

    assert len(puzzles) == len(keys) == len(rows), where
    for number, (row, puzzle, key) in enumerate(zip(rows, puzzles, keys), 1):
        assert puzzle.text.startswith(unspaced(f"Sheet {number} Name: Missing Twists")), where
        assert key.text.startswith(unspaced(f"Sheet {number} Missing Twists in the Braid: Key")), where
        for page in (puzzle, key):
            assert len(page.picture_tops) == 1 and page.text.endswith(f"Puzzle{row.split()[1]}"), where
            if margin == MARGIN:
                check_legible(page, where)
        [name_line] = puzzle.ruled_lines
        assert name_line > puzzle.picture_tops[0] + 0.5, f"{where}: the picture touches the line for the name"
        assert any(unspaced(row) in page.text for page in marking), f"{where}: row {number} is split"

    # Chromium shrinks a page that's too wide before it cuts any of it off, so the size shows that too.
    assert "".join(page.text for page in marking) == unspaced(f"Marking list for set {name}{''.join(rows)}"), where
    assert all(page.text and min(page.font_sizes) >= 10 for page in marking), where
    return len(marking)


# Rounding the largest seed down keeps its 17 digits, for the longest codes, and leaves more than the
# 2000 seeds above it that a set may need.
LONG_SEED = LARGEST_SEED // 10_000 * 10_000

for paper in PAPERS:
    assert check_set(make(lines=3, levels=2, clouds=1, seed=0, pupils=1), paper) == 1
    assert check_set(make(lines=4, levels=16, clouds=7, seed=LONG_SEED, pupils=40), paper) > 1
    assert check_set(make(lines=8, levels=16, clouds=5, seed=LONG_SEED, pupils=2), paper, margin=25) == 1
    assert check_set(make(lines=8, levels=16, hide=[12, 14, 16], seed=LONG_SEED, pupils=2), paper) == 1
    check_single(make(lines=8, levels=16, hide=range(1, 17), seed=LARGEST_SEED), paper)
