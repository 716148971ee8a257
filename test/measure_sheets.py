#!/usr/bin/env python3
"""Has Chromium lay out the built program's sheets of every size, and checks that they fit the paper
and that nothing overlaps the heading or the code.

A browser is used because the reach of curves, tilted kites and text can't be read from the source.
"""
import html
import json
import re
from pathlib import Path

from harness import LARGEST_SEED, MARGIN, PAPERS, make, run_chromium

# Gives each page's size, and each shape's box with half of its stroke, in mm from the page's corner.
MEASURE = """<pre></pre><script>
const mm = pixels => pixels * 25.4 / 96;
document.querySelector("pre").textContent = JSON.stringify([...document.querySelectorAll("svg")].map(svg => {
  const page = svg.getBoundingClientRect(), view = svg.viewBox.baseVal;
  const onPage = (x, y) => [mm(x - page.left), mm(y - page.top)];
  const corners = [[view.x, view.y], [view.x + view.width, view.y + view.height]]
    .map(([x, y]) => new DOMPoint(x, y).matrixTransform(svg.getScreenCTM()));
  const shapes = [...svg.querySelectorAll(":not(g, title)")].map(shape => {
    const box = shape.getBoundingClientRect(), style = getComputedStyle(shape);
    const edge = style.stroke == "none" ? 0 : parseFloat(style.strokeWidth) / 2 * svg.getScreenCTM().a;
    return [shape.outerHTML, ...onPage(box.left - edge, box.top - edge), ...onPage(box.right + edge, box.bottom + edge)];
  });
  svg.remove();  // This brings the next one to the top, where positions are most precise.
  return {size: onPage(page.right, page.bottom), view: corners.flatMap(at => onPage(at.x, at.y)), shapes};
}));
</script>"""


def measure(files):
    page = Path("sheets.html")
    page.write_text("<!doctype html>" + "".join(Path(file).read_text() for file in files) + MEASURE)
    shown = run_chromium(page, "--dump-dom")
    return json.loads(html.unescape(re.search("<pre>(.*?)</pre>", shown, re.DOTALL)[1]))


def is_inside(inner, outer):
    """Compares two boxes, each as left, top, right and bottom, to a hundredth of a millimeter."""
    return all(outer[side] <= inner[side] + 0.01 and inner[side + 2] <= outer[side + 2] + 0.01 for side in (0, 1))


def overlap(one, other):
    return all(one[side] < other[side + 2] and other[side] < one[side + 2] for side in (0, 1))


# The largest seed has the longest code.
files = []
for levels in range(2, 17):
    for lines in range(3, 9):
        files += make(lines=lines, levels=levels, clouds=min(levels, 3), seed=LARGEST_SEED, out="sheets").files
    # Listing every level makes the code longer still.
    files += make(lines=8, levels=levels, hide=range(1, levels + 1), seed=LARGEST_SEED, out="sheets").files
sheets = measure(files)
assert len(sheets) == len(files) == 210
for file, sheet in zip(files, sheets):
    width, height = sheet["size"]
    for paper, (paper_width, paper_height) in PAPERS.items():
        printable = [0, 0, paper_width - 2 * MARGIN, paper_height - 2 * MARGIN]
        assert is_inside([0, 0, width, height], printable), f"{file} doesn't fit {paper}: {width} by {height}"
    assert is_inside(sheet["view"], [0, 0, width, height]), f"{file} is cropped"
    assert sheet["shapes"], file
    for source, *box in sheet["shapes"]:
        assert is_inside(box, sheet["view"]), f"{file} has this off the page, at {box}: {source}"

    # The first shape is the white background. The heading's four lines come next, and the code last.
    _, *shapes = sheet["shapes"]
    for text in [*shapes[:4], shapes[-1]]:
        assert text[0].startswith("<text"), f"{file} has this in place of its heading or code: {text[0]}"
        for other in shapes:
            assert other is text or not overlap(text[1:], other[1:]), f"{file}: {text[0]} overlaps {other[0]}"
