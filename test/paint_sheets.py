#!/usr/bin/env python3
"""Has librsvg paint the built program's sheets, and follows each line through the pixels.

Many picture viewers and converters use librsvg, which knows less of SVG than a browser does.
"""
import ctypes
import ctypes.util
import itertools
import math
import re
import xml.etree.ElementTree as ElementTree

from harness import make, skip

# A page, at 10 pixels to the millimeter.
WIDTH, HEIGHT = 1900, 2500
SKY, YELLOW, WHITE = "#e4f2fc", "#fff0a0", "#ffffff"


def call(name, *arguments):
    """Calls a function of librsvg, or of the cairo and GObject that it loads."""
    function = getattr(librsvg, name)
    function.restype = ctypes.c_void_p
    return ctypes.c_void_p(function(*arguments))


def paint(file, root):
    """Returns a function that gives the color at a point, in the sheet's own units."""
    pixels = (ctypes.c_uint32 * (WIDTH * HEIGHT))()
    surface = call("cairo_image_surface_create_for_data", pixels, 0, WIDTH, HEIGHT, 4 * WIDTH)
    context = call("cairo_create", surface)
    sheet = call("rsvg_handle_new_from_file", file.encode(), None)
    assert sheet, f"librsvg can't read {file}"
    call("rsvg_handle_render_document", sheet, context, (ctypes.c_double * 4)(0, 0, WIDTH, HEIGHT), None)
    call("g_object_unref", sheet)
    call("cairo_destroy", context)
    call("cairo_surface_destroy", surface)

    _, _, width, height = map(int, root.get("viewBox").split())
    scale = min(WIDTH / width, HEIGHT / height)

    def color_at(x, y):
        column, row = WIDTH / 2 + (x - width / 2) * scale, HEIGHT / 2 + (y - height / 2) * scale
        return f"#{pixels[int(row) * WIDTH + int(column)] & 0xFFFFFF:06x}"

    return color_at


def points_along(curve):
    """Walks down a line, apart from its ends, which the key covers with letters."""
    for t in (step / 500 for step in range(100, 401)):
        weights = [(1 - t) ** 3, 3 * (1 - t) ** 2 * t, 3 * (1 - t) * t**2, t**3]
        yield [sum(weight * value for weight, value in zip(weights, curve[axis::2])) for axis in (0, 1)]


def check(file):
    root = ElementTree.parse(file).getroot()
    color_at = paint(file, root)

    def drawn(kind):
        return [item for item in root.iter() if item.get("class") == kind]

    strands = {tuple(map(int, re.findall(r"\d+", one.get("d")))): one.get("stroke") for one in drawn("strand")}
    rings = {(int(one.get("cx")), int(one.get("cy"))): int(one.get("r")) for one in drawn("highlight")}
    assert strands, file

    # Any other color is a blend, at the edge of something.
    colors = {SKY, YELLOW, WHITE, *strands.values()}
    for curve, color in strands.items():
        x, top, _, middle, _, _, end_x, bottom = curve
        expected = [color]
        if end_x < x:
            gap = YELLOW if ((x + end_x) // 2, middle) in rings else SKY
            expected = [color, gap, strands[end_x, top, end_x, middle, x, middle, x, bottom], gap, color]
        seen = [color_at(*point) for point in points_along(curve)]
        seen = [one for one, _ in itertools.groupby(one for one in seen if one in colors)]
        assert seen == expected, f"{file}: the line from {x}, {top} is painted {seen}, and not {expected}"

    for (x, y), degrees in itertools.product(rings, range(360)):
        angle = math.radians(degrees)
        outline = (x + rings[x, y] * math.cos(angle), y + rings[x, y] * math.sin(angle))
        assert color_at(*outline) != YELLOW, f"{file}: yellow spills out of the ring at {x}, {y}"


name = ctypes.util.find_library("rsvg-2")
librsvg = name and ctypes.CDLL(name)
if not hasattr(librsvg, "rsvg_handle_render_document"):
    skip("librsvg 2.46 or later isn't installed")

# Nothing but the lines and levels changes the shape of a crossing.
for lines, levels in itertools.product(range(3, 9), range(2, 17)):
    for file in make(lines=lines, levels=levels, clouds=min(levels - 1, 2), seed=3, out="sheets").files:
        check(file)
