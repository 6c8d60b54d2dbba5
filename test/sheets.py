#!/usr/bin/env python3
"""Has Chromium print to PDF, joins the pages by their diamonds, and compares them with the file.

A page test can't split a printout into pages. Points here are complex numbers, in millimetres.
"""
import base64
import dataclasses
import json
import re
import sys
import time
import zlib

sys.dont_write_bytecode = True
from chromium import OUTLINE_ONLY, drive

SHEETS = {"a4": 297 + 210j, "letter": 279.4 + 215.9j}
MARGINS = 15 + 15j
BLUE = (0x25, 0x63, 0xa8)
CREAM = (0xfb, 0xf3, 0xdf)
SLACK = 0.05


@dataclasses.dataclass
class Path:
    outlines: list
    paint: object  # A color, or the two ends of a gradient.
    line_width: float  # It's 0 for a path that's filled.
    clip: tuple


def points_in(numbers):
    return [complex(float(x), float(y)) for x, y in zip(numbers[::2], numbers[1::2])]


def after(outer, numbers):
    """The transform that applies a PDF's matrix, and then `outer`."""
    across, down, shift = points_in(numbers)
    return lambda point: outer(across * point.real + down * point.imag + shift)


def box_of(points):
    xs, ys = [point.real for point in points], [point.imag for point in points]
    return complex(min(xs), min(ys)), complex(max(xs), max(ys))


def holds(box, point, slack=0.0):
    low, high = box
    return (low.real - slack <= point.real <= high.real + slack
            and low.imag - slack <= point.imag <= high.imag + slack)


def pages_in(pdf):
    """Each page's size and paths. It knows only the little of PDF that Chromium writes for them."""
    objects = dict(re.findall(rb"(\d+) 0 obj\n(.*?)\nendobj", pdf, re.S))
    for page in objects.values():
        if re.match(rb"<</Type /Page\b", page):
            size = points_in(re.search(rb"/MediaBox \[(.*?)\]", page)[1].split())[1] * 25.4 / 72
            contents = objects[re.search(rb"/Contents (\d+)", page)[1]]
            drawing = zlib.decompress(contents.split(b"stream\n", 1)[1])
            yield size, list(paths_in(drawing, objects, size))


def paths_in(drawing, objects, size):
    def to_mm(point):
        return point.conjugate() * 25.4 / 72 + size.imag * 1j

    state, saved, outlines = {"place": to_mm, "clip": (0j, size)}, [], []
    for *numbers, word in filter(None, map(bytes.split, drawing.splitlines())):
        place = state["place"]
        if word == b"q":
            saved.append(dict(state))
        elif word == b"Q":
            state = saved.pop()
        elif word == b"cm":
            state["place"] = after(place, numbers)
        elif word == b"rg":
            state["paint"] = tuple(round(255 * float(part)) for part in numbers[-3:])
        elif word == b"scn":
            pattern = objects[numbers[-1].split(b"/P")[-1]]
            lay = after(to_mm, re.search(rb"/Matrix \[(.*?)\]", pattern)[1].split())
            state["paint"] = [lay(0j), lay(1 + 0j)]
        elif word == b"gs" and (width := re.search(rb"/LW (\S+)", objects[numbers[0][2:]])):
            state["width"] = float(width[1])
        elif word == b"m":
            outlines.append([place(*points_in(numbers))])
        elif word == b"l":
            outlines[-1].append(place(*points_in(numbers)))
        elif word == b"re":
            corner, extent = points_in(numbers)
            outlines.append([place(corner), place(corner + extent)])
        elif word == b"n":
            state["clip"], outlines = box_of(outlines[0]), []
        elif word in (b"f", b"f*", b"S"):
            width = state["width"] * abs(place(1 + 0j) - place(0j)) if word == b"S" else 0
            yield Path(outlines, state.get("paint"), width, state["clip"])
            outlines = []


def corners_in_file(text):
    width, *box = re.search(r'width="(.*?)mm" .*?viewBox="(\S+) (\S+) (\S+) (\S+)"', text).groups()
    origin, extent = points_in(box)
    corners = points_in(re.findall(r"-?[\d.]+", " ".join(re.findall(r" d=['\"](.*?)['\"]", text))))
    return [(corner - origin) * float(width) / extent.real for corner in corners]


def diamonds_in(paths):
    boxes = [box_of(path.outlines[0]) for path in paths if path.paint == BLUE]
    return [(low + high) / 2 for low, high in boxes if abs(high - low) < 10]


def join(pages, sheet):
    """Where each page lies once its diamonds are on those of a neighbour."""
    places, joins = {next(iter(pages)): 0j}, []
    for (row, column), paths in pages.items():
        for other, along in [((row, column - 1), 1), ((row - 1, column), 1j)]:
            if other in pages:
                def depth(point):
                    return (point / along).real
                near = [mark for mark in diamonds_in(paths) if 15 < depth(mark) < 25]
                far = [mark for mark in diamonds_in(pages[other]) if 15 < depth(sheet - mark) < 25]
                assert len(near) == len(far) == 2 and abs(far[0] - near[0] - far[1] + near[1]) < SLACK
                assert abs(depth(sheet - 2 * MARGINS - far[0] + near[0]) - 10) < SLACK, "the strip"
                joins += [(other, (row, column), far[0] - near[0]),
                          ((row, column), other, near[0] - far[0])]
    for _ in pages:
        places |= {to: places[start] + step for start, to, step in joins if start in places}
    return [places[tile] for tile in pages]


def expect_among(wanted, found, complaint):
    def cell(point):
        return complex(round(point.real), round(point.imag))

    cells = {}
    for point in found:
        for near in {cell(point + SLACK * way) for way in (1 + 1j, 1 - 1j, -1 + 1j, -1 - 1j)}:
            cells.setdefault(near, []).append(point)
    for point in wanted:
        assert any(abs(point - other) < SLACK for other in cells.get(cell(point), [])), complaint


def compare(pages, sheet, saved, is_outline):
    places = join(pages, sheet)
    pictures = [[path for path in paths if path.paint != BLUE] for paths in pages.values()]
    printed = [[corner for path in paths for outline in path.outlines for corner in outline]
               for paths in pictures]
    low, high = box_of([place + corner for place, page in zip(places, printed) for corner in page])
    first, last = box_of(places)
    assert abs((low + high) / 2 - (first + last + sheet) / 2) < SLACK, "it's off the middle"

    shift, window = box_of(saved)[0] - low, (MARGINS, sheet - MARGINS)
    unseen = set(saved)
    for place, paths, corners in zip(places, pictures, printed):
        belong = [corner for corner in saved if holds(window, corner - shift - place, SLACK)]
        unseen -= set(belong)
        assert belong, "a page is blank"
        expect_among(belong, [corner + place + shift for corner in corners], "a cut is missing")
        shown = [corner + place + shift for corner in corners if holds(window, corner)]
        expect_among(shown, belong, "a cut isn't in the file")
        widths = {round(path.line_width, 3) for path in paths} - {0}
        assert widths == ({0.15, 0.1} if is_outline else {0.15}), widths
        for path in paths if len(pages) > 1 else []:
            assert abs(path.clip[0] - window[0]) + abs(path.clip[1] - window[1]) < SLACK, "margins"
    assert not unseen, "part of the picture is on no page"

    if not is_outline:
        gradients = [[end + place for end in paths[0].paint] for place, paths in zip(places, pictures)]
        assert all(abs(a - b) < SLACK for ends in gradients for a, b in zip(ends, gradients[0]))


def eyelets_on(paths, sheet):
    """The centre of each 4 mm circle that's within a page's margins, and the path that has it."""
    for path in paths:
        for outline in path.outlines:
            centre = sum(box_of(outline)) / 2
            errors = [abs(abs(corner - centre) - 2) for corner in outline]
            is_round = len(outline) > 20 and max(errors) < SLACK / 2
            if is_round and holds((MARGINS, sheet - MARGINS), centre):
                yield centre, path


def expect_one_eyelet(pages, sheet, is_outline, place):
    found = [(i, *eyelet) for i, paths in enumerate(pages) for eyelet in eyelets_on(paths, sheet)]
    [(page, centre, path)] = found
    assert page == 0, "the hole isn't on the first page"
    assert round(path.line_width, 3) == 0.1 if is_outline else path.paint == CREAM
    assert place is None or abs((centre - place).real) < 2 and abs((centre - place).imag) < 0.5


def check(browser, folder, title, design, picture, is_outline, names, eyelet_at=None):
    browser.open_page(design)
    browser.click_labeled(picture.capitalize())
    if is_outline:
        browser.click_labeled(OUTLINE_ONLY)
    file = folder / title / f"one-long-peel-{picture}.svg"
    browser.save(file)

    # This is the browser's own Print, from a close-up.
    browser.click("[aria-label='Zoom in']")
    time.sleep(0.5)
    pdf = base64.b64decode(browser.call("Page.printToPDF", preferCSSPageSize=True)["data"])
    sheet, pages = SHEETS[design["printing"]["stock"]], list(pages_in(pdf))
    print(f"{title}: {len(pages)} pages")
    assert len(pages) == len(names.split()) and all(abs(size - sheet) < 0.2 for size, _ in pages)
    tiles = {(ord(name[0]), int(name[1])): paths for name, (_, paths) in zip(names.split(), pages)}
    compare(tiles, sheet, corners_in_file(file.read_text()), is_outline)
    if design.get("wants_eyelet"):
        expect_one_eyelet(tiles.values(), sheet, is_outline, eyelet_at)


def design(stock, size, own=60, **rest):
    return {"printing": {"stock": stock, "size": size, "own": own}, **rest}


CASES = [
    ("A4", design("a4", "one_sheet"), "ornament", False, "A1"),
    ("Letter", design("letter", "one_sheet"), "ornament", True, "A1"),
    ("20 cm", design("a4", "my_own", 20), "ornament", True, "A1"),
    ("60 cm", design("a4", "my_own"), "ornament", False, "A1 B1 B2 B3 C3"),
    ("60 cm on Letter", design("letter", "my_own"), "ornament", False, "A1 B1 B2 B3 C3"),
    ("A wreath", design("a4", "my_own"), "wreath", True, "A1 A2 A3 B1 B2 B3 C1 C2 C3 D1 D2 D3"),
    ("240 W's", design("a4", "easy_to_snip", message="W" * 240), "ornament", False,
     "A1 A2 B1 B2 C1 C2 C3 C4 C5 C6 D1 D2 D3 D4 D5 D6 E5 E6 F5 F6"),
    ("A hole on Letter", design("letter", "one_sheet", wants_eyelet=True), "ornament", True, "A1",
     48.9 + 31.3j),
    ("A hole at 60 cm", design("a4", "my_own", wants_eyelet=True), "ornament", False,
     "A1 B1 B2 B3 C3"),
]


def check_all(browser, folder):
    for case in CASES:
        check(browser, folder, *case)


drive(check_all)
