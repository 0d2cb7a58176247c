#!/usr/bin/env python3
"""Checks what the styles paint: the four furs, the lifted apron and the dark around the iris.

A page test can't read a color outside a canvas, so this has `stet eval` take screenshots, and reads
their pixels. It needs only Python's own library.
"""
import re
import struct
import subprocess
import unittest
import zlib
from pathlib import Path

CHART_WIDTH = 1528

# These points are in the chart's units, from the feet up, in The Griddle as lined up by points.
# On Tall Paul's, each is on fur that the apron covers. On Bandit's Rest, each is on a hat's crown.
UNDER_APRON = [(138, 455), (151, 362), (159, 290), (165, 225)]
CROWNS = [(234, 440), (258, 440), (282, 440), (306, 440)]

WALL_BESIDE_PAUL = [(115, 150), (205, 150)]
WALL_FAR_FROM_PAUL = [(154, 40), (420, 150), (800, 30), (1200, 150), (1500, 440)]


def paeth(left, above, corner):
    return min(left, above, corner, key=lambda byte: abs(left + above - corner - byte))


PNG_PREDICTORS = [
    lambda left, above, corner: 0,
    lambda left, above, corner: left,
    lambda left, above, corner: above,
    lambda left, above, corner: (left + above) // 2,
    paeth,
]


def read_png(path):
    """Returns rows of (red, green, blue)."""
    data = path.read_bytes()
    width, height, depth, kind, _, _, interlaced = struct.unpack(">IIBBBBB", data[16:29])
    assert depth == 8 and not interlaced
    step = {2: 3, 6: 4}[kind]

    packed, at = b"", 8
    while at < len(data):
        size, name = struct.unpack(">I4s", data[at : at + 8])
        if name == b"IDAT":
            packed += data[at + 8 : at + 8 + size]
        at += size + 12

    # Each row is given a black pixel on its left, for the predictors to start from.
    raw, size = zlib.decompress(packed), 1 + width * step
    rows, above = [], bytes(step + width * step)
    for start in range(0, height * size, size):
        predict = PNG_PREDICTORS[raw[start]]
        row = bytearray(step) + raw[start + 1 : start + size]
        for i in range(step, len(row)):
            row[i] = (row[i] + predict(row[i - step], above[i], above[i - step])) % 256
        rows.append([tuple(row[i : i + 3]) for i in range(step, len(row), step)])
        above = row
    return rows


class Screenshot:
    """The Griddle, with the flicker off, after some more steps."""

    def __init__(self, name, is_reduced, steps=()):
        path = Path(f"tmp/screenshots/{name}.png")
        path.unlink(missing_ok=True)
        line = "; ".join([
            "tab = open_blank_tab()",
            f"tab.set_reduced_motion({str(is_reduced).lower()})",
            'tab.visit("/")',
            'if tab.is_checked("Flicker") { tab.click("Flicker") }',
            'tab.click("The Griddle")',
            "wait(5s)",
            *steps,
            f'tab.screenshot("{name}")',
            'chart = tab.bounding_box(css(".chart"))',
            '"chart at {chart.x} {chart.y} {chart.width}"',
        ])
        command = ["stet", "eval", "site/src/app.stet", "--for", "2m", line]
        run = subprocess.run(command, capture_output=True, text=True)
        box = re.search(r"chart at ([-\d.]+) ([-\d.]+) ([\d.]+)", run.stdout)
        assert box, run.stdout + run.stderr
        self.left, self.top, width = map(float, box.groups())
        self.scale = width / CHART_WIDTH
        self.rows = read_png(path)

    def shades(self, points):
        """How light the picture is at each of the chart's points, from 0 to 255."""
        return [
            sum(self.rows[int(self.top + y * self.scale)][int(self.left + x * self.scale)]) // 3
            for x, y in points
        ]


class Colors(unittest.TestCase):
    is_reduced = False

    @classmethod
    def setUpClass(cls):
        point_at_paul = ['tab.hover("Tall Paul\'s")', "wait(2s)"]
        cls.at_rest = Screenshot("colors-at-rest", cls.is_reduced)
        cls.pointing = Screenshot("colors-pointing", cls.is_reduced, point_at_paul)

    def test_each_part_has_clearly_paler_fur_than_the_one_beneath(self):
        furs = self.pointing.shades(UNDER_APRON)
        for lower, upper in zip(furs, furs[1:]):
            self.assertGreater(upper - lower, 25, furs)

    def test_a_hat_has_the_fur_of_its_part(self):
        self.assertEqual(self.at_rest.shades(CROWNS), self.pointing.shades(UNDER_APRON))

    def test_the_apron_covers_the_fur_until_its_chef_is_pointed_at(self):
        self.assertGreater(min(self.at_rest.shades(UNDER_APRON)), 210)
        self.assertLess(max(self.pointing.shades(UNDER_APRON)), 190)

    def test_the_iris_darkens_the_rest_of_the_picture(self):
        self.assertGreater(min(self.at_rest.shades(WALL_FAR_FROM_PAUL)), 130)
        self.assertLess(max(self.pointing.shades(WALL_FAR_FROM_PAUL)), 60)

    def test_the_iris_is_clear_around_its_chef(self):
        self.assertEqual(
            self.pointing.shades(WALL_BESIDE_PAUL), self.at_rest.shades(WALL_BESIDE_PAUL)
        )

    def test_everything_is_black_and_silver(self):
        # Some machines give letters colored fringes, so a color counts once it's two pixels wide.
        rows = self.at_rest.rows + self.pointing.rows
        colors = {pixel for row in rows for pixel, beside in zip(row, row[1:]) if pixel == beside}
        self.assertEqual([color for color in colors if max(color) - min(color) > 12], [])


class ColorsWithLessMotion(Colors):
    is_reduced = True


unittest.main()
