#!/usr/bin/env python3
"""Works out the unseen ground from a plan's printed passes, and compares its figures and its map."""
import bisect
import collections
import math

from model import PRINTED, Robot
from plane import crossings, levels, shape_of, unit
from program import Plan
from surveys import for_each_survey

LINES = 1500  # across the passes, besides those that the corners and the passes' ends add


def ground_on_line(shapes, tracks, reach, y):
    """Walks along a line, and yields each piece of ground as (from, to, is_seen).

    The first shape is the outline, and the rest are forbidden. `tracks` has each pass's x, in order.
    """
    marks = [(x, index) for index, shape in enumerate(shapes) for x in crossings(shape, y)]
    walls = sorted(x for x, index in marks if index > 0)
    marks = sorted(marks + [(x + side * reach, -1) for x in tracks for side in (-1, 1)])
    inside = set()
    for (low, index), (high, _) in zip(marks, marks[1:]):
        inside ^= {index} - {-1}
        if inside == {0} and low < high:
            middle = (low + high) / 2
            after, pool = bisect.bisect(tracks, middle), bisect.bisect(walls, middle)
            nearest = tracks[max(after - 1, 0):after + 1]
            yield low, high, any(abs(x - middle) < reach and bisect.bisect(walls, x) == pool for x in nearest)


def measure(survey, plan):
    """Returns the area of the ground, and the strips of it that are unseen, as (from, to, thickness)."""
    across = unit(plan.heading + 90)  # Dividing by this makes the passes run along y.
    shapes = [shape_of(entry, lambda p: p / across) for entry in [survey] + survey["avoid"]]
    passes = [((a / across + b / across).real / 2, *sorted([(a / across).imag, (b / across).imag]))
              for _, a, b in plan.flown]

    low, *_, high = sorted(levels(shapes[0]))
    cuts = [low + (high - low) * line / LINES for line in range(LINES + 1)]
    cuts += [end for _, *ends in passes for end in ends]
    cuts += [y for shape in shapes for y in levels(shape)]
    cuts.sort()

    ground, unseen = 0, []
    for below, above in zip(cuts, cuts[1:]):
        y, thickness = (below + above) / 2, above - below

        # Where the printed numbers leave it in doubt, the ground counts as seen.
        tracks = sorted(x for x, start, end in passes if start - PRINTED < y < end + PRINTED)
        for start, end, is_seen in ground_on_line(shapes, tracks, survey["sonar"]["width_m"] / 2 + 0.01, y):
            ground += (end - start) * thickness
            if not is_seen:
                unseen.append((complex(start, y) * across, complex(end, y) * across, thickness))
    return ground, unseen


def check_figures(plan, ground, unseen):
    area = sum(abs(end - start) * thickness for start, end, thickness in unseen)
    doubt = PRINTED * sum(abs(end - start) for _, start, end in plan.flown) / 4
    assert abs(plan.ground - ground) <= 0.0005 * ground + 1, f"{plan.ground} of ground, and not {ground}"
    assert -0.01 * area - 5 <= plan.unseen - area <= 0.01 * area + doubt + 5, f"{plan.unseen} unseen, and not {area}"


def check_map(survey, drawn, unseen):
    drawn.check_legend("R recovery")
    width, height = drawn.width, drawn.height
    shares = collections.Counter()
    for start, end, thickness in unseen:
        if abs(end - start) < 0.01 or thickness < 0.01:
            continue
        steps = math.ceil(abs(end - start) / width * 12)
        for step in range(steps + 1):
            p = start + (end - start) * step / steps
            row, column = drawn.place(p)
            length = abs(end - start) / steps / (1 if 0 < step < steps else 2)
            shares[int(row), int(column)] += thickness * length / (width * height)
            assert drawn.marks_near(p) & set("xX%"), f"{p} is unseen, but is drawn as {drawn.marks_near(p)}"

    zones = Robot(survey).zones
    for row, marks in enumerate(drawn.rows):
        for column, mark in enumerate(marks):
            share = shares[row, column]  # The program's slices may each be 15% of a cell's height.
            assert {"X": share > 0.35, "x": share < 0.65}.get(mark, True), f"{share} of an {mark} is unseen"
            around = [shares[row + down, column + right] for down in (-1, 0, 1) for right in (-1, 0, 1)]
            center = drawn.center(row, column)
            to_area = min((zone(center) for zone in zones), default=math.inf)
            assert mark in "LR" or (to_area < height if mark in "#%" else to_area > 0.4 * width), f"{center} is {mark}"
            if mark == "x" and not any(around):
                # The tip of a forbidden area can cast a shadow that's too thin for printed numbers to show.
                assert to_area < height, f"{center} is seen"


def check(survey, _):
    plan = Plan(survey)
    ground, unseen = measure(survey, plan)
    check_figures(plan, ground, unseen)
    check_map(survey, plan.map, unseen)
    return bool(unseen)


if __name__ == "__main__":
    assert any(for_each_survey(check, 60)), "some of these surveys should leave ground unseen"
