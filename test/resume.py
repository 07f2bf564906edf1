#!/usr/bin/env python3
"""Resumes random surveys, and works out along lines what the stretches and the new passes see."""
import math

from fly import check_summary, fly_dive
from model import PRINTED, Robot
from plane import crossings, ends, levels, pair, shape_of, spans_in, to_segment, unit
from program import Plan, area
from surveys import for_each_survey

LINES = 400  # across the passes, besides those that the corners add
REACH = 0.01  # how much farther a stretch sees, in meters
SHORTEST = 0.05  # the shortest piece that's kept, in meters


def without(spans, holes):
    for start, end in holes:
        spans = [(a, b) for low, high in spans for a, b in ((low, min(high, start)), (max(low, end), high)) if a < b]
    return spans


def length(spans):
    return sum(high - low for low, high in spans)


class Look:
    """The sonar's view from a line, which in its own frame runs up the y axis from 0."""

    def __init__(self, survey, start, course, meters, width, pad):
        self.own = lambda p: (p - start) / course * 1j
        self.low, self.high, self.reach = -pad, meters + pad, width / 2 + pad
        self.corners = [start + complex(y, x) * course for y in (self.low, self.high) for x in (-self.reach, self.reach)]
        self.zones = [shape_of(zone, self.own) for zone in survey["avoid"]]
        on_track = [y for zone in survey["avoid"] for y in crossings(shape_of(zone, lambda p: (p - start) / course), 0)]
        self.changes = [self.low, self.high] + on_track + [y for zone in self.zones for y in levels(zone)]

    def sees(self, p):
        return (self.low < p.imag < self.high and abs(p.real) < self.reach
                and not any(low < max(p.real, 0) and min(p.real, 0) < high for zone in self.zones for low, high in spans_in(zone, p.imag)))

    def unseen(self, spans, world):
        """Returns what it doesn't see of these spans of open water, on the line through world(x)."""
        found = []
        for low, high in spans:
            a, b = self.own(world(low)), self.own(world(high))
            if min(a.real, b.real) > self.reach or max(a.real, b.real) < -self.reach:
                found.append((low, high))
                continue
            shares = [(y - a.imag) / (b - a).imag for y in self.changes if min(a.imag, b.imag) < y < max(a.imag, b.imag)]
            shares += [(x - a.real) / (b - a).real for x in (-self.reach, self.reach) if min(a.real, b.real) < x < max(a.real, b.real)]
            shares = [0] + sorted(shares) + [1]
            seen = [(low + (high - low) * one if one else -math.inf, low + (high - low) * other if other < 1 else math.inf)
                    for one, other in zip(shares, shares[1:]) if self.sees(a + (b - a) * (one + other) / 2)]
            found += without([(low, high)], seen)
        return found


class Seabed:
    """A resumed survey, turned so that the passes run along y."""

    def __init__(self, survey, heading):
        self.survey, self.across, self.course = survey, unit(heading + 90), unit(heading)
        self.shapes = [shape_of(entry, lambda p: p / self.across) for entry in [survey] + survey["avoid"]]
        flown = [(*ends(each), each["width_m"]) for each in survey["flown"]]
        self.stretches = [Look(survey, a, (b - a) / abs(b - a), abs(b - a), width, REACH) for a, b, width in flown]

    def place(self, start, end):
        """Returns a pass's x, and its least and greatest y."""
        return ((start + end) / 2 / self.across).real, *sorted((at / self.across).imag for at in (start, end))

    def look(self, place, pad):
        x, low, high = place
        return Look(self.survey, complex(x, low) * self.across, self.course, high - low, self.survey["sonar"]["width_m"], pad)

    def ground(self, y):
        return without(spans_in(self.shapes[0], y), [span for zone in self.shapes[1:] for span in spans_in(zone, y)])

    def unseen(self, spans, looks, y):
        for look in looks:
            spans = look.unseen(spans, lambda x: complex(x, y) * self.across)
        return spans

    def unflown(self, y):
        return self.unseen(self.ground(y), self.stretches, y)

    def new_to(self, looks, y, others=()):
        """How many meters of unflown ground these see on a line, and the others don't."""
        spans = self.unseen(self.unflown(y), others, y)
        return length(spans) - length(self.unseen(spans, looks, y))

    def lines(self, looks):
        """Returns each line's y, and the thickness that it stands for."""
        low, *_, high = sorted(levels(self.shapes[0]))
        cuts = [low + (high - low) * line / LINES for line in range(LINES + 1)]
        cuts += [y for shape in self.shapes for y in levels(shape)]
        cuts += [(at / self.across).imag for look in self.stretches + looks for at in look.corners]
        cuts = sorted(y for y in cuts if low <= y <= high)
        return [((below + above) / 2, above - below) for below, above in zip(cuts, cuts[1:]) if below < above]


def numbered(seabed, plan):
    return [seabed.place(start, end) for _, start, end, *_ in sorted(plan.flown + plan.uncovered, key=lambda each: each[0])]


def is_within(piece, whole):
    return abs(piece[0] - whole[0]) < PRINTED and whole[1] - PRINTED < piece[1] and piece[2] < whole[2] + PRINTED


def check_pieces(seabed, fresh, plan):
    """Each pass is a piece of a fresh one, in order, and has new ground in sight at both ends and often between."""
    waiting, width = numbered(seabed, plan), seabed.survey["sonar"]["width_m"]
    for whole in numbered(seabed, fresh):
        pieces = []
        while waiting and is_within(waiting[0], whole):
            pieces.append(waiting.pop(0))
        assert all(other[1] - one[2] > width - PRINTED for one, other in zip(pieces, pieces[1:])), f"{pieces} aren't joined"
        look = [seabed.look(whole, PRINTED)]
        is_useful = lambda y: seabed.new_to(look, y) > 1e-7
        for _, low, high in pieces:
            assert high - low > SHORTEST - PRINTED
            if is_within(whole, (whole[0], low, high)) and not all(map(is_useful, (low + PRINTED, high - PRINTED))):
                # It may have been kept whole for a piece that can't be flown, which has to be near an area.
                world = lambda share: complex(whole[0], low + (high - low) * share) * seabed.across
                robot = Robot(seabed.survey)
                if any(robot.room_at(world(step / 100)) < 2 * robot.turn_radius() for step in range(101)):
                    continue
            assert is_useful(low + PRINTED) and is_useful(high - PRINTED), f"{(whole[0], low, high)} is too long"
    assert not waiting, f"{waiting[0]} is out of order, or isn't part of a fresh pass"


def check_nothing_lost(seabed, fresh, plan):
    # A pass that's pasted is taken as flown, though rounding may have turned it.
    not_pasted = [each for each, stretch in zip(fresh.flown, fresh.stretches) if stretch not in seabed.survey["flown"]]
    before = [seabed.look(seabed.place(start, end), -PRINTED) for _, start, end in not_pasted]
    after = [seabed.look(seabed.place(start, end), PRINTED) for _, start, end in plan.flown]
    for y, _ in seabed.lines(after):
        for look in before if seabed.new_to(before, y, after) > 0.001 else []:
            near = (y + step * SHORTEST / 8 for step in range(-5, 6))
            assert not all(seabed.new_to([look], each, after) > 0.001 for each in near), f"ground is lost at y = {y}"


def check_map(seabed, drawn, y, spans, allowed):
    for low, high in spans:
        steps = math.ceil((high - low) / drawn.width * 3)
        for step in range(steps if high - low > 0.003 else 0):
            p = complex(low + (high - low) * (step + 0.5) / steps, y) * seabed.across
            assert drawn.marks_near(p) & set(allowed), f"{p} is drawn as {drawn.marks_near(p)}"


def check_ground(seabed, plan):
    plan.map.check_legend("o already seen")
    looks = [seabed.look(seabed.place(start, end), 0) for _, start, end in plan.flown]
    widest = [seabed.look(seabed.place(start, end), PRINTED) for _, start, end in plan.flown]
    ground = unflown = unseen = 0
    for y, thickness in seabed.lines(looks):
        spans = seabed.unflown(y)
        ground += thickness * length(seabed.ground(y))
        unflown += thickness * length(spans)
        unseen += thickness * length(seabed.unseen(spans, looks, y))
        check_map(seabed, plan.map, y, spans, ".xX%#LR")
        check_map(seabed, plan.map, y, seabed.unseen(spans, widest, y), "xX%")

    printed_flown = area(plan.summary["Flown"].removesuffix(" square meters already seen"))
    for printed, expected in (plan.ground, ground), (printed_flown, ground - unflown), (plan.unseen, unseen):
        assert abs(printed - expected) < 0.001 * ground + 1, f"{printed} square meters, and not {expected}"


def check_pasting(survey, plan):
    """Once a plan's own stretches are added, none of its passes is left."""
    again = Plan({**survey, "flown": survey.get("flown", []) + plan.stretches}, "--heading", str(plan.heading), had_passes=True)
    assert plan.uncovered or not again.flown + again.uncovered, f"{again.flown} is left"
    for _, start, end, *_ in again.flown + again.uncovered:
        assert not any(to_segment((start + end) / 2, a, b) < PRINTED for _, a, b in plan.flown), f"{start} is left"


def draw_flown(survey, fresh, rng):
    """Some passes of this plan and of another, some that were broken off, and some lines that go anywhere."""
    other = Plan(survey, "--heading", str(rng.randrange(360)), "--stretches").stretches
    flown = [each for each in fresh.stretches if rng.random() < 0.4] + other[:rng.randrange(6)]
    for each in rng.sample(fresh.stretches, min(3, len(fresh.stretches))):
        start, end = ends(each)
        flown.append({**each, "to": pair(start + (end - start) * rng.uniform(0.5, 1), 2)})
    for _ in range(rng.randint(1, 5)):
        start, end = (complex(*rng.choice(survey["outline"])) + unit(rng.uniform(0, 360)) * rng.uniform(9, 400) for _ in "ab")
        flown.append({"from": pair(start, 2), "to": pair(end, 2), "width_m": rng.choice([0.1, 10, 60, 300])})
    return flown


def check(survey, rng):
    """Returns how many passes the fresh plan has, and how many of them are kept only in part."""
    heading = rng.choice([15 * rng.randrange(24), rng.randrange(3600) / 10])
    fresh = Plan(survey, "--heading", str(heading), "--stretches")
    assert list(map(ends, fresh.stretches)) == [each[1:] for each in fresh.flown]
    resumed = {**survey, "flown": draw_flown(survey, fresh, rng)}
    plan = Plan(resumed, "--heading", str(heading), "--stretches", had_passes=bool(fresh.flown + fresh.uncovered))
    check_summary(resumed, plan, [fly_dive(resumed, Robot(resumed), dive) for dive in plan.dives])

    seabed = Seabed(resumed, heading)
    check_pieces(seabed, fresh, plan)
    check_nothing_lost(seabed, fresh, plan)
    check_ground(seabed, plan)
    for each, its_plan in (survey, fresh), (resumed, plan):
        if its_plan.flown:
            check_pasting(each, its_plan)
    wholes = numbered(seabed, fresh)
    return len(wholes), sum(not any(is_within(whole, piece) for whole in wholes) for piece in numbered(seabed, plan))


if __name__ == "__main__":
    passes, pieces = map(sum, zip(*for_each_survey(check, 20)))
    print(f"{passes} fresh passes, and {pieces} pieces")
    assert pieces > 0, "these surveys should keep some passes in part"
