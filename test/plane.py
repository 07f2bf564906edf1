"""Plane geometry for the scripts, which shares nothing with the program's.

A point is a complex number, east + north * i. A shape is a ring of edges, or a (center, radius).
"""
import math


def pair(p, places=None):
    """A point as a survey has it, rounded to so many decimal places."""
    return [part if places is None else round(part, places) for part in (p.real, p.imag)]


def ends(stretch):
    return complex(*stretch["from"]), complex(*stretch["to"])


def unit(bearing):
    """The step of one meter on a compass bearing."""
    return complex(math.sin(math.radians(bearing)), math.cos(math.radians(bearing)))


def edges(ring):
    corners = [complex(*corner) for corner in ring]
    return list(zip(corners, corners[1:] + corners[:1]))


def to_segment(p, a, b):
    share = ((p - a) / (b - a)).real if a != b else 0
    return abs(a + min(max(share, 0), 1) * (b - a) - p)


def depth_in(p, ring):
    """The distance from a ring's edge, which is negative outside it."""
    nearest = min(to_segment(p, a, b) for a, b in ring)
    if nearest == 0:
        return 0
    turns = [(b - p) / (a - p) for a, b in ring]
    return nearest if abs(sum(math.atan2(t.imag, t.real) for t in turns)) > 1 else -nearest


def shape_of(entry, moved):
    """The shape of a survey's outline or area, with each point p at moved(p)."""
    if "center" in entry:
        return moved(complex(*entry["center"])), entry["radius_m"]
    return [(moved(a), moved(b)) for a, b in edges(entry["outline"])]


def levels(shape):
    """The y of each corner, or of a circle's top and bottom."""
    return [shape[0].imag + side * shape[1] for side in (-1, 1)] if isinstance(shape, tuple) else [a.imag for a, _ in shape]


def crossings(shape, y):
    """Where the line at y goes into or out of a shape."""
    if isinstance(shape, tuple):
        center, radius = shape
        squared = radius ** 2 - (y - center.imag) ** 2
        return [center.real + sign * math.sqrt(squared) for sign in (-1, 1) if squared > 0]
    return [(a + (b - a) * (y - a.imag) / (b - a).imag).real for a, b in shape if (a.imag > y) != (b.imag > y)]


def spans_in(shape, y):
    xs = sorted(crossings(shape, y))
    return list(zip(xs[::2], xs[1::2]))
