"""Runs the built program, and takes apart what it prints."""
import collections
import json
import os
import re
import resource
import subprocess

NUMBER = r"(-?[\d.]+)"
CENTS = r"(-?\d+\.\d\d)"  # a number with two decimal places
NO_ROUTE, OUT_OF_RANGE = "no safe way out to it and home was found", "out of the battery's range"

Waypoint = collections.namedtuple("Waypoint", "number at bearing length used how")
Dive = collections.namedtuple("Dive", "lines waypoints")


def run(survey, *options, cpu_seconds=None):
    limit = lambda: resource.setrlimit(resource.RLIMIT_CPU, (cpu_seconds, cpu_seconds))
    done = subprocess.run([os.environ["PROGRAM"], "-", *options], input=json.dumps(survey),
                          text=True, capture_output=True, preexec_fn=limit if cpu_seconds else None)
    assert done.returncode >= 0, f"it ran out of time, or crashed: {done.stderr}"
    return done


def area(text):
    """The square meters that a printed figure stands for."""
    return 0.5 if text == "<1" else float(text.replace(",", ""))


def read_waypoint(line):
    row = re.fullmatch(rf" *(\d+) +{CENTS} +{CENTS} +{NUMBER} +{CENTS} +{CENTS}  (.*)", line)
    east, north, bearing, length, used = map(float, row.groups()[1:6])
    return Waypoint(int(row[1]), complex(east, north), bearing, length, used, row[7])


def read_dive(text):
    lines = text.split("\n")
    return Dive(lines, [read_waypoint(line) for line in lines[4:]])


class Map:
    """`rows` has the marks, without the frame. A cell is `width` by `height` meters."""

    def __init__(self, text):
        caption, _, *rows, _, self.legend, _ = text.split("\n")
        self.text, self.rows = text, [row[1:-1] for row in rows]
        self.width, self.height, self.west, self.north = map(float, re.findall(r"-?\d+\.\d+", caption))

    def check_legend(self, last):
        """It ends with this entry, and then has one for `%` just if the map does."""
        assert self.legend.endswith(f"   {last}" + "   % forbidden and unseen" * any("%" in row for row in self.rows))

    def place(self, p):
        """Returns a point's row and column, with their fractions."""
        return (self.north - p.imag) / self.height, (p.real - self.west) / self.width

    def center(self, row, column):
        return complex(self.west + (column + 0.5) * self.width, self.north - (row + 0.5) * self.height)

    def marks_near(self, p):
        """The caption's rounding adds up from the corner, and may put a point in the next cell."""
        near = lambda index, size: {int(index + side * 0.005 * (index + 2) / size) for side in (-1, 1)}
        row, column = self.place(p)
        return {self.rows[r][c] for r in near(row, self.height) for c in near(column, self.width)}


class Plan:
    """Plans a survey, and checks the exit code.

    `had_passes` says that the survey is a resumed one, whose fresh plan has passes.
    """

    def __init__(self, survey, *options, had_passes=False, cpu_seconds=None):
        done = run(survey, *options, cpu_seconds=cpu_seconds)
        assert done.stdout, done.stderr
        listed = re.compile(r"^Stretches: (.*)\n", re.MULTILINE)
        self.stretches = json.loads(f"[{', '.join(listed.findall(done.stdout))}]")
        summary, self.table, *dives, uncovered, drawn = listed.sub("", done.stdout).split("\n\n")
        is_finished = had_passes and "\nPasses   0," in summary
        assert done.returncode == (0 if dives or is_finished else 1), done.stderr
        self.dives, self.map = list(map(read_dive, dives)), Map(drawn)

        self.summary = dict(line.split(maxsplit=1) for line in summary.split("\n"))
        self.heading = float(self.summary["Heading"].removesuffix(" degrees"))
        figures = re.fullmatch(r"([<\d,]+) of ([<\d,]+) square meters", self.summary["Unseen"])
        self.unseen, self.ground = map(area, figures.groups())

        self.flown = [(int(row.how.removeprefix("pass ")), before.at, row.at)  # (number, start, end)
                      for dive in self.dives for before, row in zip(dive.waypoints, dive.waypoints[1:])
                      if row.how.startswith("pass ")]

        self.uncovered = []  # (number, start, end, reason)
        for line in uncovered.split("\n")[1:]:
            place = rf"\({NUMBER}, {NUMBER}\)"
            number, *xy, reason = re.fullmatch(rf"pass (\d+), {place} to {place}: (.*)", line).groups()
            x1, y1, x2, y2 = map(float, xy)
            self.uncovered.append((int(number), complex(x1, y1), complex(x2, y2), reason))
