#!/usr/bin/env python3
"""Runs the built server, counts the bytes on its socket, and checks its curves in exact arithmetic.

READINGS is how many readings to post, over four series.
"""
import itertools, math, os, random
from client import MAX_GAP, START, Chain, call, post, put_series, running_server, set_up

COUNT = int(os.environ.get("READINGS", 200_000)) // 4


def make_series():
    """Each is a list of (milliseconds, millionths)."""
    rng, steps = random.Random(1), range(COUNT)
    walk = itertools.accumulate(rng.randint(-9, 9) for _ in steps)
    pauses = itertools.accumulate(60_000 if rng.random() < 0.01 else 1_000 for _ in steps)
    return {
        "air": [(START + i * 1_000, round(900 * math.sin(i * 40 / COUNT) + rng.gauss(0, 9)) * 10_000) for i in steps],
        "flaky": [(START + at, value * 1_000) for at, value in zip(pauses, walk)],
        "growing": [(START + i * 1_000, i * (-1) ** i) for i in steps],
        "noise": [(START + i * 1_000 + rng.randrange(999), rng.randint(-10**15, 10**15)) for i in steps],
    }


def unpack(packed):
    return [packed[0] * total for total in itertools.accumulate(packed[1:])]


def apply(curve, part):
    for at, value in zip(unpack(part.get("times", [])), unpack(part.get("values", [])), strict=True):
        assert at not in curve, "a point was sent twice"
        curve[at] = [value, "line"]
    for link in ("line", "outage", "patchy"):
        for at in unpack(part.get(link, [])):
            curve[at][1] = link


def check(curve, error, readings):
    chosen = [i for i, (at, value) in enumerate(readings) if at in curve and curve[at][0] == value]
    assert len(chosen) == len(curve), "a point isn't a real reading"
    assert chosen[0] == 0 and chosen[-1] == len(readings) - 1
    for first, last in itertools.pairwise(chosen):
        (t0, v0), (t1, v1) = readings[first], readings[last]
        for (before, _), (t, v) in itertools.pairwise(readings[first : last + 1]):
            assert abs((v - v0) * (t1 - t0) - (v1 - v0) * (t - t0)) <= error * (t1 - t0)
            assert t - before <= MAX_GAP or curve[t0][1] != "line", "a line crosses an outage"


def check_range(curve, part, readings, asked):
    """The range has to have a reading on each side."""
    low = max(i for i, (at, _) in enumerate(readings) if at <= asked["from"])
    high = min(i for i, (at, _) in enumerate(readings) if at >= asked["to"])
    zoomed = {at: point for at, point in curve.items() if readings[low][0] <= at <= readings[high][0]}
    check(zoomed, part["range_error"], readings[low : high + 1])
    is_patchy = any(link == "patchy" for at, (_, link) in zoomed.items() if at < readings[high][0])
    is_close = part["range_error"] <= asked["max_error"].get(part["name"], 0)
    assert part["enough"] == (is_close and not is_patchy)


class Reader:
    """Follows one chain of all the series, and checks what it holds after each reply."""

    def __init__(self, series):
        self.series, self.chain = series, Chain("ann", list(series))
        self.curves, self.errors = {name: {} for name in series}, {}

    def ask(self, kind, asked):
        parts, size = self.chain.ask(asked)
        print(f"{kind}: {size} of {asked['budget']} bytes in {self.chain.seconds[-1]:.1f} s", flush=True)
        for part in parts:
            apply(self.curves[part["name"]], part)
            self.errors[part["name"]] = part["error"]

        # What's held of a series that was skipped has to stay true too.
        for name in asked.get("series", self.series):
            check(self.curves[name], self.errors[name], self.series[name])
            print(f"  {name}: {len(self.curves[name])} points, error {self.errors[name]}")
        return parts, size


def check_refusals(names):
    status, _, size = call("ann", "POST", "/curves", {"series": names, "budget": 512})
    assert status == 422 and size <= 512

    status, refusal, size = put_series("air", unit="F")
    assert (status, refusal["error"]) == (409, "unit_in_use") and size <= 512


def check_refining(reader):
    newest = max(readings[-1][0] for readings in reader.series.values())
    for budget in (1_500, 1_500, 20_000, 1_000_000, 2_000):
        _, size = reader.ask("plain", {"budget": budget})
        assert size >= 0.75 * budget

        # These are outside the window, so they're in no curve, and don't count toward its limit.
        newest += 1
        for name in reader.series:
            post(name, [(newest, 10**15)])


def check_zooms(reader):
    """The first zoom is on a thirtieth of one series, and the second on nearly all of every one."""
    narrow = {"series": ["air"], "from": START + COUNT * 500, "to": START + COUNT * 533}
    wide = {"series": list(reversed(reader.series)), "from": START + 100_500, "to": START + COUNT * 999}
    for zoom, max_size in ((narrow, 2_000), (wide, 1_000_000)):
        asked = zoom | {"max_error": {"air": 750_000}, "budget": 1_000_000}
        parts, size = reader.ask("zoom", asked)
        assert size <= max_size
        assert [part["name"] for part in parts] == zoom["series"] and parts[-1]["enough"]
        for part in parts:
            check_range(reader.curves[part["name"]], part, reader.series[part["name"]], asked)


def check_brief_replies(reader):
    """The smallest budget can't list all four series."""
    for budget in (512, 1_000_000):
        parts, _ = reader.ask("brief", {"brief": True, "budget": budget})
        assert parts and all("times" in part for part in parts)


series = make_series()
with running_server():
    for priority, (name, readings) in enumerate(reversed(series.items()), 1):
        set_up(name, priority)
        post(name, readings)

# The first server was killed, so this one has only what that one had saved.
with running_server() as server:
    check_refusals(list(series))
    reader = Reader(series)
    check_refining(reader)
    check_zooms(reader)
    check_brief_replies(reader)

    server.terminate()
    assert server.wait(30) == 0
