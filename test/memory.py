#!/usr/bin/env python3
"""Checks that the largest chains can be finished in the memory that README.md gives.

The readings, the quota and the memory are divided by SHRINK. That's a power of two, so that lists and
maps have as much spare room as at full size. Name some chains to run just those.
"""
import math, os, random, sys, time
from client import START, call, post, set_up, start_server

SHRINK = int(os.environ.get("SHRINK", 16))
READINGS, QUOTA, BUDGET = 10_000_000 // SHRINK, 500_000_000 // SHRINK, 1_000_000 // math.isqrt(SHRINK)
STORE_CACHE_MB = 32  # This much of the memory doesn't shrink with the data.
MEMORY = f"{(2048 - STORE_CACHE_MB) // SHRINK + STORE_CACHE_MB}M"
MINUTE, NO_OUTAGES, ALL_OUTAGES = 60_000, 90_000, 1


def add_series(prefix, count, size, max_gap_ms, reading):
    """`reading` gives the minute and the whole value of each."""
    names = [f"{prefix}{i:02}" for i in range(count)]
    for name in names:
        set_up(name, max_gap_ms=max_gap_ms)
        post(name, [(START + at * MINUTE, value * 10**6) for at, value in map(reading, range(size))])
    return names


class Chain:
    def __init__(self, reader, names):
        self.reader, self.path, self.asked = reader, "/curves", {"series": names}
        self.count, self.slowest = 0, 0

    def refine(self):
        """Returns whether every series is done."""
        began = time.monotonic()
        status, reply, _ = call(self.reader, "POST", self.path, self.asked | {"budget": BUDGET})
        self.count, self.slowest = self.count + 1, max(self.slowest, time.monotonic() - began)
        assert status == 200 and reply["cursor"], (self.count, reply)
        self.path, self.asked = f"/curves/{reply['cursor']}", {}
        return all(part["done"] for part in reply["series"])

    def finish(self):
        while not self.refine():
            pass
        return self


def most_series():
    return Chain("ann", add_series("s", 64, READINGS // 64, NO_OUTAGES, lambda i: (i, i * i % 4_001 % 10))).finish()


def most_spare_room():
    """Each series has just over a power of two of readings, and each of those has a link."""
    rng = random.Random(1)
    return Chain("ann", add_series("r", 38, READINGS // 38, ALL_OUTAGES, lambda i: (i, rng.randrange(10)))).finish()


def most_stretches():
    """One series has all the readings, and the stretches between its points hide errors and outages."""
    ruler = lambda i: (i, (i & -i).bit_length() % 2 * 9)
    return Chain("ann", add_series("one", 1, READINGS, ALL_OUTAGES, ruler)).finish()


def most_corrections():
    """The manager changes each link before each follow-up, until the reader's quota is nearly used."""
    [name] = add_series("c", 1, BUDGET * 49 // 100 - 200, NO_OUTAGES, lambda i: (i, i % 2))
    chain = Chain("bo", [name]).finish()
    for turn in range(QUOTA // (BUDGET + 500) - chain.count):
        setup = {"unit": "C", "instrument": "mast", "max_gap_ms": [ALL_OUTAGES, NO_OUTAGES][turn % 2], "priority": 1}
        assert call("boss", "PUT", f"/series/{name}", setup)[0] == 200
        assert chain.refine()
    return chain


server = start_server(STET_MEMORY=MEMORY)
try:
    for run in (most_series, most_spare_room, most_stretches, most_corrections):
        if run.__name__ in (sys.argv[1:] or [run.__name__]):
            chain = run()
            print(f"{run.__name__}: {chain.count} replies, of up to {chain.slowest:.1f} s", flush=True)
finally:
    server.kill()
