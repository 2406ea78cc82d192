#!/usr/bin/env python3
"""Checks that the largest chains can be finished in the memory that README.md gives.

The readings, the quota and the memory are divided by SHRINK. That's a power of two, so that lists and
maps have as much spare room as at full size. Name some chains to run just those.

Run it with `stet test --thorough --scripts`. Without --thorough it gets a development build, whose
requests take about a tenth more memory, and now and then one of those doesn't fit.
"""
import math, os, random, sys
from client import START, Chain, post, put_series, running_server, set_up

SHRINK = int(os.environ.get("SHRINK", 16))
READINGS, QUOTA, BUDGET = 10_000_000 // SHRINK, 500_000_000 // SHRINK, 1_000_000 // math.isqrt(SHRINK)
STORE_CACHE_MB = 32  # This much of the memory doesn't shrink with the data.
MEMORY = f"{(2048 - STORE_CACHE_MB) // SHRINK + STORE_CACHE_MB}M"
MINUTE, NO_OUTAGES, ALL_OUTAGES = 60_000, 90_000, 1


def add_series(prefix, count, size, max_gap_ms, reading):
    """`reading` gives the minute and the whole value of each."""
    names = [f"{prefix}{i:02}" for i in range(count)]
    for name in names:
        set_up(name, max_gap_ms=max_gap_ms)
        post(name, [(START + at * MINUTE, value * 10**6) for at, value in map(reading, range(size))])
    return names


def refine(chain):
    """Returns whether every series is done."""
    parts, _ = chain.ask({"budget": BUDGET})
    return all(part["done"] for part in parts)


def finish(reader, names):
    chain = Chain(reader, names)
    while not refine(chain):
        pass
    return chain


def most_series():
    return finish("ann", add_series("s", 64, READINGS // 64, NO_OUTAGES, lambda i: (i, i * i % 4_001 % 10)))


def most_spare_room():
    """Each series has just over a power of two of readings, and each of those has a link."""
    rng = random.Random(1)
    return finish("ann", add_series("r", 38, READINGS // 38, ALL_OUTAGES, lambda i: (i, rng.randrange(10))))


def most_stretches():
    """One series has all the readings, and the stretches between its points hide errors and outages."""
    ruler = lambda i: (i, (i & -i).bit_length() % 2 * 9)
    return finish("ann", add_series("one", 1, READINGS, ALL_OUTAGES, ruler))


def most_corrections():
    """The manager changes each link before each follow-up, until the reader's quota is nearly used."""
    [name] = add_series("c", 1, BUDGET * 49 // 100 - 200, NO_OUTAGES, lambda i: (i, i % 2))
    chain = finish("bo", [name])
    for turn in range(QUOTA // (BUDGET + 500) - len(chain.seconds)):
        assert put_series(name, max_gap_ms=[ALL_OUTAGES, NO_OUTAGES][turn % 2])[0] == 200
        assert refine(chain)
    return chain


CHAINS = {run.__name__: run for run in (most_series, most_spare_room, most_stretches, most_corrections)}

wanted = sys.argv[1:] or list(CHAINS)
for name in wanted:
    if name not in CHAINS:
        sys.exit(f"There's no chain named {name}. Choose from {', '.join(CHAINS)}.")

with running_server(STET_MEMORY=MEMORY):
    for name in wanted:
        seconds = CHAINS[name]().seconds
        print(f"{name}: {len(seconds)} replies, of up to {max(seconds):.1f} s", flush=True)
