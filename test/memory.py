#!/usr/bin/env python3
"""Checks that the largest chains can be finished in the memory that README.md gives.

The readings, the memory and the budgets are all divided by SHRINK. That's a power of two, so that
lists and maps have as much spare room as at full size.
"""
import os, time
from client import START, call, post, set_up, start_server

SHRINK = int(os.environ.get("SHRINK", 16))
READINGS, MEMORY, BUDGET = 10_000_000 // SHRINK, f"{2048 // SHRINK}M", 1_000_000 // SHRINK


def finish_chain(names):
    path, asked, slowest = "/curves", {"series": names}, 0
    for count in range(1, 1_000):
        began = time.monotonic()
        status, reply, _ = call("ann", "POST", path, asked | {"budget": BUDGET})
        slowest = max(slowest, time.monotonic() - began)
        assert status == 200, (count, reply)
        if all(part["done"] for part in reply["series"]):
            return print(f"done after {count} replies, of up to {slowest:.1f} s", flush=True)
        path, asked = f"/curves/{reply['cursor']}", {}
    assert False, "the chain doesn't end"


server = start_server(STET_MEMORY=MEMORY)
try:
    names = [f"s{i:02}" for i in range(64)]
    for name in names:
        set_up(name, max_gap_ms=90_000)
        post(name, [(START + i * 60_000, i * i % 4_001 % 10 * 10**6) for i in range(READINGS // 64)])
    finish_chain(names)
finally:
    server.kill()
