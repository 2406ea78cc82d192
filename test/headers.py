#!/usr/bin/env python3
"""Checks that a reply whose body takes all of its room still fits its budget, headers and all."""
import bisect
from client import START, call, post, set_up, start_server


def tightest_budget(name):
    """The least budget that gets the whole series, so that the body has no byte to spare."""

    def is_done(budget):
        return call("ann", "POST", "/curves", {"series": [name], "budget": budget})[1]["series"][0]["done"]

    budgets = range(512, 1_000_001)
    return budgets[bisect.bisect_left(budgets, True, key=is_done)]


server = start_server()
try:
    set_up("air")
    post("air", [(START + i * 1_000, i % 2 * 999) for i in range(400)])
    budget = tightest_budget("air")
    status, _, size = call("ann", "POST", "/curves", {"series": ["air"], "budget": budget}, asks_first=True)
    assert status == 200 and size <= budget, f"{size} bytes for a budget of {budget}"
finally:
    server.kill()
