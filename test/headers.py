#!/usr/bin/env python3
"""Checks that a reply whose body takes all of its room still fits its budget, however it's asked for."""
import bisect, itertools
from client import ASKS_FIRST, START, call, post, running_server, set_up

# Each of these could make a server add to its reply.
OPTIONAL = [
    ASKS_FIRST,
    "connection: close",
    "origin: https://elsewhere.example",
    "accept-encoding: gzip",
    "idempotency-key: again",
    "x-request-id: 0123456789abcdef",
]

WAYS = [(headers, "1.1") for count in range(len(OPTIONAL) + 1) for headers in itertools.combinations(OPTIONAL, count)]
WAYS += [((), "1.0"), (("connection: keep-alive",), "1.0")]


def tightest_budget(name):
    """The least budget that gets the whole series, so that the body has no byte to spare."""

    def is_done(budget):
        return call("ann", "POST", "/curves", {"series": [name], "budget": budget})[1]["series"][0]["done"]

    budgets = range(512, 1_000_001)
    return budgets[bisect.bisect_left(budgets, True, key=is_done)]


def check(path, asked, expected_status):
    for headers, version in WAYS:
        status, _, size = call("ann", "POST", path, asked, headers, version)
        assert status == expected_status, (status, headers)
        assert size <= asked["budget"], f"{size} bytes for a budget of {asked['budget']}, with {headers}"


with running_server():
    # Their bodies' lengths have 3, 4, 5 and 6 digits, which is the most.
    for count in (20, 100, 1_000, 6_000):
        name = f"s{count}"
        set_up(name)
        post(name, [(START + i * 1_000, i % 2 * 10**14 + i) for i in range(count)])
        check("/curves", {"series": [name], "budget": tightest_budget(name)}, 200)

    check("/curves", {"series": ["s20", "s100", "s1000", "s6000"], "budget": 512}, 422)
    check("/curves/nothing", {"budget": 512}, 404)
    for length in range(40, 100, 5):  # This refusal quotes the unknown name, until that's too long.
        check("/curves", {"series": ["s20"], "budget": 512, "x" * length: 1}, 400)
