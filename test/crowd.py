#!/usr/bin/env python3
"""Checks that requests which each fit in the server's memory are all answered when they come together."""
from concurrent.futures import ThreadPoolExecutor
from client import START, call, post, set_up, start_server

NAMES, COUNT = ["air", "wind", "snow", "ozone"], 250_000


def expect_answers(requests):
    """Sends them all at once. Each is a reader, a path and a body."""
    with ThreadPoolExecutor(len(requests)) as pool:
        for status, reply, _ in pool.map(lambda sent: call(sent[0], "POST", *sent[1:]), requests):
            assert status == 200 and reply["cursor"], (status, reply)


server = start_server(STET_MEMORY="256M")
try:
    for name in NAMES:
        set_up(name)
        post(name, [(START + i * 1_000, i * i % 4_001) for i in range(COUNT)])

    largest = ("ann", "/curves", {"series": NAMES, "budget": 20_000})
    expect_answers([largest])
    expect_answers([largest] * 16)
finally:
    server.kill()
