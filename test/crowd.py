#!/usr/bin/env python3
"""Checks that requests which each fit in the server's memory are all answered when they come together."""
import random
from concurrent.futures import ThreadPoolExecutor
from client import START, call, post, running_server, set_up

NAMES, COUNT = ["air", "wind", "snow", "ozone"], 100_000
READERS, BUDGETS = ["ann", "bo", "cy"], [2_000, 20_000, 400_000]


def expect_answers(requests):
    """Sends them all at once. Each is a reader, a path and a body."""
    with ThreadPoolExecutor(len(requests)) as pool:
        for status, reply, _ in pool.map(lambda sent: call(sent[0], "POST", *sent[1:]), requests):
            assert status == 200 and reply["cursor"], (status, reply)


def draw_start(rng):
    window = {"series": rng.sample(NAMES, rng.randint(2, 4)), "to": START + rng.choice([100, COUNT // 2, COUNT]) * 1_000}
    return rng.choice(READERS), "/curves", window | {"budget": rng.choice(BUDGETS)}


def draw_follow_up(rng):
    reader, path, asked = draw_start(rng)
    cursor = call(reader, "POST", path, asked)[1]["cursor"]
    return reader, f"/curves/{cursor}", {"budget": rng.choice(BUDGETS)}


with running_server(STET_MEMORY="100M"):
    for name in NAMES:
        set_up(name)
        post(name, [(START + i * 1_000, i * i % 4_001) for i in range(COUNT)])

    largest = ("ann", "/curves", {"series": NAMES, "budget": 20_000})
    expect_answers([largest])
    expect_answers([largest] * 16)

    rng = random.Random(1)
    for draw in (draw_start, draw_follow_up):
        expect_answers([draw(rng) for _ in range(6)] * 5)
