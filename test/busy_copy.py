#!/usr/bin/env python3
"""A copy stays healthy while 20 distributors send it the largest claims at once."""
import time
from concurrent.futures import ThreadPoolExecutor

from service import LINES, add_distributor, add_product, approve, health, resale, two_copies

DISTRIBUTORS = 20


def set_up(name):
    distributor = add_distributor(name)
    add_product(name)
    approve(name, 7, LINES, [distributor])
    distributor.buy(name, name, LINES, 10)
    return distributor, [resale(f"S{n}", name, 1) for n in range(LINES)]


with two_copies(), ThreadPoolExecutor(DISTRIBUTORS) as pool:
    senders = [set_up(f"D{n}") for n in range(DISTRIBUTORS)]
    claims = [pool.submit(distributor.claim, "K", lines) for distributor, lines in senders]
    slowest = 0
    while not all(each.done() for each in claims):
        began = time.monotonic()
        assert health() == 200
        slowest = max(slowest, time.monotonic() - began)
        time.sleep(0.1)

    assert [each.result()["credit"] for each in claims] == [3 * LINES] * DISTRIBUTORS
    print(f"the slowest probe took {slowest:.2f} s")
