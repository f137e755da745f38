#!/usr/bin/env python3
"""Hundreds of writes wait behind one copy's claims, on that copy and then on the other.

Callers who have nothing to do with those claims have to be answered meanwhile, on both copies.
"""
import time
from concurrent.futures import ThreadPoolExecutor

from service import LINES, add_distributor, add_product, approve, call, resale, two_copies

CLAIMS, CROWD = 3, 100


def set_up_product(sku, distributors):
    add_product(sku)
    for distributor in distributors:
        distributor.buy(sku, sku, 10_000, 10)
    return approve(sku, 7, 10_000, distributors)


def claim(sender, reference, skus, copy):
    lines = [resale(f"{reference}/{n}", sku, 1) for n, sku in enumerate(skus)]
    assert sender.claim(reference, lines, copy)["credit"] == 3 * len(skus)


def end_of(request, *arguments):
    request(*arguments)
    return time.monotonic()


def crowd_on(copy):
    name = f"copy {copy}"
    busy, other = add_distributor(f"{name} busy"), add_distributor(f"{name} other")
    sharers = [add_distributor(f"{name} sharer {n}") for n in range(20)]
    skus = [f"{name} SKU{n}" for n in range(CROWD)]
    approvals = [
        set_up_product(sku, [busy] + ([] if n else sharers)) for n, sku in enumerate(skus)
    ]
    side = f"{name} side"
    set_up_product(side, [other] + sharers)

    with ThreadPoolExecutor(CLAIMS + 2 * CROWD + len(sharers)) as pool:
        long_claims = [
            pool.submit(end_of, claim, busy, f"K{n}", skus * (LINES // CROWD), 0)
            for n in range(CLAIMS)
        ]
        time.sleep(0.1)
        writes = [pool.submit(claim, each, "W", [side, skus[0]], copy) for each in sharers]
        for n, approval in enumerate(approvals):
            amendment = ("PATCH", f"/approvals/{approval}", {"quantity_limit": 9000})
            writes.append(pool.submit(call, *amendment, copy=copy))
            writes.append(pool.submit(busy.buy, f"W{n}", skus[0], 1, 10, copy=copy))

        # One round could come before the crowd, so these go on for as long as the claims do.
        began, rounds = time.monotonic(), []
        while not all(each.done() for each in long_claims):
            start = time.monotonic()
            for on in (0, 1):
                claim(other, f"O{len(rounds)}/{on}", [side], on)
                call("GET", other.path("credits"), token=other.token, copy=on)
                sharers[0].buy(f"O{len(rounds)}/{on}", side, 1, 10, copy=on)
            rounds.append(time.monotonic() - start)

        one_claim = (max(each.result() for each in long_claims) - began) / CLAIMS
        for each in writes:
            each.result()

    print(f"{name}: {len(rounds)} rounds, the slowest {max(rounds):.2f} s; a claim {one_claim:.2f} s")
    assert max(rounds) < one_claim


with two_copies():
    crowd_on(0)
    crowd_on(1)
