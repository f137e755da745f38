#!/usr/bin/env python3
"""A claim with too many matches is stopped early, and one that's just at the limit is settled."""
import json
import time
from concurrent.futures import ThreadPoolExecutor

from service import (
    LINES, add_distributor, add_product, approve, call, claim_at_once, give_back, resale,
    two_copies,
)


def most_matches(distributor, other):
    """Each pair of lines sells a thousand purchases' units, and takes them all back."""
    purchases = 1000
    add_product("MANY")
    approve("MANY", 7, 2 * purchases, [distributor, other])
    other.buy("MANY", "MANY", 1, 10)
    for n in range(purchases):
        distributor.buy(f"MANY{n}", "MANY", 1, 10)

    def pairs(count):
        return [line for n in range(count) for line in [
            resale(f"MANY{n}", "MANY", purchases),
            give_back(f"MANY{n}", f"MANY{n}", purchases, "2020-02-01"),
        ]]

    with ThreadPoolExecutor(1) as pool:
        endless = pool.submit(claim_at_once, [distributor], "many", lambda _: pairs(LINES // 2))
        time.sleep(0.5)
        [reply] = claim_at_once([other], "behind", lambda _: [resale("MANY", "MANY", 1)])
    assert reply["credit"] == 3
    refusal = endless.exception()
    assert refusal.code == 422, refusal
    assert json.load(refusal)["code"] == "too_many_matches"

    # It left nothing behind, and a claim that's just at the limit is settled.
    [reply] = claim_at_once([distributor], "many", lambda _: pairs(5))
    assert sum(len(line["matches"]) for line in reply["lines"]) == 10_000
    assert call("GET", distributor.path(f"claims/{reply['id']}")) == reply


with two_copies():
    most_matches(add_distributor("acme"), add_distributor("bolt"))
