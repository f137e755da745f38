#!/usr/bin/env python3
"""The largest purchase is corrected on one copy, between the largest claims on the other."""
import json
import time
import urllib.error

from service import (
    LINES, add_distributor, add_product, approve, call, claim_at_once, give_back, resale,
    two_copies,
)

UNITS, HIGHEST, CLAIMS, EACH, MOST_SECONDS = 10_000_000, 1_000_000, 5, 1000, 10


def correct(path, price):
    """Returns the price that the purchase is shown with, or the code of a refusal."""
    began = time.monotonic()
    try:
        outcome = call("PATCH", path, {"unit_price": price}, copy=1)["unit_price"]
    except urllib.error.HTTPError as refusal:
        outcome = json.load(refusal)["code"]
    seconds = time.monotonic() - began
    print(f"correcting to {price} took {seconds:.2f} s", flush=True)
    assert seconds < MOST_SECONDS
    return outcome


def corrections(acme):
    add_product("BIG")
    purchase_id = acme.buy("BIG", "BIG", UNITS, 8)
    path = acme.path(f"purchases/{purchase_id}")
    approve("BIG", 7, UNITS, [acme])

    prices = [8 + n for n in range(CLAIMS - 1)] + [HIGHEST]
    for price in prices:
        assert correct(path, price) == price
        lines = [resale(f"{price}/{n}", "BIG", EACH) for n in range(LINES)]
        [reply] = claim_at_once([acme], f"at {price}", lambda _: lines)
        assert reply["credit"] == (price - 7) * EACH * LINES

    # The dearest claim has to come back before the price can come down.
    assert correct(path, prices[-2]) == "already_claimed"
    for price in (HIGHEST, 8):
        lines = [give_back(f"{price}/{n}", f"{price}/{n}", EACH) for n in range(LINES)]
        [reply] = claim_at_once([acme], f"back from {price}", lambda _: lines)
        assert reply["credit"] == -(price - 7) * EACH * LINES
        assert {line["matches"][0]["paid"] for line in reply["lines"]} == {price}
        assert correct(path, prices[-2]) == prices[-2]


with two_copies():
    corrections(add_distributor("acme"))
