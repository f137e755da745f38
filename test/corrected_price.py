#!/usr/bin/env python3
"""The largest purchase is corrected on one copy, between the largest claims on the other."""
import json
import time
import urllib.error

from service import (
    LINES, add_distributor, approve, buy, call, claim_at_once, longest, resale, two_copies,
)

UNITS, HIGHEST, CLAIMS, EACH, MOST_SECONDS = 10_000_000, 1_000_000, 5, 1000, 10


def correct(distributor, price):
    """Returns the price that the purchase is shown with, or the code of a refusal."""
    path = f"/distributors/{distributor}/purchases/{distributor}000000001"
    began = time.monotonic()
    try:
        outcome = call("PATCH", path, {"unit_price": price}, copy=1)["unit_price"]
    except urllib.error.HTTPError as refusal:
        outcome = json.load(refusal)["code"]
    seconds = time.monotonic() - began
    print(f"correcting to {price} took {seconds:.2f} s", flush=True)
    assert seconds < MOST_SECONDS
    return outcome


def corrections(acme):
    call("POST", "/products", {"sku": "BIG", "name": "Big", "standard_price": 10})
    buy(acme[0], "BIG", "BIG", UNITS, 8)
    approve("BIG", 7, UNITS, [acme[0]])

    prices = [8 + n for n in range(CLAIMS - 1)] + [HIGHEST]
    for price in prices:
        assert correct(acme[0], price) == price
        lines = [resale(f"{price}/{n}", "BIG", EACH) for n in range(LINES)]
        [reply] = claim_at_once([acme], f"at {price}", lambda _: lines)
        assert reply["credit"] == (price - 7) * EACH * LINES

    # The dearest claim has to come back before the price can come down.
    assert correct(acme[0], prices[-2]) == "already_claimed"
    for price in (HIGHEST, 8):
        lines = [{
            "type": "return", "reference": f"{price}/{n}", "resale": longest(f"{price}/{n}"),
            "quantity": EACH, "returned_on": "2020-02-02",
        } for n in range(LINES)]
        [reply] = claim_at_once([acme], f"back from {price}", lambda _: lines)
        assert reply["credit"] == -(price - 7) * EACH * LINES
        assert {line["matches"][0]["paid"] for line in reply["lines"]} == {price}
        assert correct(acme[0], prices[-2]) == prices[-2]


with two_copies():
    corrections(add_distributor("acme"))
