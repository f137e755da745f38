#!/usr/bin/env python3
"""Four distributors send the largest claims at once, to two copies of the built server.

They share every approval, and together ask for more than each allows. Then they return it all.
Last come one claim that's sent to both copies, and one with the largest amounts.
"""
from decimal import Decimal

from service import (
    LINES, add_distributor, add_product, approve, call, claim_at_once, give_back, longest, resale,
    two_copies,
)

PRODUCTS, DISTRIBUTORS, LIMIT = 10, 4, 1000


def month_end(distributors):
    skus = [longest(f"SKU{n}") for n in range(PRODUCTS)]
    for n, sku in enumerate(skus):
        add_product(sku)
        approve(sku, 7.5, LIMIT, distributors)
        for distributor in distributors:
            for part in range(4):
                distributor.buy(f"P{n}-{part}", sku, 100, 10)

    # Half of them list the products backward, which would deadlock if each line took its own lock.
    sold = claim_at_once(distributors, "resales", lambda at: [
        resale(f"S{n}", skus[(n if at % 2 else -n) % PRODUCTS], 3) for n in range(LINES)
    ])
    assert sum(line["accepted"] for reply in sold for line in reply["lines"]) == PRODUCTS * LIMIT
    assert sum(reply["credit"] for reply in sold) == PRODUCTS * LIMIT * Decimal("2.50")
    assert [each["remaining"] for each in call("GET", "/approvals")["items"]] == [0] * PRODUCTS

    returned = claim_at_once(distributors, "returns", lambda _: [
        give_back(f"R{n}", f"S{n}", 3) for n in range(LINES)
    ])
    assert [-reply["credit"] for reply in returned] == [reply["credit"] for reply in sold]
    for approval in call("GET", "/approvals")["items"]:
        assert (approval["used"], approval["credited"]) == (0, 0)
        assert approval["could_still_cost"] == LIMIT * Decimal("2.50")


def twice_at_once(distributor):
    """Each copy has its own queue, so only the database can make these two take turns."""
    add_product("TWICE")
    approve("TWICE", 7, 2 * LINES, [distributor])
    distributor.buy("TWICE", "TWICE", 2 * LINES, 10)
    first, second = claim_at_once([distributor, distributor], "twice", lambda _: [
        resale(f"TWICE{n}", "TWICE", 1) for n in range(LINES)
    ])
    assert first == second and first["credit"] == 3 * LINES
    assert call("GET", "/approvals?sku=TWICE")["items"][0]["used"] == LINES


def largest_amounts(distributor):
    units, price = 10_000_000, 1_000_000
    for n in range(LINES):
        add_product(f"BIG{n}", price)
        approve(f"BIG{n}", 0, units, [distributor])
        distributor.buy(f"BIG{n}", f"BIG{n}", units, price)

    [reply] = claim_at_once([distributor], "largest", lambda _: [
        resale(f"BIG{n}", f"BIG{n}", units) for n in range(LINES)
    ])
    assert reply["credit"] == LINES * units * price


with two_copies():
    everyone = [add_distributor(f"D{n}") for n in range(DISTRIBUTORS)]
    month_end(everyone)
    twice_at_once(everyone[3])
    largest_amounts(everyone[0])
