#!/usr/bin/env python3
"""The largest claims send returns again for more, to both copies at once."""
import time
from concurrent.futures import ThreadPoolExecutor

from service import (
    LINES, add_distributor, add_product, approve, call, give_back, resale, two_copies,
)


def credit_for(distributor, reference, lines):
    """Sends the lines to each copy, as two claims, and returns their total."""
    def send(copy):
        return distributor.claim(f"{reference}/{copy}", lines, copy)

    began = time.monotonic()
    with ThreadPoolExecutor(2) as pool:
        replies = list(pool.map(send, (0, 1)))
    print(f"{reference}: {time.monotonic() - began:.1f} s", flush=True)
    return sum(reply["credit"] for reply in replies)


def returns_again(acme):
    add_product("AGAIN")
    approve("AGAIN", 7, 10 * LINES, [acme])
    acme.buy("AGAIN", "AGAIN", 10 * LINES, 10)

    sales = [resale(f"S{n}", "AGAIN", 5) for n in range(LINES)]
    assert credit_for(acme, "resales", sales) == 3 * 5 * LINES
    for quantity, new in [(1, 1), (3, 2), (2, 0), (9, 2)]:
        lines = [give_back(f"R{n}", f"S{n}", quantity) for n in range(LINES)]
        assert credit_for(acme, f"returns of {quantity}", lines) == -3 * new * LINES

    # Here every line adds one more unit to the same return.
    assert credit_for(acme, "one resale", [resale("ALL", "AGAIN", 3 * LINES)]) == 3 * 3 * LINES
    for done in range(0, 3 * LINES, LINES):
        lines = [give_back("ALL", "ALL", done + n + 1) for n in range(LINES)]
        assert credit_for(acme, f"parts after {done}", lines) == -3 * LINES
    assert call("GET", "/approvals")["items"][0]["used"] == 0


with two_copies():
    returns_again(add_distributor("acme"))
