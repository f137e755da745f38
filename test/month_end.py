#!/usr/bin/env python3
"""Four distributors send the largest claims at once, to two copies of the built server.

They share every approval, and together ask for more than each allows. Then they return it all.
Last come one claim sent to both copies, the largest amounts, and the most matches.
"""
import json
import os
import subprocess
import time
import urllib.error
import urllib.request
from concurrent.futures import ThreadPoolExecutor
from decimal import Decimal

ADMIN = "a token for this test's admin"
PORTS = [int(os.environ["PORT"]), int(os.environ["PORT"]) + 1]
LINES, PRODUCTS, DISTRIBUTORS, LIMIT = 1000, 10, 4, 1000


def call(method, path, body=None, token=ADMIN, copy=0):
    request = urllib.request.Request(
        f"http://127.0.0.1:{PORTS[copy]}{path}",
        method=method,
        data=None if body is None else json.dumps(body).encode(),
        headers={"authorization": f"Bearer {token}", "content-type": "application/json"},
    )
    with urllib.request.urlopen(request, timeout=150) as reply:
        return json.loads(reply.read(), parse_float=Decimal)


def wait_until_up(copy):
    for _ in range(300):
        try:
            return call("GET", "/me", copy=copy)
        except urllib.error.URLError:
            time.sleep(0.1)
    raise SystemExit("the server didn't start")


def longest(code):
    return code.ljust(64, "-")


def add_distributor(name):
    distributor = call("POST", "/distributors", {"name": name})["id"]
    account = {"name": name, "role": "distributor", "distributor_id": distributor}
    account_id = call("POST", "/accounts", account)["id"]
    return distributor, call("POST", f"/accounts/{account_id}/token")["token"]


def buy(distributor, reference, sku, quantity, price):
    call("POST", f"/distributors/{distributor}/purchases", {
        "reference": reference, "sku": sku, "quantity": quantity, "unit_price": price,
        "purchased_on": "2020-01-05",
    })


def approve(sku, price, limit, distributors):
    call("POST", "/approvals", {
        "reference": sku, "customer": longest("CITY"), "sku": sku, "price": price,
        "starts_on": "2020-01-01", "ends_on": "2020-12-31", "quantity_limit": limit,
        "distributor_ids": distributors,
    })


def resale(reference, sku, quantity):
    return {
        "type": "resale", "reference": longest(reference), "customer": longest("CITY"), "sku": sku,
        "quantity": quantity, "sold_on": "2020-02-01",
    }


def claim_at_once(distributors, reference, lines_for):
    def send(at):
        distributor, token = distributors[at]
        body = {"reference": reference, "lines": lines_for(at)}
        return call("POST", f"/distributors/{distributor}/claims", body, token, copy=at % 2)

    started = time.monotonic()
    with ThreadPoolExecutor(len(distributors)) as pool:
        replies = list(pool.map(send, range(len(distributors))))
    print(f"{reference}: {time.monotonic() - started:.1f} s", flush=True)
    return replies


def month_end(distributors):
    skus = [longest(f"SKU{n}") for n in range(PRODUCTS)]
    for n, sku in enumerate(skus):
        call("POST", "/products", {"sku": sku, "name": sku, "standard_price": 10})
        approve(sku, 7.5, LIMIT, [distributor for distributor, _ in distributors])
        for distributor, _ in distributors:
            for part in range(4):
                buy(distributor, f"P{n}-{part}", sku, 100, 10)

    # Half of them list the products backward, which would deadlock if each line took its own lock.
    sold = claim_at_once(distributors, "resales", lambda at: [
        resale(f"S{n}", skus[(n if at % 2 else -n) % PRODUCTS], 3) for n in range(LINES)
    ])
    assert sum(line["accepted"] for reply in sold for line in reply["lines"]) == PRODUCTS * LIMIT
    assert sum(reply["credit"] for reply in sold) == PRODUCTS * LIMIT * Decimal("2.50")
    assert [each["remaining"] for each in call("GET", "/approvals")["items"]] == [0] * PRODUCTS

    returned = claim_at_once(distributors, "returns", lambda _: [
        {
            "type": "return", "reference": longest(f"R{n}"), "resale": longest(f"S{n}"),
            "quantity": 3, "returned_on": "2020-03-01",
        }
        for n in range(LINES)
    ])
    assert [-reply["credit"] for reply in returned] == [reply["credit"] for reply in sold]
    for approval in call("GET", "/approvals")["items"]:
        assert (approval["used"], approval["credited"]) == (0, 0)
        assert approval["could_still_cost"] == LIMIT * Decimal("2.50")


def twice_at_once(distributor):
    """Each copy has its own queue, so only the database can make these two take turns."""
    call("POST", "/products", {"sku": "TWICE", "name": "Twice", "standard_price": 10})
    approve("TWICE", 7, 2 * LINES, [distributor[0]])
    buy(distributor[0], "TWICE", "TWICE", 2 * LINES, 10)
    first, second = claim_at_once([distributor, distributor], "twice", lambda _: [
        resale(f"TWICE{n}", "TWICE", 1) for n in range(LINES)
    ])
    assert first == second and first["credit"] == 3 * LINES
    assert call("GET", "/approvals?sku=TWICE")["items"][0]["used"] == LINES


def largest_amounts(distributor):
    units, price = 10_000_000, 1_000_000
    for n in range(LINES):
        call("POST", "/products", {"sku": f"BIG{n}", "name": "Big", "standard_price": price})
        approve(f"BIG{n}", 0, units, [distributor[0]])
        buy(distributor[0], f"BIG{n}", f"BIG{n}", units, price)

    [reply] = claim_at_once([distributor], "largest", lambda _: [
        resale(f"BIG{n}", f"BIG{n}", units) for n in range(LINES)
    ])
    assert reply["credit"] == LINES * units * price


def most_matches(distributor, other):
    """Each pair of lines sells a thousand purchases' units, and takes them all back."""
    purchases = 1000
    call("POST", "/products", {"sku": "MANY", "name": "Many", "standard_price": 10})
    approve("MANY", 7, 2 * purchases, [distributor[0], other[0]])
    buy(other[0], "MANY", "MANY", 1, 10)
    for n in range(purchases):
        buy(distributor[0], f"MANY{n}", "MANY", 1, 10)

    def pairs(count):
        return [line for n in range(count) for line in [
            resale(f"MANY{n}", "MANY", purchases),
            {
                "type": "return", "reference": f"MANY{n}", "resale": longest(f"MANY{n}"),
                "quantity": purchases, "returned_on": "2020-02-01",
            },
        ]]

    with ThreadPoolExecutor(1) as pool:
        endless = pool.submit(claim_at_once, [distributor], "many", lambda _: pairs(LINES // 2))
        time.sleep(0.5)
        [reply] = claim_at_once([other], "behind", lambda _: [resale("MANY", "MANY", 1)])
    assert reply["credit"] == 3
    refusal = endless.exception()
    assert refusal.code == 422, refusal
    assert json.load(refusal)["code"] == "too_many_matches"

    # It left nothing behind, and a claim that's just at the limit is settled.
    [reply] = claim_at_once([distributor], "many", lambda _: pairs(5))
    assert sum(len(line["matches"]) for line in reply["lines"]) == 10_000
    assert call("GET", f"/distributors/{distributor[0]}/claims/{reply['id']}") == reply


servers = [
    subprocess.Popen(
        [os.environ["PROGRAM"]],
        env={**os.environ, "PORT": str(port), "ADMIN_TOKEN": ADMIN},
        stderr=open(f"server-{port}.log", "w"),
    )
    for port in PORTS
]
try:
    wait_until_up(0)
    wait_until_up(1)
    call("POST", "/customers", {"code": longest("CITY"), "name": "City Hospital"})
    everyone = [add_distributor(f"D{n}") for n in range(DISTRIBUTORS)]
    month_end(everyone)
    twice_at_once(everyone[3])
    largest_amounts(everyone[0])
    most_matches(everyone[1], everyone[2])
except BaseException:
    for port in PORTS:
        print("".join(open(f"server-{port}.log").readlines()[-10:]))
    raise
finally:
    for server in servers:
        server.terminate()
        server.wait()
