#!/usr/bin/env python3
"""After three years of monthly stock reports, the largest claims still take only seconds.

Each report lists a thousand products. One of them is bought every day, and claimed every month.
"""
import calendar
import time
from datetime import date, timedelta

from service import LINES, add_distributor, buy, call, claim_at_once, longest, resale, two_copies

MONTHLY_LINES, ON_HAND, MOST_SECONDS = 100, 5000, 40
SKUS = [longest(f"SKU{n}") for n in range(LINES)]
BUSY = SKUS[0]
MONTH_ENDS = [
    date(year, month, calendar.monthrange(year, month)[1])
    for year in (2021, 2022, 2023) for month in range(1, 13)
]


def timed(name, request, *arguments):
    began = time.monotonic()
    reply = request(*arguments)
    seconds = time.monotonic() - began
    print(f"{name} took {seconds:.2f} s", flush=True)
    assert seconds < MOST_SECONDS
    return reply


def approve(reference, sku, starts_on, distributor):
    call("POST", "/approvals", {
        "reference": reference, "customer": longest("CITY"), "sku": sku, "price": 7,
        "starts_on": starts_on, "ends_on": "2024-12-31", "quantity_limit": 10_000_000,
        "distributor_ids": [distributor],
    })


def sale(reference, sku, day):
    return {**resale(reference, sku, 1), "sold_on": str(day)}


def three_years(acme, path):
    for n, sku in enumerate(SKUS):
        call("POST", "/products", {"sku": sku, "name": sku, "standard_price": 10})
        buy(acme[0], sku, sku, 100, 10)
        if sku == BUSY:
            for extra in range(99):
                approve(f"LATE{extra}", sku, "2024-06-01", acme[0])
        approve(f"A{n}", sku, "2021-01-01", acme[0])

    for end in MONTH_ENDS:
        for days in range(end.day):
            day = str(end - timedelta(days))
            call("POST", f"{path}/purchases", {
                "reference": day, "sku": BUSY, "quantity": 100, "unit_price": 10 + end.year - 2021,
                "purchased_on": day,
            })
        lines = [sale(f"{end}/{n}", BUSY, end) for n in range(MONTHLY_LINES)]
        call("POST", f"{path}/claims", {"reference": str(end), "lines": lines}, acme[1])
        counts = [{"sku": sku, "on_hand": ON_HAND if sku == BUSY else 1} for sku in SKUS]
        report = {"reference": str(end), "counted_on": str(end), "lines": counts}
        report_id = call("POST", f"{path}/stock-reports", report, acme[1])["id"]

    assert timed("a report", call, "GET", f"{path}/stock-reports/{report_id}")["lines"] == counts
    timed("its withdrawal", call, "DELETE", f"{path}/stock-reports/{report_id}")
    timed("entering it again", call, "POST", f"{path}/stock-reports", report)


def largest_claims(acme, path):
    def send(reference, lines):
        return timed(reference, claim_at_once, [acme], reference, lambda _: lines)[0]

    # What's on the shelf was bought in the last year, at 12.00.
    sales = [sale(f"BUSY{n}", BUSY, "2024-01-10") for n in range(LINES)]
    assert send("one product", sales)["credit"] == 5 * LINES
    stock = timed("the stock", call, "GET", f"{path}/stock?sku={BUSY}&on=2024-01-10")["items"]
    assert sum(each["units"] for each in stock) == ON_HAND - LINES
    approvals = timed("a page of approvals", call, "GET", "/approvals")["items"]
    assert approvals[0]["could_still_cost"] == 5 * (ON_HAND - LINES)

    pairs = [line for n in range(LINES // 2) for line in [
        sale(f"PAIR{n}", BUSY, "2024-01-11"),
        {
            "type": "return", "reference": f"PAIR{n}", "resale": longest(f"PAIR{n}"),
            "quantity": 1, "returned_on": "2024-01-11",
        },
    ]]
    assert [line["credit"] for line in send("returns", pairs)["lines"]] == [5, -5] * (LINES // 2)

    # Each of the other products has one unit left.
    sales = [{**sale(sku, sku, "2024-01-12"), "quantity": 2} for sku in SKUS]
    for line in send("every product", sales)["lines"][1:]:
        assert (line["credit"], line["rejections"][0]["reason"]) == (3, "not_in_stock")


with two_copies():
    distributor = add_distributor("acme")
    three_years(distributor, f"/distributors/{distributor[0]}")
    largest_claims(distributor, f"/distributors/{distributor[0]}")
