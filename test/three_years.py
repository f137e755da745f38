#!/usr/bin/env python3
"""After three years of monthly stock reports, the largest claims still take only seconds.

Each report lists a thousand products. One of them is bought every day, and claimed every month.
"""
import calendar
import time
from datetime import date, timedelta

from service import (
    LINES, add_distributor, add_product, approve, call, claim_at_once, give_back, longest, resale,
    two_copies,
)

MONTHLY_LINES, ON_HAND, MOST_SECONDS = 100, 5000, 40
LIMIT, ENDS_ON = 10_000_000, "2024-12-31"
SKUS = [longest(f"SKU{n}") for n in range(LINES)]
BUSY = SKUS[0]
MONTH_ENDS = [
    date(year, month, calendar.monthrange(year, month)[1])
    for year in (2021, 2022, 2023) for month in range(1, 13)
]


def timed(name, request, *arguments):
    began = time.monotonic()
    reply = request(*arguments)
    seconds = time.monotonic() - began
    print(f"{name} took {seconds:.2f} s", flush=True)
    assert seconds < MOST_SECONDS
    return reply


def three_years(acme):
    for n, sku in enumerate(SKUS):
        add_product(sku)
        acme.buy(sku, sku, 100, 10)
        if sku == BUSY:
            for extra in range(99):
                approve(sku, 7, LIMIT, [acme], f"LATE{extra}", "2024-06-01", ENDS_ON)
        approve(sku, 7, LIMIT, [acme], f"A{n}", "2021-01-01", ENDS_ON)

    reports = acme.path("stock-reports")
    for end in MONTH_ENDS:
        for days in range(end.day):
            day = str(end - timedelta(days))
            acme.buy(day, BUSY, 100, 10 + end.year - 2021, day)
        acme.claim(str(end), [resale(f"{end}/{n}", BUSY, 1, end) for n in range(MONTHLY_LINES)])
        counts = [{"sku": sku, "on_hand": ON_HAND if sku == BUSY else 1} for sku in SKUS]
        report = {"reference": str(end), "counted_on": str(end), "lines": counts}
        report_id = call("POST", reports, report, acme.token)["id"]

    assert timed("a report", call, "GET", f"{reports}/{report_id}")["lines"] == counts
    timed("its withdrawal", call, "DELETE", f"{reports}/{report_id}")
    timed("entering it again", call, "POST", reports, report)


def largest_claims(acme):
    def send(reference, lines):
        return timed(reference, claim_at_once, [acme], reference, lambda _: lines)[0]

    # What's on the shelf was bought in the last year, at 12.00.
    sales = [resale(f"BUSY{n}", BUSY, 1, "2024-01-10") for n in range(LINES)]
    assert send("one product", sales)["credit"] == 5 * LINES
    stock = timed("the stock", call, "GET", acme.path(f"stock?sku={BUSY}&on=2024-01-10"))["items"]
    assert sum(each["units"] for each in stock) == ON_HAND - LINES
    approvals = timed("a page of approvals", call, "GET", "/approvals")["items"]
    assert approvals[0]["could_still_cost"] == 5 * (ON_HAND - LINES)

    pairs = [line for n in range(LINES // 2) for line in [
        resale(f"PAIR{n}", BUSY, 1, "2024-01-11"),
        give_back(f"PAIR{n}", f"PAIR{n}", 1, "2024-01-11"),
    ]]
    assert [line["credit"] for line in send("returns", pairs)["lines"]] == [5, -5] * (LINES // 2)

    # Each of the other products has one unit left.
    sales = [resale(sku, sku, 2, "2024-01-12") for sku in SKUS]
    for line in send("every product", sales)["lines"][1:]:
        assert (line["credit"], line["rejections"][0]["reason"]) == (3, "not_in_stock")


with two_copies():
    distributor = add_distributor("acme")
    three_years(distributor)
    largest_claims(distributor)
