"""Starts two copies of the built server, and calls them, for the scripts beside this file."""
import json
import os
import subprocess
import time
import urllib.error
import urllib.request
from concurrent.futures import ThreadPoolExecutor
from contextlib import contextmanager
from dataclasses import dataclass
from decimal import Decimal

ADMIN = "a token for this test's admin"
PORTS = [int(os.environ["PORT"]), int(os.environ["PORT"]) + 1]
LINES = 1000


def call(method, path, body=None, token=ADMIN, copy=0):
    request = urllib.request.Request(
        f"http://127.0.0.1:{PORTS[copy]}{path}",
        method=method,
        data=None if body is None else json.dumps(body).encode(),
        headers={"authorization": f"Bearer {token}", "content-type": "application/json"},
    )
    with urllib.request.urlopen(request, timeout=150) as reply:
        return json.loads(reply.read() or "null", parse_float=Decimal)


def health():
    """Returns the status of the first copy's /healthz, which has to come within 15 seconds."""
    try:
        return urllib.request.urlopen(f"http://127.0.0.1:{PORTS[0]}/healthz", timeout=15).status
    except urllib.error.HTTPError as refusal:
        return refusal.code


def wait_until_up(copy):
    for _ in range(300):
        try:
            return call("GET", "/me", copy=copy)
        except urllib.error.URLError:
            time.sleep(0.1)
    raise SystemExit("the server didn't start")


def longest(code):
    return code.ljust(64, "-")


@dataclass
class Distributor:
    id: int
    token: str

    def path(self, rest):
        return f"/distributors/{self.id}/{rest}"

    def buy(self, reference, sku, quantity, price, day="2020-01-05", copy=0):
        """Records a purchase, and returns its id."""
        return call("POST", self.path("purchases"), {
            "reference": reference, "sku": sku, "quantity": quantity, "unit_price": price,
            "purchased_on": str(day),
        }, copy=copy)["id"]

    def claim(self, reference, lines, copy=0):
        body = {"reference": reference, "lines": lines}
        return call("POST", self.path("claims"), body, self.token, copy)


def add_distributor(name):
    distributor_id = call("POST", "/distributors", {"name": name})["id"]
    account = {"name": name, "role": "distributor", "distributor_id": distributor_id}
    account_id = call("POST", "/accounts", account)["id"]
    return Distributor(distributor_id, call("POST", f"/accounts/{account_id}/token")["token"])


def add_product(sku, standard_price=10):
    call("POST", "/products", {"sku": sku, "name": sku, "standard_price": standard_price})


def approve(
    sku, price, limit, distributors, reference=None, starts_on="2020-01-01", ends_on="2020-12-31",
):
    """Enters an approval, and returns its id. Its reference is the SKU, unless it's given one."""
    return call("POST", "/approvals", {
        "reference": reference or sku, "customer": longest("CITY"), "sku": sku, "price": price,
        "starts_on": starts_on, "ends_on": ends_on, "quantity_limit": limit,
        "distributor_ids": [each.id for each in distributors],
    })["id"]


def resale(reference, sku, quantity, day="2020-02-01"):
    return {
        "type": "resale", "reference": longest(reference), "customer": longest("CITY"), "sku": sku,
        "quantity": quantity, "sold_on": str(day),
    }


def give_back(reference, sale, quantity, day="2020-03-01"):
    return {
        "type": "return", "reference": longest(reference), "resale": longest(sale),
        "quantity": quantity, "returned_on": str(day),
    }


def claim_at_once(distributors, reference, lines_for):
    def send(at):
        return distributors[at].claim(reference, lines_for(at), copy=at % 2)

    started = time.monotonic()
    with ThreadPoolExecutor(len(distributors)) as pool:
        replies = list(pool.map(send, range(len(distributors))))
    print(f"{reference}: {time.monotonic() - started:.1f} s", flush=True)
    return replies


@contextmanager
def two_copies():
    servers = [
        subprocess.Popen(
            [os.environ["PROGRAM"]],
            env={**os.environ, "PORT": str(port), "ADMIN_TOKEN": ADMIN},
            stderr=open(f"server-{port}.log", "w"),
        )
        for port in PORTS
    ]
    try:
        wait_until_up(0)
        wait_until_up(1)
        call("POST", "/customers", {"code": longest("CITY"), "name": "City Hospital"})
        yield
    except BaseException:
        for port in PORTS:
            print("".join(open(f"server-{port}.log").readlines()[-10:]))
        raise
    finally:
        for server in servers:
            server.terminate()
            server.wait()
