#!/usr/bin/env python3
"""/healthz follows the database through each kind of outage.

The copies reach the database through a relay, which can refuse them or go silent.
"""
import os
import socket
import threading
import time
import urllib.parse
from concurrent.futures import ThreadPoolExecutor
from contextlib import suppress

from service import PORTS, call, health, two_copies

# After a failover, the server's library takes up to 10 s to give up on its old connections.
RECOVERY_SECONDS = 30


class Relay:
    def __init__(self, target, port):
        self.target, self.port = target, port
        self.sockets, self.lost = [], set()
        self.is_passing = threading.Event()
        self.resume()
        self.listen()

    def listen(self):
        self.listener = socket.create_server(("127.0.0.1", self.port))
        threading.Thread(target=self.accept, args=[self.listener], daemon=True).start()

    def accept(self, listener):
        with suppress(OSError):
            while True:
                ends = [listener.accept()[0], socket.create_connection(self.target)]
                self.sockets += ends
                for source, sink in (ends, ends[::-1]):
                    source.setsockopt(socket.IPPROTO_TCP, socket.TCP_NODELAY, 1)
                    threading.Thread(target=self.carry, args=[source, sink], daemon=True).start()

    def carry(self, source, sink):
        with suppress(OSError):
            while data := source.recv(1 << 16):
                self.is_passing.wait()
                if source not in self.lost:
                    sink.sendall(data)
        with suppress(OSError):
            sink.shutdown(socket.SHUT_RDWR)

    def refuse(self):
        for each in [self.listener] + self.sockets:
            with suppress(OSError):
                each.shutdown(socket.SHUT_RDWR)
        self.listener.close()

    def pause(self):
        self.is_passing.clear()

    def resume(self):
        self.is_passing.set()

    def fail_over(self):
        """New connections work, but the old ones stay open and silent for good."""
        self.lost.update(self.sockets)
        self.resume()


def outage(begin, end):
    # This leaves the copy with many idle connections, all of which the outage spoils.
    with ThreadPoolExecutor(32) as pool:
        list(pool.map(lambda _: call("GET", "/approvals"), range(320)))
    assert health() == 200

    begin()
    time.sleep(0.5)
    assert health() == 503

    end()
    began = time.monotonic()
    time.sleep(0.5)
    while health() != 200:
        assert time.monotonic() - began < RECOVERY_SECONDS
        time.sleep(0.1)
    print(f"{end.__name__}: healthy after {time.monotonic() - began:.1f} s", flush=True)
    call("GET", "/approvals")


database = urllib.parse.urlsplit(os.environ["DATABASE_URL"])
relay = Relay((database.hostname, database.port), PORTS[1] + 1)
login = database.netloc.rpartition("@")[0]
os.environ["DATABASE_URL"] = database._replace(netloc=f"{login}@127.0.0.1:{relay.port}").geturl()
with two_copies():
    outage(relay.refuse, relay.listen)
    outage(relay.pause, relay.resume)
    outage(relay.pause, relay.fail_over)
