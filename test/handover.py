#!/usr/bin/env python3
"""Hands a file that grows by 1,000 lines a second from one busy connection to another, 100 times."""
import threading
import time
from concurrent.futures import ThreadPoolExecutor

from client import Client, Refused
from harness import Server


class SlowClient(Client):
    """Its descriptions arrive 5 ms after it has looked at the files."""

    def request(self, *lines, body=b""):
        if lines[0].startswith("FILES"):
            time.sleep(0.005)
        return super().request(*lines, body=body)


def grow(path, stop):
    with open(path, "ab", buffering=0) as file:
        while not stop.wait(0.001):
            file.write(b"%d\n" % time.monotonic_ns())


def send_until_refused(sender, log, stop):
    offset = 0
    try:
        while not stop.is_set():
            offset = sender.write(log, 1, log, offset)
    except Refused as refusal:
        assert refusal.args == ("stale",)


def hand_over(log, gives_ids):
    """Returns whether it took a second try."""
    with open(log, "wb") as file:
        file.write(b"first\n")
    old, stop, was_stale = Client("SENDER", gives_ids), threading.Event(), False
    old.sync(log, [log])
    with ThreadPoolExecutor(2) as pool:
        jobs = [pool.submit(grow, log, stop), pool.submit(send_until_refused, old, log, stop)]
        try:
            new = SlowClient("SENDER", gives_ids)
            try:
                new.describe(log, [log])
            except Refused as refusal:
                assert refusal.args == ("stale",)
                was_stale = True
                new.describe(log, [log])
        finally:
            stop.set()
    for job in jobs:
        job.result()

    new.sync(log, [log])
    with open(log, "rb") as file:
        assert Client("READER").read(log) == [("growing", file.read(), [])], f"{log} isn't stored once"
    return was_stale


with Server():
    retries = sum(hand_over(f"app-{index}", gives_ids=index % 2 == 0) for index in range(100))
    print(f"{retries} of 100 handovers took a second try")
