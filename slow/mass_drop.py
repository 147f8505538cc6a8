#!/usr/bin/env python3
"""Has one write drop 200,000 copies, which is more than the store saves in a change by default.

Run it in an empty folder, with the built server's path in PROGRAM and a free port in PORT.
"""
import os
import sys
from concurrent.futures import ThreadPoolExecutor

sys.path.insert(0, os.path.join(os.path.dirname(__file__), "..", "test"))
from client import Client
from harness import Server, fill, held, seconds_for, send_generation


def fill_with_cut_copies(log):
    """They have the longest names and ids, so that their rows are large."""
    fill(log, [b"x"] * 2_000, state="open", name="n" * 255, id_size=64)
    assert Client("SENDER").describe(log, []) == []


with Server(quotas="web:200000:200001") as server:
    with ThreadPoolExecutor(100) as pool:
        list(pool.map(fill_with_cut_copies, range(100)))
    seconds = seconds_for(send_generation, Client("SENDER"), "app", [bytes(200_000)])
    print(f"the write took {seconds:.1f} s")

    server.restart()
    assert held() == 200_000
    assert Client("READER").read("99") == [("dropped", b"", ["0 1", "1 ?"])] * 2_000
