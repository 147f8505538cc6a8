#!/usr/bin/env python3
"""Has 40 readers look for the start of a 2 GiB line, which takes longer than a snapshot lasts.

Run it in an empty folder, with the built server's path in PROGRAM and a free port in PORT.
"""
import os
import sys
from concurrent.futures import ThreadPoolExecutor

sys.path.insert(0, os.path.join(os.path.dirname(__file__), "..", "test"))
from client import MAX_WRITE, Client
from harness import Server, run_check, send_generation


def find_the_line(_):
    reader = Client("READER")
    reader.socket.settimeout(600)
    assert reader.request("TAIL web wide 1") == "GENERATION 1 growing 2147483650 2147483650 a".split()
    assert reader.reply()[:2] == ["DATA", "2"]


def search_at_once():
    with ThreadPoolExecutor(40) as pool:
        list(pool.map(find_the_line, range(40)))


with Server():
    send_generation(Client("SENDER"), "wide", [b"a\n"] + [b"x" * MAX_WRITE] * 2_048)
    run_check(search_at_once)
