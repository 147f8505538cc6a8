#!/usr/bin/env python3
"""Sets a first quota on up to a million finished copies, so that one write drops nearly all.

Its time has to be in proportion to the copies, whether they're in few logs or many.

Run it in an empty folder, with the built server's path in PROGRAM and a free port in PORT.
"""
import os
import sys
import time
from concurrent.futures import ThreadPoolExecutor

sys.path.insert(0, os.path.join(os.path.dirname(__file__), "..", "test"))
from client import Client, checksum
from harness import Server, fill, seconds_for


def send_a_file(name):
    sender = Client("SENDER", name=name)
    assert sender.request("FILES new 1", f"n 3 open 0+3={checksum(b'hi!')}") == ["RESUME", "1"]
    assert sender.reply() == ["1", "0", "new"]
    assert sender.request(f"WRITE new 1 0 3 {checksum(b'')}", body=b"hi!") == ["OK", "3"]


def time_a_write(name, delay):
    time.sleep(delay)
    return seconds_for(send_a_file, name)


def usage():
    reader = Client("READER")
    return " ".join(reader.request("USAGE web") + reader.reply())


def drop_nearly_all(logs, copies_each):
    """Returns how long the write took."""
    files = [b"%099d\n" % index for index in range(copies_each)]
    with Server() as server:
        with ThreadPoolExecutor(50) as pool:
            list(pool.map(lambda log: fill(log, files), range(logs)))
        server.quotas = "web:1000:10000000"
        server.restart()
        with ThreadPoolExecutor(2) as pool:
            own, other = pool.map(time_a_write, ["web", "db"], [0, 1])
        print(f"{logs} logs of {copies_each}: {own:.1f} s, and {other:.1f} s for another sender", flush=True)
        assert own < 60 and other < 60

        expected = f"BYTES 903 1000 GENERATIONS {logs * copies_each + 1} 10000000"
        assert usage() == expected
        server.restart()
        assert usage() == expected
        return own


for logs in [10, 5_000]:
    few, many = [drop_nearly_all(logs, copies // logs) for copies in [50_000, 400_000]]
    assert many < 2 * 8 * few, f"8 times the copies took {many / few:.0f} times as long"
drop_nearly_all(50, 20_000)
