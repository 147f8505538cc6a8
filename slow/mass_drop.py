#!/usr/bin/env python3
"""Has one write drop 200,000 copies, which is more than the store saves in a change by default.

Run it in an empty folder, with the built server's path in PROGRAM and a free port in PORT.
"""
import os
import sys
import time
from concurrent.futures import ThreadPoolExecutor

sys.path.insert(0, os.path.join(os.path.dirname(__file__), "..", "test"))
from client import Client, checksum, start_server
from quotas import held, send_generation


def fill(log):
    sender = Client("SENDER")
    for first in range(0, 2_000, 100):
        files = [f"{'n' * 255} 0 open id={first + index:064}" for index in range(100)]
        sender.request(f"FILES {log} 100", *files)
        for number in [sender.reply()[0] for _ in files]:
            sender.request(f"WRITE {log} {number} 0 1 {checksum(b'')}", body=b"x")
    sender.request(f"FILES {log} 0")


os.environ["QUOTAS"] = "web:200000:200001"
server = start_server()
try:
    with ThreadPoolExecutor(100) as pool:
        list(pool.map(fill, range(100)))
    began = time.monotonic()
    send_generation(Client("SENDER"), "app", [bytes(200_000)])
    print(f"the write took {time.monotonic() - began:.1f} s")

    server.kill()
    server.wait()
    server = start_server()
    assert held() == 200_000
    assert Client("READER").read("99") == [("dropped", b"", ["0 1", "1 ?"])] * 2_000
finally:
    server.kill()
