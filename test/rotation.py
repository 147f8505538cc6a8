#!/usr/bin/env python3
"""Copies real files through a rename, a copy-and-truncate, a truncation in mid-send and a kill.

Then a sender that gives ids stays away while whole files come and go.
"""
import os
import random
import shutil

from client import Client, Refused
from harness import Server

rng = random.Random(1)


def grow(path, size):
    data = rng.randbytes(size)
    with open(path, "ab") as file:
        file.write(data)
    return data


with Server() as server:
    first = grow("app", 3_000_000)
    assert Client("SENDER").sync("app", ["app"]) == [(1, 0, "new")]

    server.kill()
    first += grow("app", 1_000)
    os.rename("app", "app.1")
    second = grow("app", 50_000)
    server.start()
    sender = Client("SENDER")
    assert sender.sync("app", ["app.1", "app"]) == [(1, 3_000_000, "renamed"), (2, 0, "new")]

    os.rename("app.1", "app.2")
    shutil.copy("app", "app.1")
    second += grow("app", 10)
    assert sender.write("app", 2, "app", 40_000) == 50_010
    os.truncate("app", 0)
    third = grow("app", 9_000)
    paths = ["app.2", "app.1", "app"]
    assert sender.describe("app", paths) == [(1, 3_001_000, "renamed"), (2, 50_000, "renamed"), (3, 0, "new")]

    assert sender.write("app", 3, "app", 0, size=4_000) == 4_000
    os.truncate("app", 0)
    fourth = grow("app", 20_000)
    try:
        sender.write("app", 3, "app", 4_000)
        raise AssertionError("the new file's bytes were accepted")
    except Refused as refusal:
        assert refusal.args == ("changed",)
    assert sender.sync("app", paths)[2] == (4, 0, "new")

    assert Client("READER").read("app") == [
        ("complete", first, []),
        ("cut", second, ["50010 ?"]),
        ("cut", third[:4_000], ["4000 9000", "9000 ?"]),
        ("growing", fourth, []),
    ]

    paths = ["quiet.1", "quiet"]
    monday = grow("quiet.1", 100)
    grow("quiet", 0)
    assert Client("SENDER", gives_ids=True).sync("quiet", paths) == [(1, 0, "new"), (2, 0, "new")]

    server.kill()
    with open("quiet"):  # No other file gets its inode, in case this disk keeps no birth times.
        for _ in ["tuesday", "wednesday", "thursday", "friday"]:
            friday = grow("quiet", 100)
            os.rename("quiet", "quiet.1")
        saturday = grow("quiet", 100)
    server.start()
    sender = Client("SENDER", gives_ids=True)
    assert sender.sync("quiet", paths) == [(3, 0, "new"), (4, 0, "new")]
    assert sender.sync("quiet", paths) == [(3, 100, "same"), (4, 100, "same")]
    assert Client("READER").read("quiet") == [
        ("complete", monday, []),
        ("cut", b"", ["0 ?"]),
        ("complete", friday, []),
        ("growing", saturday, []),
    ]

    server.process.terminate()
    assert server.process.wait(20) == 0
