#!/usr/bin/env python3
"""Asks for the last lines of large logs, and of one that grows while they're being counted."""
from concurrent.futures import ThreadPoolExecutor

from client import SEAM, Client, checksum
from harness import Server, run_check, seconds_for


def send(log, data):
    with open("a", "wb") as file:
        file.write(data)
    sender = Client("SENDER")
    sender.sync(log, ["a"])
    return sender


def fetch(request):
    """Returns the heading, first offset and data of a reply that has one generation."""
    reader = Client("READER")
    heading, words, data = " ".join(reader.request(request)), reader.reply(), bytearray()
    start = int(words[1])
    while words != ["END"]:
        assert words[:2] == ["DATA", str(start + len(data))]
        data += reader.input.read(int(words[2]))
        words = reader.reply()
    return heading, start, data


def best_time(request):
    best = min(seconds_for(fetch, request) for _ in range(3))
    print(f"  {request}: {best * 1000:.1f} ms")
    return best


def tail_a_large_file():
    data = b"".join(b"%063d\n" % number for number in range(4 << 20))
    send("app", data)
    heading = "GENERATION 1 growing 268435456 268435456 a"
    assert fetch("TAIL web app 10") == (heading, 268434816, data[-640:])
    assert fetch("TAIL web app 1000000") == (heading, 204435456, data[-64_000_000:])
    assert best_time("TAIL web app 10") < best_time("READ web app") / 10


def tail_a_long_line():
    line = b"x" * (8 << 20)
    send("wide", b"a\n" + line)
    assert fetch("TAIL web wide 1") == ("GENERATION 1 growing 8388610 8388610 a", 2, line)


def write_during_a_long_search():
    """Every reply has to be the log's last 200 lines as of its heading."""
    data = bytearray(b"a\n" * 199 + b"x" * (64 << 20) + b"\n")
    sender, first_size = send("busy", data), len(data)
    with ThreadPoolExecutor(3) as pool:
        replies = []
        for index in range(150):
            if index % 50 == 0:
                replies.append(pool.submit(fetch, "TAIL web busy 200"))
            sender.request(f"WRITE busy 1 {len(data)} 2 {checksum(data[-SEAM:])}", body=b"b\n")
            data += b"b\n"

    for heading, start, received in [reply.result() for reply in replies]:
        stored = int(heading.split()[3])
        assert start == stored - first_size and received == data[start:stored]


with Server():
    for check in [tail_a_large_file, tail_a_long_line, write_during_a_long_search]:
        run_check(check)
