#!/usr/bin/env python3
"""Keeps senders inside their quotas at real sizes, and prints the disk and time that this takes."""
import os
import random
import subprocess
import time
from concurrent.futures import ThreadPoolExecutor

from client import MAX_WRITE, Client
from harness import Server, held, run_check, seconds_for, send_generation

rng = random.Random(3)
MEGABYTES = int(os.environ.get("MEGABYTES", 400))
LINES = int(os.environ.get("LINES", 5_000))
LOGS = int(os.environ.get("LOGS", 2_000))
GENERATIONS = int(os.environ.get("GENERATIONS", 2_000))


def disk_megabytes():
    """This leaves out the store's fixed reserve. A file may vanish while du runs."""
    du = subprocess.run(["du", "-sm", "--exclude=room", "data"], capture_output=True)
    return int(du.stdout.split()[0])


def drop_a_copy_under_a_paused_reader():
    first, second = rng.randbytes(64 << 20), rng.randbytes(64 << 20)
    for path, data in [("a.2", first), ("a.1", second)]:
        with open(path, "wb") as file:
            file.write(data)
    sender, reader = Client("SENDER"), Client("READER")
    sender.sync("app", ["a.2"], all_closed=True)
    assert reader.request("READ web app") == "GENERATION 1 complete 67108864 67108864 a.2".split()
    received = bytearray(reader.input.read(int(reader.reply()[2])))

    sender.sync("app", ["a.2", "a.1"], all_closed=True)
    while (words := reader.reply())[0] == "DATA":
        assert int(words[1]) == len(received)
        received += reader.input.read(int(words[2]))
    assert first.startswith(received) and words == ["GAP", str(len(received)), "67108864"]
    assert reader.reply() == ["END"]
    assert reader.read("app") == [("dropped", b"", ["0 67108864"]), ("complete", second, [])]


def get_the_disk_space_back(server):
    sender = Client("SENDER")
    send_generation(sender, "app", (rng.randbytes(100) for _ in range(LINES)))
    send_generation(sender, "app", (rng.randbytes(MAX_WRITE) for _ in range(MEGABYTES)))
    before = disk_megabytes()
    send_generation(sender, "app", [b"x"])
    assert held() == 1

    server.restart()  # The sweep has to go on by itself.
    deadline = time.monotonic() + 90
    while disk_megabytes() > MEGABYTES / 4:
        assert time.monotonic() < deadline, f"{disk_megabytes()} of {before} MiB are still in use"
        time.sleep(0.5)
    print(f"  {before} MiB fell to {disk_megabytes()}")


def drop_from_many_logs():
    def send_every_fiftieth_log(start):
        sender = Client("SENDER")
        for index in range(start, LOGS, 50):
            send_generation(sender, f"{index:0255}", [b"x"])
            assert sender.request(f"FILES {index:0255} 0") == ["RESUME", "0"]

    with ThreadPoolExecutor(50) as pool:
        list(pool.map(send_every_fiftieth_log, range(50)))
    drop_some_and_then_all(LOGS)


def drop_from_many_generations():
    sender = Client("SENDER")
    for _ in range(GENERATIONS):
        send_generation(sender, "app", [b"x"])
    drop_some_and_then_all(GENERATIONS)


def drop_some_and_then_all(count):
    """The quota is full, of `count` copies of one byte."""
    sender = Client("SENDER")
    for label, pieces in [("100 writes that each drop one", [b"x"] * 100), ("one that drops all", [bytes(count)])]:
        seconds = seconds_for(send_generation, sender, "app", pieces)
        print(f"  {label}: {seconds:.2f} s")
        assert held() == count


def server_with_quota(size):
    return Server(quotas=f"web:{size}:1000000")


with server_with_quota(100_000_000):
    run_check(drop_a_copy_under_a_paused_reader)
with server_with_quota(LOGS):
    run_check(drop_from_many_logs)
with server_with_quota(GENERATIONS):
    run_check(drop_from_many_generations)
with server_with_quota(MEGABYTES << 20) as server:
    run_check(get_the_disk_space_back, server)
