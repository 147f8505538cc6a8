#!/usr/bin/env python3
"""Sends the largest requests that the protocol allows, from many senders at once."""
import os
import random
from concurrent.futures import ThreadPoolExecutor

from client import Client, checksum
from harness import Server, run_check

rng = random.Random(2)


def save(path, data):
    with open(path, "wb") as file:
        file.write(data)
    return data


def copy_a_large_file():
    data = save("large", rng.randbytes(int(os.environ.get("MEGABYTES", 64)) << 20))
    Client("SENDER").sync("large", ["large"])
    assert Client("SENDER").describe("large", ["large"]) == [(1, len(data), "same")]
    assert Client("READER").read("large") == [("growing", data, [])]


def send_many_logs_at_once():
    data = save("busy", rng.randbytes(1 << 20))
    logs = [f"busy-{index}" for index in range(50)]
    with ThreadPoolExecutor(len(logs)) as pool:
        list(pool.map(lambda log: Client("SENDER").sync(log, ["busy"]), logs))
        assert all(pool.map(lambda log: Client("READER").read(log) == [("growing", data, [])], logs))


def match_files_that_all_look_alike():
    """Each of 100 files fits each of 100 copies, by eight samples of the largest size."""
    sender = Client("SENDER")
    common = rng.randbytes(40_000)
    samples = " ".join(f"{at}+4096={checksum(common[at:at + 4096])}" for at in range(1, 32_001, 4_000))
    files = [common + bytes([index]) * (index + 1) for index in range(100)]
    lines = ["FILES alike 100"] + [f"{'n' * 255} {len(file)} open {samples}" for file in files]
    assert sender.request(*lines) == ["RESUME", "100"]
    assert [sender.reply()[2] for _ in files] == ["new"] * 100
    for index, file in enumerate(files):
        sender.request(f"WRITE alike {index + 1} 0 {len(file)} {checksum(b'')}", body=file)

    grown = [file.ljust(50_000) for file in files]
    assert sender.request("FILES alike 100", *[f"moved 50000 open {samples}"] * 100) == ["ASK", "10000"]
    questions = [sender.reply() for _ in range(10_000)]
    answers = [checksum(grown[int(index) - 1][:int(stretch[2:])]) for index, stretch in questions]
    assert sender.request(*answers) == ["RESUME", "100"]
    for index, file in enumerate(files):
        assert sender.reply() == [str(index + 1), str(len(file)), "renamed"]


def ask_the_most_questions():
    """Each of 100 unsent copies awaits eight samples of its own, and every file has them all."""
    sender = Client("SENDER")
    data = rng.randbytes(5_000)
    sums = [checksum(data[at:at + 4096]) for at in range(800)]
    samples = [f"{at}+4096={sums[at]}" for at in range(800)]
    lines = [f"file {len(data)} open {' '.join(samples[at:at + 8])}" for at in range(0, 800, 8)]
    assert sender.request("FILES unsent 100", *lines) == ["RESUME", "100"]
    assert [sender.reply()[2] for _ in lines] == ["new"] * 100

    assert sender.request("FILES unsent 100", *lines) == ["ASK", "80000"]
    stretches = [sender.reply()[1] for _ in range(80_000)]
    assert sender.request(*[sums[int(each.split("+")[0])] for each in stretches]) == ["RESUME", "100"]
    assert [sender.reply() for _ in lines] == [[str(number), "0", "same"] for number in range(1, 101)]


def tell_the_longest_lines_apart_by_id():
    """Each of 100 files has the longest of everything, and they differ only in their ids."""
    sender = Client("SENDER")
    length, zeros = 1 << 50, checksum(bytes(4096))
    samples = " ".join(f"{length - 4096 - at}+4096={zeros}" for at in range(8))
    lines = [f"{'n' * 255} {length} closed id={index:064} {samples}" for index in range(150)]
    assert sender.request("FILES longest 100", *lines[:100]) == ["RESUME", "100"]
    assert [sender.reply()[2] for _ in range(100)] == ["new"] * 100

    # Half of them have vanished. Each of the others is asked about its own copy's samples.
    assert sender.request("FILES longest 100", *lines[50:]) == ["ASK", "400"]
    assert {sender.reply()[0] for _ in range(400)} == {str(index) for index in range(1, 51)}
    assert sender.request(*[zeros] * 400) == ["RESUME", "100"]
    for number in range(51, 151):
        assert sender.reply() == [str(number), "0", "same" if number <= 100 else "new"]


def fill_a_log_with_generations():
    sender = Client("SENDER")
    for batch in range(1_000):
        line = f"file {batch + 1} closed 0+1={checksum(b'x')}"
        assert sender.request("FILES many 100", *[line] * 100) == ["RESUME", "100"]
        last = [sender.reply() for _ in range(100)][-1]
    assert last == ["100000", "0", "new"]

    sender.socket.sendall(b"FILES many 1\none-too-many 0 open\n")
    assert sender.input.readline() == b"ERR full\n"
    assert len(Client("READER").read("many")) == 100_000

    # Each has a gap to show, but for the last 100, whose bytes may yet arrive.
    assert Client("READER").read_generations("TAIL web many 1") == Client("READER").read("many")[:-100]


with Server():
    for check in [
        copy_a_large_file,
        send_many_logs_at_once,
        match_files_that_all_look_alike,
        ask_the_most_questions,
        tell_the_longest_lines_apart_by_id,
        fill_a_log_with_generations,
    ]:
        run_check(check)
