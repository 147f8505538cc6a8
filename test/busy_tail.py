#!/usr/bin/env python3
"""Times TAIL through many short generations against READ, beside up to two busy readers."""
import multiprocessing
import random
import re
import time
from concurrent.futures import ThreadPoolExecutor

from client import MAX_WRITE, Client
from harness import Server, fill, send_generation

LOST = b"lost\n"  # A file of these bytes is described, but never written.


def fetch(request):
    """Returns a reply's bytes and its time. It isn't parsed, so that the time is the server's."""
    reader, reply = Client("READER"), bytearray()
    began = time.monotonic()
    reader.socket.sendall(f"{request}\n".encode())
    while not reply.endswith(b"END\n"):
        received = reader.socket.recv(1 << 20)
        assert received, f"{request} was cut off"
        reply += received
    return reply, time.monotonic() - began


def keep_reading():
    while True:
        fetch("READ web large")


def compare(log, count):
    """Either time can be unlucky on a busy machine, so TAIL gets three tries."""
    for _ in range(3):
        whole, read_time = fetch(f"READ web {log}")
        reply, tail_time = fetch(f"TAIL web {log} {count}")
        print(f"  {log}: TAIL took {tail_time:.2f} s, and READ {read_time:.2f} s", flush=True)
        assert reply == re.sub(rb"GENERATION .*\n(?=GENERATION|END)", b"", whole)
        if tail_time < 3 * read_time:
            return
    raise AssertionError(f"TAIL of {log} is too slow")


hours = [b"".join(b"hour %d, line %d\n" % (hour, line) for line in range(10)) for hour in range(8_700)]

# Each log's files, and a count that reaches its first line. So TAIL has to give what READ does, but
# for the headings that have nothing under them.
LOGS = {
    "quiet": ([b"only line\n"] + [b""] * 99_900, 1),
    "hourly": (hours, 100_000),
    "lost": ([LOST] * 30_000, 1),
    "mixed": (random.Random(4).choices([b"", LOST, b"\n", b"no end", b"x" * 2_000], k=3_000), 3_000),
}

if __name__ == "__main__":
    with Server():
        with ThreadPoolExecutor(len(LOGS)) as pool:
            list(pool.map(lambda log: fill(log, LOGS[log][0], unsent=LOST), LOGS))
        send_generation(Client("SENDER"), "large", [b"x" * MAX_WRITE] * 128)
        others = []
        try:
            for other_count in range(3):
                print(f"beside {other_count} other readers", flush=True)
                if other_count > 0:
                    others.append(multiprocessing.Process(target=keep_reading))
                    others[-1].start()
                for log, (_, count) in LOGS.items():
                    compare(log, count)
        finally:
            for other in others:
                other.kill()
