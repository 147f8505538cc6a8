"""What the scripts in test/ and slow/ share: the built server, timing, and quick ways to fill it."""
import os
import random
import shutil
import subprocess
import time

from client import SEAM, TOKENS, Client, checksum


class Server:
    """The built server, which runs until the end of a `with` block. Its data is then removed."""

    def __init__(self, quotas=""):
        self.quotas = quotas

    def __enter__(self):
        self.start()
        return self

    def __exit__(self, *_):
        self.kill()
        shutil.rmtree("data")

    def start(self):
        settings = {
            "SENDERS": f"web:{TOKENS['web']},db:{TOKENS['db']}",
            "READERS": f"ann:{TOKENS['ann']}",
            "QUOTAS": self.quotas,
        }
        command = [os.environ["PROGRAM"], "--listen", f"127.0.0.1:{os.environ['PORT']}"]
        self.process = subprocess.Popen(command, env=os.environ | settings, stdout=subprocess.PIPE)
        assert self.process.stdout.readline().startswith(b"listening on")

    def kill(self):
        self.process.kill()
        self.process.wait()

    def restart(self):
        """Kills it, and starts it on the same data."""
        self.kill()
        self.start()


def seconds_for(work, *args):
    began = time.monotonic()
    work(*args)
    return time.monotonic() - began


def run_check(check, *args):
    """Runs it, and prints its name and time."""
    print(f"{check.__name__}: {seconds_for(check, *args):.1f} s", flush=True)


def held():
    return int(Client("READER").request("USAGE web")[1])


def send_generation(sender, log, pieces):
    """Begins a generation, which cuts the one before it, and makes a write of each piece."""
    assert sender.request(f"FILES {log} 1", f"a 0 open id={random.getrandbits(64)}") == ["RESUME", "1"]
    number, offset, seam = sender.reply()[0], 0, b""
    for piece in pieces:
        line = f"WRITE {log} {number} {offset} {len(piece)} {checksum(seam)}"
        offset += len(piece)
        assert sender.request(line, body=piece) == ["OK", str(offset)]
        seam = (seam + piece)[-SEAM:]


def fill(log, files, state="closed", name="a", id_size=1, unsent=None):
    """Gives a new log a generation for each of the files, which are bytes of up to one sample.

    Each has an id of its own, so the server asks nothing. One that equals `unsent` is described, but
    never written.
    """
    sender = Client("SENDER")
    for first in range(0, len(files), 100):
        batch = list(enumerate(files[first:first + 100], first + 1))
        lines = [
            f"{name} {len(data)} {state} id={number:0{id_size}}" + (f" 0+{len(data)}={checksum(data)}" if data else "")
            for number, data in batch
        ]
        assert sender.request(f"FILES {log} {len(batch)}", *lines) == ["RESUME", str(len(batch))]
        assert [sender.reply()[0] for _ in batch] == [str(number) for number, _ in batch]

        sent = [(number, data) for number, data in batch if data and data != unsent]
        writes = [f"WRITE {log} {number} 0 {len(data)} {checksum(b'')}\n".encode() + data for number, data in sent]
        sender.socket.sendall(b"".join(writes))
        assert all(sender.reply() == ["OK", str(len(data))] for _, data in sent)
