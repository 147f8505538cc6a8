"""A plain sender and reader for the tests' scripts, with their tokens built in."""
import hashlib
import os
import socket
import subprocess

TOKENS = {"web": "token-of-the-web-host", "db": "token-of-the-db-host", "ann": "token-of-ann-the-reader"}
MAX_WRITE = 1 << 20
SEAM = 1024


class Refused(Exception):
    """The server replied with ERR."""


def checksum(data):
    return hashlib.sha256(data).hexdigest()


def read_at(path, start, size):
    with open(path, "rb") as file:
        file.seek(start)
        return file.read(size)


def file_id(path):
    """Its inode and birth time. Python has no call for the second on Linux."""
    return subprocess.check_output(["stat", "--printf=%i-%.9W", path], text=True)


class Client:
    def __init__(self, role, gives_ids=False, name="web"):
        self.gives_ids = gives_ids
        self.socket = socket.create_connection(("127.0.0.1", int(os.environ["PORT"])), timeout=60)
        self.input = self.socket.makefile("rb")
        self.request(f"{role} {TOKENS[name if role == 'SENDER' else 'ann']}")

    def reply(self):
        words = self.input.readline().decode().split()
        if words[0] == "ERR":
            raise Refused(words[1])
        return words

    def request(self, *lines, body=b""):
        self.socket.sendall("".join(f"{line}\n" for line in lines).encode() + body)
        return self.reply()

    def describe(self, log, paths, all_closed=False):
        """Takes a log's files, oldest first, and returns (generation, offset, finding) for each.

        It calls all but the last one closed, or all of them, so their writers have to have let go.
        """
        lines = [f"FILES {log} {len(paths)}"]
        for path in paths:
            length = os.path.getsize(path)
            size = min(length, 256)
            samples = [f"{at}+{size}={checksum(read_at(path, at, size))}" for at in (0, length - size)]
            state = "open" if path == paths[-1] and not all_closed else "closed"
            ids = [f"id={file_id(path)}"] if self.gives_ids else []
            lines.append(" ".join([path, str(length), state] + ids + (samples if length else [])))

        word, count = self.request(*lines)
        while word == "ASK":
            answers = []
            for index, stretch in [self.reply() for _ in range(int(count))]:
                start, size = map(int, stretch.split("+"))
                data = read_at(paths[int(index) - 1], start, size)
                answers.append(checksum(data) if len(data) == size else "-")
            word, count = self.request(*answers)

        rows = [self.reply() for _ in range(int(count))]
        return [(int(number), int(offset), finding) for number, offset, finding in rows]

    def write(self, log, number, path, offset, size=MAX_WRITE):
        """Sends part of a file, and returns the copy's size."""
        # One read gets the seam and the bytes, so they come from the same generation.
        seam_size = min(offset, SEAM)
        data = read_at(path, offset - seam_size, seam_size + size)
        seam, body = data[:seam_size], data[seam_size:]
        line = f"WRITE {log} {number} {offset} {len(body)} {checksum(seam)}"
        return int(self.request(line, body=body)[1])

    def sync(self, log, paths, all_closed=False):
        """Brings the server's copies up to date, and returns what it made of the files."""
        resumptions = self.describe(log, paths, all_closed)
        for path, (number, offset, _) in zip(paths, resumptions):
            while offset < os.path.getsize(path):
                offset = self.write(log, number, path, offset)
        return resumptions

    def read(self, log):
        return self.read_generations(f"READ web {log}")

    def read_generations(self, request):
        """Returns (progress, bytes, gaps) for each generation of a reply that has them whole."""
        generations = []
        words = self.request(request)
        while words[0] != "END":
            if words[0] == "GENERATION":
                generations.append((words[2], bytearray(), []))
            elif words[0] == "DATA":
                assert int(words[1]) == len(generations[-1][1])
                generations[-1][1].extend(self.input.read(int(words[2])))
            else:
                generations[-1][2].append(" ".join(words[1:]))
            words = self.reply()
        return generations
