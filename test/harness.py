"""What the scripts here share: a way to start the built broker, and a client for it.

A script runs in an empty folder, with the program's path in PROGRAM and a free port in PORT. It
prints how long each part takes, but doesn't judge that, since machines differ.
"""
import contextlib
import os
import socket
import subprocess
import tempfile
import time
from itertools import count

from samples import LONG_PREFIX

ADDRESS = ("127.0.0.1", int(os.environ["PORT"]))
NO_MEMORY = "ERR full the broker is short of memory"


class Client:
    def __init__(self):
        self.socket = socket.create_connection(ADDRESS, timeout=120)
        self.file = self.socket.makefile()
        self.lines = (line.rstrip("\n") for line in self.file)

    def close(self):
        self.file.close()
        self.socket.close()

    def ask(self, request):
        """Returns the lines of the reply, up to its OK or ERR."""
        self.socket.sendall(f"{request}\n".encode())
        reply = []
        for line in self.lines:
            reply.append(line)
            if line == "OK" or line.startswith("ERR "):
                return reply
        raise AssertionError(f"the connection closed after {reply[-1:]}")

    def do(self, requests):
        """Sends requests without waiting for each, and expects a plain OK for all of them."""
        for batch in batches(list(requests), 500):
            self.socket.sendall("".join(f"{request}\n" for request in batch).encode())
            for request in batch:
                reply = next(self.lines)
                assert reply == "OK", (request[:100], reply)

    def until_refused(self, requests):
        """Sends requests until one is refused for lack of memory, and counts those before it."""
        for sent, request in enumerate(requests):
            if (reply := self.ask(request)) != ["OK"]:
                assert reply == [NO_MEMORY], (request[:100], reply)
                return sent
        raise AssertionError("memory never ran short")

    def fill_with_names(self, prefix=LONG_PREFIX, start=0):
        """Publishes numbered names until memory is full, and returns how many were kept."""
        return self.until_refused(f"PUB {prefix}/{n} 0" for n in count(start))

    def fill_table(self, table, entries):
        words = [f"{key}={value}" for key, value in entries]
        per_line = 16_000 // (max(map(len, words)) + 1)
        self.do(f"TABLE {table} {' '.join(batch)}" for batch in batches(words, per_line))


def ask_all(clients, requests, answers):
    """All the clients send all the requests at once. Each has to get one of the answers."""
    for client in clients:
        client.socket.sendall("".join(f"{request}\n" for request in requests).encode())
    for client in clients:
        for request in requests:
            end = next(line for line in client.lines if line.startswith(("OK", "ERR", "BYE")))
            assert end.startswith(answers), (request[:100], end)


def batches(items, size):
    return [items[start:start + size] for start in range(0, len(items), size)]


@contextlib.contextmanager
def timed(title):
    start = time.monotonic()
    yield
    print(f"{time.monotonic() - start:6.2f} s  {title}", flush=True)


@contextlib.contextmanager
def broker(folder, log=None, **settings):
    command = [os.environ["PROGRAM"], "--listen", "%s:%d" % ADDRESS, "--data", f"{folder}/data"]
    env = {**os.environ, **settings}
    process = subprocess.Popen(command, stdout=subprocess.PIPE, stderr=log, env=env)
    try:
        assert process.stdout.readline().startswith(b"listening")
        yield Client()
        process.terminate()
        assert process.wait(30) == 0
    finally:
        process.kill()
        process.wait()


def run(parts):
    for part in parts:
        with tempfile.TemporaryDirectory(dir=".") as folder:
            part(folder)
