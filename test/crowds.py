#!/usr/bin/env python3
"""Has more clients connect than there's memory for. None that's let in may ever be dropped."""
import contextlib
import pathlib
import resource
from itertools import count

from harness import LONG_PREFIX, NO_MEMORY, Client, broker, run, timed

_, most_files = resource.getrlimit(resource.RLIMIT_NOFILE)
resource.setrlimit(resource.RLIMIT_NOFILE, (min(most_files, 8_192), most_files))

ENTRY = f"TABLE t {'k' * 64}={'v' * 64}"
SPOILED = "ERR spoiled by an earlier refusal"


@contextlib.contextmanager
def plant(folder, title, memory="64M"):
    """Yields a controller, and a list for clients that are to stay open until the end."""
    path, clients = pathlib.Path(folder, "log"), []
    with open(path, "w") as log, broker(folder, log, STET_MEMORY=memory) as kiln, timed(title):
        kiln.do(["PUB kiln 1"])
        try:
            yield kiln, clients
        finally:
            for client in clients:
                client.close()
            print(path.read_text()[:3_000])
    assert "stopped" not in path.read_text()


def fill_with_names(kiln):
    return next(n for n in count() if kiln.ask(f"PUB {LONG_PREFIX}/{n} 0") != ["OK"])


def is_let_in(client):
    client.socket.sendall(b"PING\n")
    reply = next(client.lines)
    assert reply in ["OK", "BYE full"], reply
    return reply == "OK"


def knock(kiln, clients, times):
    """Connects clients one by one, and yields those that are let in."""
    for _ in range(times):
        clients.append(Client())
        if is_let_in(clients[-1]):
            yield clients[-1]
        kiln.do(["PUB kiln 2"])


def after_names(folder):
    with plant(folder, "1,800 clients once names have filled memory") as (kiln, clients):
        fill_with_names(kiln)
        inside = list(knock(kiln, clients, 1_800))
        print(len(inside), "were let in")
        assert len(inside) >= 100
        for n, client in enumerate(inside):
            client.do([f"PUB {LONG_PREFIX}/{n} 3"])


def with_small_drafts(folder):
    with plant(folder, "800 clients with small drafts") as (kiln, clients):
        for client in knock(kiln, clients, 800):
            client.socket.sendall(("BEGIN\n" + f"{ENTRY}\n" * 450).encode())
            assert {next(client.lines) for _ in range(451)} <= {"OK", NO_MEMORY, SPOILED}


run([after_names, with_small_drafts])
