#!/usr/bin/env python3
"""Has more clients connect than there's memory for. None that's let in may ever be dropped."""
import contextlib
import pathlib
import random
import resource
import time
from concurrent.futures import ThreadPoolExecutor
from itertools import count

from harness import NO_MEMORY, Client, ask_all, broker, run, timed
from samples import LONG_PREFIX

_, most_files = resource.getrlimit(resource.RLIMIT_NOFILE)
resource.setrlimit(resource.RLIMIT_NOFILE, (min(most_files, 8_192), most_files))

ENTRY = f"TABLE t {'k' * 64}={'v' * 64}"
SPOILED = "ERR spoiled by an earlier refusal"


@contextlib.contextmanager
def crowded(folder, title, memory="64M", failure="stopped"):
    """Yields a controller, and a list for clients that are to stay open until the end."""
    path, clients = pathlib.Path(folder, "log"), []
    with open(path, "w") as log, broker(folder, log, STET_MEMORY=memory) as kiln, timed(title):
        kiln.do(["PUB kiln 1"])
        try:
            yield kiln, clients
        finally:
            for client in clients:
                client.close()
            print(path.read_text()[-3_000:])
    assert failure not in path.read_text()


def is_let_in(client):
    client.socket.sendall(b"PING\n")
    reply = next(client.lines)
    assert reply in ["OK", "BYE full"], reply
    return reply == "OK"


def knock(kiln, clients, times):
    """Connects clients one by one, and yields those that are let in."""
    for _ in range(times):
        clients.append(Client())
        if is_let_in(clients[-1]):
            yield clients[-1]
        kiln.do(["PUB kiln 2"])


def after_names(folder):
    with crowded(folder, "1,800 clients once names have filled memory") as (kiln, clients):
        kiln.fill_with_names()
        inside = list(knock(kiln, clients, 1_800))
        print(len(inside), "were let in")
        assert len(inside) >= 100
        for n, client in enumerate(inside):
            client.do([f"PUB {LONG_PREFIX}/{n} 3"])


def after_a_crowd_has_left(folder):
    with crowded(folder, "coming back once a crowd has left", "256M") as (kiln, clients):
        kiln.do(f"PUB {LONG_PREFIX}/early{n} 0" for n in range(55_000))
        kiln.fill_with_names()
        crowd = [Client() for _ in range(2_500)]
        for client in crowd:
            is_let_in(client)
        for client in crowd:
            client.close()
        time.sleep(1)
        assert len(list(knock(kiln, clients, 200))) == 200


def with_small_drafts(folder):
    with crowded(folder, "800 clients with small drafts") as (kiln, clients):
        for client in knock(kiln, clients, 800):
            client.socket.sendall(("BEGIN\n" + f"{ENTRY}\n" * 450).encode())
            assert {next(client.lines) for _ in range(451)} <= {"OK", NO_MEMORY, SPOILED}


def in_any_order(seed):
    """However memory was filled, and whatever everyone then asks for, all that are in stay in."""
    rng = random.Random(seed)
    memory = ["64M", "32M", "128M"][seed % 3]
    kept = f"PUB {LONG_PREFIX}/kept 0.{'7' * 38}"
    entries = " ".join(f"{n:x}=v" for n in range(2_500))

    def part(folder):
        def with_names():
            kiln.fill_with_names()

        def with_rules():
            for n in count():
                words = (f"{n}-{k}{'k' * 50}={'v' * 64}" for k in range(130))
                if n == 20 or kiln.ask(f"TABLE t {' '.join(words)}") != ["OK"]:
                    return

        def with_drafts():
            ask_all(inside, ["BEGIN"] + [ENTRY] * 450, ("OK", "ERR full", "ERR spoiled"))

        def with_a_rush_of_clients():
            rush = [Client() for _ in range(1_200)]
            clients.extend(rush)
            inside.extend(filter(is_let_in, rush))

        # An edit that's stopped for memory is logged, and its client gets ERR full.
        title = f"filling {memory} in order {seed}"
        with crowded(folder, title, memory, failure="Panic") as (kiln, clients):
            kiln.do([kept, f"RULE r {LONG_PREFIX}/{{k}} {{k}}/{LONG_PREFIX[:-1]} *5/9"])
            inside = list(knock(kiln, clients, rng.choice([20, 100])))
            for fill in rng.sample([with_names, with_rules, with_drafts, with_a_rush_of_clients], 4):
                fill()
            with_a_rush_of_clients()
            print(len(inside), "were let in")

            may_be_refused = [
                ["RULES", f"TRACE {LONG_PREFIX}/x 1"] * 3,
                [f"SUB s {LONG_PREFIX}/kept/x", "UNSUB s"],
                ["TRY x", "COMMIT", "UNDO"],
                [f"TABLE u {entries}"],
                ["UNTABLE t 0-0" + "k" * 50],
                [f"PUB new/{LONG_PREFIX} 1"],
            ]
            for requests in rng.sample(may_be_refused, len(may_be_refused)):
                ask_all(inside, requests, ("OK", "ERR"))
                ask_all(inside + [kiln], rng.choice([[kept] * 80, [kept.ljust(16_384)]]), "OK")

    return part


def beside_long_traces(folder):
    """Nobody counts as behind for the first 2 s, and each reply holds 256 long names."""
    name = LONG_PREFIX[65:]
    with crowded(folder, "long traces that are all asked for at once") as (kiln, clients):
        kiln.do(["BEGIN"] + [f"RULE r{n} {name}/a {name}/b/{n}" for n in range(255)] + ["COMMIT"])
        kiln.fill_with_names()
        inside = list(knock(kiln, clients, 100))
        for client in inside:
            client.socket.sendall(f"TRACE {name}/a 1\n".encode())
        with ThreadPoolExecutor(len(inside)) as pool:
            replies = pool.map(lambda client: client.ask(""), inside)
            kiln.do(["PUB kiln 3"] * 1_000)
            assert all(len(reply) == 257 or reply == [NO_MEMORY] for reply in replies)


run([after_names, after_a_crowd_has_left, with_small_drafts, beside_long_traces])
run([in_any_order(seed) for seed in range(6)])
