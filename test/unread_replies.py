#!/usr/bin/env python3
"""Do long replies that nobody reads harm the clients that keep up?"""
import random

from harness import Client, broker, run, timed
from samples import LONG_WORD, long_entries, padding, publish_fanned_out


def beside_frozen_replays(seed):
    """A reply that nobody reads holds on to readings, which are then replaced or forgotten."""
    rng = random.Random(seed)
    published = rng.choice([20_000, 30_000])
    tail = padding(2)
    renewal = ["PUB g0/{0} 0", "FORGET g0/{0}\nPUB g0/{0} 0"][seed % 2]

    def part(folder):
        with broker(folder, STET_MEMORY="48M") as kiln, timed(f"frozen replays of {published}"):
            names = publish_fanned_out(kiln, published, 3, tail)
            whole = [f"LAST s {name} 0" for name in names] + ["OK"]
            frozen = []
            for r in range(8):
                for _ in range(rng.choice([1, 5])):
                    frozen.append(Client())
                    frozen[-1].socket.sendall(b"SUB s # 0\n")
                reader = Client()
                is_whole = reader.ask("SUB s # 0") == whole
                assert is_whole
                reader.close()
                kiln.do([f"RULE other a{r} b"])
                kiln.do(line for k in range(published) for line in renewal.format(k).split("\n"))

            for tool in frozen:
                for expected in whole:
                    line = next(tool.lines)
                    if line == "BYE slow":
                        break
                    assert line == expected
                tool.close()

    return part


def beside_unread_replies(folder):
    """Each kind of long reply is left unread, for one version of the rulebook after another."""
    name = "/".join([LONG_WORD] * 14)
    with broker(folder, STET_MEMORY="64M") as client, timed("unread listings and traces"):
        client.fill_table("t", long_entries(10_000))
        client.do(f"RULE r{n} {name}/{{k}} {name}/{{k}}/{n}" for n in range(200))
        frozen = []
        for version in range(24):
            request = ["TABLES", "RULES", f"TRACE {name}/x 1"][version % 3]
            whole = client.ask(request)
            for _ in range(3):
                frozen.append((Client(), whole))
                frozen[-1][0].socket.sendall(f"{request}\n".encode() * 30)
            client.do([f"TABLE t version={version}", f"PUB new/{version} 1"])
            Client().do(["SUB s elsewhere"])

        # No edit changed these first lines.
        for tool, whole in frozen:
            for expected, line in zip(whole[:200], tool.lines):
                if line == "BYE slow":
                    break
                assert line == expected
            tool.close()


def beside_unread_tries(folder):
    """Each reply holds a whole rulebook that nobody else has."""
    name = "/".join([LONG_WORD] * 14)
    with broker(folder, STET_MEMORY="64M") as client, timed("unread replies to TRY"):
        client.fill_table("t", long_entries(20_000))
        client.do(["BEGIN"] + [f"RULE r{n} {name}/{{k}} {name}/{{k}}/{n}" for n in range(200)])
        client.do(["COMMIT"])
        frozen = [Client() for _ in range(12)]
        for n, tool in enumerate(frozen):
            tool.socket.sendall(f"BEGIN\nTABLE u k={n}\n".encode() + f"TRY {name}/x\n".encode() * 30)
        for n in range(12):
            client.do(["BEGIN", f"TABLE t version={n}"])
            assert len(client.ask(f"TRY {name}/x")) == 202
            client.do(["COMMIT"])
            Client().do(["SUB s elsewhere"])
        for tool in frozen:
            tool.close()


run([beside_frozen_replays(seed) for seed in range(2)])
run([beside_unread_replies, beside_unread_tries])
