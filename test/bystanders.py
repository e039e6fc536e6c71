#!/usr/bin/env python3
"""Do readings that frozen tools leave unread harm the clients that keep up?"""
import random
import socket
from itertools import islice

from harness import Client, broker, run, timed
from samples import LONG_PREFIX, TWO_RULES, padding

GROUPS = 8


def beside_long_backlogs(seed):
    """Each plant is drawn from a seed, and is small enough that all its requests fit in memory."""
    rng = random.Random(seed)
    frozen_count = [1, 8, 200, 1, 8, 30][seed % 6]
    tail = padding([0, 0, 14, 3][seed % 4])
    new_name_every = rng.choice([10, 40] if not tail else [100, 400])
    rounds = 24
    per_round = 3_000_000 // (len(tail) * 2 + 250)

    def part(folder):
        title = f"{frozen_count} frozen, names of {len(tail) + 8}, a new one in {new_name_every}"
        with broker(folder, STET_MEMORY="64M") as kiln, timed(title):
            kiln.fill_table("t", ((f"k{n}", f"v{n}") for n in range(30_000)))
            quick = Client()
            quick.do(["SUB s g0/# 0"])
            published, frozen = [], []
            starts = [rng.randrange(rounds // 2) for _ in range(frozen_count)]

            for r in range(rounds):
                for _ in range(starts.count(r)):
                    group = rng.choice(["", f"g{rng.randrange(GROUPS)}/"]) if frozen else ""
                    tool = Client()
                    assert tool.ask(f"SUB s {group}# 0")[-1] == "OK"
                    frozen.append((tool, group, len(published)))

                numbers = range(len(published), len(published) + per_round)
                readings = [
                    f"g{rng.randrange(GROUPS)}/{0 if n % new_name_every else n}{tail} {n}"
                    for n in numbers
                ]
                published += readings
                kiln.do(f"PUB {reading}" for reading in readings)
                due = [f"MSG s {reading}" for reading in readings if reading.startswith("g0/")]
                assert list(islice(quick.lines, len(due))) == due

                Client().do(["SUB s elsewhere"])
                if r % 4 == 3:
                    kiln.do(["RULE r in/{k} out/{t:k}", f"TABLE t r{r}=x", "UNRULE r"])

            # A tool that reads again finds no gap, whether or not it has been cut off.
            for tool, group, start in frozen[:8]:
                due = (f"MSG s {each}" for each in published[start:] if each.startswith(group))
                for expected, line in zip(due, tool.lines):
                    if line == "BYE slow":
                        break
                    assert line == expected
                else:
                    assert tool.ask("PING") == ["OK"]
            for tool, _, _ in frozen:
                tool.close()

    return part


def short_memory(folder):
    with broker(folder, STET_MEMORY="256M") as client, timed("running short of memory"):
        stalled = [Client() for _ in range(100)]
        for subscriber in stalled:
            subscriber.do(["SUB s # 0"])
        client.do(f"PUB {LONG_PREFIX}/known {n}" for n in range(20_000))

        client.fill_with_names()
        client.do([f"PUB {LONG_PREFIX}/known 0"])


def frozen_in_step(folder):
    """Their backlogs all pass 64 KiB at the same reading, and until then none can be shed."""
    with broker(folder, STET_MEMORY="64M") as controller, timed("250 frozen in step"):
        controller.do(TWO_RULES)
        frozen = [Client() for _ in range(250)]
        for tool in frozen:
            tool.socket.setsockopt(socket.SOL_SOCKET, socket.SO_RCVBUF, 4_096)
            tool.do(["SUB s #"])
        for r in range(8):
            controller.do([f"PUB g1/K{j}/p1 {r}.5" for j in range(1_000)] + [f"PUB new/{r} 1"])
        for tool in frozen:
            tool.close()


run([beside_long_backlogs(seed) for seed in range(6)] + [short_memory, frozen_in_step])
