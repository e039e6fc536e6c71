#!/usr/bin/env python3
"""Checks that whatever tools that don't read have asked for, those that do read never notice.

Each plant is drawn from a seed, and is small enough that all its requests fit in memory.
"""
import os
import random
from itertools import islice

from harness import Client, broker, run, timed
from samples import LONG_PREFIX, padding

GROUPS = 8


def beside_long_backlogs(seed):
    rng = random.Random(seed)
    frozen_count = [1, 8, 200, 1, 8, 30][seed % 6]
    tail = padding([0, 0, 14, 3][seed % 4])
    new_name_every = rng.choice([10, 40] if not tail else [100, 400])
    rounds = 24
    per_round = 3_000_000 // (len(tail) * 2 + 250)

    def part(folder):
        title = f"{frozen_count} frozen, names of {len(tail) + 8}, a new one in {new_name_every}"
        with broker(folder, STET_MEMORY="64M") as kiln, timed(title):
            kiln.fill_table("t", ((f"k{n}", f"v{n}") for n in range(30_000)))
            quick = Client()
            quick.do(["SUB s g0/# 0"])
            published, frozen = [], []
            starts = [rng.randrange(rounds // 2) for _ in range(frozen_count)]

            for r in range(rounds):
                for _ in range(starts.count(r)):
                    group = rng.choice(["", f"g{rng.randrange(GROUPS)}/"]) if frozen else ""
                    tool = Client()
                    assert tool.ask(f"SUB s {group}# 0")[-1] == "OK"
                    frozen.append((tool, group, len(published)))

                numbers = range(len(published), len(published) + per_round)
                readings = [
                    f"g{rng.randrange(GROUPS)}/{0 if n % new_name_every else n}{tail} {n}"
                    for n in numbers
                ]
                published += readings
                kiln.do(f"PUB {reading}" for reading in readings)
                due = [f"MSG s {reading}" for reading in readings if reading.startswith("g0/")]
                assert list(islice(quick.lines, len(due))) == due

                Client().do(["SUB s elsewhere"])
                if r % 4 == 3:
                    kiln.do(["RULE r in/{k} out/{t:k}", f"TABLE t r{r}=x", "UNRULE r"])

            # A tool that reads again finds no gap, whether or not it has been cut off.
            for tool, group, start in frozen[:8]:
                due = (f"MSG s {each}" for each in published[start:] if each.startswith(group))
                for expected, line in zip(due, tool.lines):
                    if line == "BYE slow":
                        break
                    assert line == expected
                else:
                    assert tool.ask("PING") == ["OK"]
            for tool, _, _ in frozen:
                tool.close()

    return part


def after_a_long_backlog(folder):
    def names_that_fit(place, tail, later_prefix, frozen_count):
        """Counts the later names that fit, after some have been published amid a backlog."""
        os.mkdir(f"{folder}/{place}")
        with broker(f"{folder}/{place}", STET_MEMORY="64M") as kiln:
            kiln.do(f"RULE r{n} g1/{{k}}{tail} g{n}/{{k}}{tail} /{n}" for n in [3, 7])
            frozen = [Client() for _ in range(frozen_count)]
            for tool in frozen:
                tool.do(["SUB s #"])
            count = 15_000 if tail else 100_000
            kiln.do(f"PUB g1/K{0 if n % 20 else n}{tail} {n}" for n in range(count))
            for tool in frozen:
                tool.close()
            return kiln.fill_with_names(later_prefix)

    for shape, words in enumerate([("", LONG_PREFIX), (padding(14), "a/b/c/d/e")]):
        with timed("filling the room that a backlog had"):
            usual, after = (names_that_fit(f"{shape}-{count}", *words, count) for count in [0, 2])
            assert after >= 0.95 * usual, (after, usual)


run([beside_long_backlogs(seed) for seed in range(6)] + [after_a_long_backlog])
