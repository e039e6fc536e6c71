#!/usr/bin/env python3
"""What still fits, and what's refused, as names, subscriptions and rules fill memory?"""
import os

from harness import NO_MEMORY, Client, batches, broker, run, timed
from samples import LONG_PREFIX, padding


def room_for_a_new_client(folder):
    def entries(line):
        return " ".join(f"k{line}-{n}={'v' * 60}" for n in range(20))

    # Everything that clients can make the broker keep is grown for as long as it's accepted.
    with broker(folder, STET_MEMORY="32M") as client, timed("connecting when memory is full"):
        names = client.until_refused(f"PUB k{n} 0" for n in range(100_000))
        client.until_refused(f"SUB s{n} {LONG_PREFIX}/{n}" for n in range(1_000))
        lines = client.until_refused(f"TABLE t {entries(n)}" for n in range(2_500))
        client.until_refused(
            f"RULE r{n} {LONG_PREFIX}/a{n} {LONG_PREFIX}/b{n}" for n in range(1_000)
        )
        client.do(f"PUB k{n} 0.{'7' * 38}" for n in range(names))
        assert names > 50_000 and lines > 0
        Client().do(["PUB k0 1", "FORGET k1"])


def edits_as_memory_fills(folder):
    # Each edit, and a line that the listings gain or lose by it.
    edits = [
        ("TABLE spare a=b c=d", "TABLE spare a=b"),
        ("RULE r in/{k} out/{t:k}", "RULE r in/{k} out/{t:k}"),
        ("UNRULE r", "RULE r in/{k} out/{t:k}"),
        ("UNTABLE spare a", "TABLE spare a=b"),
        ("UNTABLE spare", "TABLE spare c=d"),
    ]

    def listings():
        return set(client.ask("RULES") + client.ask("TABLES"))

    def try_edits():
        """Returns an edit that was refused, or none. Each has to do all that it says or nothing."""
        for edit, line in edits:
            before = listings()
            reply = client.ask(edit)
            if reply != ["OK"]:
                assert (reply, listings()) == ([NO_MEMORY], before), (edit, reply)
                return edit
            assert (line in listings()) != (line in before), edit

    with broker(folder, STET_MEMORY="64M") as client, timed("every kind of edit as memory fills"):
        client.fill_table("t", ((f"k{n}", f"v{n}") for n in range(40_000)))
        kept = []
        for batch in batches(range(40_000), 2_000):
            if refused := try_edits():
                break
            kept += [n for n in batch if client.ask(f"PUB {LONG_PREFIX}/{n} 0") == ["OK"]]

        assert kept and refused
        client.do(f"FORGET {LONG_PREFIX}/{n}" for n in kept)
        client.do([refused])


def after_a_long_backlog(folder):
    def names_that_fit(place, tail, later_prefix, frozen_count):
        """Counts the later names that fit, after some have been published amid a backlog."""
        os.mkdir(f"{folder}/{place}")
        with broker(f"{folder}/{place}", STET_MEMORY="64M") as kiln:
            kiln.do(f"RULE r{n} g1/{{k}}{tail} g{n}/{{k}}{tail} /{n}" for n in [3, 7])
            frozen = [Client() for _ in range(frozen_count)]
            for tool in frozen:
                tool.do(["SUB s #"])
            count = 15_000 if tail else 100_000
            kiln.do(f"PUB g1/K{0 if n % 20 else n}{tail} {n}" for n in range(count))
            for tool in frozen:
                tool.close()
            return kiln.fill_with_names(later_prefix)

    for shape, words in enumerate([("", LONG_PREFIX), (padding(14), "a/b/c/d/e")]):
        with timed("filling the room that a backlog had"):
            usual, after = (names_that_fit(f"{shape}-{count}", *words, count) for count in [0, 2])
            assert after >= 0.95 * usual, (after, usual)


run([room_for_a_new_client, edits_as_memory_fills, after_a_long_backlog])
