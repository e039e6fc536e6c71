#!/usr/bin/env python3
"""Runs the built broker with long backlogs, and with its memory full."""
import contextlib
from concurrent.futures import ThreadPoolExecutor

from harness import NO_MEMORY, Client, batches, broker, run, timed
from samples import LONG_PREFIX, LONGEST_NAME


def the_longest_backlog(folder):
    values = range(1, 15_901)  # Each counts as 1,051 bytes, so they come to just under 16 MiB.
    with broker(folder) as client, timed("catching up from 16 MiB behind"):
        tool = Client()
        tool.do(["SUB s # 0"])
        client.do(f"PUB {LONGEST_NAME} {n}" for n in values)
        for n in values:
            assert next(tool.lines) == f"MSG s {LONGEST_NAME} {n}"
        assert tool.ask("PING") == ["OK"]


def a_stalled_subscriber(folder):
    with broker(folder) as client, timed("60 MB for a subscriber that doesn't read"):
        stalled = Client()
        stalled.do(["SUB s # 0"])
        client.do(f"PUB {LONGEST_NAME} {n}" for n in range(60_000))
        *messages, goodbye = stalled.lines
        assert goodbye == "BYE slow"
        assert messages == [f"MSG s {LONGEST_NAME} {n}" for n in range(len(messages))]


def many_subscriptions(folder):
    with broker(folder, STET_MEMORY="64M") as client, timed("80 MB of lines from one reading"):
        tools = [Client() for _ in range(80)]
        for tool in tools:
            tool.do(f"SUB s{n} # 0" for n in range(1_000))
        client.do([f"PUB {LONGEST_NAME} 1"])
        messages = [f"MSG s{n} {LONGEST_NAME} 1" for n in range(1_000)]
        for tool in tools:
            assert tool.ask("PING") == messages + ["OK"]


def short_memory(folder):
    with broker(folder, STET_MEMORY="256M") as client, timed("running short of memory"):
        stalled = [Client() for _ in range(100)]
        for subscriber in stalled:
            subscriber.do(["SUB s # 0"])
        client.do(f"PUB {LONG_PREFIX}/known {n}" for n in range(20_000))

        client.fill_with_names()
        client.do([f"PUB {LONG_PREFIX}/known 0"])


def room_for_a_new_client(folder):
    def entries(line):
        return " ".join(f"k{line}-{n}={'v' * 60}" for n in range(20))

    # Everything that clients can make the broker keep is grown for as long as it's accepted.
    with broker(folder, STET_MEMORY="32M") as client, timed("connecting when memory is full"):
        names = client.until_refused(f"PUB k{n} 0" for n in range(100_000))
        client.until_refused(f"SUB s{n} {LONG_PREFIX}/{n}" for n in range(1_000))
        lines = client.until_refused(f"TABLE t {entries(n)}" for n in range(2_500))
        client.until_refused(
            f"RULE r{n} {LONG_PREFIX}/a{n} {LONG_PREFIX}/b{n}" for n in range(1_000)
        )
        client.do(f"PUB k{n} 0.{'7' * 38}" for n in range(names))
        assert names > 50_000 and lines > 0
        Client().do(["PUB k0 1", "FORGET k1"])


def edits_as_memory_fills(folder):
    # Each edit, and a line that the listings gain or lose by it.
    edits = [
        ("TABLE spare a=b c=d", "TABLE spare a=b"),
        ("RULE r in/{k} out/{t:k}", "RULE r in/{k} out/{t:k}"),
        ("UNRULE r", "RULE r in/{k} out/{t:k}"),
        ("UNTABLE spare a", "TABLE spare a=b"),
        ("UNTABLE spare", "TABLE spare c=d"),
    ]

    def listings():
        return set(client.ask("RULES") + client.ask("TABLES"))

    def try_edits():
        """Returns an edit that was refused, or none. Each has to do all that it says or nothing."""
        for edit, line in edits:
            before = listings()
            reply = client.ask(edit)
            if reply != ["OK"]:
                assert (reply, listings()) == ([NO_MEMORY], before), (edit, reply)
                return edit
            assert (line in listings()) != (line in before), edit

    with broker(folder, STET_MEMORY="64M") as client, timed("every kind of edit as memory fills"):
        client.fill_table("t", ((f"k{n}", f"v{n}") for n in range(40_000)))
        kept = []
        for batch in batches(range(40_000), 2_000):
            if refused := try_edits():
                break
            kept += [n for n in batch if client.ask(f"PUB {LONG_PREFIX}/{n} 0") == ["OK"]]

        assert kept and refused
        client.do(f"FORGET {LONG_PREFIX}/{n}" for n in kept)
        client.do([refused])


def nearly_full(memory):
    """A replay's own needs aren't why a name is refused, or why its reader is cut off."""

    def part(folder):
        with broker(folder, STET_MEMORY=memory) as kiln, timed(f"replays with {memory} nearly full"):
            names = kiln.until_refused(f"PUB k{k} 0" for k in range(100_000))
            kiln.do(f"FORGET k{k}" for k in range(names - 15_000, names))  # about 2 MB
            with ThreadPoolExecutor(1) as pool:
                replies = pool.submit(lambda: [subscribe_and_leave() for _ in range(5)])
                while not replies.done():
                    kiln.do(["PUB k0 1"] * 20 + ["PUB new 1", "FORGET new"])
                assert replies.result() == ["OK"] * 5

    def subscribe_and_leave():
        with contextlib.closing(Client()) as tool:
            return tool.ask("SUB s #")[-1]

    return part


run([
    the_longest_backlog, a_stalled_subscriber, short_memory, many_subscriptions,
    room_for_a_new_client, edits_as_memory_fills, nearly_full("32M"), nearly_full("40M"),
])
