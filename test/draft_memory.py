#!/usr/bin/env python3
"""Runs the built broker with drafts that take more memory than it has."""
from concurrent.futures import ThreadPoolExecutor

from harness import NO_MEMORY, Client, broker, run, timed
from samples import LONG_PREFIX

LONG_EDIT = "TABLE t k=v".ljust(16_384)


def drafts_that_fill_memory(folder):
    def draft_until_refused(drafter):
        drafter.do(["BEGIN"])
        return drafter.until_refused([LONG_EDIT] * 1_024)

    def draft_in_many_ways():
        # However a draft ends or is spoiled, the next has its room.
        drafters = [Client() for _ in range(5)]
        fitted = draft_until_refused(drafters[0])
        for drafter, ending in zip(drafters[1:], ["CANCEL", "COMMIT", "BEGIN", "GOODBYE"]):
            drafter.do(["BEGIN"] + [LONG_EDIT] * (fitted * 3 // 4))
            drafter.ask(ending)
        drafters[-1].close()
        assert fitted > 500 and draft_until_refused(Client()) > fitted * 3 // 4

    with broker(folder, STET_MEMORY="32M") as kiln, timed("drafts that fill memory"):
        with ThreadPoolExecutor(1) as pool:
            job = pool.submit(draft_in_many_ways)
            while not job.done():
                kiln.do(["PUB new 1", "FORGET new", "RULE r a b", "SUB s x", "UNSUB s"])
            job.result()


def a_small_draft_among_names(folder):
    with broker(folder, STET_MEMORY="32M") as client, timed("a small draft when names fill memory"):
        client.fill_with_names()
        client.do(["BEGIN", "RULE there a b *2", "RULE back b a /2"])
        assert client.ask("TRY b")[-1] == "OK"
        client.do(["COMMIT"])


def more_than_is_left(folder):
    """A draft may be far smaller than the rulebook that it makes."""

    def draft(tables):
        client.do(["BEGIN", "CLEAR"] + [f"TABLE {n:x} a=b" for n in range(tables)])

    with broker(folder, STET_MEMORY="256M") as client, timed("a draft that wouldn't leave room"):
        client.do(f"PUB {LONG_PREFIX}/{n} 0" for n in range(50_000))
        client.fill_with_names(start=50_000)
        client.do(f"FORGET {LONG_PREFIX}/{n}" for n in range(47_600, 50_000))  # about 5 MB

        # From 11,000 to 15,000 tables fit, by how many freed pages the runtime is keeping.
        for tables in [40_000, 20_000]:
            draft(tables)
            assert client.ask("TRY a") == client.ask("COMMIT") == [NO_MEMORY]
            assert client.ask("TABLES") == ["OK"]

        # The second of these needs no room for the tables that the first added.
        draft(7_000)
        for edits in [[], ["BEGIN", "TABLE 0 a=c"]]:
            client.do(edits)
            assert client.ask("TRY a") == ["START a", "OK"]
            client.do(["COMMIT"])
        Client().do([f"PUB {LONG_PREFIX}/0 1", "RULE r a b"])


def a_draft_beside_backlogs(folder):
    with broker(folder, STET_MEMORY="64M") as client, timed("the largest draft beside backlogs"):
        frozen = [Client() for _ in range(4)]
        for tool in frozen:
            tool.do(["SUB s # 0"])
        client.do(f"PUB {LONG_PREFIX} {n}" for n in range(14_000))
        client.do(["BEGIN"] + [LONG_EDIT] * 1_024 + ["COMMIT"])
        assert client.ask("TABLES") == ["TABLE t k=v", "OK"]


run([
    drafts_that_fill_memory, a_small_draft_among_names, more_than_is_left, a_draft_beside_backlogs,
])
