#!/usr/bin/env python3
"""Runs the built broker with the largest changes to take back, and with little memory for them."""

from harness import NO_MEMORY, Client, broker, run, timed
from samples import LONG_PREFIX, long_entries, longest_entries, longest_rules


def load_table(client, entries):
    client.do(["BEGIN"])
    client.fill_table("t", entries)
    client.do(["COMMIT"])


def undoing_a_clear(folder):
    entries = [f"TABLE t K{i}=k{i}" for i in range(1, 50_001)]
    with broker(folder) as client:
        client.do(["BEGIN", "RULE up g1/{k} g2/{t:k}", *entries, "COMMIT"])
        client.do(["BEGIN", "CLEAR", "COMMIT"])
        with timed("taking back a CLEAR of 50,000 entries"):
            client.do(["UNDO"])
        assert client.ask("TABLES") == entries + ["OK"]


def the_largest_rulebook(folder):
    with broker(folder) as client:
        load_table(client, longest_entries())
        client.do(["BEGIN", *longest_rules(1_000), "COMMIT"])
        listings = client.ask("RULES") + client.ask("TABLES")
        client.do(["BEGIN", "CLEAR", "COMMIT"])
        with timed("taking back a CLEAR of the largest rulebook"):
            client.do(["UNDO"])
    with broker(folder) as client:
        assert client.ask("RULES") + client.ask("TABLES") == listings


def many_editors(edit):
    """Together, the rulebooks that their UNDOs would need are three times the broker's memory."""

    def part(folder):
        with broker(folder, STET_MEMORY="64M") as kiln, timed(f"100 clients that each send {edit}"):
            load_table(kiln, ((f"k{n}", f"v{n}") for n in range(20_000)))
            editors = []
            for n in range(100):
                editors.append(Client())
                editors[-1].do([edit.format(n)])

            before = kiln.ask("TABLES")
            kiln.do([edit.format(100), "PUB new 1", "SUB s elsewhere", "UNDO"])
            assert kiln.ask("TABLES") == before

    return part


def editors_beside_a_backlog(folder):
    """What can never be put back is freed at once, so nobody has to pay for it."""
    with broker(folder, STET_MEMORY="64M") as kiln, timed("editors beside a chart that's behind"):
        load_table(kiln, ((f"k{n}", f"v{n}") for n in range(20_000)))
        chart, editors = Client(), []
        chart.do(["SUB s # 0"])
        kiln.do(f"PUB {LONG_PREFIX} {n}" for n in range(10_000))
        for n in range(40):
            editors.append(Client())
            editors[-1].do([f"TABLE t k{n}=x", f"TABLE t k{n}=y"])
        for n in range(10_000):
            assert next(chart.lines) == f"MSG s {LONG_PREFIX} {n}"


def no_room_to_save(folder):
    with broker(folder, STET_MEMORY="64M") as client, timed("an UNDO once names have filled memory"):
        load_table(client, long_entries(35_000))
        before = client.ask("TABLES")
        client.do(["BEGIN", "CLEAR", "COMMIT"])
        names = client.fill_with_names()
        assert client.ask("UNDO") == [NO_MEMORY] and client.ask("TABLES") == ["OK"]
        client.do(f"FORGET {LONG_PREFIX}/{n}" for n in range(names))
        client.do(["UNDO"])
        assert client.ask("TABLES") == before


run([
    undoing_a_clear, the_largest_rulebook, many_editors("TABLE t k{}=x"),
    many_editors("UNTABLE t k{}"), editors_beside_a_backlog, no_room_to_save,
])
