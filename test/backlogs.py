#!/usr/bin/env python3
"""What is a tool sent once it has fallen behind, and when is it cut off?"""
from itertools import islice

from harness import Client, broker, run, timed
from samples import LONGEST_NAME, TWO_RULES

KILNS = range(1_000)
ROUNDS = range(500)


def the_longest_backlog(folder):
    values = range(1, 15_901)  # Each counts as 1,051 bytes, so they come to just under 16 MiB.
    with broker(folder) as client, timed("catching up from 16 MiB behind"):
        tool = Client()
        tool.do(["SUB s # 0"])
        client.do(f"PUB {LONGEST_NAME} {n}" for n in values)
        for n in values:
            assert next(tool.lines) == f"MSG s {LONGEST_NAME} {n}"
        assert tool.ask("PING") == ["OK"]


def a_stalled_subscriber(folder):
    with broker(folder) as client, timed("60 MB for a subscriber that doesn't read"):
        stalled = Client()
        stalled.do(["SUB s # 0"])
        client.do(f"PUB {LONGEST_NAME} {n}" for n in range(60_000))
        *messages, goodbye = stalled.lines
        assert goodbye == "BYE slow"
        assert messages == [f"MSG s {LONGEST_NAME} {n}" for n in range(len(messages))]


def many_subscriptions(folder):
    with broker(folder, STET_MEMORY="64M") as client, timed("80 MB of lines from one reading"):
        tools = [Client() for _ in range(80)]
        for tool in tools:
            tool.do(f"SUB s{n} # 0" for n in range(1_000))
        client.do([f"PUB {LONGEST_NAME} 1"])
        messages = [f"MSG s{n} {LONGEST_NAME} 1" for n in range(1_000)]
        for tool in tools:
            assert tool.ask("PING") == messages + ["OK"]


def celsius(r):
    return (r + 0.5 - 32) * 5 / 9


def kelvin_lines(r):
    value = f"{celsius(r) + 273.15:.2f}"
    return [f"MSG s g3/p1/K{j} {value}" for j in KILNS]


def every_line():
    for r in ROUNDS:
        for j, kelvin in zip(KILNS, kelvin_lines(r)):
            yield f"MSG s g1/K{j}/p1 {r}.50"
            yield f"MSG s g2/K{j}/p1 {celsius(r):.2f}"
            yield kelvin
        yield f"MSG s new/{r} 1.00"


def frozen_charts(memory, count):
    def part(folder):
        with broker(folder, STET_MEMORY=memory) as controller, timed(f"{count} frozen in {memory}"):
            controller.do(TWO_RULES)
            frozen = [Client() for _ in range(count)]
            for tool in frozen:
                tool.do(["SUB s #"])
            quick = Client()
            quick.do(["SUB s g3/#"])

            for r in ROUNDS:
                controller.do([f"PUB g1/K{j}/p1 {r}.5" for j in KILNS] + [f"PUB new/{r} 1"])
                assert list(islice(quick.lines, len(KILNS))) == kelvin_lines(r)
            assert quick.ask("PING") == ["OK"]
            assert Client().ask("SUB s g3/p1/K0 1") == ["LAST s g3/p1/K0 532.9", "OK"]

            for tool in frozen:
                *messages, goodbye = tool.lines
                assert goodbye == "BYE slow"
                assert messages and messages == list(islice(every_line(), len(messages)))

    return part


if __name__ == "__main__":
    run([the_longest_backlog, a_stalled_subscriber, many_subscriptions])
    run([frozen_charts("256M", 1), frozen_charts("64M", 1), frozen_charts("64M", 10)])
