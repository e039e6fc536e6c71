#!/usr/bin/env python3
"""Runs a busy plant in limited memory, beside tools that have stopped reading."""
import socket
from itertools import islice

from harness import Client, broker, run, timed
from samples import TWO_RULES

KILNS = range(1_000)
ROUNDS = range(500)


def celsius(r):
    return (r + 0.5 - 32) * 5 / 9


def kelvin_lines(r):
    value = f"{celsius(r) + 273.15:.2f}"
    return [f"MSG s g3/p1/K{j} {value}" for j in KILNS]


def every_line():
    for r in ROUNDS:
        for j, kelvin in zip(KILNS, kelvin_lines(r)):
            yield f"MSG s g1/K{j}/p1 {r}.50"
            yield f"MSG s g2/K{j}/p1 {celsius(r):.2f}"
            yield kelvin
        yield f"MSG s new/{r} 1.00"


def frozen_charts(memory, count):
    def part(folder):
        with broker(folder, STET_MEMORY=memory) as controller, timed(f"{count} frozen in {memory}"):
            controller.do(TWO_RULES)
            frozen = [Client() for _ in range(count)]
            for tool in frozen:
                tool.do(["SUB s #"])
            quick = Client()
            quick.do(["SUB s g3/#"])

            for r in ROUNDS:
                controller.do([f"PUB g1/K{j}/p1 {r}.5" for j in KILNS] + [f"PUB new/{r} 1"])
                assert list(islice(quick.lines, len(KILNS))) == kelvin_lines(r)
            assert quick.ask("PING") == ["OK"]
            assert Client().ask("SUB s g3/p1/K0 1") == ["LAST s g3/p1/K0 532.9", "OK"]

            for tool in frozen:
                *messages, goodbye = tool.lines
                assert goodbye == "BYE slow"
                assert messages and messages == list(islice(every_line(), len(messages)))

    return part


def frozen_in_step(folder):
    """Their backlogs all pass 64 KiB at the same reading, and until then none can be shed."""
    with broker(folder, STET_MEMORY="64M") as controller, timed("250 frozen in step"):
        controller.do(TWO_RULES)
        frozen = [Client() for _ in range(250)]
        for tool in frozen:
            tool.socket.setsockopt(socket.SOL_SOCKET, socket.SO_RCVBUF, 4_096)
            tool.do(["SUB s #"])
        for r in range(8):
            controller.do([f"PUB g1/K{j}/p1 {r}.5" for j in KILNS] + [f"PUB new/{r} 1"])
        for tool in frozen:
            tool.close()


if __name__ == "__main__":
    run([frozen_charts("256M", 1), frozen_charts("64M", 1), frozen_charts("64M", 10)])
    run([frozen_in_step])
