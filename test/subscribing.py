#!/usr/bin/env python3
"""Is a SUB answered in full or refused, whatever its size and however many come at once?"""
import contextlib
import random
import select
import threading
from concurrent.futures import ThreadPoolExecutor
from itertools import count, islice

from harness import NO_MEMORY, Client, broker, run, timed
from samples import LONG_PREFIX, TWO_RULES, padding, publish_fanned_out

PROBES = [(j, n) for j in range(2_000) for n in range(50)]
WHOLE_REPLY = "".join(
    f"LAST s g1/K{j}/p{n} 32.00\nLAST s g2/K{j}/p{n} 0.00\nLAST s g3/p{n}/K{j} 273.15\n"
    for j, n in reversed(PROBES)
) + "OK\n"


def subscribe_to_all(tool):
    """Returns whether the tool got the whole reply. If not, it has to have been refused."""
    tool.socket.sendall(b"SUB s #\n")
    first = tool.file.readline()
    if first == f"{NO_MEMORY}\n":
        return False
    is_whole = first + tool.file.read(len(WHOLE_REPLY) - len(first)) == WHOLE_REPLY
    assert is_whole
    return True


def after_an_outage(**settings):
    def part(folder):
        with broker(folder, **settings) as kiln, timed(f"twenty tools at once, with {settings}"):
            kiln.do(TWO_RULES + [f"PUB g1/K{j}/p{n} 32" for j, n in PROBES])
            tools = [Client() for _ in range(20)]
            with ThreadPoolExecutor(len(tools)) as pool:
                served = list(pool.map(subscribe_to_all, tools))
            assert any(served) if settings else all(served)
            for tool in tools:
                assert tool.ask("PING") == ["OK"]
            if not all(served):
                assert subscribe_to_all(tools[served.index(False)])

            frozen, other = Client(), Client()
            frozen.socket.sendall(b"SUB s #\n")
            other.socket.settimeout(20)  # far less than the minute that a frozen tool is given
            assert other.ask("SUB t g3/p1/K7") == ["LAST t g3/p1/K7 273.15", "OK"]

            # Nor does it wait while many such tools take their turns.
            crowd = [Client() for _ in range(12)]
            for tool in crowd:
                tool.socket.sendall(b"SUB s #\n")
            sockets = [tool.socket for tool in crowd]
            select.select(sockets, [], [])
            assert other.ask("SUB u g3/p1/K7") == ["LAST u g3/p1/K7 273.15", "OK"]
            assert len(select.select(sockets, [], [], 0)[0]) < len(crowd)
            for tool in crowd + [frozen]:
                tool.close()

    return part


def assert_in_step(lines):
    """Checks that the values count up with no gap or repeat, and returns how many there are."""
    ticks = [int(line.split()[3]) for line in lines]
    assert ticks == list(range(ticks[0], ticks[0] + len(ticks)))
    return len(ticks)


def any_size_at_once(seed):
    """A SUB gets all or nothing, and the client's other subscription never misses a beat."""
    rng = random.Random(seed)
    tail = padding(rng.choice([1, 5, 14]))
    fan_out = rng.choice([3, 8, 20])
    megabytes = [4, 15, 25, 80][seed % 4]  # of names, where the broker has 48
    published = min((megabytes << 20) // (fan_out * len(tail)), 40_000)
    has_ended = threading.Event()

    def report():
        kiln = Client()
        for n in count(1):
            kiln.do([f"PUB tick {n}"])
            if has_ended.wait(0.002):
                return

    def subscribe(names):
        tool = Client()
        last, _ = tool.ask("SUB live tick 0")
        *lines, end = tool.ask("SUB s # 0")
        sent = [line.split()[2] for line in lines if line.startswith("LAST s ")]
        if end == "OK":
            is_whole = sent == ["tick"] + names
            assert is_whole
            lines += tool.ask("UNSUB s")
            assert_in_step(line for line in lines if " s tick " in line)
        else:
            assert end == NO_MEMORY and not sent
            lines += tool.ask("SUB s elsewhere")
            assert lines[-1] == "OK" and not any(line.startswith("MSG s ") for line in lines)

        lines += islice(tool.lines, 3)
        assert assert_in_step(line for line in [last] + lines if " live " in line) > 3
        tool.close()
        return end == "OK"

    def part(folder):
        title = f"6 tools, each for {published} x {fan_out} names of {len(tail) + 8}"
        with broker(folder, STET_MEMORY="48M") as kiln, timed(title), ThreadPoolExecutor(7) as pool:
            names = publish_fanned_out(kiln, published, fan_out, tail)

            # These hold room that a large SUB needs, so it has to shed them and begin again.
            frozen = [Client() for _ in range(2)]
            for tool in frozen:
                tool.do(["SUB s x/#"])
            kiln.do([f"PUB x/{LONG_PREFIX} 0"] * 14_000 + [f"FORGET x/{LONG_PREFIX}", "PUB tick 0"])

            reporter = pool.submit(report)
            try:
                served = list(pool.map(subscribe, [names] * 6))
            finally:
                has_ended.set()
            reporter.result()
            for tool in frozen:
                tool.close()
            if megabytes != 25:  # Whether that fits depends on the length of the names.
                assert any(served) == (megabytes < 25), served

    return part


def nearly_full(memory):
    """A replay's own needs aren't why a name is refused, or why its reader is cut off."""

    def part(folder):
        with broker(folder, STET_MEMORY=memory) as kiln, timed(f"replays with {memory} nearly full"):
            names = kiln.until_refused(f"PUB k{k} 0" for k in range(100_000))
            kiln.do(f"FORGET k{k}" for k in range(names - 15_000, names))  # about 2 MB
            with ThreadPoolExecutor(1) as pool:
                replies = pool.submit(lambda: [subscribe_and_leave() for _ in range(5)])
                while not replies.done():
                    kiln.do(["PUB k0 1"] * 20 + ["PUB new 1", "FORGET new"])
                assert replies.result() == ["OK"] * 5

    def subscribe_and_leave():
        with contextlib.closing(Client()) as tool:
            return tool.ask("SUB s #")[-1]

    return part


if __name__ == "__main__":
    run([after_an_outage(STET_MEMORY="256M"), after_an_outage()])
    run([any_size_at_once(seed) for seed in range(4)] + [nearly_full("32M"), nearly_full("40M")])
