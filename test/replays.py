#!/usr/bin/env python3
"""Checks how a SUB may end, whatever its size, and whatever other tools' SUBs are doing."""
import random
import threading
from concurrent.futures import ThreadPoolExecutor
from itertools import count, islice

from harness import NO_MEMORY, Client, broker, run, timed
from samples import LONG_PREFIX, padding


def fill(kiln, published, fan_out, tail):
    """Publishes under g0, and returns the names that `SUB s #` is then sent, in order."""
    kiln.do(f"RULE r{g} g0/{{k}} g{g}/{{k}}{tail}" for g in range(1, fan_out))
    kiln.do(f"PUB g0/{k} 0" for k in range(published))
    return [f"g{g}/{k}{tail if g else ''}" for k in reversed(range(published))
            for g in range(fan_out)]


def assert_in_step(lines):
    """Checks that the values count up with no gap or repeat, and returns how many there are."""
    ticks = [int(line.split()[3]) for line in lines]
    assert ticks == list(range(ticks[0], ticks[0] + len(ticks)))
    return len(ticks)


def any_size_at_once(seed):
    """A SUB gets all or nothing, and the client's other subscription never misses a beat."""
    rng = random.Random(seed)
    tail = padding(rng.choice([1, 5, 14]))
    fan_out = rng.choice([3, 8, 20])
    megabytes = [4, 15, 25, 80][seed % 4]  # of names, where the broker has 48
    published = min((megabytes << 20) // (fan_out * len(tail)), 40_000)
    has_ended = threading.Event()

    def report():
        kiln = Client()
        for n in count(1):
            kiln.do([f"PUB tick {n}"])
            if has_ended.wait(0.002):
                return

    def subscribe(names):
        tool = Client()
        last, _ = tool.ask("SUB live tick 0")
        *lines, end = tool.ask("SUB s # 0")
        sent = [line.split()[2] for line in lines if line.startswith("LAST s ")]
        if end == "OK":
            is_whole = sent == ["tick"] + names
            assert is_whole
            lines += tool.ask("UNSUB s")
            assert_in_step(line for line in lines if " s tick " in line)
        else:
            assert end == NO_MEMORY and not sent
            lines += tool.ask("SUB s elsewhere")
            assert lines[-1] == "OK" and not any(line.startswith("MSG s ") for line in lines)

        lines += islice(tool.lines, 3)
        assert assert_in_step(line for line in [last] + lines if " live " in line) > 3
        tool.close()
        return end == "OK"

    def part(folder):
        title = f"6 tools, each for {published} x {fan_out} names of {len(tail) + 8}"
        with broker(folder, STET_MEMORY="48M") as kiln, timed(title), ThreadPoolExecutor(7) as pool:
            names = fill(kiln, published, fan_out, tail)

            # These hold room that a large SUB needs, so it has to shed them and begin again.
            frozen = [Client() for _ in range(2)]
            for tool in frozen:
                tool.do(["SUB s x/#"])
            kiln.do([f"PUB x/{LONG_PREFIX} 0"] * 14_000 + [f"FORGET x/{LONG_PREFIX}", "PUB tick 0"])

            reporter = pool.submit(report)
            try:
                served = list(pool.map(subscribe, [names] * 6))
            finally:
                has_ended.set()
            reporter.result()
            for tool in frozen:
                tool.close()
            if megabytes != 25:  # Whether that fits depends on the length of the names.
                assert any(served) == (megabytes < 25), served

    return part


def beside_frozen_replays(seed):
    """A reply that nobody reads holds on to readings, which are then replaced or forgotten."""
    rng = random.Random(seed)
    published = rng.choice([20_000, 30_000])
    tail = padding(2)
    renewal = ["PUB g0/{0} 0", "FORGET g0/{0}\nPUB g0/{0} 0"][seed % 2]

    def part(folder):
        with broker(folder, STET_MEMORY="48M") as kiln, timed(f"frozen replays of {published}"):
            whole = [f"LAST s {name} 0" for name in fill(kiln, published, 3, tail)] + ["OK"]
            frozen = []
            for r in range(8):
                for _ in range(rng.choice([1, 5])):
                    frozen.append(Client())
                    frozen[-1].socket.sendall(b"SUB s # 0\n")
                reader = Client()
                is_whole = reader.ask("SUB s # 0") == whole
                assert is_whole
                reader.close()
                kiln.do([f"RULE other a{r} b"])
                kiln.do(line for k in range(published) for line in renewal.format(k).split("\n"))

            for tool in frozen:
                for expected in whole:
                    line = next(tool.lines)
                    if line == "BYE slow":
                        break
                    assert line == expected
                tool.close()

    return part


run([any_size_at_once(seed) for seed in range(4)] + [beside_frozen_replays(n) for n in range(2)])
