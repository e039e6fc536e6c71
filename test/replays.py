#!/usr/bin/env python3
"""Checks how a SUB may end, whatever its size, and whatever other tools' SUBs are doing."""
import random
import threading
from concurrent.futures import ThreadPoolExecutor
from itertools import count, islice

from harness import NO_MEMORY, Client, broker, run, timed
from samples import LONG_PREFIX, padding, publish_fanned_out


def assert_in_step(lines):
    """Checks that the values count up with no gap or repeat, and returns how many there are."""
    ticks = [int(line.split()[3]) for line in lines]
    assert ticks == list(range(ticks[0], ticks[0] + len(ticks)))
    return len(ticks)


def any_size_at_once(seed):
    """A SUB gets all or nothing, and the client's other subscription never misses a beat."""
    rng = random.Random(seed)
    tail = padding(rng.choice([1, 5, 14]))
    fan_out = rng.choice([3, 8, 20])
    megabytes = [4, 15, 25, 80][seed % 4]  # of names, where the broker has 48
    published = min((megabytes << 20) // (fan_out * len(tail)), 40_000)
    has_ended = threading.Event()

    def report():
        kiln = Client()
        for n in count(1):
            kiln.do([f"PUB tick {n}"])
            if has_ended.wait(0.002):
                return

    def subscribe(names):
        tool = Client()
        last, _ = tool.ask("SUB live tick 0")
        *lines, end = tool.ask("SUB s # 0")
        sent = [line.split()[2] for line in lines if line.startswith("LAST s ")]
        if end == "OK":
            is_whole = sent == ["tick"] + names
            assert is_whole
            lines += tool.ask("UNSUB s")
            assert_in_step(line for line in lines if " s tick " in line)
        else:
            assert end == NO_MEMORY and not sent
            lines += tool.ask("SUB s elsewhere")
            assert lines[-1] == "OK" and not any(line.startswith("MSG s ") for line in lines)

        lines += islice(tool.lines, 3)
        assert assert_in_step(line for line in [last] + lines if " live " in line) > 3
        tool.close()
        return end == "OK"

    def part(folder):
        title = f"6 tools, each for {published} x {fan_out} names of {len(tail) + 8}"
        with broker(folder, STET_MEMORY="48M") as kiln, timed(title), ThreadPoolExecutor(7) as pool:
            names = publish_fanned_out(kiln, published, fan_out, tail)

            # These hold room that a large SUB needs, so it has to shed them and begin again.
            frozen = [Client() for _ in range(2)]
            for tool in frozen:
                tool.do(["SUB s x/#"])
            kiln.do([f"PUB x/{LONG_PREFIX} 0"] * 14_000 + [f"FORGET x/{LONG_PREFIX}", "PUB tick 0"])

            reporter = pool.submit(report)
            try:
                served = list(pool.map(subscribe, [names] * 6))
            finally:
                has_ended.set()
            reporter.result()
            for tool in frozen:
                tool.close()
            if megabytes != 25:  # Whether that fits depends on the length of the names.
                assert any(served) == (megabytes < 25), served

    return part


run([any_size_at_once(seed) for seed in range(4)])
