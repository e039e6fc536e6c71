#!/usr/bin/env python3
"""Does a check of the rules that takes all the time or memory there is harm anyone else?"""
import time
from concurrent.futures import ThreadPoolExecutor

from harness import NO_MEMORY, Client, ask_all, broker, run, timed
from samples import LONG_PREFIX, SWAP, TURN


def a_long_check(folder):
    with broker(folder) as kiln, ThreadPoolExecutor(1) as pool:
        drafter = Client()
        drafter.do(["BEGIN", TURN, SWAP])
        for request in ["TRY x", "COMMIT"]:
            with timed(f"readings during a long {request}"):
                reply, waits = pool.submit(drafter.ask, request), []
                while not reply.done():
                    start = time.monotonic()
                    kiln.do(["PUB x 1"])
                    waits.append(time.monotonic() - start)
            assert reply.result()[0].startswith("ERR too_complex")
            assert max(waits) < sum(waits) / 2, (max(waits), sum(waits))


def an_edit_without_memory(folder):
    with broker(folder, STET_MEMORY="64M") as client, timed("a check that runs out of memory"):
        client.do([TURN])
        assert client.ask(SWAP) == [NO_MEMORY]
        assert client.ask("RULES") == [TURN, "OK"]


def checks_without_memory(folder):
    def try_and_commit(_):
        drafter = Client()
        drafter.do(["BEGIN", TURN, SWAP])
        return drafter.ask("TRY x") + drafter.ask("COMMIT")

    with broker(folder, STET_MEMORY="64M") as kiln, timed("checks that run out of memory"):
        with ThreadPoolExecutor(4) as pool:
            jobs = [pool.submit(try_and_commit, n) for n in range(4)]
            while not all(job.done() for job in jobs):
                kiln.do(["PUB new 1", "FORGET new"])
            assert [job.result() for job in jobs] == [[NO_MEMORY] * 2] * 4
        assert kiln.ask("RULES") == ["OK"]


def a_subscriber_without_memory(folder):
    """Its requests run out of memory while it's being sent readings."""
    with broker(folder, STET_MEMORY="64M") as kiln, timed("a subscriber's checks run out of memory"):
        kiln.do([TURN])
        tool, published = Client(), 0
        tool.do(["SUB s live 0"])
        with ThreadPoolExecutor(1) as pool:
            requests = [SWAP, "BEGIN", SWAP, "TRY a", "COMMIT"]
            job = pool.submit(lambda: sum(map(tool.ask, requests), []))
            while not job.done():
                kiln.do([f"PUB live {published}"])
                published += 1
        lines = job.result() + tool.ask("UNSUB s")
        replies = [line for line in lines if not line.startswith("MSG ")]
        assert replies == [NO_MEMORY, "OK", "OK", NO_MEMORY, NO_MEMORY, "OK"]
        messages = [line for line in lines if line.startswith("MSG ")]
        assert messages == [f"MSG s live {n}" for n in range(published)]


def beside_work_that_takes_all(folder):
    """A check that can't fit is stopped before it has taken what the other clients need."""
    with broker(folder, STET_MEMORY="64M") as technician, timed("busy clients beside a huge check"):
        technician.do([TURN])
        controllers = [Client() for _ in range(150)]
        with ThreadPoolExecutor(1) as pool:
            job = pool.submit(lambda: [technician.ask(SWAP) for _ in range(3)])
            while not job.done():
                ask_all(controllers, [f"PUB {LONG_PREFIX} 1".ljust(16_000)] * 8, "OK")
        assert job.result() == [[NO_MEMORY]] * 3


run([
    a_long_check, an_edit_without_memory, checks_without_memory, a_subscriber_without_memory,
    beside_work_that_takes_all,
])
