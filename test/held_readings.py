#!/usr/bin/env python3
"""Does a tool that keeps reading survive the readings that pile up behind its own SUBs?"""
import contextlib
import socket
import threading
import time
from concurrent.futures import ThreadPoolExecutor
from itertools import count

from harness import NO_MEMORY, Client, batches, broker, run, timed
from samples import LONG_PREFIX, TWO_RULES

FORMS = {"g3": "g3/p{1}/K{0} 922.04", "g2": "g2/K{0}/p{1} 648.89"}


class Tool:
    """Reads whatever comes at once, and leaves checking it for later."""

    def __init__(self):
        self.client, self.pieces, self.subscriptions = Client(), [], []
        self.reply_ends = threading.Semaphore(0)
        self.reader = threading.Thread(target=self.read, daemon=True)
        self.reader.start()

    def read(self):
        tail = b"\n"
        try:
            while piece := self.client.socket.recv(1 << 20):
                self.pieces.append(piece)
                text = tail + piece
                tail = text[text.rindex(b"\n"):]
                if b"\nOK\n" in text or f"\n{NO_MEMORY}\n".encode() in text:
                    self.reply_ends.release()
        finally:
            self.reply_ends.release(100)

    def ask(self, request):
        self.client.socket.sendall(f"{request}\n".encode())
        self.reply_ends.acquire()

    def subscribe(self, id, generation):
        self.subscriptions.append((id, generation))
        self.ask(f"SUB {id} {generation}/#")

    def hang_up(self):
        """Checks that it's still connected, and returns all that it was sent before that."""
        with contextlib.suppress(OSError):
            self.ask("PING")  # This one's OK may overtake the last of the readings.
            self.ask("PING")
            self.client.socket.shutdown(socket.SHUT_WR)
        self.reader.join()
        *lines, last = b"".join(self.pieces).decode().splitlines()
        assert last == "OK", last
        del lines[-1 - lines[::-1].index("OK")]
        return lines

    def check(self, probes, reported):
        """Returns how many SUBs were accepted. Each needs every reading from then until the last."""
        lines = self.hang_up()
        ends = [line for line in lines if not line.startswith(("MSG ", "LAST "))]
        assert len(ends) == len(self.subscriptions) and set(ends) <= {"OK", NO_MEMORY}, ends

        for (id, generation), end in zip(self.subscriptions, ends):
            last = [line[6 + len(id):] for line in lines if line.startswith(f"LAST {id} ")]
            live = [line[5 + len(id):] for line in lines if line.startswith(f"MSG {id} ")]
            if end == NO_MEMORY:
                assert not last and not live
                continue
            names = [FORMS[generation].format(*probe) for probe in probes]
            start = reported - len(live) - len(names)
            is_whole = last[::-1] + live == [names[n % len(names)] for n in range(start, reported)]
            assert is_whole
        return ends.count("OK")


def while_reporting(title, kilns, scene, rate=5_000):
    """Runs a scene while a controller reports each of its names in turn. It returns its tools."""
    probes = [(j, n) for j in range(kilns) for n in range(50)]
    readings = [f"PUB g1/K{j}/p{n} 1200" for j, n in probes]
    has_ended = threading.Event()

    def report(controller):
        start = time.monotonic()
        for done in count(step=100):
            if has_ended.wait(start + done / rate - time.monotonic()):
                return done
            controller.do(readings[n % len(readings)] for n in range(done, done + 100))

    def part(folder):
        with broker(folder, STET_MEMORY="64M") as kiln, timed(title), ThreadPoolExecutor(1) as pool:
            kiln.do(TWO_RULES + readings)
            reporter = pool.submit(report, kiln)
            try:
                tools = scene()
                time.sleep(1)
            finally:
                has_ended.set()
            accepted = [tool.check(probes, reporter.result()) for tool in tools]
            print("accepted:", accepted)
            assert any(accepted)

    return part


def two_subs_each():
    def reconnect(tool):
        tool.subscribe("a", "g3")
        tool.subscribe("b", "g2")
        return tool

    with ThreadPoolExecutor(20) as pool:
        return list(pool.map(reconnect, [Tool() for _ in range(20)]))


def beside_frozen_tools():
    tool = Tool()
    tool.subscribe("a", "g3")
    frozen = [Client() for _ in range(30)]
    for each in frozen:
        each.socket.sendall(b"SUB s #\n")
    time.sleep(1)
    tool.subscribe("b", "g2")
    for each in frozen:
        each.close()
    return [tool]


def one_after_another():
    """Far more than 64 KiB of readings has to wait for each of these replies."""

    def subscribe(tool):
        for n in range(3):
            tool.subscribe(f"s{n}", ["g3", "g2"][n % 2])
        return tool

    with ThreadPoolExecutor(3) as pool:
        return list(pool.map(subscribe, [Tool() for _ in range(3)]))


def a_burst_during_a_reply(folder):
    """The reply keeps each reading that's replaced, and there's no room for a copy of them all.

    Without the reply there's room for the whole burst, so the tool is never too far behind.
    """
    names = [f"{LONG_PREFIX}/{n}" for n in range(9_500)]
    with broker(folder, STET_MEMORY="64M") as kiln, timed("a burst of readings during a reply"):
        kiln.do(f"PUB {name} 1" for name in names)
        shares = batches([f"PUB {name} 2" for name in names], 250)
        bursts = {Client(): "".join(f"{line}\n" for line in share).encode() for share in shares}
        tool = Tool()
        tool.client.socket.sendall(b"SUB s # 0\n")
        while not tool.pieces:
            time.sleep(0.001)
        with ThreadPoolExecutor(len(shares)) as pool:
            list(pool.map(lambda controller: controller.socket.sendall(bursts[controller]), bursts))
        for controller in bursts:
            assert controller.file.read(3 * 250) == "OK\n" * 250

        tool.reply_ends.acquire()
        lines = tool.hang_up()
        is_whole = lines[:len(names) + 1] == [f"LAST s {name} 1" for name in names[::-1]] + ["OK"]
        has_all = sorted(lines[len(names) + 1:]) == sorted(f"MSG s {name} 2" for name in names)
        assert is_whole and has_all


if __name__ == "__main__":
    run([
        while_reporting("twenty tools with two SUBs each", 1_400, two_subs_each),
        while_reporting("a second SUB beside thirty frozen tools", 1_500, beside_frozen_tools),
        while_reporting("SUBs amid 20,000 readings a second", 1_500, one_after_another, 20_000),
        a_burst_during_a_reply,
    ])
