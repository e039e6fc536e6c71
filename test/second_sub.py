#!/usr/bin/env python3
"""Has tools that keep reading send more SUBs, in a busy plant that has nearly filled memory."""
import contextlib
import socket
import threading
import time
from concurrent.futures import ThreadPoolExecutor
from itertools import count

from harness import NO_MEMORY, TWO_RULES, Client, broker, run, timed

FORMS = {"g3": "g3/p{1}/K{0} 922.04", "g2": "g2/K{0}/p{1} 648.89"}


class Tool:
    """Reads whatever comes at once, and leaves checking it for later."""

    def __init__(self):
        self.client, self.pieces, self.subscriptions = Client(), [], []
        self.reply_ends = threading.Semaphore(0)
        self.reader = threading.Thread(target=self.read, daemon=True)
        self.reader.start()

    def read(self):
        tail = b"\n"
        try:
            while piece := self.client.socket.recv(1 << 20):
                self.pieces.append(piece)
                text = tail + piece
                tail = text[text.rindex(b"\n"):]
                if b"\nOK\n" in text or f"\n{NO_MEMORY}\n".encode() in text:
                    self.reply_ends.release()
        finally:
            self.reply_ends.release(100)

    def ask(self, request):
        self.client.socket.sendall(f"{request}\n".encode())
        self.reply_ends.acquire()

    def subscribe(self, id, generation):
        self.subscriptions.append((id, generation))
        self.ask(f"SUB {id} {generation}/#")

    def check(self, probes, reported):
        """Returns how many SUBs were accepted. Each needs every reading from then until the last."""
        with contextlib.suppress(OSError):
            self.ask("PING")
            self.client.socket.shutdown(socket.SHUT_WR)
        self.reader.join()
        lines = b"".join(self.pieces).decode().splitlines()
        assert lines[-1] == "OK", lines[-1]
        ends = [line for line in lines if not line.startswith(("MSG ", "LAST "))]
        assert len(ends) == len(self.subscriptions) + 1 and set(ends) <= {"OK", NO_MEMORY}, ends

        for (id, generation), end in zip(self.subscriptions, ends):
            last = [line[6 + len(id):] for line in lines if line.startswith(f"LAST {id} ")]
            live = [line[5 + len(id):] for line in lines if line.startswith(f"MSG {id} ")]
            if end == NO_MEMORY:
                assert not last and not live
                continue
            names = [FORMS[generation].format(*probe) for probe in probes]
            start = reported - len(live) - len(names)
            is_whole = last[::-1] + live == [names[n % len(names)] for n in range(start, reported)]
            assert is_whole
        return ends[:-1].count("OK")


def plant(title, kilns, scene, rate=5_000):
    """Runs a scene while a controller reports each of its names in turn. It returns its tools."""
    probes = [(j, n) for j in range(kilns) for n in range(50)]
    readings = [f"PUB g1/K{j}/p{n} 1200" for j, n in probes]
    has_ended = threading.Event()

    def report(controller):
        start = time.monotonic()
        for done in count(step=100):
            if has_ended.wait(start + done / rate - time.monotonic()):
                return done
            controller.do(readings[n % len(readings)] for n in range(done, done + 100))

    def part(folder):
        with broker(folder, STET_MEMORY="64M") as kiln, timed(title), ThreadPoolExecutor(1) as pool:
            kiln.do(TWO_RULES + readings)
            reporter = pool.submit(report, kiln)
            try:
                tools = scene()
                time.sleep(1)
            finally:
                has_ended.set()
            accepted = [tool.check(probes, reporter.result()) for tool in tools]
            print("accepted:", accepted)
            assert any(accepted)

    return part


def after_an_outage():
    def reconnect(tool):
        tool.subscribe("a", "g3")
        tool.subscribe("b", "g2")
        return tool

    with ThreadPoolExecutor(20) as pool:
        return list(pool.map(reconnect, [Tool() for _ in range(20)]))


def beside_frozen_tools():
    tool = Tool()
    tool.subscribe("a", "g3")
    frozen = [Client() for _ in range(30)]
    for each in frozen:
        each.socket.sendall(b"SUB s #\n")
    time.sleep(1)
    tool.subscribe("b", "g2")
    for each in frozen:
        each.close()
    return [tool]


if __name__ == "__main__":
    run([
        plant("twenty tools with two SUBs each", 1_400, after_an_outage),
        plant("a second SUB beside thirty frozen tools", 1_500, beside_frozen_tools),
    ])
