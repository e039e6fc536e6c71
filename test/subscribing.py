#!/usr/bin/env python3
"""Has many tools subscribe at once to a full broker, as they would after a network outage."""
import select
from concurrent.futures import ThreadPoolExecutor

from harness import NO_MEMORY, Client, broker, run, timed
from samples import TWO_RULES

PROBES = [(j, n) for j in range(2_000) for n in range(50)]
WHOLE_REPLY = "".join(
    f"LAST s g1/K{j}/p{n} 32.00\nLAST s g2/K{j}/p{n} 0.00\nLAST s g3/p{n}/K{j} 273.15\n"
    for j, n in reversed(PROBES)
) + "OK\n"


def subscribe_to_all(tool):
    """Returns whether the tool got the whole reply. If not, it has to have been refused."""
    tool.socket.sendall(b"SUB s #\n")
    first = tool.file.readline()
    if first == f"{NO_MEMORY}\n":
        return False
    is_whole = first + tool.file.read(len(WHOLE_REPLY) - len(first)) == WHOLE_REPLY
    assert is_whole
    return True


def after_an_outage(**settings):
    def part(folder):
        with broker(folder, **settings) as kiln, timed(f"twenty tools at once, with {settings}"):
            kiln.do(TWO_RULES + [f"PUB g1/K{j}/p{n} 32" for j, n in PROBES])
            tools = [Client() for _ in range(20)]
            with ThreadPoolExecutor(len(tools)) as pool:
                served = list(pool.map(subscribe_to_all, tools))
            assert any(served) if settings else all(served)
            for tool in tools:
                assert tool.ask("PING") == ["OK"]
            if not all(served):
                assert subscribe_to_all(tools[served.index(False)])

            frozen, other = Client(), Client()
            frozen.socket.sendall(b"SUB s #\n")
            other.socket.settimeout(20)  # far less than the minute that a frozen tool is given
            assert other.ask("SUB t g3/p1/K7") == ["LAST t g3/p1/K7 273.15", "OK"]

            # Nor does it wait while many such tools take their turns.
            crowd = [Client() for _ in range(12)]
            for tool in crowd:
                tool.socket.sendall(b"SUB s #\n")
            sockets = [tool.socket for tool in crowd]
            select.select(sockets, [], [])
            assert other.ask("SUB u g3/p1/K7") == ["LAST u g3/p1/K7 273.15", "OK"]
            assert len(select.select(sockets, [], [], 0)[0]) < len(crowd)
            for tool in crowd + [frozen]:
                tool.close()

    return part


if __name__ == "__main__":
    run([after_an_outage(STET_MEMORY="256M"), after_an_outage()])
