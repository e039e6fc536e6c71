#!/usr/bin/env python3
"""Runs the built broker at its limits, and with many clients at once."""
import socket
from concurrent.futures import ThreadPoolExecutor
from fractions import Fraction

from harness import Client, broker, run, timed
from samples import CAPTURES, LONG_WORD, SWAP, TURN, longest_entries, longest_rules


def three_generations(client, kilns, probes):
    client.fill_table("kilns", ((f"K{n}", f"kiln{n}") for n in range(kilns)))
    client.fill_table("kiln_codes", ((f"kiln{n}", f"K{n}") for n in range(kilns)))
    client.fill_table("probes", ((f"TC{n}", f"zone{n}") for n in range(probes)))
    client.fill_table("probe_codes", ((f"zone{n}", f"TC{n}") for n in range(probes)))
    client.do([
        "RULE up12 {k}/{p}/F site/{kilns:k}/{probes:p} -32 *5/9 *10",
        "RULE down21 site/{k}/{p} {kiln_codes:k}/{probe_codes:p}/F /10 *9/5 +32",
        "RULE up23 site/{k}/{p} plant/temp/{p}/{k} /10 +273.15",
        "RULE down32 plant/temp/{p}/{k} site/{k}/{p} -273.15 *10",
    ])


def a_large_plant(folder):
    with broker(folder) as client:
        with timed("rules for 1,000 kilns with 25 probes each"):
            three_generations(client, 1_000, 25)
        with timed("a conflict for just one of those probes"):
            reply = client.ask("RULE odd K999/TC24/F plant/temp/zone24/kiln999")
            assert reply[0].startswith("ERR conflict"), reply
        with timed("100,000 published names"):
            client.do(f"PUB K{k}/TC{p}/F {k}" for k in range(1_000) for p in range(25))
            client.do(f"PUB site/other{n}/zone0 {n}" for n in range(75_000))
        assert client.ask("PUB one/more 0")[0].startswith("ERR full")
        with timed("subscribing to all of them"):
            assert len(Client().ask("SUB s #")) == 3 * 25_000 + 2 * 75_000 + 1
        with timed("subscribing to one of them"):
            name = "plant/temp/zone3/kiln212"
            assert Client().ask(f"SUB s {name}") == [f"LAST s {name} 373.15", "OK"]


def a_full_rulebook(folder):
    with broker(folder) as client:
        with timed("1,000 rules with the longest names"):
            client.do(longest_rules(999))
        with timed("50,000 table entries with the longest words"):
            client.fill_table("t", longest_entries())
            client.do(["RULE lookup in/{k} out/{t:k}"])
        assert client.ask("RULE more a b")[0].startswith("ERR full")
        assert client.ask("TABLE t one=more")[0].startswith("ERR full")
    with timed("restarting with them, and listing them"), broker(folder) as client:
        assert len(client.ask("RULES")) == 1_001
        assert len(client.ask("TABLES")) == 50_001
        assert client.ask(f"TRACE in/{LONG_WORD}49999")[1].endswith(f"out/49999{LONG_WORD} *1 +0")


def tangled_rules(folder):
    with broker(folder) as client:
        with timed("a circle of 256 names"):
            client.fill_table("next", ((f"n{n}", f"n{(n + 1) % 256}") for n in range(256)))
            client.do(["RULE step ring/{n} ring/{next:n}", "SUB s ring/+", "PUB ring/n0 1"])
            assert len(set(client.ask("PING"))) == 256 + 1
            assert len(client.ask("TRACE ring/n0 1")) == 1 + 256 + 1

        with timed("refusing all the orders of 16 parts"):
            client.do([TURN])
            reply = client.ask(SWAP)
            assert reply[0].startswith("ERR too_complex"), reply

        with timed("refusing all the combinations of 8 lookups"):
            lookups = ["{next:p%d}" % n for n in range(8)]
            reply = client.ask(f"RULE many {'/'.join(CAPTURES[:8])} {'/'.join(lookups)}")
            assert reply[0].startswith("ERR too_complex"), reply


def many_clients(folder):
    count = 2_000

    def publish(kiln):
        Client().do(f"PUB K{kiln}/TC0/F {n}" for n in range(1, count + 1))

    def follow(kiln):
        client = Client()
        last, _ = client.ask(f"SUB s site/kiln{kiln}/zone0 0")
        tenths = [str(round((n - 32) * Fraction(50, 9))) for n in range(count + 1)]
        for expected in tenths[tenths.index(last.split()[3]) + 1:]:
            assert next(client.lines) == f"MSG s site/kiln{kiln}/zone0 {expected}"
        assert client.ask("PING") == ["OK"]

    with broker(folder) as client, ThreadPoolExecutor(110) as pool:
        three_generations(client, 10, 1)
        client.do(f"PUB K{kiln}/TC0/F 0" for kiln in range(10))
        client.do(f"PUB site/other{n}/zone0 0" for n in range(2_000))  # to make a replay long
        with timed("100 tools subscribing while 10 kilns report"):
            roles = [follow] * 5 + [publish] + [follow] * 5
            for job in [pool.submit(role, kiln) for kiln in range(10) for role in roles]:
                job.result()


def a_file_of_rules(folder):
    rules = [f"RULE r{n} a{n} b{n}" for n in range(20)]
    with broker(folder) as client, timed("loading rules as README.md shows"):
        loader = Client()
        loader.socket.sendall("".join(f"{rule}\n" for rule in rules).encode())
        loader.socket.shutdown(socket.SHUT_WR)
        assert list(loader.lines) == ["OK"] * len(rules)
        assert client.ask("RULES") == rules + ["OK"]


run([a_large_plant, a_full_rulebook, tangled_rules, many_clients, a_file_of_rules])
