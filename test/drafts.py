#!/usr/bin/env python3
"""Runs the built broker with the largest drafts."""
import socket
from concurrent.futures import ThreadPoolExecutor
from itertools import count, islice

from harness import Client, broker, run, timed
from samples import longest_entries, longest_rules


def one_entry_too_many(folder):
    draft = ["BEGIN", "RULE up g1/{k} g2/{t:k}"] + [f"TABLE t K{i}=k{i}" for i in range(1, 50_002)]
    with broker(folder) as client:
        with timed("refusing a draft of 50,001 entries"):
            client.do(draft)
            assert client.ask("COMMIT") == ["ERR full the tables can hold 50000 entries in all"]
        assert client.ask("RULES") == ["OK"]
        with timed("committing it without the first"):
            client.do(draft + ["UNTABLE t K1", "COMMIT"])
        assert client.ask("TABLES") == draft[3:] + ["OK"]


def excess_along_the_way(folder):
    """Each of these takes minutes if an edit visits what the earlier ones added."""
    shapes = {
        "rules": ("RULE r{0} a{0} b{0}", "UNRULE r{0}"),
        "tables": ("TABLE t{0} k=v", "UNTABLE t{0}"),
        "tables by their last entries": ("TABLE t{0} k=v", "UNTABLE t{0} k"),
        "entries": ("TABLE t k{0}=v", "UNTABLE t k{0}"),
    }
    with broker(folder) as client:
        for title, (add, remove) in shapes.items():
            with timed(f"100,000 edits that add and remove {title}"):
                client.do(["BEGIN", "CLEAR"] + [add.format(n) for n in range(50_499)])
                client.do(remove.format(n) for n in range(49_500))
                assert client.ask("TRY x") == ["START x", "OK"]
                client.do(["COMMIT"])
            listings = client.ask("RULES")[:-1] + client.ask("TABLES")[:-1]
            assert listings == [add.format(n) for n in range(49_500, 50_499)]

        client.do(["BEGIN"] + ["CLEAR"] * 100_000)
        assert client.ask("CLEAR") == ["ERR full a draft can hold 100000 edits and 16 MiB"]
        assert client.ask("COMMIT")[0].startswith("ERR spoiled")


def the_longest_lines(folder):
    entries = (f"{n:x}=v" for n in count())
    lines = [f"TABLE t {' '.join(islice(entries, 1_800))}".ljust(16_384) for _ in range(1_024)]
    with broker(folder) as client, timed("16 MiB of lines, with 1.8 million entries"):
        client.do(["BEGIN"] + [f"{line}\r" for line in lines])
        assert client.ask("TRY x") == ["ERR full the tables can hold 50000 entries in all"]
        assert client.ask("CLEAR") == ["ERR full a draft can hold 100000 edits and 16 MiB"]
        client.do(["CANCEL", "BEGIN"] + lines[1:] + ["UNTABLE t", "TABLE u k=v", "COMMIT"])
        assert client.ask("TABLES") == ["TABLE u k=v", "OK"]


def swaps_during_a_firing(folder):
    def swap(first, second):
        return [f"TABLE names K1={first} K2={second}", f"TABLE codes {first}=K1 {second}=K2"]

    def technician():
        drafter = Client()
        for _ in range(25):
            for kilns in [("south", "north"), ("north", "south")]:
                drafter.do(["BEGIN", *swap(*kilns), "COMMIT"])

    rules = ["RULE up g1/{k} g2/{names:k}", "RULE down g2/{k} g1/{codes:k}"]
    with broker(folder) as kiln, ThreadPoolExecutor(3) as pool, timed("swaps while a kiln reports"):
        kiln.do(["BEGIN", *rules, *swap("north", "south"), "COMMIT", "SUB s g2/# 0"])
        jobs = [pool.submit(technician) for _ in range(3)]
        while not all(job.done() for job in jobs):
            assert kiln.ask("PUB g1/K1 1") == ["OK"]
            assert kiln.ask("PING") in [[f"MSG s g2/{name} 1", "OK"] for name in ["north", "south"]]
        for job in jobs:
            job.result()


def saving_and_restoring(folder):
    def netcat(lines):
        """Sends all the lines while it reads, and then closes the sending side, as nc -N does."""
        client = Client()
        with ThreadPoolExecutor(1) as pool:
            replies = pool.submit(list, client.lines)
            client.socket.sendall("".join(f"{line}\n" for line in lines).encode())
            client.socket.shutdown(socket.SHUT_WR)
            return replies.result()

    with broker(folder) as client, timed("restoring the largest rulebook as README.md shows"):
        client.do(["BEGIN", "RULE lookup in/{k} out/{t:k}"])
        client.do(longest_rules(999))
        client.fill_table("t", longest_entries())
        client.do(["COMMIT"])
        listings = netcat(["RULES", "TABLES"])
        saved = [line for line in listings if line != "OK"]
        assert len(saved) == 51_000

        client.do(["UNRULE lookup", "UNTABLE t", "TABLE u k=v"])
        assert netcat(["BEGIN", "CLEAR", *saved, "COMMIT"]) == ["OK"] * 51_003
        assert netcat(["RULES", "TABLES"]) == listings


run([
    one_entry_too_many, excess_along_the_way, the_longest_lines, swaps_during_a_firing,
    saving_and_restoring,
])
