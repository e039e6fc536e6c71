#!/usr/bin/env python3
"""Does README.md run as shown? This takes its sessions and commands straight from the page."""
import os
import pathlib
import re
import subprocess
import textwrap

from harness import broker, run, timed

README = (pathlib.Path(__file__).resolve().parent.parent / "README.md").read_text()
BLOCK = r"(?m)(?:^    .*\n)+"
SECTION = README.split("### Saving and restoring the rules\n")[1].split("\n#")[0]
SAVE, RESTORE = re.findall(BLOCK, SECTION)

# Stands in for `nc -N`, which not every machine has, and connects to the broker under test.
NETCAT = """#!/usr/bin/env python3
import os, shutil, socket, sys, threading
broker = socket.create_connection(("127.0.0.1", int(os.environ["PORT"])))
def send():
    broker.sendall(sys.stdin.buffer.read())
    broker.shutdown(socket.SHUT_WR)
threading.Thread(target=send).start()
shutil.copyfileobj(broker.makefile("rb"), sys.stdout.buffer)
"""

PLANT = [
    "TABLE names K1=north K2=south",
    "TABLE codes north=K1 south=K2",
    "RULE up g1/{k} g2/{names:k} -32 *5/9",
    "RULE down g2/{k} g1/{codes:k} *9/5 +32",
    "RULE x p q +273.15",
]


def shell(folder, commands):
    """Runs the commands in the folder, and returns what they print."""
    netcat = pathlib.Path(folder, "nc")
    netcat.write_text(NETCAT)
    netcat.chmod(0o755)
    path = f"{os.path.abspath(folder)}:{os.environ['PATH']}"
    return subprocess.run(
        ["sh", "-c", commands], cwd=folder, env={**os.environ, "PATH": path}, text=True,
        stdout=subprocess.PIPE, stderr=subprocess.STDOUT,
    ).stdout


def restore(folder, saved):
    """Restores from a file with these contents, or from no file."""
    file = pathlib.Path(folder, "saved.txt")
    file.unlink(missing_ok=True)
    if saved is not None:
        file.write_text(saved)
    return shell(folder, RESTORE)


def listings(client):
    return "".join(f"{line}\n" for line in client.ask("RULES") + client.ask("TABLES"))


def bad_saves(whole):
    """No file, a save that's cut at any byte, and such a save after a whole one or before a BYE."""
    cuts = [whole[:size] for size in range(whole.rindex("OK") + len("OK"))]
    return [None] + cuts + [whole + cut for cut in cuts[1:]] + [f"{cut}BYE slow\n" for cut in cuts]


def the_example_sessions(folder):
    """They follow one another on one connection."""
    sessions = [block for block in re.findall(BLOCK, README) if block.startswith("    > ")]
    assert len(sessions) == 3
    with broker(folder) as client, timed("the example sessions"):
        for line in textwrap.dedent("".join(sessions)).splitlines():
            if line.startswith("> "):
                client.socket.sendall(f"{line[2:]}\n".encode())
            else:
                assert next(client.lines) == line, line
        assert client.ask("PING") == ["OK"]


def only_a_whole_save(folder):
    with broker(folder) as client, timed("restoring from files that aren't whole"):
        client.do(PLANT)
        assert shell(folder, SAVE) == "2\n"
        whole = pathlib.Path(folder, "saved.txt").read_text()
        assert whole == listings(client)

        client.do(["RULE y r s"])
        live = listings(client)
        for saved in bad_saves(whole):
            said = restore(folder, saved)
            assert listings(client) == live, saved
            assert "isn't whole" in said and "OK" not in said, (saved, said)

        for saved in [whole, "OK\nOK\n"]:
            assert restore(folder, saved).split() == [str(saved.count("\n") + 1), "OK"]
            assert listings(client) == saved


run([the_example_sessions, only_a_whole_save])
