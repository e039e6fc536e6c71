"""The names, rules and tables that more than one script uses."""

TWO_RULES = ["RULE a g1/{k}/{p} g2/{k}/{p} -32 *5/9", "RULE c g2/{k}/{p} g3/{p}/{k} +273.15"]

LONGEST_PART = "x" * 64
LONG_PREFIX = "/".join([LONGEST_PART] * 15)
LONGEST_NAME = f"{LONG_PREFIX}/{LONGEST_PART}"

# Together these lead to every order of 16 parts, so checking them takes all the time or memory that
# it's given.
CAPTURES = ["{p%d}" % n for n in range(16)]
TURN = f"RULE turn {'/'.join(CAPTURES)} {'/'.join(CAPTURES[1:] + CAPTURES[:1])}"
SWAP = f"RULE swap {'/'.join(CAPTURES)} {'/'.join(CAPTURES[1::-1] + CAPTURES[2:])}"

LONG_WORD = "w" * 59  # It leaves room for five digits.


def padding(parts):
    return f"/{LONGEST_PART}" * parts


def publish_fanned_out(kiln, published, fan_out, tail):
    """Publishes under g0, and returns the names that `SUB s #` is then sent, in order."""
    kiln.do(f"RULE r{g} g0/{{k}} g{g}/{{k}}{tail}" for g in range(1, fan_out))
    kiln.do(f"PUB g0/{k} 0" for k in range(published))
    return [f"g{g}/{k}{tail if g else ''}" for k in reversed(range(published))
            for g in range(fan_out)]


def longest_rules(count):
    middle = "/".join([LONG_WORD + "45678"] * 15)
    return [f"RULE r{n} {middle}/a{n} {middle}/b{n} *{n + 1}" for n in range(count)]


def longest_entries():
    return [(f"{LONG_WORD}{n:05}", f"{n:05}{LONG_WORD}") for n in range(50_000)]


def long_entries(count):
    return [(f"{LONG_WORD}{n}", f"{n}{LONG_WORD}") for n in range(count)]
