#!/usr/bin/env python3
"""Writes a log to time the command on: make_log.py MEGABYTES PERCENT_IN_TRACES [--slow-traces]

It has 1,000 sources, lines of about 80 bytes, and 300 crashes of 10 to 50 calls. A source usually
writes nothing else during a trace. With --slow-traces it does, so nearly all are always in one.
"""
import random
import sys

# Python is slow, so a larger log repeats this many lines.
FRESH_LINES = 1_500_000

WORDS = """World Turret Octree Mesh Audio Quest Inventory Physics Session Replica NavGrid Loot
Matchmaker Projectile Texture Scheduler""".split()
VERBS = "tick aim insert load mix update resolve_contacts dispatch run flush on_enter step".split()
CHATTER = [
    "player {n} picked up an item in sector 7",
    "tick {n} took 16 ms",
    "Spawned {n} units near the harbor gate",
    "match {n} saved to slot [autosave] in 12 ms, 48 KB",
    "net: resent packet {n} (timeout)",
    "INFO session {n} joined the lobby from 10.0.3.7",
]


def call_name(rng, style):
    a, b, c = rng.sample(WORDS, 3)
    verb = rng.choice(VERBS)
    if style == "quill":
        return f"{a.lower()}.{verb}" + ("@ADDRESS" if rng.random() < 0.1 else "")
    if rng.random() < 0.1:
        inner = rng.choice([f"void ({b}&, int)", f"std::pair<{b}, {c}>"])
        more = f", std::allocator<{c}Handle<{b}>>" * rng.randint(0, 3)
        return f"engine::{a}Queue<std::function<{inner}>{more}>::{verb}"
    return (f"{b.lower()}.{a}.{verb}" if style == "cinder" else f"{b.lower()}::{a}{c}::{verb}")


def make_crash(rng, style):
    """Returns the parts of a crash. Each is a kind of error, and runs of calls that may repeat."""
    runs = [([call_name(rng, style)], False) for _ in range(rng.randint(10, 44))]
    if rng.random() < 0.3:
        cycle = [call_name(rng, style) for _ in range(rng.choice([1, 1, 2, 3]))]
        runs.insert(rng.randrange(len(runs)), (cycle, True))
    cuts = sorted(rng.sample(range(1, len(runs)), rng.choice([0, 0, 0, 0, 1, 1, 2])))
    spans = zip([0, *cuts], [*cuts, len(runs)])
    return style, [(f"{rng.choice(WORDS)}Fault", runs[a:b]) for a, b in spans]


def trace_lines(rng, crash):
    style, parts = crash
    lines = []
    for place, (kind, runs) in enumerate(parts):
        address = f"{rng.getrandbits(47):#x}"
        lines.append({
            "cinder": [f"!! Unhandled {kind}: at {address}", f"!! Caused by {kind}: gave up"],
            "basalt": [f"*** Fatal signal {kind} at {address}", f"*** While handling {kind}"],
            "quill": ["Script backtrace:", f"Script raised {kind}: no field 'door'"],
        }[style][place > 0])
        calls = [n for names, repeats in runs for n in names * (rng.randint(1, 6) if repeats else 1)]
        for depth, name in enumerate(calls):
            address, small = f"{rng.getrandbits(47):#x}", rng.randrange(1, 900)
            name = name.replace("ADDRESS", address)
            lines.append({
                "cinder": f"  at {name} ({name[:4]}.cn:{small})",
                "basalt": f"#{depth} {address} {name}+{small:#x} (libgame.so)",
                "quill": f"  > {name}, line {small}",
            }[style])
    closing = {"cinder": "!! End of trace", "basalt": "*** Core dumped"}
    return [*lines, closing.get(style, f"Script stopped by {parts[0][0]}: gave up")]


def fresh_lines(share, has_slow_traces):
    rng = random.Random(1)
    crashes = [make_crash(rng, ["cinder", "basalt", "quill"][n % 3]) for n in range(300)]
    weights = [1 / (rank + 10) for rank in range(300)]
    sources = [f"{rng.choice(['eu', 'us-east', 'ap'])}-test-{n}" for n in range(1000)]
    unwritten = {source: [] for source in sources}
    start_chance = 1 if has_slow_traces else share / (1 - share) / 31

    def line(n, source, text):
        time = f"2027-01-07T08:{n // 60000 % 60:02}:{n // 1000 % 60:02}.{n % 1000:03}Z"
        return f"{time} [{source}] {text}\n"

    for n in range(FRESH_LINES):
        source = rng.choice(sources)
        rest = unwritten[source]
        if not rest and rng.random() < start_chance:
            rest += reversed(trace_lines(rng, rng.choices(crashes, weights)[0]))
        if rest and (not has_slow_traces or rng.random() < share):
            yield line(n, source, rest.pop())
        else:
            yield line(n, source, rng.choice(CHATTER).format(n=rng.randrange(99999)))

    while waiting := [source for source in sources if unwritten[source]]:
        for source in waiting:
            yield line(FRESH_LINES, source, unwritten[source].pop())


if __name__ == "__main__":
    left = int(sys.argv[1]) * 1_000_000
    log = "".join(fresh_lines(int(sys.argv[2]) / 100, "--slow-traces" in sys.argv)).encode()
    while left > 0:
        sys.stdout.buffer.write(log[:left])
        left -= len(log)
