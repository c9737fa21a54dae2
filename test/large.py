#!/usr/bin/env python3
"""Runs the built program on large logs whose answers are known from how they were made."""
import collections
import random
import re

from program import OTHER_CORES, OWN_CORES, report_of, run_once


def trace(crash, rng):
    """The lines of one occurrence of a crash, with its own addresses and depth."""
    names = [f"combat.Turret{crash}.aim", *["world.Tree.walk"] * rng.randint(1, 9)]
    names += ["vm.eval", "vm.apply"] * rng.randint(1, 4) + ["server.Loop.tick", "main"]
    address = rng.getrandbits(47)
    if crash % 3 == 0:
        calls = [f"  at {name} (game.cn:88)" for name in names]
        return [f"!! Unhandled Fault: at {address:#x}", *calls, "!! Caused by Timeout", *calls,
                "!! End of trace"]
    if crash % 3 == 1:
        calls = [f"#{n} {address + n:#x} {name}+{n:#x} (game.so)" for n, name in enumerate(names)]
        return [f"*** Fatal signal SIGSEGV at {address:#x}", *calls, "*** Core dumped"]
    calls = [f"  > {name}@{address:#x}, line 12" for name in reversed(names)]
    return ["Script backtrace:", *calls, "Script stopped by NilIndex: no door"]


def busy_log(line_count, source_count, chatter_share):
    """Returns a shuffled log, and how often each crash is in it."""
    rng = random.Random(1)
    lines, counts, unwritten = [], collections.Counter(), collections.defaultdict(list)

    def write(source, text):
        lines.append(f"2027-01-07T08:12:{len(lines) % 60:02}.123Z [eu-match-{source}] {text}\n")

    while len(lines) < line_count:
        source = rng.randrange(source_count)
        if rng.random() < chatter_share:
            write(source, f"player {rng.randrange(9999)} picked up an item in sector 7")
            continue
        if not unwritten[source]:
            crash = int(rng.expovariate(0.02))
            counts[crash] += 1
            unwritten[source] = trace(crash, rng)[::-1]
        write(source, unwritten[source].pop())

    for source, rest in unwritten.items():
        for text in reversed(rest):
            write(source, text)
    return "".join(lines).encode(), counts


def counts_of(label, report):
    found = re.findall(rf"^{label} \w+ \(\w+\), seen ([\d,]+) time", report, re.MULTILINE)
    return [int(count.replace(",", "")) for count in found]


def check_busy_log():
    log, counts = busy_log(1_000_000, 1000, chatter_share=0.3)
    report = report_of(log, cores=OWN_CORES + OTHER_CORES)
    assert counts_of("crash", report) == sorted(counts.values(), reverse=True)
    assert counts_of("incomplete", report) == []
    with open("large.log", "rb") as file:
        assert run_once(stdin=file) == (0, report, "")

    # A pool that's too small loses no trace from the count, and invents no crash.
    squeezed = report_of(log, "--pool", "900", cores=OWN_CORES + OTHER_CORES)
    whole, cut = sum(counts_of("crash", squeezed)), sum(counts_of("incomplete", squeezed))
    assert whole > 0 and cut > 0 and whole + cut == sum(counts.values())
    fingerprints = re.compile(r"^crash (\w+)", re.MULTILINE)
    assert set(fingerprints.findall(squeezed)) <= set(fingerprints.findall(report))


def check_largest_pool():
    log = b"".join(b"[%d] !! Unhandled X\n" % source for source in range(1_000_001))
    report = report_of(log, "--pool", "1000000")
    assert "  1 cut short by the pool's limit\n  1,000,000 cut short by the end" in report


def check_chosen_sources():
    """These would take minutes if they shared a bucket, as they do for one choice of key."""
    log = b"".join(b"[\x87\xca\xeb\x85%04x] !! Unhandled X\n" % n for n in range(1 << 16)) * 8
    code, report, _ = run_once("-p", "65536", input=log, timeout=30)
    assert code == 0 and counts_of("incomplete", report) == [8 << 16]


def check_many_crashes():
    """There are enough here for each part to quote its own examples, from pages of the file."""
    count, padding = 100_000, "." * 150
    template = "[a] !! Unhandled X: {1}\n[a]  at f{0} ({1})\n[a] !! End of trace\n"
    report = report_of("".join(template.format(n, padding) for n in range(count)).encode())
    assert re.findall(r"^ +at f(\d+) ", report, re.MULTILINE) == [str(n) for n in range(count)]


def check_deep_trace_and_long_line():
    log = b"[a] !! Unhandled Overflow: " + b"x" * 50_000_000 + b"\n"
    log += b"[a]  at ping\n[a]  at pong\n" * 1_000_000 + b"[a] !! End of trace\n"
    log += b"[b] !! Unhandled Overflow\n[b]  at ping\n[b]  at pong\n[b] !! End of trace\n"
    report = report_of(log)
    assert counts_of("crash", report) == [2]
    assert "... 1,999,994 more calls" in report and len(report) < 1000


def check_many_brackets():
    """These would take hours if each bracket or ` (` started another search of the line."""
    n = 5_000_000
    calls = [
        # Two crashes, whose names differ only after a deep nest.
        b"f" + b"<a (" * n + b">" * n + b".get (a.cn:1)",
        b"f" + b"<a (" * n + b">" * n + b".put (a.cn:1)",
        # Two more, after many pairs that follow a bracket with no partner.
        b"f<" + b"<a ()>" * n + b".get (a.cn:1)",
        b"f<" + b"<a ()>" * n + b".put (a.cn:1)",
        # One crash, since no bracket here has a partner.
        b"f" + b">" * n + b"<" * n + b" (<" * n,
        b"f" + b">" * n + b"<" * n,
    ]
    template = b"[a] !! Unhandled X\n[a]  at %s\n[a] !! End of trace\n"
    log = b"".join(template % call for call in calls)
    assert counts_of("crash", report_of(log)) == [2, 1, 1, 1, 1]


def check_long_kinds():
    """Likewise if each bracket or blank in a kind of error did."""
    n = 5_000_000
    kinds = [
        # Two crashes, whose kinds differ only after a deep nest.
        b"E" + b"<a \t" * n + b">" * n + b"::Read: x",
        b"E" + b"<a \t" * n + b">" * n + b"::Write: x",
        # One crash, since the first `<` has no partner.
        b"E<" + b" <a b>" * n,
        b"E<" + b" <" * n,
        b"E<" + b" \t" * n,
    ]
    log = b"".join(b"[a] !! Unhandled %s\n[a] !! End of trace\n" % kind for kind in kinds)
    assert counts_of("crash", report_of(log)) == [3, 1, 1]


def check_many_addresses():
    """Likewise if each address had the name copied, or its blanks searched again."""
    n = 2_000_000
    names = [
        # One crash, however its addresses are written.
        b"f<" + b"." * n + b">",
        b"f<" + b". +0x1" * n + b">",
        b"f<" + b" " * n + b"0x1 " * n + b"@0x2" + b"." * n + b">" + b":" * n + b"0x3",
        # Another, whose blanks are kept.
        b"f<" + b"0x1. " * n + b">",
    ]
    for template in [b"[a] !! Unhandled %s\n[a] !! End of trace\n",
                     b"[a] !! Unhandled X\n[a]  at %s (a.cn:1)\n[a] !! End of trace\n",
                     b"[a] Script backtrace:\n[a]  > %s, line 1\n[a] Script stopped by X\n"]:
        assert counts_of("crash", report_of(b"".join(template % name for name in names))) == [3, 1]


def check_long_libraries():
    """Likewise for a call with no symbol."""
    n = 2_000_000
    calls = [
        # One crash, and then another.
        b"?? (" + b"." * n + b")",
        b"0x1 " * n + b"(" + b".+0x1 0x2" * n + b")" + b" (b)" * n,
        b"??" + b"+0x1" * n + b" (" + b"." * n,
    ]
    template = b"[a] *** Fatal signal X\n[a] #0 0x1 %s\n[a] *** Core dumped\n"
    assert counts_of("crash", report_of(b"".join(template % call for call in calls))) == [2, 1]


if __name__ == "__main__":
    check_busy_log()
    check_largest_pool()
    check_chosen_sources()
    check_many_crashes()
    check_deep_trace_and_long_line()
    check_many_brackets()
    check_long_kinds()
    check_many_addresses()
    check_long_libraries()
