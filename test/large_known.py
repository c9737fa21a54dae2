#!/usr/bin/env python3
"""Runs the built program with --known, on large logs and lists whose answers are known."""
import collections
import os
import random
import re

from program import OTHER_CORES, report_of, run


def busy_log():
    """Returns a log, and each crash's counts by source. A hundred traces are open at a time."""
    rng = random.Random(1)
    lines, counts = [], collections.defaultdict(collections.Counter)
    for _ in range(3000):
        crashes = {f"eu-{n}": int(rng.expovariate(0.02)) for n in rng.sample(range(1000), 100)}
        for text in ["!! Unhandled Fault", "  at f{} (game.cn:8)", "!! End of trace"]:
            lines += [f"[{source}] {text.format(crash)}\n" for source, crash in crashes.items()]
        for source, crash in crashes.items():
            counts[crash][source] += 1
    return "".join(lines).encode(), counts


def spread(by_source):
    shares = sorted(by_source.items(), key=lambda share: (-share[1], share[0]))
    parts = [f"[{source}] {count:,}" for source, count in shares[:3]]
    return ", ".join(parts + [f"and {len(shares) - 3:,} more"] * (len(shares) > 3))


def check_busy_log_and_long_list():
    log, counts = busy_log()
    plain = report_of(log)
    groups = re.findall(r"^crash (\w+) (.*)\n(.*\n.*\n +at f(\d+) .*\n.*\n)", plain, re.MULTILINE)
    assert len(groups) == len(counts)

    others = [f"{n:016x}" for n in range(100_000)]
    entries = [f"{fingerprint} open GAME-1\n" for fingerprint in others]
    sections = {"back": [], "new": [], "worse": [], "unsure": [], "known": []}
    groups.sort(key=lambda group: -len(counts[int(group[3])]))
    for fingerprint, seen, example, crash in groups:
        by_source = counts[int(crash)]
        total = sum(by_source.values())
        verdict, status = [("back", "fixed"), ("new", None), ("worse", str(total - 1)),
                           ("known", str(total)), ("known", "open")][int(crash) % 5]
        text = f"{verdict}: crash {fingerprint} {seen} on {len(by_source):,} source"
        text += "s" * (len(by_source) > 1)
        if status:
            entries.append(f"{fingerprint} {status}\n")
            text += f", listed as {status}"
        details = "" if verdict == "known" else f"  from {spread(by_source)}\n{example}"
        sections[verdict].append(f"{text}\n{details}")

    with open("known.txt", "w") as file:
        file.writelines(entries)
    totals = "".join(f"{len(texts):,} {verdict}, " for verdict, texts in sections.items())
    expected = "\n".join([
        f"{plain.splitlines()[0]}\n{totals}100,000 not seen\n",
        *sections["back"], *sections["new"], *sections["worse"], "".join(sections["known"]),
        "".join(f"not seen: {fingerprint}, listed as open GAME-1\n" for fingerprint in others),
    ])
    assert run(log, "--known", "known.txt", cores=OTHER_CORES) == (1, expected, "")

    # With fewer slots than sources, each part is read again, which mustn't count its traces twice.
    assert run(log, "--known", "known.txt", "--pool", "100") == (1, expected, "")


def check_many_sources():
    log = b"".join(b"[s%05x] !! Unhandled X\n" % n for n in range(1_000_000))
    code, report, _ = run(log + b"[z] !! Unhandled X\n" * 1000, "--known", os.devnull)
    assert code == 0 and "seen 1,001,000 times on 1,000,001 sources\n  from [z] 1,000, " in report
    assert "[s00000] 1, [s00001] 1, and 999,998 more\n" in report


if __name__ == "__main__":
    check_busy_log_and_long_list()
    check_many_sources()
