#!/usr/bin/env python3
"""Runs the built program on each night of a large log, whose traces' days are known."""
import collections
import random
import re

from program import OTHER_CORES, report_of

DAYS = [f"2027-01-{day:02}" for day in range(1, 9)]


def week_log():
    """Returns a log, and how often each crash begins on each day. Many traces cross midnight."""
    rng = random.Random(1)
    lines, counts, unwritten = [], collections.defaultdict(collections.Counter), {}
    size = 700_000

    def write(source, text):
        # The sources' clocks differ by up to half a day.
        day = DAYS[min(7 * (len(lines) + 50 * source) // size, 7)]
        lines.append(f"{day}T08:12:00Z [eu-{source}] {text}\n")
        return day

    while len(lines) < size:
        source = rng.randrange(1000)
        if unwritten.get(source):
            write(source, unwritten[source].pop())
            continue
        crash = int(rng.expovariate(0.05))
        counts[write(source, f"!! Unhandled Fault{crash}")][crash] += 1
        calls = [f"  at f{n} (game.cn:8)" for n in range(crash % 9)]
        unwritten[source] = ["!! End of trace", *calls]

    for source, rest in unwritten.items():
        for text in reversed(rest):
            write(source, text)
    return "".join(lines).encode(), counts


def crashes_in(report):
    """Gives each crash's fingerprint and count."""
    found = re.findall(r"^crash (\w+) .* seen ([\d,]+) .*\n.*\n.* Fault(\d+)$", report, re.M)
    return {int(crash): (group, int(count.replace(",", ""))) for group, count, crash in found}


if __name__ == "__main__":
    log, counts = week_log()
    whole_week = report_of(log)
    assert report_of(log, "--since", "2027", "--until", "2028") == whole_week

    groups = crashes_in(whole_week)
    for day, next_day in zip(DAYS, DAYS[1:]):
        night = ["--since", day, "--until", next_day]
        report = report_of(log, *night, cores=OTHER_CORES)
        expected = {crash: (groups[crash][0], count) for crash, count in counts[day].items()}
        assert crashes_in(report) == expected
        assert ", 0 incomplete traces\n" in report

        # With fewer slots than sources, each part is read again, and still agrees with the pipe.
        report_of(log, *night, "--pool", "500")
