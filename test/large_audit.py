#!/usr/bin/env python3
"""Runs the built program with --known, on large logs in which it can't see every crash."""
import gzip
import os
import random

from program import OTHER_CORES, run


def audit(log, *options):
    return run(log, "--known", os.devnull, *options, cores=OTHER_CORES)


def day(number):
    return b"2027-01-%02dT08:12:00Z [eu-1] player 7 picked up an item\n" % number * 300_000


def check_misplaced_lines():
    def misplaced(number):
        return b"2027-01-%02dT08:12:00Z [ERROR] [eu-1] !! Unhandled Fault\n" % number

    log = b"".join(day(number) + misplaced(number) for number in [4, 5, 6, 7])
    code, report, _ = audit(log)
    assert code == 1 and "skipped 4 misplaced first lines, starting at line 300001\n" in report
    code, report, _ = audit(log, "--since", "2027-01-06", "--until", "2027-01-07")
    assert code == 1 and "skipped 1 misplaced first line, starting at line 900003\n" in report


def check_missed_window():
    night = ["--since", "2027-01-06", "--until", "2027-01-07"]
    code, report, message = audit(day(5) + day(7) + day(8), *night)
    assert (code, report) == (2, "") and "window" in message
    assert audit(day(5) + day(7) + b"2027-01-06 [a] hello\n" + day(8), *night)[0] == 0


def check_gzipped_log():
    rng = random.Random(1)
    log = b"".join(b"[a] !! Unhandled X: %x\n" % rng.getrandbits(800) for _ in range(100_000))
    code, report, message = audit(gzip.compress(log, 1))
    assert (code, report) == (2, "") and "no source" in message


def check_long_lines():
    """These would take hours if each likely place started another search of the line."""
    n = 2_000_000
    texts = [b"!! Unhandle" * n, b"Script backtrace:" * n, b" " * n + b"1 *** Fatal signal"]
    log = b"".join(b"1 [a]\n%s\n2 [a] x%s\n" % (text, text) for text in texts)
    code, report, _ = audit(log, "--since", "2")
    assert code == 1 and "skipped 4 misplaced first lines, starting at line 5\n" in report


if __name__ == "__main__":
    check_misplaced_lines()
    check_missed_window()
    check_gzipped_log()
    check_long_lines()
