"""Runs the built program for the other scripts. It has no #! line, so it isn't run as a test."""
import collections
import os
import subprocess

Result = collections.namedtuple("Result", ["code", "report", "message"])

# The number of cores also decides where a large file is divided into parts.
OWN_CORES = [None]  # as many as the machine has
OTHER_CORES = ["1", "2", "3", "16"]


def run_once(*arguments, timeout=60, **how):
    command = [os.environ["PROGRAM"], *arguments]
    done = subprocess.run(command, capture_output=True, timeout=timeout, **how)
    return Result(done.returncode, done.stdout.decode(), done.stderr.decode())


def run(log, *options, cores=OWN_CORES):
    """Returns the result for a log, which has to be the same however that's read.

    A pipe is read in order. A large file is read in parts, once for each number of `cores`.
    The file is left as large.log.
    """
    with open("large.log", "wb") as file:
        file.write(log)
    piped = run_once(*options, input=log)
    for count in cores:
        env = {"STET_CORES": count} if count else None
        assert run_once(*options, "large.log", env=env) == piped
    return piped


def report_of(log, *options, cores=OWN_CORES):
    """Like `run`, for a run that has to exit with 0."""
    code, report, message = run(log, *options, cores=cores)
    assert code == 0, message
    return report
