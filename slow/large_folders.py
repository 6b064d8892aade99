#!/usr/bin/env python3
"""Keeps large folders of one-line logs changing under the built program. It takes some minutes.

Run it in an empty folder on ext4, with PROGRAM, PORT and URL set as for the scripts in test/.
"""
import contextlib
import os
import pathlib
import subprocess
import sys
import time

sys.path.insert(0, str(pathlib.Path(__file__).resolve().parent.parent / "test"))
from ship import append, arrivals, run_tests, running, set_up, stored, wait_until

LONGEST_DELAY = 10


class Service:
    """Writes a log for each job. It starts with a folder of them that has been shipped."""

    def __init__(self, name, files):
        limits = (10**6, 1000)
        self.command = set_up(name, limits, {"acme": limits})
        self.name, self.oldest, self.written = name, 0, []
        for _ in range(files):
            self.write()
        subprocess.run(self.command + ["--once"], stdout=subprocess.DEVNULL, timeout=900, check=True)

    def write(self):
        number = len(self.written)
        append(f"{self.name}/spool/acme/job-{number}.log", b"%d\n" % number)
        self.written.append(time.monotonic())

    def remove_oldest(self):
        os.remove(f"{self.name}/spool/acme/job-{self.oldest}.log")
        self.oldest += 1

    def replace_oldest(self):
        self.remove_oldest()
        self.write()

    @contextlib.contextmanager
    def shipper(self):
        with running(self.command) as shipper:
            yield
            shipper.terminate()
            shipper.wait(20)

    def expect_prompt_lines(self, first):
        """Each job from this one on has to be stored, once and soon after it was written."""
        wait_until(lambda: len(arrivals) >= len(self.written), LONGEST_DELAY)
        assert sorted(map(int, stored()["acme"].split())) == list(range(len(self.written)))
        delay = max(got.at - self.written[int(got.body)] for got in arrivals[first:])
        print(f"{self.name}: the longest delay was {delay:.1f} s")
        assert delay < LONGEST_DELAY


def repeat(step, per_second, seconds):
    start = time.monotonic()
    for count in range(per_second * seconds):
        time.sleep(max(start + count / per_second - time.monotonic(), 0))
        step()


def restart_while_the_oldest_are_removed(files, per_second):
    service = Service(f"restart-{files}", files)
    with service.shipper():
        repeat(service.replace_oldest, per_second, 15)
    with service.shipper():
        repeat(service.replace_oldest, per_second, 30)
        service.expect_prompt_lines(files)


def test_restart_with_a_fast_turnover():
    restart_while_the_oldest_are_removed(20_000, 100)


def test_restart_with_a_larger_folder():
    restart_while_the_oldest_are_removed(45_000, 20)


def test_clearing_out_shipped_logs():
    service = Service("clear", 30_000)
    with service.shipper():
        repeat(service.write, 20, 10)
        for _ in range(4000):
            service.remove_oldest()
        repeat(service.write, 20, 30)
        service.expect_prompt_lines(30_000)


run_tests(globals())
