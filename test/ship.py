#!/usr/bin/env python3
"""Runs the built program, $PROGRAM, against a real collector, with real files, time and signals."""
import collections
import contextlib
import fcntl
import gzip
import http.server
import json
import os
import pathlib
import signal
import subprocess
import threading
import time

MAX_BATCH_BYTES = 65536
Arrival = collections.namedtuple("Arrival", "tenant key body at")
arrivals = []
refusals = []


class Handler(http.server.BaseHTTPRequestHandler):
    protocol_version = "HTTP/1.1"

    def do_POST(self):
        size = int(self.headers["content-length"])
        body = self.rfile.read(size)
        if len(body) < size:  # The shipper was killed as it wrote.
            return
        key = self.headers["idempotency-key"]
        is_refused = b"\0" in body
        arrival = Arrival(self.headers["x-tenant"], key, body, time.monotonic())
        (refusals if is_refused else arrivals).append(arrival)
        self.send_response(400 if is_refused else 204)
        self.send_header("content-length", "0")
        self.end_headers()

    def log_message(self, *_):
        pass


class Collector(http.server.ThreadingHTTPServer):
    request_queue_size = 1024


def stored():
    """Returns each tenant's lines, without the batches that were repeats."""
    bodies = collections.defaultdict(dict)
    for arrival in list(arrivals):
        assert len(arrival.body) <= MAX_BATCH_BYTES
        bodies[arrival.tenant].setdefault(arrival.key, arrival.body)
    return {tenant: b"".join(by_key.values()) for tenant, by_key in bodies.items()}


def numbered(prefix, count):
    return b"".join(b"%s %d \xff\r\n" % (prefix.encode(), n) for n in range(count))


def append(path, data):
    with open(path, "ab") as file:
        file.write(data)


def set_up(name, fleet, tenants, **quota):
    """Makes a folder for one test, and returns the command that ships its spool."""
    arrivals.clear()
    refusals.clear()
    for tenant in tenants:
        os.makedirs(f"{name}/spool/{tenant}")
    allowance = lambda rate, burst: {"lines_per_second": rate, "burst": burst}
    pathlib.Path(name, "limits.json").write_text(json.dumps({
        "max_batch_bytes": MAX_BATCH_BYTES,
        "fleet": allowance(*fleet),
        "tenants": {tenant: allowance(*limits) | quota for tenant, limits in tenants.items()},
    }))
    return [
        os.environ["PROGRAM"], "--config", f"{name}/limits.json", "--spool", f"{name}/spool",
        "--state", f"{name}/state", "--collector", os.environ["URL"],
    ]


def ship_once(command, exit_code=0):
    """Returns what it logged."""
    run = subprocess.run(command + ["--once"], timeout=120, capture_output=True)
    assert run.returncode == exit_code, run
    return run.stderr


@contextlib.contextmanager
def running(command, stdout=subprocess.DEVNULL, stderr=None):
    """Starts a shipper that keeps watching, and kills it at the end of the block."""
    shipper = subprocess.Popen(command, stdout=stdout, stderr=stderr)
    try:
        yield shipper
    finally:
        shipper.kill()
        shipper.wait()


def wait_until(condition, seconds=8):  # 8 s is too soon for a recheck to stand in for the watch.
    deadline = time.monotonic() + seconds
    while not condition():
        assert time.monotonic() < deadline, "timed out"
        time.sleep(0.05)


def test_watching():
    command = set_up("watch", (1000, 100), {"acme": (1000, 100)})
    log = "watch/spool/acme/log"
    os.mkfifo("watch/spool/acme/pipe")
    os.symlink("../../limits.json", "watch/spool/acme/link")
    with running(command + ["--report-every", "1s"], stdout=subprocess.PIPE) as shipper:
        assert shipper.stdout.readline().startswith(b"tenant")
        shipper.stdout.close()
        time.sleep(1.5)  # It goes on, though a report can't be printed.

        append(log, b"one\n")
        wait_until(lambda: stored() == {"acme": b"one\n"})
        os.rename(log, log + ".1")
        append(log, b"two\n")
        wait_until(lambda: stored() == {"acme": b"one\ntwo\n"})
        os.remove(log)
        append(log, b"two\n")  # This is likely to get the same inode.
        wait_until(lambda: stored() == {"acme": b"one\ntwo\ntwo\n"})

        shipper.terminate()
        assert shipper.wait(20) == -signal.SIGTERM


def test_files_with_one_size_and_time():
    command = set_up("same", (1000, 100), {"acme": (1000, 100)})
    expected = b""
    with running(command):
        for number, name in enumerate(["1.log", "2.log", "2.log"]):
            if number == 1:
                os.remove("same/spool/acme/1.log")  # The next is likely to get its inode.
            line = b"job %d ok\n" % number
            pathlib.Path("same/spool/acme", name).write_bytes(line)
            os.utime(f"same/spool/acme/{name}", (0, 0))
            expected += line
            wait_until(lambda: stored() == {"acme": expected})
            time.sleep(0.5)  # It has finished with the file.


def test_watching_many_tenants():
    limits = (10**6, 1000)
    expected = {f"t{n}": b"line %d\n" % n for n in range(300)}
    command = set_up("many", limits, {tenant: limits for tenant in expected})
    with running(command):
        for tenant, line in expected.items():
            append(f"many/spool/{tenant}/log", line)
        wait_until(lambda: stored() == expected, seconds=60)


def test_rates_through_kills():
    command = set_up("rates", (1500, 100), {"acme": (300, 50), "bolt": (5000, 500)})
    expected = {"acme": numbered("a", 600), "bolt": numbered("b", 3000)}
    for tenant, lines in expected.items():
        append(f"rates/spool/{tenant}/log", lines)

    start = time.monotonic()
    for _ in range(4):
        with running(command):
            time.sleep(0.3)
    ship_once(command)

    assert stored() == expected
    for tenants, rate in [(["acme"], 300), (["acme", "bolt"], 1500)]:
        lines = 0
        for arrival in sorted(arrivals, key=lambda arrival: arrival.at):
            lines += arrival.body.count(b"\n") if arrival.tenant in tenants else 0
            assert lines <= (arrival.at - start) * rate


def test_odd_files():
    """Tenants choose their files' names and times, and one's panic would stop them all."""
    limits = (10**6, 1000)
    command = set_up("odd", limits, {"acme": limits, "bolt": limits})
    names = [b"\xff\xfe", b"two\nlines", b"\x1b[31m", b"%2e%2e", b"a\\b", b" ", b"n" * 255]
    times = [-(2**31), -1, 0, 1, 2**30, 2**31 - 1, 2**40]
    for number, (name, modified) in enumerate(zip(names, times)):
        path = b"odd/spool/acme/" + name
        append(path, b"x" * MAX_BATCH_BYTES + b"\n%d\n" % number)
        os.utime(path, (modified, modified))
    os.link(path, "odd/spool/acme/same file")
    os.symlink("loop", "odd/spool/acme/loop")
    append("odd/spool/bolt/log", b"fine\n")

    ship_once(command)
    assert stored() == {"acme": b"0\n1\n2\n3\n4\n5\n6\n", "bolt": b"fine\n"}
    assert len(os.listdir("odd/state/acme/set-aside")) == len(names)


def test_leased_file():
    """A file's owner can take a lease on it, which makes other programs wait to open it."""
    limits = (10**6, 1000)
    command = set_up("lease", limits, {"acme": limits, "bolt": limits})
    append("lease/spool/acme/log", b"held\n")
    signal.signal(signal.SIGIO, signal.SIG_IGN)  # This asks for the lease back.
    with open("lease/spool/acme/log", "rb") as log:
        fcntl.fcntl(log, fcntl.F_SETLEASE, fcntl.F_WRLCK)
        with running(command):
            wait_until(lambda: fcntl.fcntl(log, fcntl.F_GETLEASE) != fcntl.F_WRLCK)  # It's waiting.
            append("lease/spool/bolt/log", b"free\n")
            wait_until(lambda: stored() == {"bolt": b"free\n"})
            fcntl.fcntl(log, fcntl.F_SETLEASE, fcntl.F_UNLCK)
            wait_until(lambda: stored() == {"acme": b"held\n", "bolt": b"free\n"})


def test_sparse_log_and_many_files():
    limits = (10**6, 1000)
    command = set_up("quota", limits, {"acme": limits, "bolt": limits}, max_files=50)
    with open("quota/spool/acme/0", "wb") as sparse:
        sparse.truncate(2 << 30)
    for number in range(1, 5000):
        append(f"quota/spool/acme/{number}", b"line\n")
    append("quota/spool/bolt/log", b"fine\n")

    log = ship_once(command, exit_code=1)
    assert log.count(b"max_set_aside_bytes") == 1 and log.count(b"max_files") == 1
    assert stored() == {"acme": b"line\n" * 50, "bolt": b"fine\n"}
    assert len(os.listdir("quota/state/acme/positions")) == 50
    assert not os.listdir("quota/state/acme/set-aside")


def test_file_that_comes_back():
    limits = (10**6, 1000)
    command = set_up("back", limits, {"acme": limits})
    log, lines = "back/spool/acme/log", numbered("a", 1000)
    append(log, lines)
    ship_once(command)
    os.rename(log, "back/away")
    ship_once(command)
    os.rename("back/away", log)
    ship_once(command)
    assert stored() == {"acme": lines}

    os.rename(log, "back/away")
    ship_once(command)
    os.remove("back/away")
    append(log, lines)  # This is likely to get the same inode.
    ship_once(command)
    assert stored() == {"acme": lines * 2}


def test_files_that_get_a_removed_inode():
    limits = (10**6, 1000)
    command = set_up("inode", limits, {"acme": limits}, max_files=1, skip_names=["*.gz"])
    log = "inode/spool/acme/log"
    for number, (name, text) in enumerate([(".lock", b"1\n"), ("empty", b""), ("a.gz", b"1\n")]):
        append(log, b"1\n")
        ship_once(command)
        assert stored() == {"acme": b"1\n" * (number + 1)}
        os.remove(log)
        append(f"inode/spool/acme/{name}", text)  # This is likely to get the same inode.
    append(log, b"1\n")
    ship_once(command)
    assert stored() == {"acme": b"1\n" * 4}


def test_refused_line():
    command = set_up("refused", (10**6, 1000), {"acme": (10**6, 1000)})
    before, after = numbered("a", 149), numbered("b", 860)
    append("refused/spool/acme/log", before + b"bad \0\n" + after)

    assert b"status 400" in ship_once(command)
    assert stored() == {"acme": before + after} and len(arrivals) + len(refusals) <= 15
    [set_aside] = pathlib.Path("refused/state/acme/set-aside").iterdir()
    assert set_aside.read_bytes() == b"bad \0\n"


def file_states(command):
    run = subprocess.run(command + ["--status", "--files"], timeout=120, capture_output=True)
    assert run.returncode == 0, run
    return [row.split()[-1].decode() for row in run.stdout.splitlines()[1:-1]]


def test_removing_odd_files():
    limits = (10**6, 1000)
    rule = {"names": ["*"], "after_seconds": 0}
    command = set_up("remove", limits, {"acme": limits}, max_files=2, remove_shipped=rule)
    names = [b"\xff" * 255, b"two\nlines", b"a\\b", b"n" * 255, "é".encode() * 127, b"open"]
    for name in names:
        append(b"remove/spool/acme/" + name, b"line\n")
    assert file_states(command) == ["waiting"] * 6 and not os.path.exists("remove/state")

    with open("remove/spool/acme/open", "ab"):
        assert ship_once(command).count(b"removed") == 5
        assert os.listdir("remove/spool/acme") == ["open"] and file_states(command) == ["shipped"]
    assert file_states(command) == ["removable"]
    ship_once(command)
    assert stored() == {"acme": b"line\n" * 6}
    assert not os.listdir("remove/spool/acme") and not os.listdir("remove/state/acme/positions")


def test_removal_through_rotations_and_kills():
    """A service keeps giving one name to new files, as the shipper removes what has that name."""
    limits = (10**6, 1000)
    rule = {"names": ["job*"], "after_seconds": 0}
    command = set_up("churn", limits, {"acme": limits}, remove_shipped=rule)
    folder, lines = "churn/spool/acme", numbered("a", 1500).splitlines(keepends=True)

    def write_jobs():
        for number, line in enumerate(lines):
            append(f"{folder}/.draft", line)
            while True:
                with contextlib.suppress(FileNotFoundError):
                    os.rename(f"{folder}/job", f"{folder}/job.{number}")
                with contextlib.suppress(FileExistsError):  # The shipper has put a file back.
                    os.link(f"{folder}/.draft", f"{folder}/job")
                    break
                number = f"{number}-again"
            os.remove(f"{folder}/.draft")
            time.sleep(0.002)

    service = threading.Thread(target=write_jobs)
    service.start()
    while service.is_alive():
        with running(command, stderr=subprocess.DEVNULL):
            time.sleep(0.1)
            file_states(command)
    ship_once(command)
    assert sorted(stored()["acme"].splitlines(keepends=True)) == sorted(lines)
    assert not os.listdir(folder)


def test_skipping_rotated_copies():
    """A log is copied and truncated, and the copies are then renamed and compressed."""
    limits = (10**6, 1000)
    rule = {"names": ["*.log.*"], "after_seconds": 0}
    command = set_up(
        "skip", limits, {"acme": limits}, max_files=1, remove_shipped=rule, skip_names=["*.log.*"]
    )
    log = pathlib.Path("skip/spool/acme/app.log")
    first, second = pathlib.Path(f"{log}.1"), pathlib.Path(f"{log}.2")
    expected = b""
    for day in range(7):
        lines = numbered(f"day {day}", 700)
        append(log, lines)
        expected += lines
        assert ship_once(command) == b""
        if second.exists():
            append(f"{log}.{day + 1}.gz", gzip.compress(second.read_bytes()))
        if first.exists():
            first.rename(second)
        first.write_bytes(log.read_bytes())
        os.truncate(log, 0)
    for number in range(5000):
        append(os.fsencode(log) + b".\xff%d" % number, b"no\n")

    files = lambda: {path: path.stat().st_ctime_ns for path in log.parent.iterdir()}
    before = files()
    assert ship_once(command) == b"" and stored() == {"acme": expected} and files() == before
    assert file_states(command) == ["shipped"] + ["skipped"] * 5007


def test_rotating_to_skipped_names():
    limits = (10**6, 1000)
    command = set_up("begun", limits, {"acme": limits}, max_files=1, skip_names=["*.1", "*.gz"])
    log = b"begun/spool/acme/\xff\n"
    append(log, b"one\n")
    ship_once(command)
    append(log, b"two\n")
    os.rename(log, log + b".1")
    assert file_states(command) == ["waiting"]
    assert ship_once(command) == b"" and stored() == {"acme": b"one\ntwo\n"}

    # An emptied log keeps its room, but what's then copied over it is skipped.
    os.truncate(log + b".1", 0)
    append(log, b"three\n")
    assert b"max_files" in ship_once(command, exit_code=1)
    append(log + b".1", b"copy\n")
    assert file_states(command) == ["waiting", "skipped"]
    ship_once(command, exit_code=1)
    os.remove(log + b".1")
    ship_once(command)

    os.remove(log)
    append(log + b".gz", b"three\nmore\n")  # This is likely to get the same inode.
    assert file_states(command) == ["skipped"]
    assert ship_once(command) == b"" and stored() == {"acme": b"one\ntwo\nthree\n"}


def test_large_spool():
    most = (10**9, 10**9)
    expected = {f"t{n}": numbered(f"t{n}", 5000) for n in range(200)}
    command = set_up("large", most, {tenant: most for tenant in expected})
    for tenant, lines in expected.items():
        append(f"large/spool/{tenant}/log", lines)
    long_line = b"x" * (32 << 20) + b"\n"
    append("large/spool/t0/log", long_line + b"last\n")
    expected["t0"] += b"last\n"

    ship_once(command)
    assert stored() == expected
    [set_aside] = pathlib.Path("large/state/t0/set-aside").iterdir()
    assert set_aside.read_bytes() == long_line


def start_collector():
    collector = Collector(("127.0.0.1", int(os.environ["PORT"])), Handler)
    threading.Thread(target=collector.serve_forever, daemon=True).start()


def run_tests(names):
    """Runs each function whose name begins with test_, in the order they're written."""
    start_collector()
    for name, test in list(names.items()):
        if name.startswith("test_"):
            print(name, flush=True)
            test()


if __name__ == "__main__":
    run_tests(globals())
