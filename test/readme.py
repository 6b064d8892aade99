#!/usr/bin/env python3
"""Runs the example in README.md, with the built program and a free port."""
import os
import pathlib
import re
import signal
import subprocess

project = pathlib.Path(__file__).resolve().parent.parent
readme = (project / "README.md").read_text()
example = readme.split("## Trying it\n")[1].split("\n## ")[0]
commands = "".join(re.findall(r"```sh\n(.*?)```", example, re.DOTALL))
backlog, report = re.findall(r"```text\n(.*?)```", example, re.DOTALL)

os.mkdir("tmp")
os.symlink(os.environ["PROGRAM"], "tmp/main")
os.symlink(project / "example", "example")
script = commands.replace("stet build\n", "").replace("8080", os.environ["PORT"])
shell = subprocess.Popen(["sh", "-ec", script], stdout=subprocess.PIPE, text=True, start_new_session=True)
try:
    output, _ = shell.communicate(timeout=60)
finally:
    if shell.returncode != 0:  # The collector may still be running.
        os.killpg(shell.pid, signal.SIGKILL)
assert shell.returncode == 0 and output.startswith(backlog), output


def totals(table):
    """Returns each row's tenant, lines, batches and bytes. The waits differ from run to run."""
    return [row.split()[:4] for row in table.strip().splitlines()]


assert totals(output.removeprefix(backlog)) == totals(report), output
collected = pathlib.Path("tmp/demo/collected.log").read_text().splitlines()
for tenant, count in [("acme", 300), ("bolt", 20)]:
    expected = [f"{tenant} {number}" for number in range(1, count + 1)]
    assert [line for line in collected if line.startswith(tenant)] == expected
