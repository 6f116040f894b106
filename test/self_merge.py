#!/usr/bin/env python3
"""On a real disk, a merge into itself is refused while other runs save the file or remove it. A
simulated disk only pauses between a program's file operations, and a real one has finer races."""
import concurrent.futures
import os
import pathlib
import subprocess
import time

pathlib.Path("plan.csv").write_text("time,x,y,z\n2027-01-01,1,0,0\n2027-01-09,1,0,0\n")
os.symlink("m.seg", "link")
deadline = time.monotonic() + 10


def repeat(command, exit_code):
    while time.monotonic() < deadline:
        run = subprocess.run([os.environ["PROGRAM"], *command.split()], capture_output=True)
        assert run.returncode == exit_code, run


def remove():
    while time.monotonic() < deadline:
        time.sleep(0.02)
        pathlib.Path("m.seg").unlink(missing_ok=True)


fit = "fit plan.csv --object sail --center earth --tolerance 1 --into m.seg"
merges = ["m.seg --into m.seg", "./m.seg --into m.seg", "link --into m.seg", "m.seg --into link"]
with concurrent.futures.ThreadPoolExecutor(7) as pool:
    jobs = [pool.submit(remove), pool.submit(repeat, fit, 0), pool.submit(repeat, fit, 0)]
    jobs += [pool.submit(repeat, f"merge {merge}", 2) for merge in merges]
for job in jobs:
    job.result()
