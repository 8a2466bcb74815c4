#!/usr/bin/env python3
"""Adds a large design while a machine is sewing. The machine has to get its next batch while that
design is still being parsed, which no simulation can show, since parsing takes no time there."""
import json
import os
import pathlib
import signal
import socket
import subprocess
import sys
import time

STITCHES = 4_000_000
ATTEMPTS = 10  # If this script is held up, the parsing may be over before it answers.

if not os.path.exists("/proc/self/io"):
    pathlib.Path(os.environ["SKIP_FILE"]).write_text("it needs /proc to tell when a design is read")
    sys.exit()

signal.signal(signal.SIGALRM, lambda *_: sys.exit("the test took too long"))
signal.alarm(120)

os.mkdir("designs")
pathlib.Path("designs/dots").write_text("thread red\n0 0\n1 1\nend\n")
pathlib.Path("designs/banner").write_text("thread red\n" + "1 1\n" * STITCHES + "end\n")
machine = {"name": "left", "host": "127.0.0.1", "port": int(os.environ["PORT"])}
pathlib.Path("machines.json").write_text(json.dumps({"machines": [machine]}))
listener = socket.create_server((machine["host"], machine["port"]))


def bytes_read_by(process):
    return int(pathlib.Path(f"/proc/{process.pid}/io").read_text().split()[1])


def is_fed_during_add(state):
    options = f"--designs designs --state {state} --machines machines.json --batch 1".split()
    pipe = subprocess.PIPE
    spooler = subprocess.Popen([os.environ["PROGRAM"], *options], stdin=pipe, stdout=pipe, text=True)
    try:
        print("add dots", file=spooler.stdin, flush=True)
        connection, _ = listener.accept()
        requests = connection.makefile("r")
        while (request := requests.readline()) == "status\n":
            connection.sendall(b"left idle\n")
        job = request.removeprefix("load ").strip()
        connection.sendall(f"left at {job} 0\n".encode())
        assert any("Hoop the garment" in line for line in spooler.stdout)
        print("thread left red", file=spooler.stdin, flush=True)
        assert requests.readline() == "status\n"
        connection.sendall(f"left at {job} 0\n".encode())
        assert requests.readline() == f"sew {job} 0 0,0\n"

        # Once it has read the design, it's parsing it, which is most of the work of an add.
        goal = bytes_read_by(spooler) + os.path.getsize("designs/banner")
        print("add banner", file=spooler.stdin, flush=True)
        while bytes_read_by(spooler) < goal:
            time.sleep(0.001)
        time.sleep(0.02)
        answered_at = time.monotonic()
        connection.sendall(f"left at {job} 1\n".encode())
        assert requests.readline() == f"sew {job} 1 1,1\n"
        waited = time.monotonic() - answered_at
        assert any("job 2 (banner) is queued" in line for line in spooler.stdout)
        return waited < (time.monotonic() - answered_at) / 2
    finally:
        spooler.kill()
        spooler.wait()


assert any(is_fed_during_add(f"state-{n}") for n in range(ATTEMPTS)), "the machine had to wait"
