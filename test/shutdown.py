#!/usr/bin/env python3
"""Shuts the spooler down while it's parsing a large design for its first batch, which no simulation
can do, since parsing takes no time there. The machine mustn't be sent that batch."""
import itertools
import json
import os
import pathlib
import select
import signal
import socket
import subprocess
import sys
import time

STITCHES = 2_000_000

if not os.path.exists("/proc/self/io"):
    pathlib.Path(os.environ["SKIP_FILE"]).write_text("it needs /proc to tell when a design is read")
    sys.exit()

signal.signal(signal.SIGALRM, lambda *_: sys.exit("the test took too long"))
signal.alarm(120)

os.mkdir("designs")
pathlib.Path("designs/banner").write_text("thread red\n" + "1 1\n" * STITCHES + "end\n")
machine = {"name": "left", "host": "127.0.0.1", "port": int(os.environ["PORT"])}
pathlib.Path("machines.json").write_text(json.dumps({"machines": [machine]}))
listener = socket.create_server((machine["host"], machine["port"]))


def bytes_read_by(process):
    return int(pathlib.Path(f"/proc/{process.pid}/io").read_text().split()[1])


def sent_after(stop, state):
    """Plays the machine until a batch is due, calls `stop`, and returns what's sent after that.
    Returns None if this script was held up, and the batch went out before it could call `stop`."""
    options = f"--designs designs --state {state} --machines machines.json".split()
    pipe = subprocess.PIPE
    spooler = subprocess.Popen([os.environ["PROGRAM"], *options], stdin=pipe, stdout=pipe, text=True)
    try:
        print("add banner", file=spooler.stdin, flush=True)
        connection, _ = listener.accept()
        requests = connection.makefile("r")
        while (request := requests.readline()) == "status\n":
            connection.sendall(b"left idle\n")
        report = f"left at {request.removeprefix('load ').strip()} 0\n".encode()
        connection.sendall(report)
        assert any("Hoop the garment" in line for line in spooler.stdout)
        print("thread left red", file=spooler.stdin, flush=True)
        assert requests.readline() == "status\n"

        # Once it has read the copy of the design, it's parsing it.
        goal = bytes_read_by(spooler) + os.path.getsize("designs/banner")
        connection.sendall(report)
        while bytes_read_by(spooler) < goal:
            time.sleep(0.001)
        time.sleep(0.02)
        spooler.send_signal(signal.SIGSTOP)
        os.waitpid(spooler.pid, os.WUNTRACED)
        if select.select([connection], [], [], 0.1)[0]:
            return None
        stop(spooler)
        spooler.send_signal(signal.SIGCONT)
        spooler.wait()
        assert "HELD" not in spooler.stdout.read()
        try:
            return requests.readline()
        except ConnectionResetError:
            return ""
    finally:
        spooler.kill()
        spooler.wait()


for name, stop in [
    ("sigterm", lambda spooler: spooler.terminate()),
    ("quit", lambda spooler: print("quit", file=spooler.stdin, flush=True)),
]:
    attempts = (sent_after(stop, state=f"{name}-{number}") for number in itertools.count())
    sent = next(sent for sent in attempts if sent is not None)
    assert sent == "", f"after {name}, the machine was sent: {sent[:100]}"
