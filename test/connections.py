#!/usr/bin/env python3
"""Plays a machine that closes and resets quiet connections, repeats an answer, and is sewing at a
quit. This shows how real sockets end, with batches that are far larger than their buffers."""
import json
import os
import pathlib
import signal
import socket
import struct
import subprocess
import sys
import time

BATCH = 1_000_000

os.mkdir("designs")
pathlib.Path("designs/banner").write_text("thread red\n" + "1000 1000\n" * (2 * BATCH) + "end\n")
machine = {"name": "left", "host": "127.0.0.1", "port": int(os.environ["PORT"])}
pathlib.Path("machines.json").write_text(json.dumps({"machines": [machine]}))
listener = socket.create_server((machine["host"], machine["port"]))


def accept():
    global connection, requests
    connection, _ = listener.accept()
    requests = connection.makefile("r")


def hang_up(by_reset):
    connection.setsockopt(socket.SOL_SOCKET, socket.SO_LINGER, struct.pack("ii", by_reset, 0))
    requests.close()
    connection.close()


def answer_status(report):
    assert requests.readline() == "status\n"
    connection.sendall(report.encode())


def next_work(report):
    while (request := requests.readline()) == "status\n":
        connection.sendall(report.encode())
    return request


def enter(command):
    print(command, file=spooler.stdin, flush=True)


def expect(*texts):
    for text in texts:
        line = spooler.stdout.readline()
        assert text in line, f"expected {text!r}, but got {line!r}"


signal.signal(signal.SIGALRM, lambda *_: sys.exit("the test took too long"))
signal.alarm(120)
pipe = subprocess.PIPE
options = f"--designs designs --state state --machines machines.json --batch {BATCH}".split()
spooler = subprocess.Popen([os.environ["PROGRAM"], *options], stdin=pipe, stdout=pipe, text=True)
try:
    enter("add banner")
    expect("there are no jobs", "is queued")
    accept()
    job = next_work("left idle\n").removeprefix("load ").strip()
    at_start, at_end = f"left at {job} 0\n", f"left at {job} {BATCH}\n"
    connection.sendall(at_start.encode())
    expect("is loading", "Hoop the garment")

    for by_reset in [False, True]:
        hang_up(by_reset)
        enter("pause 1\nretry 1")
        accept()
        answer_status(at_start)
        expect("the operator paused it", "will be checked again", "Hoop the garment")

    enter("thread left red")
    expect("is sewing")
    answer_status(at_start * 2)
    assert next_work(at_start).count(",") == BATCH
    expect("the machine didn't sew its last batch")
    accept()
    enter("wind 1 0")
    assert next_work(at_end).startswith("wind ")
    connection.sendall(at_start.encode())
    expect("is being wound", "Hoop the garment")

    enter("thread left red")
    assert next_work(at_start).count(",") == BATCH
    enter("quit")
    expect("is sewing", "left: waiting for it to finish its batch")
    time.sleep(0.2)
    connection.sendall(at_end.encode())
    assert spooler.wait() == 0 and spooler.stdout.read() == "" and requests.read() == ""
    [saved] = json.loads(pathlib.Path("state/jobs.json").read_text())["jobs"]
    assert saved["sewn"] == saved["sent"] == BATCH
finally:
    spooler.kill()
    spooler.wait()
