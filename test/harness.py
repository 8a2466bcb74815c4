"""The setup that the scripts in this folder share. Each of them runs in an empty folder."""
import contextlib
import json
import os
import pathlib
import signal
import socket
import struct
import subprocess
import sys
import time

HOST = "127.0.0.1"
PORTS = {"left": int(os.environ["PORT"]), "right": int(os.environ["PORT"]) + 1}
DEMO_MACHINE = pathlib.Path(__file__).resolve().parent.parent / "demo" / "machine.py"
children = []


@contextlib.contextmanager
def workshop(time_limit, machines=("left",)):
    """Lists these machines, fails after `time_limit` seconds, and leaves no process running."""
    listed = [{"name": name, "host": HOST, "port": PORTS[name]} for name in machines]
    pathlib.Path("machines.json").write_text(json.dumps({"machines": listed}))
    os.mkdir("designs")
    signal.signal(signal.SIGALRM, lambda *_: sys.exit("the test took too long"))
    signal.alarm(time_limit)
    try:
        yield
    finally:
        for child in children:
            child.stop()


def skip_unless_reads_show():
    """A script that uses `Spooler.until_parsing` calls this first."""
    if not os.path.exists("/proc/self/io"):
        reason = "it needs /proc to tell when a design is read"
        pathlib.Path(os.environ["SKIP_FILE"]).write_text(reason)
        sys.exit()


def write_design(name, lines):
    """Writes these lines and an `end` line, and returns the file's contents."""
    design = "\n".join([*lines, "end", ""])
    pathlib.Path("designs", name).write_text(design)
    return design


class Child(subprocess.Popen):
    def __init__(self, command, **streams):
        super().__init__(command, text=True, **streams)
        children.append(self)

    def stop(self):
        self.kill()
        self.wait()


class DemoMachine(Child):
    """The demo's machine, at full speed. What it sews is added to a file, unless it's piped."""

    def __init__(self, name, is_piped=False):
        self.log = pathlib.Path(f"{name}.out")
        stdout = subprocess.PIPE if is_piped else self.log.open("a")
        super().__init__([sys.executable, DEMO_MACHINE, name, str(PORTS[name]), "0"], stdout=stdout)

    def sewn(self):
        """Each stitch that has been sewn under this machine's name, even before a restart."""
        return [line.split()[1] for line in self.log.read_text().splitlines()]


class ScriptedMachine:
    """The left machine, for a script that reads each request and chooses its answer."""

    def __init__(self):
        self.listener = socket.create_server((HOST, PORTS["left"]))

    def accept(self):
        self.connection, _ = self.listener.accept()
        self.requests = self.connection.makefile("r")

    def hang_up(self, by_reset):
        linger = struct.pack("ii", by_reset, 0)
        self.connection.setsockopt(socket.SOL_SOCKET, socket.SO_LINGER, linger)
        self.requests.close()
        self.connection.close()

    def answer(self, report):
        self.connection.sendall(report.encode())

    def expect(self, request):
        line = self.requests.readline()
        assert line == request, f"expected {request!r}, but got {line[:100]!r}"

    def next_work(self, report):
        """Answers each `status` with this report, and returns the first other request."""
        while (request := self.requests.readline()) == "status\n":
            self.answer(report)
        return request

    def take_job(self):
        """Accepts a connection, and loads the job that it's given."""
        self.accept()
        self.job = self.next_work("left idle\n").removeprefix("load ").strip()
        self.answer(self.at(0))

    def at(self, stitch):
        return f"left at {self.job} {stitch}\n"


class Spooler(Child):
    def __init__(self, batch=None, state="state"):
        options = f"--designs designs --state {state} --machines machines.json".split()
        if batch:
            options += ["--batch", str(batch)]
        pipe = subprocess.PIPE
        super().__init__([os.environ["PROGRAM"], *options], stdin=pipe, stdout=pipe)

    def enter(self, command):
        print(command, file=self.stdin, flush=True)

    def read_until(self, *texts):
        """Reads as far as a line that has one of these texts. Only a pause may hold a job first."""
        for line in self.stdout:
            print(line, end="")
            if any(text in line for text in texts):
                return
            assert "HELD" not in line or "the operator paused it" in line
        sys.exit("the spooler ended early")

    def carry_out(self, command, until):
        self.enter(command)
        self.read_until(until)

    def bytes_read(self):
        return int(pathlib.Path(f"/proc/{self.pid}/io").read_text().split()[1])

    @contextlib.contextmanager
    def until_parsing(self, design):
        """The block makes the spooler read this design or its copy. Once it has, it's parsing."""
        goal = self.bytes_read() + os.path.getsize(f"designs/{design}")
        yield
        while self.bytes_read() < goal:
            time.sleep(0.001)
        time.sleep(0.02)


def start_job(spooler, machine, design):
    """Adds a design and confirms its red thread. The first batch follows the next answer."""
    spooler.enter(f"add {design}")
    machine.take_job()
    spooler.read_until("Hoop the garment")
    spooler.enter("thread left red")
    machine.expect("status\n")
