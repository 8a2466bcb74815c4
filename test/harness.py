"""The setup that the scripts in this folder share. Each of them runs in an empty folder."""
import contextlib
import json
import os
import pathlib
import signal
import subprocess
import sys

HOST = "127.0.0.1"
PORTS = {"left": int(os.environ["PORT"]), "right": int(os.environ["PORT"]) + 1}
DEMO_MACHINE = pathlib.Path(__file__).resolve().parent.parent / "demo" / "machine.py"
children = []


@contextlib.contextmanager
def workshop(time_limit, machines=("left",)):
    """Lists these machines, fails after `time_limit` seconds, and leaves no process running."""
    listed = [{"name": name, "host": HOST, "port": PORTS[name]} for name in machines]
    pathlib.Path("machines.json").write_text(json.dumps({"machines": listed}))
    os.mkdir("designs")
    signal.signal(signal.SIGALRM, lambda *_: sys.exit("the test took too long"))
    signal.alarm(time_limit)
    try:
        yield
    finally:
        for child in children:
            child.stop()


def write_design(name, lines):
    """Writes these lines and an `end` line, and returns the file's contents."""
    design = "\n".join([*lines, "end", ""])
    pathlib.Path("designs", name).write_text(design)
    return design


class Child(subprocess.Popen):
    def __init__(self, command, **streams):
        super().__init__(command, text=True, **streams)
        children.append(self)

    def stop(self):
        self.kill()
        self.wait()


class DemoMachine(Child):
    """The demo's machine, at full speed. What it sews is added to a file, unless it's piped."""

    def __init__(self, name, is_piped=False):
        self.log = pathlib.Path(f"{name}.out")
        stdout = subprocess.PIPE if is_piped else self.log.open("a")
        super().__init__([sys.executable, DEMO_MACHINE, name, str(PORTS[name]), "0"], stdout=stdout)

    def sewn(self):
        """Each stitch that has been sewn under this machine's name, even before a restart."""
        return [line.split()[1] for line in self.log.read_text().splitlines()]


class Spooler(Child):
    def __init__(self, batch=None, state="state"):
        options = f"--designs designs --state {state} --machines machines.json".split()
        if batch:
            options += ["--batch", str(batch)]
        pipe = subprocess.PIPE
        super().__init__([os.environ["PROGRAM"], *options], stdin=pipe, stdout=pipe)

    def enter(self, command):
        print(command, file=self.stdin, flush=True)

    def read_until(self, *texts):
        """Reads as far as a line that has one of these texts. Only a pause may hold a job first."""
        for line in self.stdout:
            print(line, end="")
            if any(text in line for text in texts):
                return
            assert "HELD" not in line or "the operator paused it" in line
        sys.exit("the spooler ended early")

    def carry_out(self, command, until):
        self.enter(command)
        self.read_until(until)
