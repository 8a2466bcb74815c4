"""A pretend embroidery machine, which prints each stitch that it sews.

usage: python3 machine.py NAME PORT [SECONDS_PER_STITCH]
"""
import socketserver
import sys
import threading
import time

name, port = sys.argv[1], int(sys.argv[2])
stitch_time = float(sys.argv[3]) if len(sys.argv) > 3 else 0.1

busy = threading.Lock()
newest_connection = None
loaded = None  # The job and its design's digest.
sewn = 0


def obey(words):
    global loaded, sewn
    if words[0] == "load":
        loaded, sewn = words[1:3], 0
    elif words[0] == "wind":
        loaded, sewn = words[1:3], int(words[3])  # A real one would move its hoop to words[4].
    elif words[0] == "sew" and words[1:3] == loaded and int(words[3]) == sewn:
        for stitch in words[4:]:
            if stitch_time:
                time.sleep(stitch_time)
            sewn += 1
            print(loaded[0], stitch)
        sys.stdout.flush()

    return f"{name} at {' '.join(loaded)} {sewn}\n" if loaded else f"{name} idle\n"


class Connection(socketserver.StreamRequestHandler):
    def handle(self):
        global newest_connection
        newest_connection = self
        try:
            for line in self.rfile:
                with busy:
                    if newest_connection is not self or not line.endswith(b"\n"):
                        return
                    report = obey(line.decode().split())
                self.wfile.write(report.encode())
        except ConnectionError:
            pass  # The spooler will connect again, and ask where we are.


socketserver.ThreadingTCPServer.allow_reuse_address = True
socketserver.ThreadingTCPServer.daemon_threads = True
socketserver.ThreadingTCPServer(("127.0.0.1", port), Connection).serve_forever()
