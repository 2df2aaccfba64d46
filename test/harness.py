# What the scripts share for driving the built server. The test runner sets PROGRAM and PORT.
import os
import resource
import shutil
import signal
import socket
import subprocess
import sys
import time
from contextlib import contextmanager
from datetime import datetime, timezone

STALL_PORT = int(os.environ["PORT"])
MANAGER_PORT = STALL_PORT + 1
TOKEN = os.urandom(16).hex()
TAGS = [f"{number:032}" for number in range(5_000)]
LONG_AGO = "2000-01-01T00:00:00.000Z"
FAR_OFF = "9000-01-01T00:00:00.000Z"


class Client:
    def __init__(self, port):
        self.socket = socket.create_connection(("127.0.0.1", port), timeout=30)
        self.replies = self.socket.makefile("r")

    def ask(self, request):
        self.socket.sendall(f"{request}\n".encode())
        return self.replies.readline().removesuffix("\n")

    def expect_all(self, exchanges):
        self.socket.sendall("".join(f"{request}\n" for request, _ in exchanges).encode())
        for request, expected in exchanges:
            reply = self.replies.readline()
            assert reply == f"{expected}\n", f"{request} gave {reply[:200]!r}"

    def expect(self, request, expected):
        started = time.monotonic()
        self.expect_all([(request, expected)])
        seconds = time.monotonic() - started
        if seconds > 0.05:
            print(f"{request[:60]}: {seconds:.2f} s")
        assert seconds < 1, f"{request} took {seconds:.1f} s"


class Server:
    def __init__(self, data, **settings):
        self.data, self.settings = data, settings

    def __enter__(self):
        started = time.monotonic()
        addresses = ["--stalls", f"127.0.0.1:{STALL_PORT}", "--manager", f"127.0.0.1:{MANAGER_PORT}"]
        self.process = subprocess.Popen(
            [os.environ["PROGRAM"], *addresses, "--data", self.data],
            env={**os.environ, "MANAGER_TOKENS": f"ann:{TOKEN}", **self.settings},
            stdout=subprocess.PIPE,
            stderr=subprocess.DEVNULL,
            preexec_fn=lambda: signal.signal(signal.SIGXFSZ, signal.SIG_IGN),
        )
        try:
            for _ in range(2):
                assert self.process.stdout.readline().startswith(b"listening"), "it didn't start"
            seconds = time.monotonic() - started
            print(f"start: {seconds:.2f} s")
            assert seconds < 10, f"the start took {seconds:.1f} s"
            self.manager, self.stall = Client(MANAGER_PORT), Client(STALL_PORT)
            self.manager.expect(f"LOGIN {TOKEN}", "OK")
        except BaseException:
            self.process.kill()
            raise
        return self

    def __exit__(self, *_):
        self.process.kill()
        self.process.wait()

    def stop(self):
        self.process.terminate()
        assert self.process.wait(30) == 0

    def set_disk_working(self, is_working):
        _, most = resource.prlimit(self.process.pid, resource.RLIMIT_FSIZE)
        resource.prlimit(self.process.pid, resource.RLIMIT_FSIZE, (most if is_working else 0, most))

    # Has strace delay or fail the server's system calls, as each of `faults` says.
    @contextmanager
    def disk_faults(self, *faults):
        injections = [f"--inject={fault}" for fault in faults]
        command = ["strace", "-f", "-o", os.devnull, "-p", str(self.process.pid), *injections]
        if not shutil.which("strace"):
            skip("there's no strace")
        tracer = subprocess.Popen(command, stderr=subprocess.PIPE, text=True)
        try:
            greeting = tracer.stderr.readline()
            if "attached" not in greeting:
                skip(greeting)
            yield
        finally:
            tracer.terminate()
            tracer.wait()

    def register(self, tags):
        self.manager.expect_all([(f"REGISTER {tag}", f"OK {tag} registered") for tag in tags])

    def pass_on(self, tag):
        self.manager.expect(f"REMOVE {tag}", f"OK {tag} removed")
        self.manager.expect(f"REGISTER {tag}", f"OK {tag} registered")

    def milk(self, tags, count):
        for first in range(0, count, 1_000):
            batch = [tags[i % len(tags)] for i in range(first, min(first + 1_000, count))]
            questions = [(f"MILK {tag}", f"TANK {tag}") for tag in batch]
            self.stall.expect_all([("HELLO stall", "OK 15"), *questions])

    def empty(self, load, finding, at=None):
        at = at or now()
        self.manager.expect(f"EMPTIED {at}", f"OK load {load} emptied {at} {finding}")

    # The course covers every milking.
    def treat(self, tag, loads):
        self.manager.expect(
            f"TREAT {tag} drug {FAR_OFF} 0h from {LONG_AGO}",
            f"OK {tag} withdrawal-ends {FAR_OFF} spoils {' '.join(map(str, loads))}",
        )


def skip(reason):
    with open(os.environ["SKIP_FILE"], "w") as file:
        file.write(reason)
    sys.exit(0)


# Returns a time that's after every milking so far, and before the next.
def now():
    time.sleep(0.002)
    return written(datetime.now(timezone.utc))


def written(moment):
    return moment.isoformat(timespec="milliseconds").replace("+00:00", "Z")
