# What the scripts share for driving the built server. The test runner sets PROGRAM and PORT.
import os
import resource
import shutil
import signal
import socket
import subprocess
import sys
import time
from contextlib import contextmanager
from datetime import datetime, timezone

STALL_PORT = int(os.environ["PORT"])
MANAGER_PORT = STALL_PORT + 1
TOKEN = os.urandom(16).hex()
LONG_AGO = "2000-01-01T00:00:00.000Z"
FAR_OFF = "9000-01-01T00:00:00.000Z"


def long_tag(number):
    return f"{number:032}"


TAGS = [long_tag(number) for number in range(5_000)]


# `expect` fails if a reply takes `max_seconds` or longer. With None, it only checks the words.
class Client:
    def __init__(self, port, max_seconds=1):
        self.max_seconds = max_seconds
        self.socket = socket.create_connection(("127.0.0.1", port), timeout=30)
        self.replies = self.socket.makefile("r")

    def ask(self, request):
        self.socket.sendall(f"{request}\n".encode())
        return self.replies.readline().removesuffix("\n")

    def expect_all(self, exchanges):
        self.socket.sendall("".join(f"{request}\n" for request, _ in exchanges).encode())
        if len(exchanges) >= 1_000:
            time.sleep(0.004)  # Reading the replies in bulk is faster than waking for each.
        for request, expected in exchanges:
            reply = self.replies.readline()
            assert reply == f"{expected}\n", f"{request} gave {reply[:200]!r}"

    def expect(self, request, expected):
        started = time.monotonic()
        self.expect_all([(request, expected)])
        seconds = time.monotonic() - started
        if self.max_seconds is None:
            return
        if seconds > 0.05:
            print(f"{request[:60]}: {seconds:.2f} s")
        assert seconds < self.max_seconds, f"{request} took {seconds:.1f} s"


def log_in(max_seconds=1):
    client = Client(MANAGER_PORT, max_seconds)
    client.expect(f"LOGIN {TOKEN}", "OK")
    return client


# Starts the server, and doesn't wait for it. Each of `settings` is an environment variable.
def launch(data, log=os.devnull, max_files=None, **settings):
    def set_limits():
        signal.signal(signal.SIGXFSZ, signal.SIG_IGN)  # So that set_disk_working only fails writes.
        if max_files:
            resource.setrlimit(resource.RLIMIT_NOFILE, (max_files, max_files))

    addresses = ["--stalls", f"127.0.0.1:{STALL_PORT}", "--manager", f"127.0.0.1:{MANAGER_PORT}"]
    with open(log, "a") as log_file:
        return subprocess.Popen(
            [os.environ["PROGRAM"], *addresses, "--data", data],
            env={**os.environ, "MANAGER_TOKENS": f"ann:{TOKEN}", **settings},
            stdout=subprocess.PIPE,
            stderr=log_file,
            preexec_fn=set_limits,
        )


def check_exit_code(process, expected):
    try:
        assert process.wait(30) == expected, f"it exited with {process.returncode}, not {expected}"
    finally:
        process.kill()


# A running server, with a manager and a stall connected. It takes the arguments of `launch`, and is
# killed when its `with` ends.
class Server:
    def __init__(self, data, **options):
        self.data, self.options = data, options

    def __enter__(self):
        started = time.monotonic()
        self.process = launch(self.data, **self.options)
        try:
            for _ in range(2):
                assert self.process.stdout.readline().startswith(b"listening"), "it didn't start"
            seconds = time.monotonic() - started
            print(f"start: {seconds:.2f} s")
            assert seconds < 10, f"the start took {seconds:.1f} s"
            self.manager, self.stall = log_in(), Client(STALL_PORT)
        except BaseException:
            self.process.kill()
            raise
        return self

    def __exit__(self, *_):
        self.process.kill()
        self.process.wait()

    def stop(self):
        self.process.terminate()
        check_exit_code(self.process, 0)

    def set_disk_working(self, is_working):
        _, most = resource.prlimit(self.process.pid, resource.RLIMIT_FSIZE)
        resource.prlimit(self.process.pid, resource.RLIMIT_FSIZE, (most if is_working else 0, most))

    # Has strace delay or fail the server's system calls, as each of `faults` says.
    @contextmanager
    def disk_faults(self, *faults):
        injections = [f"--inject={fault}" for fault in faults]
        command = ["strace", "-f", "-o", os.devnull, "-p", str(self.process.pid), *injections]
        if not shutil.which("strace"):
            skip("there's no strace")
        tracer = subprocess.Popen(command, stderr=subprocess.PIPE, text=True)
        try:
            greeting = tracer.stderr.readline()
            if "attached" not in greeting:
                skip(greeting)
            yield
        finally:
            tracer.terminate()
            tracer.wait()

    def register(self, tags):
        self.manager.expect_all([(f"REGISTER {tag}", f"OK {tag} registered") for tag in tags])

    def pass_on(self, tag):
        self.manager.expect(f"REMOVE {tag}", f"OK {tag} removed")
        self.manager.expect(f"REGISTER {tag}", f"OK {tag} registered")

    def milk(self, tags, count):
        for first in range(0, count, 1_000):
            batch = [tags[i % len(tags)] for i in range(first, min(first + 1_000, count))]
            questions = [(f"MILK {tag}", f"TANK {tag}") for tag in batch]
            self.stall.expect_all([("HELLO stall", "OK 15"), *questions])

    def empty(self, load, finding, at=None):
        at = at or now()
        self.manager.expect(f"EMPTIED {at}", f"OK load {load} emptied {at} {finding}")

    # The course covers every milking.
    def treat(self, tag, loads):
        self.manager.expect(
            f"TREAT {tag} drug {FAR_OFF} 0h from {LONG_AGO}",
            f"OK {tag} withdrawal-ends {FAR_OFF} spoils {' '.join(map(str, loads))}",
        )


def skip(reason):
    with open(os.environ["SKIP_FILE"], "w") as file:
        file.write(reason)
    sys.exit(0)


# Returns a time that's after every milking so far, and before the next.
def now():
    time.sleep(0.002)
    return written(datetime.now(timezone.utc))


def written(moment):
    return moment.isoformat(timespec="milliseconds").replace("+00:00", "Z")
