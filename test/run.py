#!/usr/bin/env python3
# Runs the built server, for what a simulation can't show: real sockets, a real kill, writes that
# really fail, and a large herd with many stalls.
# The test runner sets PROGRAM and PORT.
import os
import resource
import signal
import socket
import subprocess
import time
from concurrent.futures import ThreadPoolExecutor

STALL_PORT = int(os.environ["PORT"])
MANAGER_PORT = STALL_PORT + 1
TOKEN = os.urandom(16).hex()
COWS = int(os.environ.get("COWS", 10_000))
TREATMENTS_OF_ONE_COW = int(os.environ.get("TREATMENTS_OF_ONE_COW", 500))
BACKLOG = range(2, min(COWS, 3_000), 3)  # Cows who are untreated until the disk fails.
STALLS = 200
MANAGERS = 50
MAX_FILES = 256
DRUG = "d" * 64
WITHHELD = "withheld 9000-01-05T00:00:00.000Z"


class Client:
    def __init__(self, port):
        self.socket = socket.create_connection(("127.0.0.1", port), timeout=30)
        self.replies = self.socket.makefile("r")

    def expect(self, request, expected):
        self.socket.sendall(f"{request}\n".encode())
        reply = self.replies.readline()
        assert reply == f"{expected}\n", f"{request} gave {reply!r}"


def manager():
    client = Client(MANAGER_PORT)
    client.expect(f"LOGIN {TOKEN}", "OK")
    return client


def stall():
    client = Client(STALL_PORT)
    client.expect(f"HELLO {'s' * 64}", "OK 15")
    return client


def launch(data="data", max_files=None):
    def set_limits():
        signal.signal(signal.SIGXFSZ, signal.SIG_IGN)  # So that set_disk_working only fails writes.
        if max_files:
            resource.setrlimit(resource.RLIMIT_NOFILE, (max_files, max_files))

    addresses = ["--stalls", f"127.0.0.1:{STALL_PORT}", "--manager", f"127.0.0.1:{MANAGER_PORT}"]
    with open("server.log", "a") as log:
        return subprocess.Popen(
            [os.environ["PROGRAM"], *addresses, "--data", data],
            env={**os.environ, "MANAGER_TOKENS": f"ann:{TOKEN}"},
            stdout=subprocess.PIPE,
            stderr=log,
            preexec_fn=set_limits,
        )


def wait_until_listening(server):
    for _ in range(2):
        assert server.stdout.readline().startswith(b"listening"), "the server didn't start"


def tag(number):
    return f"{number:032}"


def in_parallel(count, work):
    started = time.monotonic()
    with ThreadPoolExecutor(count) as pool:
        list(pool.map(work, range(count)))
    print(f"{work.__name__}: {time.monotonic() - started:.1f} s")


# Every third cow is under treatment.
def record_herd(first):
    client = manager()
    for number in range(first, COWS, MANAGERS):
        client.expect(f"REGISTER {tag(number)}", f"OK {tag(number)} registered")
        if number % 3 == 0:
            client.expect(
                f"TREAT {tag(number)} {DRUG} 9000-01-01T00:00:00Z 4d",
                f"OK {tag(number)} withdrawal-ends 9000-01-05T00:00:00.000Z",
            )


# Cows 0 and 1 get long histories, which change neither one's answer.
def record_history(number):
    client = manager()
    for course in range(TREATMENTS_OF_ONE_COW):
        client.expect(
            f"TREAT {tag(number)} {course:064} 2000-01-01T00:00:00Z 1h",
            f"OK {tag(number)} withdrawal-ended 2000-01-01T01:00:00.000Z",
        )


def milk_herd(first):
    client = stall()
    for number in range(first, COWS, STALLS):
        expected = f"DIVERT {tag(number)} {WITHHELD}" if number % 3 == 0 else f"TANK {tag(number)}"
        client.expect(f"MILK {tag(number)}", expected)
        client.expect("PING", "OK 15")


def set_disk_working(server, is_working):
    _, most = resource.prlimit(server.pid, resource.RLIMIT_FSIZE)
    resource.prlimit(server.pid, resource.RLIMIT_FSIZE, (most if is_working else 0, most))


# Each cow gets a treatment that can't be saved, and then every other one gets the longest typo.
def report_backlog(first):
    client = manager()
    for number in BACKLOG[first::MANAGERS]:
        client.expect(f"TREAT {tag(number)} {DRUG} 9000-01-01T00:00:00Z 4d", "ERR not-saved")
        if number % 2 == 0:
            line = f"TREAT {tag(number)} {DRUG} 9000-01-01T00:00:00Z "
            client.expect(line.ljust(1024, "4"), "ERR bad-period")


def check_backlog_is_saved():
    client = stall()
    for number in BACKLOG:
        reason = "refused-treatment" if number % 2 == 0 else WITHHELD
        client.expect(f"MILK {tag(number)}", f"DIVERT {tag(number)} {reason}")
        client.expect("PING", "OK 15")


def check_garbled_requests():
    cut_short = f"MILK {tag(1)}".encode()
    for request in [cut_short, b"\xff\x00\n", b"x" * 100_000 + b"\n", b"GET / HTTP/1.1\r\n\r\n"]:
        client = stall()
        client.socket.sendall(request)
        client.socket.shutdown(socket.SHUT_WR)
        reply = client.replies.read()
        assert reply == "DIVERT ? garbled\n", f"{request[:40]} gave {reply!r}"


# The server has room for as many connections as its limit on open files allows.
def check_full_server():
    stalls = []
    for _ in range(MAX_FILES):
        newcomer = Client(STALL_PORT)
        newcomer.socket.sendall(b"HELLO newcomer\n")
        reply = newcomer.replies.readline()
        if reply != "OK 15\n":
            break
        stalls.append(newcomer)

    assert reply == "DIVERT ? busy\n", f"stall {len(stalls) + 1} got {reply!r}"
    assert newcomer.replies.read() == ""

    # The stalls that got in are still answered, and they can't keep a treatment out.
    for client in stalls:
        client.expect(f"MILK {tag(1)}", f"TANK {tag(1)}")
    manager().expect(
        f"TREAT {tag(1)} {DRUG} 9000-01-01T00:00:00Z 4d",
        f"OK {tag(1)} withdrawal-ends 9000-01-05T00:00:00.000Z",
    )
    stalls[0].expect(f"MILK {tag(1)}", f"DIVERT {tag(1)} {WITHHELD}")


def check_exit_code(server, expected):
    try:
        assert server.wait(30) == expected, f"it exited with {server.returncode}, not {expected}"
    finally:
        server.kill()


server = launch()
try:
    wait_until_listening(server)
    in_parallel(MANAGERS, record_herd)
    in_parallel(2, record_history)
    check_exit_code(launch(), 3)  # Its data is in use.
    check_exit_code(launch("other-data"), 1)  # Its ports are in use.

    server.kill()
    server.wait()
    server = launch()
    wait_until_listening(server)
    in_parallel(STALLS, milk_herd)
    check_garbled_requests()

    set_disk_working(server, False)
    in_parallel(MANAGERS, report_backlog)
    waiting = stall()
    set_disk_working(server, True)
    server.terminate()
    assert waiting.replies.readline() == "DIVERT ? shutting-down\n"
    check_exit_code(server, 0)

    server = launch(max_files=MAX_FILES)
    wait_until_listening(server)
    check_backlog_is_saved()
    check_full_server()
finally:
    server.kill()
