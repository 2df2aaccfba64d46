#!/usr/bin/env python3
# Runs the built server, for what a simulation can't show: real sockets, a real kill, writes that
# really fail, and a large herd with many stalls.
import os
import socket
import time
from concurrent.futures import ThreadPoolExecutor

from harness import STALL_PORT, Client, Server, check_exit_code, launch, log_in, long_tag

COWS = int(os.environ.get("COWS", 10_000))
TREATMENTS_OF_ONE_COW = int(os.environ.get("TREATMENTS_OF_ONE_COW", 500))
BACKLOG = range(2, min(COWS, 3_000), 3)  # Cows who are untreated until the disk fails.
STALLS = 200
MANAGERS = 50
MAX_FILES = 256
LOG = "server.log"
CLEAR_COW = long_tag(1)
DRUG = "d" * 64
WITHHELD = "withheld 9000-01-05T00:00:00.000Z"


# No reply is timed here, since hundreds of this script's threads take turns to read them.
def open_session():
    client = Client(STALL_PORT, max_seconds=None)
    client.expect(f"HELLO {'s' * 64}", "OK 15")
    return client


def in_parallel(count, work):
    started = time.monotonic()
    with ThreadPoolExecutor(count) as pool:
        list(pool.map(work, range(count)))
    print(f"{work.__name__}: {time.monotonic() - started:.1f} s")


# Every third cow is under treatment.
def record_herd(first):
    client = log_in(max_seconds=None)
    for number in range(first, COWS, MANAGERS):
        tag = long_tag(number)
        client.expect(f"REGISTER {tag}", f"OK {tag} registered")
        if number % 3 == 0:
            client.expect(
                f"TREAT {tag} {DRUG} 9000-01-01T00:00:00Z 4d",
                f"OK {tag} withdrawal-ends 9000-01-05T00:00:00.000Z",
            )


# Cows 0 and 1 get long histories, which change neither one's answer.
def record_history(number):
    tag = long_tag(number)
    client = log_in(max_seconds=None)
    for course in range(TREATMENTS_OF_ONE_COW):
        client.expect(
            f"TREAT {tag} {course:064} 2000-01-01T00:00:00Z 1h",
            f"OK {tag} withdrawal-ended 2000-01-01T01:00:00.000Z",
        )


def milk_herd(first):
    client = open_session()
    for number in range(first, COWS, STALLS):
        tag = long_tag(number)
        expected = f"DIVERT {tag} {WITHHELD}" if number % 3 == 0 else f"TANK {tag}"
        client.expect(f"MILK {tag}", expected)
        client.expect("PING", "OK 15")


# Each cow gets a treatment that can't be saved, and then every other one gets the longest typo.
def report_backlog(first):
    client = log_in(max_seconds=None)
    for number in BACKLOG[first::MANAGERS]:
        tag = long_tag(number)
        client.expect(f"TREAT {tag} {DRUG} 9000-01-01T00:00:00Z 4d", "ERR not-saved")
        if number % 2 == 0:
            line = f"TREAT {tag} {DRUG} 9000-01-01T00:00:00Z "
            client.expect(line.ljust(1024, "4"), "ERR bad-period")


def check_backlog_is_saved():
    client = open_session()
    for number in BACKLOG:
        tag = long_tag(number)
        reason = "refused-treatment" if number % 2 == 0 else WITHHELD
        client.expect(f"MILK {tag}", f"DIVERT {tag} {reason}")
        client.expect("PING", "OK 15")


def check_garbled_requests():
    cut_short = f"MILK {CLEAR_COW}".encode()
    for request in [cut_short, b"\xff\x00\n", b"x" * 100_000 + b"\n", b"GET / HTTP/1.1\r\n\r\n"]:
        client = open_session()
        client.socket.sendall(request)
        client.socket.shutdown(socket.SHUT_WR)
        reply = client.replies.read()
        assert reply == "DIVERT ? garbled\n", f"{request[:40]} gave {reply!r}"


# The server has room for as many connections as its limit on open files allows.
def check_full_server():
    stalls = []
    for _ in range(MAX_FILES):
        newcomer = Client(STALL_PORT, max_seconds=None)
        newcomer.socket.sendall(b"HELLO newcomer\n")
        reply = newcomer.replies.readline()
        if reply != "OK 15\n":
            break
        stalls.append(newcomer)

    assert reply == "DIVERT ? busy\n", f"stall {len(stalls) + 1} got {reply!r}"
    assert newcomer.replies.read() == ""

    # The stalls that got in are still answered, and they can't keep a treatment out.
    for client in stalls:
        client.expect(f"MILK {CLEAR_COW}", f"TANK {CLEAR_COW}")
    log_in(max_seconds=None).expect(
        f"TREAT {CLEAR_COW} {DRUG} 9000-01-01T00:00:00Z 4d",
        f"OK {CLEAR_COW} withdrawal-ends 9000-01-05T00:00:00.000Z",
    )
    stalls[0].expect(f"MILK {CLEAR_COW}", f"DIVERT {CLEAR_COW} {WITHHELD}")


with Server("data", log=LOG):
    in_parallel(MANAGERS, record_herd)
    in_parallel(2, record_history)
    check_exit_code(launch("data", log=LOG), 3)  # Its data is in use.
    check_exit_code(launch("other-data", log=LOG), 1)  # Its ports are in use.

with Server("data", log=LOG) as server:
    in_parallel(STALLS, milk_herd)
    check_garbled_requests()

    server.set_disk_working(False)
    in_parallel(MANAGERS, report_backlog)
    waiting = open_session()
    server.set_disk_working(True)
    server.stop()
    assert waiting.replies.readline() == "DIVERT ? shutting-down\n"

with Server("data", log=LOG, max_files=MAX_FILES):
    check_backlog_is_saved()
    check_full_server()
