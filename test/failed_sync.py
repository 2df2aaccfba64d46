#!/usr/bin/env python3
# Runs the built server on a disk that fails its syncs and turns read-only, so that a change which
# has been written can be neither saved nor taken back.
from harness import Server

READ_ONLY = ["fsync,fdatasync:error=EIO", "ftruncate:error=EROFS"]


def check_milk(server, expected):
    server.stall.expect_all([("HELLO stall", "OK 15"), ("MILK 13", expected)])


def check_read_only_disk():
    with Server("read-only") as server:
        server.register(["13"])
        with server.disk_faults(*READ_ONLY):
            server.manager.expect("REMOVE 13", "ERR maybe-saved")
            server.manager.expect("LOAD", "OK load 1 open cows 0 clear")
            server.stop()

    with Server("read-only") as server:
        assert server.manager.ask("REMOVE 13") in ["OK 13 removed", "ERR unknown-cow"]
        check_milk(server, "DIVERT 13 unknown-cow")


def check_full_disk():
    with Server("full") as server:
        server.register(["13"])
        with server.disk_faults("pwrite64:error=ENOSPC"):
            server.manager.expect("REMOVE 13", "ERR not-saved")
            check_milk(server, "TANK 13")
        server.stop()

    with Server("full") as server:
        check_milk(server, "TANK 13")


check_read_only_disk()
check_full_disk()
