#!/usr/bin/env python3
# Runs the built server on a disk that fails its syncs and turns read-only, so that a change which
# has been written can be neither saved nor taken back.
from harness import LONG_AGO, Server

READ_ONLY = ["fsync,fdatasync:error=EIO", "ftruncate:error=EROFS"]


def check_milk(server, expected):
    server.stall.expect_all([("HELLO stall", "OK 15"), ("MILK 13", expected)])


def check_read_only_disk():
    with Server("read-only") as server:
        server.register(["13"])
        with server.disk_faults(*READ_ONLY):
            server.manager.expect("REMOVE 13", "ERR maybe-saved")
            server.manager.expect("LOAD", "OK load 1 open cows 0 clear")
            server.stop()

    with Server("read-only") as server:
        assert server.manager.ask("REMOVE 13") in ["OK 13 removed", "ERR unknown-cow"]
        check_milk(server, "DIVERT 13 unknown-cow")


# The first try is left in the records, so no repeat may be called unsaved. Any other change is.
def check_repeats():
    requests = ["REMOVE 13", "REGISTER 99", "REGISTER SOLD", f"EMPTIED {LONG_AGO}"]
    for number, request in enumerate(requests):
        with Server(f"repeats-{number}") as server:
            server.register(["13", "SOLD"])
            server.manager.expect("REMOVE SOLD", "OK SOLD removed")
            with server.disk_faults(*READ_ONLY):
                server.manager.expect(request, "ERR maybe-saved")
                for _ in range(2):
                    for other in requests:
                        word = "maybe-saved" if other == request else "not-saved"
                        server.manager.expect(other, f"ERR {word}")
                    check_milk(server, "TANK 13")  # An unsaved milking makes some fail sooner.
                server.stop()

        with Server(f"repeats-{number}") as server:
            server.stall.expect("HELLO stall", "OK 15")
            effects = [
                server.stall.ask("MILK 13") != "TANK 13",
                server.stall.ask("MILK 99") == "TANK 99",
                server.stall.ask("MILK SOLD") == "TANK SOLD",
                server.manager.ask("LOAD").startswith("OK load 2"),
            ]
            assert effects == [other == request for other in requests], f"{request}: {effects}"


def check_full_disk():
    with Server("full") as server:
        server.register(["13"])
        with server.disk_faults("pwrite64:error=ENOSPC"):
            server.manager.expect("REMOVE 13", "ERR not-saved")
            check_milk(server, "TANK 13")
        server.stop()

    with Server("full") as server:
        check_milk(server, "TANK 13")


check_read_only_disk()
check_repeats()
check_full_disk()
