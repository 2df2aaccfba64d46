#!/usr/bin/env python3
# Runs the built server with a million milkings, in sixty loads and then in one.
import os

from harness import LONG_AGO, TAGS, Server, now

MILKINGS = 1_000_000
COWS_IN_ONE_LOAD = int(os.environ.get("COWS_IN_ONE_LOAD", 5_000))


def check_sixty_loads():
    with Server("sixty") as server:
        server.register(TAGS)
        for load in range(1, 61):
            server.milk(TAGS, MILKINGS // 60 + 1)
            server.empty(load, "cows 5000 clear")
        server.treat(TAGS[7], range(1, 61))
        for _ in range(200):
            server.pass_on(TAGS[7])

    with Server("sixty") as server:
        server.manager.expect("LOAD", "OK load 61 open cows 0 incomplete")
        server.empty(61, "cows 0 incomplete")
        server.treat(TAGS[8], range(2, 61))


# The milkings are all unsaved at first. They're then moved to the next load, and finally dropped.
def check_one_load(tags):
    data, cows = "one", f"cows {len(tags)}"
    with Server(data) as server:
        server.register([*tags, "SOLD"])
        server.set_disk_working(False)
        server.milk(tags, MILKINGS)
        server.manager.expect("LOAD", f"OK load 1 open {cows} clear")
        server.manager.expect(f"EMPTIED {now()}", "ERR not-saved")
        server.manager.expect("REMOVE SOLD", "ERR not-saved")
        server.set_disk_working(True)
        server.manager.expect("REMOVE SOLD", "OK SOLD removed")
        server.stop()

    with Server(data) as server:
        server.empty(1, "cows 0 clear", LONG_AGO)
        server.treat(tags[0], [2])
        server.pass_on(tags[0])
        server.empty(2, f"{cows} spoiled {tags[0]}")
        for load in range(3, 63):
            server.empty(load, "cows 0 clear")
        server.manager.expect("LOAD 2", "ERR unknown-load")


check_sixty_loads()
check_one_load(TAGS[:COWS_IN_ONE_LOAD])
