#!/usr/bin/env python3
# Fills the built server's memory with milkings, and checks that everyone is still answered.
import time
from datetime import datetime, timedelta, timezone

from harness import TAGS, Server, written

MEMORY = "128M"


def check_many_cows():
    with Server("many", STET_MEMORY=MEMORY) as server:
        server.register(TAGS)
        server.milk(TAGS, 1_000_000)
        for pause in [0, 5, 5]:
            time.sleep(pause)
            server.manager.expect("LOAD", "OK load 1 open cows 5000 incomplete")


def check_one_cow():
    dose = datetime.now(timezone.utc) - timedelta(hours=1)
    treat = f"TREAT 12 pen {written(dose)} 4d"
    treated = f"OK 12 withdrawal-ends {written(dose + timedelta(days=4))} spoils 1"

    def check_verdict(server):
        server.manager.expect(treat, treated)
        server.manager.expect("LOAD", "OK load 1 open cows 1 spoiled 12")

    with Server("one", STET_MEMORY=MEMORY) as server:
        server.register(["12"])
        server.milk(["12"], 2_500_000)
        check_verdict(server)
        server.stop()

    with Server("one", STET_MEMORY=MEMORY) as server:
        check_verdict(server)


# The record gives way, and that load alone is incomplete, even after a restart.
def check_lost_milkings(is_disk_working):
    data = f"short-{is_disk_working}"
    with Server(data, STET_MEMORY="40M") as server:
        server.register(TAGS[:10])
        server.set_disk_working(is_disk_working)
        server.milk(TAGS[:10], 400_000)
        server.manager.expect("LOAD", "OK load 1 open cows 10 incomplete")
        server.set_disk_working(True)
        server.manager.expect(f"REGISTER {TAGS[10]}", f"OK {TAGS[10]} registered")
        server.stop()

    with Server(data) as server:
        server.empty(1, "cows 10 incomplete")
        server.manager.expect("LOAD", "OK load 2 open cows 0 clear")


check_many_cows()
check_one_cow()
check_lost_milkings(is_disk_working=True)
check_lost_milkings(is_disk_working=False)
