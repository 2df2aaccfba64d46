#!/usr/bin/env python3
# Fills the built server's memory with milkings, and checks that the manager is still answered.
import time
from datetime import datetime, timedelta, timezone

from harness import TAGS, Server, written

MEMORY = "128M"


def check_many_cows():
    with Server("many", STET_MEMORY=MEMORY) as server:
        server.register(TAGS)
        server.milk(TAGS, 1_000_000)
        for pause in [0, 5, 5]:
            time.sleep(pause)
            server.manager.expect("LOAD", "OK load 1 open cows 5000 incomplete")


def check_one_cow():
    dose = datetime.now(timezone.utc) - timedelta(hours=1)
    treat = f"TREAT 12 pen {written(dose)} 4d"
    treated = f"OK 12 withdrawal-ends {written(dose + timedelta(days=4))} spoils 1"

    def check_verdict(server):
        server.manager.expect(treat, treated)
        server.manager.expect("LOAD", "OK load 1 open cows 1 spoiled 12")

    with Server("one", STET_MEMORY=MEMORY) as server:
        server.register(["12"])
        server.milk(["12"], 2_500_000)
        check_verdict(server)
        server.stop()

    with Server("one", STET_MEMORY=MEMORY) as server:
        check_verdict(server)


check_many_cows()
check_one_cow()
