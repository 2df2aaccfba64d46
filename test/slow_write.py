#!/usr/bin/env python3
# Makes one of the built server's writes take 16 seconds, while a stall keeps its session alive.
import time

from harness import Server

with Server("data") as server:
    server.register(["12"])
    server.stall.expect("HELLO stall", "OK 15")
    with server.disk_faults("pwrite64:delay_enter=16s:when=1"):
        server.stall.expect("MILK 12", "TANK 12")
        for pause in [2, 5, 5, 5]:
            time.sleep(pause)
            server.stall.expect("PING", "OK 15")
            server.stall.expect("MILK 12", "TANK 12")
