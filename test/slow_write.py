#!/usr/bin/env python3
# Makes one of the built server's writes slow. A simulated disk can only do that to a sync.
import time

from harness import FAR_OFF, Server


def check_session_stays_live():
    with Server("session") as server:
        server.register(["12"])
        server.stall.expect("HELLO stall", "OK 15")
        with server.disk_faults("pwrite64:delay_enter=16s:when=1"):
            server.stall.expect("MILK 12", "TANK 12")
            for pause in [2, 5, 5, 5]:
                time.sleep(pause)
                server.stall.expect("PING", "OK 15")
                server.stall.expect("MILK 12", "TANK 12")


# The stalls go on being answered, so the manager has to go on being heard.
def check_treatment_counts_at_once():
    with Server("treatment") as server:
        server.register(["12", "13"])
        server.stall.expect("HELLO stall", "OK 15")
        with server.disk_faults("pwrite64:delay_enter=8s:when=1"):
            server.stall.expect("MILK 13", "TANK 13")
            time.sleep(2)
            server.manager.expect("LOAD", "OK load 1 open cows 1 clear")
            server.manager.socket.sendall(f"TREAT 12 pen {FAR_OFF} 0h\n".encode())
            time.sleep(1)
            server.stall.expect("MILK 12", "DIVERT 12 unsaved-treatment")
            assert server.manager.replies.readline() == f"OK 12 withdrawal-ends {FAR_OFF}\n"
            server.stall.expect("MILK 12", f"DIVERT 12 withheld {FAR_OFF}")


check_session_stays_live()
check_treatment_counts_at_once()
