# Milk withholding interlock

A TCP line server that tells milking stalls whether a cow's milk may enter the tank. The herd manager logs in with `LOGIN token`, and can then register cows with `REGISTER tag`, and record treatments with `TREAT tag drug last-dose period`.

A stall opens a session with `HELLO name`, and keeps it alive with `PING`. It asks about a cow with `MILK tag`.
