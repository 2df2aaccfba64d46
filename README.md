# Milk withholding interlock

A TCP line server that tells milking stalls whether a cow's milk may enter the tank. So far, the herd manager can register cows with `REGISTER tag`.
