
629988031 1622 9 2 1321
