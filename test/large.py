#!/usr/bin/env python3
"""Totals an item that needs all of a 100,000-recipe pack, with the page sent to a file."""
import fcntl
import os
import pty
import signal
import struct
import termios

METALS = 20_000

with open("pack.txt", "w") as pack:
    print("Hammer = 3 Stone", file=pack)
    for n in range(1, METALS + 1):
        parts = "".join(f" + Machine {part}" for part in (2 * n, 2 * n + 1) if part <= METALS)
        print(f"9 Ingot {n} = Block {n}", file=pack)
        print(f"Block {n} = 9 Ingot {n}", file=pack)
        print(f"4 Ingot {n} = Ore", file=pack)
        print(f"Plate {n} = 2 Ingot {n} + [Hammer]", file=pack)
        print(f"Machine {n} = 3 Plate {n}{parts}", file=pack)

child, terminal = pty.fork()
if child == 0:
    fcntl.ioctl(0, termios.TIOCSWINSZ, struct.pack("4H", 24, 80, 0, 0))
    os.dup2(os.open("page.txt", os.O_WRONLY | os.O_CREAT), 1)
    os.execl(os.environ["PROGRAM"], "craft", "pack.txt")

signal.alarm(60)
screen = b""
while b"Find an item" not in screen:
    screen += os.read(terminal, 65536)
os.write(terminal, b"machine 1\rwp")

# The program can't end while the terminal's buffer is full. Linux reports the end as an error.
try:
    while os.read(terminal, 65536):
        pass
except OSError:
    pass
assert os.waitpid(child, 0)[1] == 0

# Each metal takes 6 ingots, which is 2 batches with 2 left over.
with open("page.txt") as printed:
    page = printed.read()
assert page.startswith("== 1 Machine 1 ==\n") and "\x1b" not in page
assert f"=== Raw materials ===\n* {2 * METALS:,} Ore\n* 3 Stone\n\n" in page
assert page.count("\n# ") == 3 * METALS + 1
assert page.count("\n* 2 Ingot ") == METALS
