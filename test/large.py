#!/usr/bin/env python3
"""Totals items that need all of a 100,000-recipe pack, with the page sent to a file."""
import fcntl
import os
import pty
import random
import resource
import signal
import struct
import termios

METALS = 20_000
MACHINES = 20_000


def printed_page():
    """Returns the page for Machine 1 in pack.txt."""
    child, terminal = pty.fork()
    if child == 0:
        fcntl.ioctl(0, termios.TIOCSWINSZ, struct.pack("4H", 24, 80, 0, 0))
        os.dup2(os.open("page.txt", os.O_WRONLY | os.O_CREAT | os.O_TRUNC), 1)
        os.execl(os.environ["PROGRAM"], "craft", "pack.txt")

    signal.alarm(60)
    screen = b""
    while b"Find an item" not in screen:
        screen += os.read(terminal, 65536)
    os.write(terminal, b"machine 1\rwp")

    # The program can't end while the terminal's buffer is full. Linux reports the end as an error.
    try:
        while os.read(terminal, 65536):
            pass
    except OSError:
        pass
    assert os.waitpid(child, 0)[1] == 0
    with open("page.txt") as printed:
        return printed.read()


with open("pack.txt", "w") as pack:
    print("Hammer = 3 Stone", file=pack)
    for n in range(1, METALS + 1):
        parts = "".join(f" + Machine {part}" for part in (2 * n, 2 * n + 1) if part <= METALS)
        print(f"9 Ingot {n} = Block {n}", file=pack)
        print(f"Block {n} = 9 Ingot {n}", file=pack)
        print(f"4 Ingot {n} = Ore", file=pack)
        print(f"Plate {n} = 2 Ingot {n} + [Hammer]", file=pack)
        print(f"Machine {n} = 3 Plate {n}{parts}", file=pack)

# Each metal takes 6 ingots, which is 2 batches with 2 left over.
page = printed_page()
assert page.startswith("== 1 Machine 1 ==\n") and "\x1b" not in page
assert f"=== Raw materials ===\n* {2 * METALS:,} Ore\n* 3 Stone\n\n" in page
assert page.count("\n# ") == 3 * METALS + 1
assert page.count("\n* 2 Ingot ") == METALS

# Each machine has a saw and a file, and both are saved only if the bar is made last.
with open("pack.txt", "w") as pack:
    for n in range(1, MACHINES + 1):
        parts = "".join(f" + Machine {part}" for part in (2 * n, 2 * n + 1) if part <= MACHINES)
        print(f"Machine {n} = Pin {n} + Rod {n} + Bar {n}{parts}", file=pack)
        print(f"Pin {n} = Saw {n} + [File {n}]", file=pack)
        print(f"Rod {n} = File {n} + [Saw {n}]", file=pack)
        print(f"Bar {n} = File {n}", file=pack)
        print(f"File {n} = Ore", file=pack)

page = printed_page()
assert f"\n* {2 * MACHINES:,} Ore\n" in page and page.count("\n* 1 Saw ") == MACHINES
assert page.endswith("=== Left over ===\nNothing.\n")


def timed_page(lines):
    """Returns the page for these recipes, and the seconds of processor time that it took."""
    with open("pack.txt", "w") as pack:
        print("\n".join(lines), file=pack)
    before = resource.getrusage(resource.RUSAGE_CHILDREN).ru_utime
    page = printed_page()
    return page, resource.getrusage(resource.RUSAGE_CHILDREN).ru_utime - before


# Machine 1 takes every other machine, and each takes a plate.
machines = []
for n in range(1, MACHINES + 1):
    parts = "".join(f" + Machine {part}" for part in (2 * n, 2 * n + 1) if part <= MACHINES)
    machines += [f"Machine {n} = Plate {n}{parts}", f"Plate {n} = Ingot {n}", f"Ingot {n} = Ore"]

page, usual = timed_page(machines)
assert f"=== Raw materials ===\n* {MACHINES:,} Ore\n\n" in page

# The starting picks check each of these for a loop, with the whole pack above it or below it.
for recipes in [
    "Plate {n} = Ingot {n} + [Machine 1]",
    "Ingot {n} = Machine 1",
    "Ingot 20000 = Scrap {n}\nScrap {n} = Machine 1",
    "Spare {n} = Gem + [Machine 1]\nSpare {n} = Ore\n9 Gem = Block\nBlock = 9 Gem",
]:
    extra = [recipes.format(n=n) for n in range(1, MACHINES + 1)]
    same_page, seconds = timed_page(machines[:1] + extra + machines[1:])
    assert same_page == page
    assert seconds < 10 * usual + 1, f"{recipes!r} took {seconds:.1f} s, against {usual:.1f} s"

# By-products that thousands of steps share, containers that go round, and thousands of circles.
for recipes, bill in [
    ("Plate {n} = Tar {n} + Bar {n}\nTar {n} = 2 Slag\nBar {n} + Slag = Ore", "20,000 Ore\n* 20,000 Slag"),
    ("Plate {n} + Bucket = Milk {n}\nMilk {n} = Bucket", "1 Bucket"),
    ("Plate {n} = 4 Bar {n} + 2 Dust {n}\n4 Bar {n} + Dust {n} = Ore\nDust {n} = Bar {n}", "40,000 Ore"),
    ("Plate {n} = 9 Bar {n}\n2 Bar {n} + Bar {next} = Ore", "60,000 Ore"),
]:
    extra = [recipes.format(n=n, next=n % MACHINES + 1) for n in range(1, MACHINES + 1)]
    page, seconds = timed_page(machines[::3] + extra)
    assert f"=== Raw materials ===\n* {bill}\n\n" in page
    assert seconds < 10 * usual + 1, f"{recipes!r} took {seconds:.1f} s, against {usual:.1f} s"

# Thousands of different counts of one tool, huge counts, and rival tools beside a by-product.
for recipes, bill in [
    ("Plate {n} = Pin {n} + Rod {n}\nPin {n} = Saw\nRod {n} = [{n} Saw]", "20,000 Saw"),
    ("Plate {n} = [{n}000000000000 Mirror]", "20,000,000,000,000,000 Mirror (tool)"),
    (
        "Plate {n} = Pin {n} + Rod {n}\nPin {n} + Slag = 2 Saw {n} + [3 File {n}]\n"
        "Rod {n} = File {n} + [3 Saw {n}]\n3 File {n} = Ore\nSaw {n} = Ore",
        "120,000 Ore",  # The files are saved, so each plate takes one batch of them and 5 saws.
    ),
]:
    extra = [recipes.format(n=n) for n in range(1, MACHINES + 1)]
    page, seconds = timed_page(machines[::3] + extra)
    assert f"=== Raw materials ===\n* {bill}\n\n" in page
    assert seconds < 20 * usual + 2, f"{recipes!r} took {seconds:.1f} s, against {usual:.1f} s"

# One loop holds the whole pack, and none of its thousands of nuggets needs to be gathered.
recipes = (
    "Plate {n} = Ingot {n}\nIngot {n} = 9 Nugget {n}\n9 Nugget {n} = Ingot {n}\n"
    "Ingot {n} = Ore + [Rock {n}]\nSlab {n} = Rock {n}\n2 Rock {n} = Slab {n} + [Machine 1]"
)
page, seconds = timed_page(machines[::3] + [recipes.format(n=n) for n in range(1, MACHINES + 1)])
assert "=== Raw materials ===\n* 20,000 Ore\n" in page and "Nugget" not in page
assert seconds < 20 * usual + 2, f"the nuggets took {seconds:.1f} s, against {usual:.1f} s"

# One loop holds a long chain, written in no order, and each of its gems does need to be gathered.
recipes = "Link {n} = Link {next} + Gem {n}\n9 Gem {n} = Block {n} + [Link 1]\nBlock {n} = 9 Gem {n}"
extra = [recipes.format(n=n, next=n + 1) for n in range(1, MACHINES + 1)]
random.Random(1).shuffle(extra)
page, seconds = timed_page(["Machine 1 = Block 1"] + extra)
assert "=== Raw materials ===\n* 9 Gem 1\n\n" in page
assert seconds < 10 * usual + 1, f"the gems took {seconds:.1f} s, against {usual:.1f} s"

# Rival tools are weighed among thousands of other steps, and so are many pairs of them.
rivals = (
    "Plate {n} = Pin {n} + Rod {n} + Bolt {n}\nPin {n} = 3 Saw {n} + [5 File {n}]\n"
    "Rod {n} = 2 File {n} + [6 Saw {n}]\nBolt {n} = 2 Saw {n}\nSaw {n} + File {n} = Ore"
)
for pairs, others in [(1, 10_000), (50, 0)]:
    goal = "Machine 1 = " + " + ".join(f"Plate {n}" for n in range(pairs + others))
    extra = [f"Plate {n} = Clay" for n in range(pairs, pairs + others)]
    page, _ = timed_page([goal] + [rivals.format(n=n) for n in range(pairs)] + extra)
    assert f"\n* {8 * pairs} Ore\n\n" in page

# With far too many orders to weigh, the search gives up in time.
draw = random.Random(1)
goal = "Machine 1 = " + " + ".join(f"Plate {n}" for n in range(300))
extra = [f"Saw {n} + File {n} = Ore" for n in range(15)]
for n in range(300):
    used, tool = (f"{name} {n % 15}" for name in draw.sample(["Saw", "File", "Oven"], 2))
    extra.append(f"Plate {n} = {draw.randint(1, 3)} {used} + [{draw.randint(1, 6)} {tool}]")
_, seconds = timed_page([goal] + extra)
assert seconds < 2 * usual + 1, f"the rivals took {seconds:.1f} s, against {usual:.1f} s"
