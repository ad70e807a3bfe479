#!/usr/bin/env python3
"""Runs packs of up to some 140,000 recipes through the built program, on a terminal.

Each check writes its own packs, prints the page for Machine 1, and looks at the bill or the time.
A time is judged against that of a plain pack, so that it doesn't matter how fast the computer is.
"""
import fcntl
import os
import pty
import random
import resource
import signal
import struct
import termios
from typing import NamedTuple

MACHINES = 20_000
NUMBERS = range(1, MACHINES + 1)


class Run(NamedTuple):
    page: str
    seconds: float  # of processor time


def printed_page():
    """Returns the page for Machine 1 in pack.txt, which the program sends to a file."""
    child, terminal = pty.fork()
    if child == 0:
        fcntl.ioctl(0, termios.TIOCSWINSZ, struct.pack("4H", 24, 80, 0, 0))
        os.dup2(os.open("page.txt", os.O_WRONLY | os.O_CREAT | os.O_TRUNC), 1)
        os.execl(os.environ["PROGRAM"], "craft", "pack.txt")

    signal.alarm(60)
    screen = b""
    while b"Find an item" not in screen:
        screen += os.read(terminal, 65536)
    os.write(terminal, b"machine 1\rwp")

    # The program can't end while the terminal's buffer is full. Linux reports the end as an error.
    try:
        while os.read(terminal, 65536):
            pass
    except OSError:
        pass
    assert os.waitpid(child, 0)[1] == 0
    with open("page.txt") as printed:
        return printed.read()


def run_pack(lines):
    with open("pack.txt", "w") as pack:
        print("\n".join(lines), file=pack)
    before = resource.getrusage(resource.RUSAGE_CHILDREN).ru_utime
    page = printed_page()
    return Run(page, resource.getrusage(resource.RUSAGE_CHILDREN).ru_utime - before)


def expect_bill(run, bill):
    assert f"=== Raw materials ===\n* {bill}\n\n" in run.page, f"the bill isn't {bill!r}"


def expect_in_time(name, run, plain, times=10, plus_seconds=1):
    assert run.seconds < times * plain.seconds + plus_seconds, (
        f"{name!r} took {run.seconds:.1f} s, against {plain.seconds:.1f} s"
    )


def for_each_machine(recipes):
    """Repeats the recipes for each {n}. {next} goes round in a ring.

    {parts} adds up to two more machines, so that Machine 1 takes all the others.
    """
    def parts(n):
        return "".join(f" + Machine {part}" for part in (2 * n, 2 * n + 1) if part <= MACHINES)

    return [recipes.format(n=n, next=n % MACHINES + 1, parts=parts(n)) for n in NUMBERS]


def machines_with_plates(recipes):
    """Each machine takes a plate, which these recipes make."""
    return for_each_machine("Machine {n} = Plate {n}{parts}") + for_each_machine(recipes)


def one_machine(plates):
    return "Machine 1 = " + " + ".join(f"Plate {n}" for n in range(plates))


def plain_pack():
    recipes = "Machine {n} = Plate {n}{parts}\nPlate {n} = Ingot {n}\nIngot {n} = Ore"
    return "\n".join(for_each_machine(recipes)).splitlines()


def check_metals():
    """Each metal can be recycled, and takes 6 ingots, which is 2 batches with 2 left over."""
    recipes = (
        "9 Ingot {n} = Block {n}\nBlock {n} = 9 Ingot {n}\n4 Ingot {n} = Ore\n"
        "Plate {n} = 2 Ingot {n} + [Hammer]\nMachine {n} = 3 Plate {n}{parts}"
    )
    run = run_pack(["Hammer = 3 Stone"] + for_each_machine(recipes))
    assert run.page.startswith("== 1 Machine 1 ==\n") and "\x1b" not in run.page
    expect_bill(run, f"{2 * MACHINES:,} Ore\n* 3 Stone")
    assert run.page.count("\n# ") == 3 * MACHINES + 1
    assert run.page.count("\n* 2 Ingot ") == MACHINES


def check_saved_tools():
    """Each machine has a saw and a file, and both are saved only if the bar is made last."""
    recipes = (
        "Machine {n} = Pin {n} + Rod {n} + Bar {n}{parts}\nPin {n} = Saw {n} + [File {n}]\n"
        "Rod {n} = File {n} + [Saw {n}]\nBar {n} = File {n}\nFile {n} = Ore"
    )
    page = run_pack(for_each_machine(recipes)).page
    assert f"\n* {2 * MACHINES:,} Ore\n" in page and page.count("\n* 1 Saw ") == MACHINES
    assert page.endswith("=== Left over ===\nNothing.\n")


def check_unpicked_loops(plain):
    """The starting picks check each of these for a loop, with the whole pack above or below."""
    first, *rest = plain_pack()
    for recipes in [
        "Plate {n} = Ingot {n} + [Machine 1]",
        "Ingot {n} = Machine 1",
        "Ingot 20000 = Scrap {n}\nScrap {n} = Machine 1",
        "Spare {n} = Gem + [Machine 1]\nSpare {n} = Ore\n9 Gem = Block\nBlock = 9 Gem",
    ]:
        run = run_pack([first] + for_each_machine(recipes) + rest)
        assert run.page == plain.page
        expect_in_time(recipes, run, plain)


def check_by_products(plain):
    """Thousands of steps share a by-product, pass a container round, or make circles."""
    for recipes, bill in [
        (
            "Plate {n} = Tar {n} + Bar {n}\nTar {n} = 2 Slag\nBar {n} + Slag = Ore",
            "20,000 Ore\n* 20,000 Slag",
        ),
        ("Plate {n} + Bucket = Milk {n}\nMilk {n} = Bucket", "1 Bucket"),
        (
            "Plate {n} = 4 Bar {n} + 2 Dust {n}\n4 Bar {n} + Dust {n} = Ore\nDust {n} = Bar {n}",
            "40,000 Ore",
        ),
        ("Plate {n} = 9 Bar {n}\n2 Bar {n} + Bar {next} = Ore", "60,000 Ore"),
    ]:
        run = run_pack(machines_with_plates(recipes))
        expect_bill(run, bill)
        expect_in_time(recipes, run, plain)


def check_tool_counts(plain):
    """One tool has thousands of different counts, or huge ones, or a rival and a by-product."""
    for recipes, bill in [
        ("Plate {n} = Pin {n} + Rod {n}\nPin {n} = Saw\nRod {n} = [{n} Saw]", "20,000 Saw"),
        ("Plate {n} = [{n}000000000000 Mirror]", "20,000,000,000,000,000 Mirror (tool)"),
        (
            "Plate {n} = Pin {n} + Rod {n}\nPin {n} + Slag = 2 Saw {n} + [3 File {n}]\n"
            "Rod {n} = File {n} + [3 Saw {n}]\n3 File {n} = Ore\nSaw {n} = Ore",
            "120,000 Ore",  # The files are saved, so a plate takes one batch of them and 5 saws.
        ),
    ]:
        run = run_pack(machines_with_plates(recipes))
        expect_bill(run, bill)
        expect_in_time(recipes, run, plain, times=20, plus_seconds=2)


def check_needless_gathering(plain):
    """One loop holds the whole pack, and none of its thousands of nuggets needs to be gathered."""
    recipes = (
        "Plate {n} = Ingot {n}\nIngot {n} = 9 Nugget {n}\n9 Nugget {n} = Ingot {n}\n"
        "Ingot {n} = Ore + [Rock {n}]\nSlab {n} = Rock {n}\n2 Rock {n} = Slab {n} + [Machine 1]"
    )
    run = run_pack(machines_with_plates(recipes))
    assert "=== Raw materials ===\n* 20,000 Ore\n" in run.page and "Nugget" not in run.page
    expect_in_time("the nuggets", run, plain, times=20, plus_seconds=2)


def check_needed_gathering(plain):
    """One loop holds a long chain, written in no order, and each of its gems has to be gathered."""
    links = [
        f"Link {n} = Link {n + 1} + Gem {n}\n"
        f"9 Gem {n} = Block {n} + [Link 1]\nBlock {n} = 9 Gem {n}"
        for n in NUMBERS
    ]
    random.Random(1).shuffle(links)
    run = run_pack(["Machine 1 = Block 1"] + links)
    expect_bill(run, "9 Gem 1")
    expect_in_time("the gems", run, plain)


def check_rivals_are_weighed():
    """Rival tools are weighed among thousands of other steps, and so are many pairs of them."""
    recipes = (
        "Plate {n} = Pin {n} + Rod {n} + Bolt {n}\nPin {n} = 3 Saw {n} + [5 File {n}]\n"
        "Rod {n} = 2 File {n} + [6 Saw {n}]\nBolt {n} = 2 Saw {n}\nSaw {n} + File {n} = Ore"
    )
    for pairs, others in [(1, 10_000), (50, 0)]:
        rivals = [recipes.format(n=n) for n in range(pairs)]
        clay = [f"Plate {n} = Clay" for n in range(pairs, pairs + others)]
        page = run_pack([one_machine(pairs + others)] + rivals + clay).page
        assert f"\n* {8 * pairs} Ore\n\n" in page


def check_search_gives_up(plain):
    """With far too many orders to weigh, the search gives up in time."""
    draw = random.Random(1)
    lines = [one_machine(300)] + [f"Saw {n} + File {n} = Ore" for n in range(15)]
    for n in range(300):
        used, tool = (f"{name} {n % 15}" for name in draw.sample(["Saw", "File", "Oven"], 2))
        lines.append(f"Plate {n} = {draw.randint(1, 3)} {used} + [{draw.randint(1, 6)} {tool}]")
    expect_in_time("the rivals", run_pack(lines), plain, times=2)


def main():
    plain = run_pack(plain_pack())
    expect_bill(plain, f"{MACHINES:,} Ore")

    check_metals()
    check_saved_tools()
    check_unpicked_loops(plain)
    check_by_products(plain)
    check_tool_counts(plain)
    check_needless_gathering(plain)
    check_needed_gathering(plain)
    check_rivals_are_weighed()
    check_search_gives_up(plain)


if __name__ == "__main__":
    main()
