#!/usr/bin/env python3
"""Checks the exit code when a plan can't be written, whichever of its sections is large."""
import os
import resource
import signal

from support.large_catalog import write_catalog
from support.program import plan_for, run
from support.shops import to_csv, write

LARGE = 70_000_000  # The runtime stops a program that goes on to lose 64 MB.


def wide(name, width):
    return name.ljust(width, "x")


# Each has the options, and each part's name and machines. Long names make a large plan cheaply.
SHOPS = {
    "1 machine": ("", [("Pin", ["Saw"])]),
    "Block chart": ("", [(wide("P", 10_000), ["Saw"]), *((f"P{k}", ["Saw"]) for k in range(8000))]),
    "Remaining transfers": (
        "--max-size 1",
        [(f"P{a}", [wide(f"M{m}", 1800) for b in range(a) for m in (a, b)]) for a in range(1, 150)],
    ),
    "Worthwhile duplicates": (
        "--max-size 2 --spare 1 --today today.csv --moves 0",
        [(wide("P", 1000), ["Saw"] + ["Hone"] * 72_000)],
    ),
}


def expect_incomplete(title, result):
    message = result.stderr
    assert result.returncode == 3, (title, result.returncode, message)
    assert message.startswith("cellplan: the output is incomplete") and message.count("\n") == 1


def fill_up_after(size):
    signal.signal(signal.SIGXFSZ, signal.SIG_IGN)
    resource.setrlimit(resource.RLIMIT_FSIZE, (size, size))


def check_full_disk(title, options):
    with open("/dev/full", "wb") as disk:
        expect_incomplete(title, run(options, stdout=disk))


def check(title, options):
    plan = plan_for(options)
    [section] = [found for found in plan.split("\n\n") if found.startswith(title)]
    assert len(section) > LARGE or title == "1 machine", (title, len(section))

    check_full_disk(title, options)

    # The disk fills up early in that section, or at the plan's last byte.
    for size in [plan.index(title) + 10, len(plan) - 1]:
        with open("plan.txt", "w+") as disk:
            result = run(options, stdout=disk, preexec_fn=lambda: fill_up_after(size))
            expect_incomplete(title, result)
            disk.seek(0)
            assert disk.read() == plan[:size], title

    # A reader that goes away ends the program quietly, which a shell shows as 141.
    reader, writer = os.pipe()
    os.close(reader)
    result = run(options, stdout=writer)
    os.close(writer)
    assert (result.returncode, result.stderr) == (-signal.SIGPIPE, ""), (title, result)


def main():
    write("today.csv", "machine,cell\nSaw,1\nHone,2\n")
    for title, (options, parts) in SHOPS.items():
        shop = {part: (1, [(machine, 0) for machine in machines]) for part, machines in parts}
        write("routings.csv", to_csv(shop))
        check(title, f"routings.csv {options}")

    write_catalog(".")
    check_full_disk("the catalog's plan of 147 MB", "routings.csv --machines machines.csv")


if __name__ == "__main__":
    main()
