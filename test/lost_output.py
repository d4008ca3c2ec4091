#!/usr/bin/env python3
"""Checks the exit code when a plan can't be written, whichever of its sections is large."""
import os
import resource
import signal
import subprocess

LARGE = 70_000_000  # The runtime stops a program that goes on to lose 64 MB.


def wide(name, width):
    return name.ljust(width, "x")


# Each has the options, and each part's name and machines. Long names make a large plan cheaply.
SHOPS = {
    "1 machine": ("", [("Pin", ["Saw"])]),
    "Block chart": ("", [(wide("P", 10_000), ["Saw"]), *((f"P{k}", ["Saw"]) for k in range(8000))]),
    "Remaining transfers": (
        "--max-size 1",
        [(f"P{a}", [wide(f"M{m}", 1800) for b in range(a) for m in (a, b)]) for a in range(1, 150)],
    ),
    "Worthwhile duplicates": (
        "--max-size 2 --spare 1 --today today.csv --moves 0",
        [(wide("P", 1000), ["Saw"] + ["Hone"] * 72_000)],
    ),
}


def run(options, **how):
    command = [os.environ["PROGRAM"], "routings.csv", *options.split()]
    return subprocess.run(command, stderr=subprocess.PIPE, timeout=60, **how)


def expect_incomplete(title, result):
    message = result.stderr.decode()
    assert result.returncode == 3, (title, result.returncode, message)
    assert message.startswith("cellplan: the output is incomplete") and message.count("\n") == 1


def fill_up_after(size):
    signal.signal(signal.SIGXFSZ, signal.SIG_IGN)
    resource.setrlimit(resource.RLIMIT_FSIZE, (size, size))


def check(title, options, parts):
    with open("routings.csv", "w") as file:
        file.write("part,quantity,operation,machine,hours\n")
        for part, machines in parts:
            file.writelines(f"{part},1,{at},{machine},0\n" for at, machine in enumerate(machines))

    plan = run(options, stdout=subprocess.PIPE, check=True).stdout
    [section] = [found for found in plan.split(b"\n\n") if found.startswith(title.encode())]
    assert len(section) > LARGE or title == "1 machine", (title, len(section))

    with open("/dev/full", "wb") as disk:
        expect_incomplete(title, run(options, stdout=disk))

    # The disk fills up early in that section, or at the plan's last byte.
    for size in [plan.index(title.encode()) + 10, len(plan) - 1]:
        with open("plan.txt", "w+b") as disk:
            result = run(options, stdout=disk, preexec_fn=lambda: fill_up_after(size))
            expect_incomplete(title, result)
            disk.seek(0)
            assert disk.read() == plan[:size], title

    # A reader that goes away ends the program quietly, which a shell shows as 141.
    reader, writer = os.pipe()
    os.close(reader)
    result = run(options, stdout=writer)
    os.close(writer)
    assert (result.returncode, result.stderr) == (-signal.SIGPIPE, b""), (title, result)


def main():
    with open("today.csv", "w") as file:
        file.write("machine,cell\nSaw,1\nHone,2\n")
    for title, (options, parts) in SHOPS.items():
        check(title, options, parts)


if __name__ == "__main__":
    main()
