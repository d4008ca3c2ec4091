#!/usr/bin/env python3
"""Plans a large supplier's catalog, and checks that the plans are those of the untuned program.

To keep the files for timing, give it a folder: `test/catalog.py tmp`.
"""
import hashlib
import os
import random
import subprocess
import sys

# The SHA-256 of what the program printed before it was tuned.
PLANS = {
    "": "f512105b73f5072fcba9f75f23300e3db5fe779975d88deb8e75d70c95bbb0d6",
    "--brief --min-size 3 --max-size 10 --spare 2 --duplicates 20":
        "2eeb8043522e956fc95ccc7e3102057115cadaf5b31a75c520663ae2b5639769",
}


def write_catalog(folder):
    """150,000 parts on 400 machines: 20 that everyone shares, and families of six."""
    rng = random.Random(1)
    machines = [f"MC-{number:03}" for number in range(400)]
    rng.shuffle(machines)
    loads = [0] * 400
    with open(f"{folder}/routings.csv", "w") as routings:
        routings.write("part,quantity,operation,machine,hours\n")
        for part in rng.sample(range(10**7), 150_000):
            family = 20 + 6 * rng.randrange(63)
            quantity = int(5001 ** (rng.random() ** 1.5))
            for step in range(rng.randint(4, 20)):
                draw = rng.random()
                if draw < 0.85:
                    machine = family + rng.randrange(6)
                else:
                    machine = rng.randrange(20 if draw < 0.95 else 400)
                time = rng.randint(5, 2000)
                loads[machine] += time * quantity
                routings.write(f"PN-{part:07},{quantity},{10 * step + 10},{machines[machine]},")
                routings.write(f"{time // 1000}.{time % 1000:03}\n")

    with open(f"{folder}/machines.csv", "w") as listed:
        listed.write("machine,capacity\n")
        for machine, load in zip(machines, loads):
            listed.write(f"{machine},{int(load / 1000 / rng.uniform(0.5, 1.1)) + 1}\n")


def check_speed(capacity):
    """Some duplicates come within a second or two. The limit allows for a far slower computer."""
    options = f"routings.csv --brief --max-size 7 --spare 1 --capacity {capacity}"
    plan = subprocess.check_output([os.environ["PROGRAM"], *options.split()], timeout=60)
    assert b"1. Another" in plan, options


def check_full_disk():
    """The plan is 147 MB."""
    command = [os.environ["PROGRAM"], "routings.csv", "--machines", "machines.csv"]
    with open("/dev/full", "wb") as disk:
        run = subprocess.run(command, stdout=disk, stderr=subprocess.PIPE, text=True, timeout=60)
    assert run.returncode == 3 and "the output is incomplete" in run.stderr, run


def main():
    if len(sys.argv) > 1:
        return write_catalog(sys.argv[1])

    write_catalog(".")
    for options, digest in PLANS.items():
        command = [os.environ["PROGRAM"], "--machines", "machines.csv", *options.split()]
        from_file = subprocess.check_output([*command, "routings.csv"])
        assert hashlib.sha256(from_file).hexdigest() == digest, options
        with open("routings.csv", "rb") as routings:
            assert subprocess.check_output(command, input=routings.read()) == from_file, options

    check_full_disk()

    # This overloads nearly every machine. slow/overloads.py tries other capacities.
    check_speed(1_100_000)


if __name__ == "__main__":
    main()
