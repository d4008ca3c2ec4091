#!/usr/bin/env python3
"""Plans a large supplier's catalog, and checks that the plans are those of the untuned program."""
import hashlib
import os
import subprocess

from support.large_catalog import write_catalog
from support.overloads import check_speed

# The SHA-256 of what the program printed before it was tuned.
PLANS = {
    "": "f512105b73f5072fcba9f75f23300e3db5fe779975d88deb8e75d70c95bbb0d6",
    "--brief --min-size 3 --max-size 10 --spare 2 --duplicates 20":
        "2eeb8043522e956fc95ccc7e3102057115cadaf5b31a75c520663ae2b5639769",
}


def check_full_disk():
    """The plan is 147 MB."""
    command = [os.environ["PROGRAM"], "routings.csv", "--machines", "machines.csv"]
    with open("/dev/full", "wb") as disk:
        run = subprocess.run(command, stdout=disk, stderr=subprocess.PIPE, text=True, timeout=60)
    assert run.returncode == 3 and "the output is incomplete" in run.stderr, run


def main():
    write_catalog(".")
    for options, digest in PLANS.items():
        command = [os.environ["PROGRAM"], "--machines", "machines.csv", *options.split()]
        from_file = subprocess.check_output([*command, "routings.csv"])
        assert hashlib.sha256(from_file).hexdigest() == digest, options
        with open("routings.csv", "rb") as routings:
            assert subprocess.check_output(command, input=routings.read()) == from_file, options

    check_full_disk()

    # This overloads nearly every machine. slow/overloads.py tries other capacities.
    check_speed(1_100_000)


if __name__ == "__main__":
    main()
