#!/usr/bin/env python3
"""Plans a large supplier's catalog, and checks that the plans are those of the untuned program."""
import hashlib

from support.large_catalog import write_catalog
from support.program import plan_for

# The SHA-256 of what the program printed before it was tuned.
PLANS = {
    "": "f512105b73f5072fcba9f75f23300e3db5fe779975d88deb8e75d70c95bbb0d6",
    "--brief --min-size 3 --max-size 10 --spare 2 --duplicates 20":
        "2eeb8043522e956fc95ccc7e3102057115cadaf5b31a75c520663ae2b5639769",
}


def main():
    write_catalog(".")
    with open("routings.csv") as file:
        routings = file.read()
    for options, digest in PLANS.items():
        from_file = plan_for(f"--machines machines.csv {options} routings.csv")
        assert hashlib.sha256(from_file.encode()).hexdigest() == digest, options
        assert plan_for(f"--machines machines.csv {options}", input=routings) == from_file, options


if __name__ == "__main__":
    main()
