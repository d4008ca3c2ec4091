#!/usr/bin/env python3
"""Times the large catalog at every level of overload. Set PROGRAM to the built program's path."""
import os
import sys
import tempfile

sys.path.insert(0, os.path.join(os.path.dirname(os.path.abspath(__file__)), "../test"))
from support.large_catalog import write_catalog
from support.overloads import check_speed

os.environ["PROGRAM"] = os.path.abspath(os.environ["PROGRAM"])
with tempfile.TemporaryDirectory() as folder:
    os.chdir(folder)
    write_catalog(".")

    # Most machines have about 1.7 million hours of work, and the shared ones 3.7 million. So this
    # goes from over twice the capacity on all but two of them, down to no overload at all.
    for capacity in [700, 800, 900, 1000, 1100, 1300, 1500, 2000, 3000, 4000]:
        check_speed(1000 * capacity)
