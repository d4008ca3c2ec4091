"""Times the large catalog when its machines are overloaded."""
import os
import subprocess


def check_speed(capacity):
    """Some duplicates come within a second or two. The limit allows for a far slower computer."""
    options = f"routings.csv --brief --max-size 7 --spare 1 --capacity {capacity}"
    plan = subprocess.check_output([os.environ["PROGRAM"], *options.split()], timeout=60)
    assert b"1. Another" in plan, options
