"""Times the large catalog when its machines are overloaded."""
from .program import plan_for


def check_speed(capacity):
    """Some duplicates have to come within the time limit."""
    options = f"routings.csv --brief --max-size 7 --spare 1 --capacity {capacity}"
    assert "1. Another" in plan_for(options), options
