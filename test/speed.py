#!/usr/bin/env python3
"""Plans the large catalog with nearly every machine overloaded, which mustn't take long.

slow/overloads.py tries other capacities.
"""
from support.large_catalog import write_catalog
from support.overloads import check_speed

write_catalog(".")
check_speed(1_100_000)
