"""Counts trips and hours from the routings, the plain way."""
import math
from collections import Counter


def walk(shop, cell_of):
    counts = Counter()
    for quantity, routing in shop.values():
        for (source, _), (target, _) in zip(routing, routing[1:]):
            if cell_of[source] != cell_of[target]:
                counts[source, target] += quantity
    return +counts


def trips(shop, cell_of):
    return sum(walk(shop, cell_of).values())


def fits(cell_of, least, most):
    return all(least <= size <= most for size in Counter(cell_of.values()).values())


def hours(shop):
    loads = Counter()
    for quantity, routing in shop.values():
        for machine, time in routing:
            loads[machine] += quantity * time
    return Counter({machine: math.ceil(load / 100) for machine, load in loads.items()})
