"""Writes a large supplier's catalog, as routings.csv and machines.csv.

To keep the files for timing, give it a folder: `python3 test/support/large_catalog.py tmp`.
"""
import random
import sys


def write_catalog(folder):
    """150,000 parts on 400 machines: 20 that everyone shares, and families of six."""
    rng = random.Random(1)
    machines = [f"MC-{number:03}" for number in range(400)]
    rng.shuffle(machines)
    loads = [0] * 400
    with open(f"{folder}/routings.csv", "w") as routings:
        routings.write("part,quantity,operation,machine,hours\n")
        for part in rng.sample(range(10**7), 150_000):
            family = 20 + 6 * rng.randrange(63)
            quantity = int(5001 ** (rng.random() ** 1.5))
            for step in range(rng.randint(4, 20)):
                draw = rng.random()
                if draw < 0.85:
                    machine = family + rng.randrange(6)
                else:
                    machine = rng.randrange(20 if draw < 0.95 else 400)
                time = rng.randint(5, 2000)
                loads[machine] += time * quantity
                routings.write(f"PN-{part:07},{quantity},{10 * step + 10},{machines[machine]},")
                routings.write(f"{time // 1000}.{time % 1000:03}\n")

    with open(f"{folder}/machines.csv", "w") as listed:
        listed.write("machine,capacity\n")
        for machine, load in zip(machines, loads):
            listed.write(f"{machine},{int(load / 1000 / rng.uniform(0.5, 1.1)) + 1}\n")


if __name__ == "__main__":
    write_catalog(sys.argv[1])
