#!/usr/bin/env python3
"""Runs the built program on generated shops, and recounts what it prints from the routings."""
import math
import os
import random
import re
import subprocess
from collections import Counter


def make_shop(rng, machine_count, part_count):
    """Returns {part: (quantity, [(machine, hundredths of an hour)])}, in loose families."""
    shop = {}
    for part in range(part_count):
        family = rng.randrange(0, machine_count, 5)
        routing = []
        for _ in range(rng.randint(1, 15)):
            offset = rng.randrange(5 if rng.random() < 0.85 else machine_count)
            routing.append((f"M{(family + offset) % machine_count}", rng.randrange(100)))
        shop[f"P{part}"] = (rng.randrange(rng.choice([10, 300, 20_000])), routing)
    return shop


def make_clogged_shop(rng, large_jobs, span=1):
    """Each of 300 machines has about 200 small visits, and jobs of these many hours. Such a job
    goes through `span` machines."""
    shop = {}
    for part in range(6000):
        routing = [(f"M{rng.randrange(300)}", rng.randint(5, 30)) for _ in range(10)]
        shop[f"P{part}"] = (rng.randint(1, 20), routing)
    for first in range(0, 300, span):
        for job, load in enumerate(large_jobs):
            shop[f"P_{first}_{job}"] = (100, [(f"M{first + k}", load) for k in range(span)])
    return shop


def to_csv(shop):
    return "part,quantity,operation,machine,hours\n" + "".join(
        f"{part},{quantity},{step},{machine},{time // 100}.{time % 100:02}\n"
        for part, (quantity, routing) in shop.items()
        for step, (machine, time) in enumerate(routing)
    )


def walk(shop, cell_of):
    counts = Counter()
    for quantity, routing in shop.values():
        for (source, _), (target, _) in zip(routing, routing[1:]):
            if cell_of[source] != cell_of[target]:
                counts[source, target] += quantity
    return +counts


def trips(shop, cell_of):
    return sum(walk(shop, cell_of).values())


def fits(cell_of, least, most):
    return all(least <= size <= most for size in Counter(cell_of.values()).values())


def hours(shop):
    loads = Counter()
    for quantity, routing in shop.values():
        for machine, time in routing:
            loads[machine] += quantity * time
    return Counter({machine: math.ceil(load / 100) for machine, load in loads.items()})


def shuffled(rng, text):
    header, *rows = text.splitlines(keepends=True)
    rng.shuffle(rows)
    return header + "".join(rows)


def numbers(line):
    return [int(digits.replace(",", "")) for digits in re.findall(r"\b\d[\d,]*", line)]


def audit_cells(shop, lines, least, most):
    cell_of = {}
    for line in lines[2:]:
        cell, _, *machines = line.replace(",", "").split()
        assert least <= len(machines) <= most, line
        for machine in machines:
            assert machine not in cell_of, line
            cell_of[machine] = int(cell)
    assert cell_of.keys() == hours(shop).keys()
    return cell_of


def audit_chart(shop, lines, cell_of, family_sizes):
    rows = [line.replace("|", "").split() for line in lines if line.startswith("P")]
    assert sorted(row[0] for row in rows) == sorted(shop)
    homes = Counter()
    for part, *marks in rows:
        marked = {machine: mark for machine, mark in zip(cell_of, marks) if mark != "."}
        assert marked.keys() == {machine for machine, _ in shop[part][1]}, part
        [home] = {cell_of[machine] for machine, mark in marked.items() if mark == "#"}
        visited = [cell_of[machine] for machine, _ in shop[part][1]]
        assert home == max(visited, key=visited.count), part  # The first wins a tie.
        homes[home] += 1
    assert homes == +family_sizes


def audit_transfers(shop, lines, cell_of):
    assert numbers(lines[0]) == [trips(shop, cell_of)]
    listed = [(tuple(re.findall(r"M\d+", line)), numbers(line)[0]) for line in lines[2:]]
    assert sorted(listed) == sorted(walk(shop, cell_of).items())


def audit_brief(full, brief):
    """The brief list is the top of the full one, and a line for the rest."""
    counts = [numbers(line)[0] for line in full[2:]]
    assert counts == sorted(counts, reverse=True)
    rest = [[f"{sum(counts[10:]):,}", "all", "others"]] if counts[10:] else []
    assert [line.split() for line in brief] == [line.split() for line in full[:12]] + rest


def audit_overloads(shop, lines, capacity):
    listed = [(line.split()[0], numbers(line)) for line in lines[2:]]
    over = [(name, [load, capacity]) for name, load in hours(shop).items() if load > capacity]
    assert sorted(listed) == sorted(over)


def audit_steps(shop, lines, cell_of, least, most, capacity, is_allowed=lambda cell_of: True):
    """Follows each move or purchase, which changes the shop. Counts the steps of each kind."""
    own = set(cell_of)

    def trips_if_moved(machine, cell):
        """It's None if the machine mustn't move there."""
        moved = {**cell_of, machine: cell}
        if machine in own and loads[machine] <= capacity:
            if fits(moved, least, most) and is_allowed(moved):
                return trips(shop, moved)

    def moves_that_might_save(count):
        """A move saves at most the trips between its machine and its new cell."""
        between = Counter()
        for (source, target), pieces in walk(shop, cell_of).items():
            between[source, cell_of[target]] += pieces
            between[target, cell_of[source]] += pieces
        return [move for move, pieces in between.items() if pieces >= count]

    steps = re.split(r"\n\d+\. ", "\n".join(lines))[1:]
    for rank, text in enumerate(steps):
        before, loads = trips(shop, cell_of), hours(shop)
        if text.startswith("Moving"):
            machine = text.split()[1]
            home, cell, saved, left = numbers(text)
            assert "\n" not in text and trips_if_moved(machine, cell) == left, text
            assert cell_of[machine] == home, text
            cell_of[machine] = cell
        else:
            cell, saved, left, copy_hours, original_hours, home = numbers(text)[:6]
            found = re.findall(r"Move (\w+), operation (\d+)", text)
            listed = [(part, int(at)) for part, at in found]
            [original] = {shop[part][1][at][0] for part, at in listed}
            if loads[original] <= capacity:
                for move in moves_that_might_save(saved):
                    if_moved = trips_if_moved(*move)
                    assert if_moved is None or if_moved > left, (text, move)

            cell_of[rank] = cell
            for part, at in listed:
                shop[part][1][at] = (rank, shop[part][1][at][1])
            loads = hours(shop)
            assert loads[rank] == copy_hours <= capacity, text
            assert loads[original] == original_hours <= capacity, text
            assert cell_of[original] == home, text

        assert saved > 0 and before - saved == left == trips(shop, cell_of), text
        assert fits(cell_of, least, most), text
    return Counter(text.split()[0] for text in steps)


def sections_of(plan):
    cells, *others = [section.splitlines() for section in plan.split("\n\n")]
    return cells, {lines[0].split()[0]: lines for lines in others}


def audit(shop, least, most, spare, capacity):
    options = f"--min-size {least} --max-size {most} --spare {spare} --capacity {capacity}"
    command = [os.environ["PROGRAM"], *options.split()]
    run = subprocess.run(command, input=to_csv(shop), capture_output=True, text=True, timeout=60)
    count = len(hours(shop))
    if not any(cells * least <= count <= cells * (most - spare) for cells in range(count + 1)):
        assert run.returncode == 1 and "can't be divided" in run.stderr, run
        return Counter()

    assert run.returncode == 0, run.stderr
    cells, sections = sections_of(run.stdout)

    # The order of the rows changes nothing, and --brief only leaves things out.
    with open("shuffled.csv", "w") as file:
        file.write(shuffled(random.Random(count), to_csv(shop)))
    assert subprocess.check_output([*command, "shuffled.csv"], text=True) == run.stdout
    brief_plan = subprocess.check_output([*command, "--brief", "shuffled.csv"], text=True)
    _, brief = sections_of(brief_plan)
    audit_brief(sections["Remaining"], brief["Remaining"])
    assert brief["Worthwhile"] == [line for line in sections["Worthwhile"] if "Move" not in line]

    cell_of = audit_cells(shop, cells, least, most - spare)
    audit_chart(shop, sections["Block"], cell_of, Counter(dict(map(numbers, cells[2:]))))
    audit_transfers(shop, sections["Remaining"], cell_of)
    audit_overloads(shop, sections.get("Overloaded", []), capacity)
    return audit_steps(shop, sections["Worthwhile"], cell_of, least, most, capacity)


def main():
    rng = random.Random(1)
    suggested = Counter()
    for _ in range(200):
        shop = make_shop(rng, rng.randint(1, 40), rng.randint(1, 80))
        least, spare = rng.randint(1, 4), rng.randint(0, 2)
        most = least + spare + rng.randint(0, 3)
        suggested += audit(shop, least, most, spare, rng.choice(sorted(hours(shop).values())))
    assert suggested["Another"] > 200 and suggested["Moving"] > 20, suggested

    # Half of this large shop's machines are overloaded.
    shop = make_shop(rng, 300, 30_000)
    assert audit(shop, 2, 6, 0, sorted(hours(shop).values())[150]) == {"Another": 5}

    # Two copies have the hours for these jobs, but one would get more than it can do, however
    # they're shared. It mustn't take long to see that.
    for large_jobs in [[2100], [1050] * 3, [401] * 9]:
        assert audit(make_clogged_shop(rng, large_jobs), 1, 7, 1, 2000) == {}

    # Here a copy has to take one of them whole, though the ceilings count only a share of its cost.
    audit(make_clogged_shop(rng, [1010] * 2, span=2), 1, 7, 1, 2000)


if __name__ == "__main__":
    main()
