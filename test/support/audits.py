"""Checks each section of a printed plan against the routings."""
import re
from collections import Counter

from .printed import numbers
from .recount import fits, hours, trips, walk


def audit_cells(cells, names, least, most):
    """Returns each machine's cell, in the order that they're printed."""
    assert sorted(name for _, _, machines in cells for name in machines) == sorted(names)
    assert all(least <= len(machines) <= most for _, _, machines in cells), cells
    return {name: cell for cell, _, machines in cells for name in machines}


def audit_moves(today, fixed, cells, cell_of, lines, limit):
    moved = sorted(name for name in today if cell_of[name] != today[name])
    listed = [line.split() for line in lines[3:]]
    assert listed == [[name, str(today[name]), str(cell_of[name])] for name in moved]
    assert len(moved) <= limit and not fixed.intersection(moved)

    kept = sorted({today[name] for name in today if name not in moved})
    new = list(dict.fromkeys(cell_of[name] for name in moved if cell_of[name] not in kept))
    assert new == [max(today.values()) + 1 + at for at in range(len(new))]
    assert [cell for cell, _, _ in cells] == kept + new


def audit_second_moves(lines, steps):
    """No machine is sent to two cells without a warning. Returns the lines above the warnings."""
    first_moves = {}
    for rank, name, cell in re.findall(r"(\d+)\. Moving (\w+) .* to cell (\d+)", "\n".join(steps)):
        first_moves.setdefault(name, f"Step {rank} puts {name} in cell {cell}")
    table = [line for line in lines if not line.startswith("Step ")]
    warnings = [
        f"{first_moves[name]}, so don't move it to cell {cell} if you take that step."
        for name, _, cell in map(str.split, table[3:])
        if name in first_moves
    ]
    assert lines == table + warnings, (lines, warnings)
    return table


def audit_chart(shop, lines, cell_of, cells):
    rows = [line.replace("|", "").split() for line in lines if line.startswith("P")]
    assert sorted(row[0] for row in rows) == sorted(shop)
    homes = Counter()
    for part, *marks in rows:
        marked = {machine: mark for machine, mark in zip(cell_of, marks) if mark != "."}
        assert marked.keys() == {machine for machine, _ in shop[part][1]}, part
        [home] = {cell_of[machine] for machine, mark in marked.items() if mark == "#"}
        visited = [cell_of[machine] for machine, _ in shop[part][1]]
        assert home == max(visited, key=visited.count), part  # The first wins a tie.
        homes[home] += 1
    assert homes == {cell: parts for cell, parts, _ in cells if parts > 0}


def audit_transfers(shop, lines, cell_of):
    assert numbers(lines[0]) == [trips(shop, cell_of)]
    listed = [(tuple(re.findall(r"M\d+", line)), numbers(line)[0]) for line in lines[2:]]
    assert sorted(listed) == sorted(walk(shop, cell_of).items())


def audit_brief(full, brief):
    """The brief list is the top of the full one, and a line for the rest."""
    counts = [numbers(line)[0] for line in full[2:]]
    assert counts == sorted(counts, reverse=True)
    rest = [[f"{sum(counts[10:]):,}", "all", "others"]] if counts[10:] else []
    assert [line.split() for line in brief] == [line.split() for line in full[:12]] + rest


def audit_overloads(shop, lines, capacity):
    listed = [(line.split()[0], numbers(line)) for line in lines[2:]]
    over = [(name, [load, capacity]) for name, load in hours(shop).items() if load > capacity]
    assert sorted(listed) == sorted(over)


def audit_steps(shop, lines, cell_of, least, most, capacity, is_allowed=lambda cell_of: True):
    """Follows each move or purchase, which changes the shop. Counts the steps of each kind."""
    own = set(cell_of)

    def trips_if_moved(machine, cell):
        """It's None if the machine mustn't move there."""
        moved = {**cell_of, machine: cell}
        if machine in own and loads[machine] <= capacity:
            if fits(moved, least, most) and is_allowed(moved):
                return trips(shop, moved)

    def moves_that_might_save(count):
        """A move saves at most the trips between its machine and its new cell."""
        between = Counter()
        for (source, target), pieces in walk(shop, cell_of).items():
            between[source, cell_of[target]] += pieces
            between[target, cell_of[source]] += pieces
        return [move for move, pieces in between.items() if pieces >= count]

    steps = re.split(r"\n\d+\. ", "\n".join(lines))[1:]
    for rank, text in enumerate(steps):
        before, loads = trips(shop, cell_of), hours(shop)
        if text.startswith("Moving"):
            machine = text.split()[1]
            home, cell, saved, left = numbers(text)
            assert "\n" not in text and trips_if_moved(machine, cell) == left, text
            assert cell_of[machine] == home, text
            cell_of[machine] = cell
        else:
            cell, saved, left, copy_hours, original_hours, home = numbers(text)[:6]
            found = re.findall(r"Move (\w+), operation (\d+)", text)
            listed = [(part, int(at)) for part, at in found]
            [original] = {shop[part][1][at][0] for part, at in listed}
            if loads[original] <= capacity:
                for move in moves_that_might_save(saved):
                    if_moved = trips_if_moved(*move)
                    assert if_moved is None or if_moved > left, (text, move)

            cell_of[rank] = cell
            for part, at in listed:
                shop[part][1][at] = (rank, shop[part][1][at][1])
            loads = hours(shop)
            assert loads[rank] == copy_hours <= capacity, text
            assert loads[original] == original_hours <= capacity, text
            assert cell_of[original] == home, text

        assert saved > 0 and before - saved == left == trips(shop, cell_of), text
        assert fits(cell_of, least, most), text
    return Counter(text.split()[0] for text in steps)
