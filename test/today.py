#!/usr/bin/env python3
"""Plans generated shops from today's floor, and checks what's printed against the routings."""
import random
import re
from collections import Counter

from support.audits import audit_cells, audit_chart, audit_moves, audit_second_moves
from support.audits import audit_steps, audit_transfers
from support.large_catalog import write_catalog
from support.printed import numbers, sections_of
from support.program import plan_for, run
from support.recount import fits, hours, trips
from support.shops import floor_csv, make_shop, shuffled, to_csv, write

CAPACITY = 5000


def fewest_moves(today, fixed, least, most):
    """Tries every size for each cell, today's or new. It's None if no sizes would do."""
    sizes, pinned = Counter(today.values()), Counter(today[name] for name in fixed)
    staying = {0: 0}  # for each number of machines in the cells so far
    for size, held in [(sizes[cell], pinned[cell]) for cell in sizes] + [(0, 0)] * len(today):
        choices = [planned for planned in [0, *range(least, most + 1)] if planned >= held]
        reached = [(n + p, kept + min(size, p)) for n, kept in staying.items() for p in choices]
        staying = dict(sorted(pair for pair in reached if pair[0] <= len(today)))
    return len(today) - staying[len(today)] if len(today) in staying else None


def audit(rng, shop, today, fixed, least, most, spare, limit):
    """Returns what came of it."""
    write("routings.csv", to_csv(shop))
    write("today.csv", floor_csv(today, fixed))
    sizes = f"--min-size {least} --max-size {most + spare} --spare {spare} --capacity {CAPACITY}"
    options = f"routings.csv {sizes} --today today.csv"
    options += "" if limit is None else f" --moves {limit}"
    result = run(options)
    fewest = fewest_moves(today, fixed, least, most)
    if fewest is None or (limit is not None and fewest > limit):
        if fewest_moves(today, set(), least, most) is None:
            reason = "can't be divided"
        else:
            reason = "fixed" if fewest is None else f"at least {fewest} move"
        assert (result.returncode, result.stdout) == (1, "") and reason in result.stderr, result
        return reason.split()[0]

    assert result.returncode == 0, result.stderr
    cells, sections = sections_of(result.stdout)
    lines = audit_second_moves(sections["Transfers"], sections["Worthwhile"])
    cell_of = audit_cells(cells, today.keys(), least, most)
    audit_moves(today, fixed, cells, cell_of, lines, len(today) if limit is None else limit)
    before, after = trips(shop, today), trips(shop, cell_of)
    assert fits(cell_of, least, most) and numbers(lines[0]) == [before]
    if cell_of == today:
        assert lines[1:] == ["Machines to move: none"]
    else:
        effect = f"{'adding' if after > before else 'saving'} {abs(before - after):,} trip"
        assert lines[1].startswith(f"Machines to move: {len(lines) - 3}, {effect}")
        assert after < before or not fits(today, least, most)

    for name in today:
        back = {**cell_of, name: today[name]}
        assert back == cell_of or not fits(back, least, most) or trips(shop, back) > after, name

    # Unless an idle machine needs a place in a busy cell, the plan without --today is a ceiling.
    if not fixed and limit is None and (least == 1 or today.keys() == hours(shop).keys()):
        assert after <= numbers(sections_of(plan_for(f"routings.csv {sizes}"))[1]["Remaining"][0])[0]

    write("routings.csv", shuffled(rng, to_csv(shop)))
    write("today.csv", shuffled(rng, floor_csv(today, fixed)))
    assert plan_for(options) == result.stdout
    assert sections_of(plan_for(f"{options} --brief"))[1]["Transfers"] == sections["Transfers"]

    audit_chart(shop, sections["Block"], cell_of, cells)
    audit_transfers(shop, sections["Remaining"], cell_of)

    def is_allowed(floor):
        moved = {name for name in today if floor[name] != today[name]}
        return not moved & fixed and (limit is None or len(moved) <= limit)

    audit_steps(shop, sections["Worthwhile"], cell_of, least, most + spare, CAPACITY, is_allowed)
    return "planned" if lines == sections["Transfers"] else "warned"


def check_catalog(rng):
    """Each of these takes a second or two. The limit allows for a far slower computer."""
    write_catalog(".")
    names = [f"MC-{number:03}" for number in range(400)]
    today = {name: 1 + at // 5 for at, name in enumerate(names)}
    for fixed, options, limit in [(set(), "", 400), (set(rng.sample(names, 40)), "--moves 50", 50)]:
        write("today.csv", floor_csv(today, fixed))
        cells, sections = sections_of(plan_for(f"routings.csv --brief --today today.csv {options}"))
        lines = audit_second_moves(sections["Transfers"], sections["Worthwhile"])
        audit_moves(today, fixed, cells, audit_cells(cells, names, 1, 6), lines, limit)
        assert re.match(r"Machines to move: \d+, saving", sections["Transfers"][1])


def main():
    rng = random.Random(1)
    outcomes = Counter()
    for _ in range(250):
        shop = make_shop(rng, rng.randint(1, 24), rng.randint(1, 40))
        names = [*hours(shop), *(f"M{k}0x" for k in range(rng.choice([0, 0, 1, 4])))]
        cells = rng.sample([*range(1, 40), 999_999_999], rng.randint(1, len(names)))
        today = {name: rng.choice(cells) for name in names}
        share = rng.choice([0, 0, 0.1, 0.4])
        fixed = {name for name in names if rng.random() < share}
        least = rng.choice([1, 1, 2, 3, 4])
        most, spare = least + rng.randint(0, 4), rng.randint(0, 1)
        limit = rng.choice([None, rng.randint(0, len(names))])
        outcomes[audit(rng, shop, today, fixed, least, most, spare, limit)] += 1
    assert len(outcomes) == 5 and outcomes["planned"] > 120 and outcomes["warned"] > 10, outcomes
    check_catalog(rng)


if __name__ == "__main__":
    main()
