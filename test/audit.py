#!/usr/bin/env python3
"""Runs the built program on generated shops, and recounts what it prints from the routings."""
import random
from collections import Counter

from support.audits import audit_brief, audit_cells, audit_chart, audit_overloads, audit_steps
from support.audits import audit_transfers
from support.printed import sections_of
from support.program import plan_for, run
from support.recount import hours
from support.shops import make_clogged_shop, make_shop, shuffled, to_csv, write


def audit(shop, least, most, spare, capacity):
    options = f"--min-size {least} --max-size {most} --spare {spare} --capacity {capacity}"
    result = run(options, input=to_csv(shop))
    count = len(hours(shop))
    if not any(cells * least <= count <= cells * (most - spare) for cells in range(count + 1)):
        assert result.returncode == 1 and "can't be divided" in result.stderr, result
        return Counter()

    assert result.returncode == 0, result.stderr
    cells, sections = sections_of(result.stdout)

    # The order of the rows changes nothing, and --brief only leaves things out.
    write("shuffled.csv", shuffled(random.Random(count), to_csv(shop)))
    assert plan_for(f"{options} shuffled.csv") == result.stdout
    _, brief = sections_of(plan_for(f"{options} --brief shuffled.csv"))
    audit_brief(sections["Remaining"], brief["Remaining"])
    assert brief["Worthwhile"] == [line for line in sections["Worthwhile"] if "Move" not in line]

    cell_of = audit_cells(cells, hours(shop).keys(), least, most - spare)
    audit_chart(shop, sections["Block"], cell_of, cells)
    audit_transfers(shop, sections["Remaining"], cell_of)
    audit_overloads(shop, sections.get("Overloaded", []), capacity)
    return audit_steps(shop, sections["Worthwhile"], cell_of, least, most, capacity)


def main():
    rng = random.Random(1)
    suggested = Counter()
    for _ in range(200):
        shop = make_shop(rng, rng.randint(1, 40), rng.randint(1, 80))
        least, spare = rng.randint(1, 4), rng.randint(0, 2)
        most = least + spare + rng.randint(0, 3)
        suggested += audit(shop, least, most, spare, rng.choice(sorted(hours(shop).values())))
    assert suggested["Another"] > 200 and suggested["Moving"] > 20, suggested

    # Half of this large shop's machines are overloaded.
    shop = make_shop(rng, 300, 30_000)
    assert audit(shop, 2, 6, 0, sorted(hours(shop).values())[150]) == {"Another": 5}

    # Two copies have the hours for these jobs, but one would get more than it can do, however
    # they're shared. It mustn't take long to see that.
    for large_jobs in [[2100], [1050] * 3, [401] * 9]:
        assert audit(make_clogged_shop(rng, large_jobs), 1, 7, 1, 2000) == {}

    # Here a copy has to take one of them whole, though the ceilings count only a share of its cost.
    audit(make_clogged_shop(rng, [1010] * 2, span=2), 1, 7, 1, 2000)


if __name__ == "__main__":
    main()
