"""Draws shops, and writes them as CSV."""


def make_shop(rng, machine_count, part_count):
    """Returns {part: (quantity, [(machine, hundredths of an hour)])}, in loose families."""
    shop = {}
    for part in range(part_count):
        family = rng.randrange(0, machine_count, 5)
        routing = []
        for _ in range(rng.randint(1, 15)):
            offset = rng.randrange(5 if rng.random() < 0.85 else machine_count)
            routing.append((f"M{(family + offset) % machine_count}", rng.randrange(100)))
        shop[f"P{part}"] = (rng.randrange(rng.choice([10, 300, 20_000])), routing)
    return shop


def make_clogged_shop(rng, large_jobs, span=1):
    """Each of 300 machines has about 200 small visits, and jobs of these many hours. Such a job
    goes through `span` machines."""
    shop = {}
    for part in range(6000):
        routing = [(f"M{rng.randrange(300)}", rng.randint(5, 30)) for _ in range(10)]
        shop[f"P{part}"] = (rng.randint(1, 20), routing)
    for first in range(0, 300, span):
        for job, load in enumerate(large_jobs):
            shop[f"P_{first}_{job}"] = (100, [(f"M{first + k}", load) for k in range(span)])
    return shop


def to_csv(shop):
    return "part,quantity,operation,machine,hours\n" + "".join(
        f"{part},{quantity},{step},{machine},{time // 100}.{time % 100:02}\n"
        for part, (quantity, routing) in shop.items()
        for step, (machine, time) in enumerate(routing)
    )


def floor_csv(today, fixed):
    rows = [f"{name},{cell},{'yes' if name in fixed else ''}\n" for name, cell in today.items()]
    return "machine,cell,fixed\n" + "".join(rows)


def shuffled(rng, text):
    header, *rows = text.splitlines(keepends=True)
    rng.shuffle(rows)
    return header + "".join(rows)


def write(name, text):
    with open(name, "w") as file:
        file.write(text)
