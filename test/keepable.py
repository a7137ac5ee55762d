#!/usr/bin/env python3
"""Makes families who can afford to keep everything, and checks that nothing of theirs is sold.

They range from the size in the spec to far more lots than get a full search. Even the small ones
are mostly too hard for the search to finish, since the heirs all go by one appraisal.
"""
import json
import os
import random
import subprocess


def family(seed, thing_count):
    """Starts from a plan with no sales, and gives each heir a little more cash than it takes."""
    rng = random.Random(seed)
    heir_count = rng.randint(4, 6)
    parts = [rng.randint(1, 3) for _ in range(heir_count)]
    worth = {"cabin": 500 * thing_count, "piano": 9000}
    worth |= {f"thing{at}": rng.randint(20, 1500) for at in range(thing_count)}

    # One heir takes the cabin and nothing else.
    keeper, *others = rng.sample(range(heir_count), heir_count)
    taken = [0] * heir_count
    for item, dollars in worth.items():
        heir = keeper if item == "cabin" else rng.choices(others, [parts[at] for at in others])[0]
        taken[heir] += dollars

    heirs = [
        {
            "name": f"heir{at}",
            "share": f"{part}/{sum(parts)}",
            "cash_limit": max(taken[at] - sum(taken) * part // sum(parts), 0) + 500,
            "valuations": worth,
        }
        for at, part in enumerate(parts)
    ]
    items = [{"name": item, "sale_price": dollars * 7 // 10} for item, dollars in worth.items()]
    return {"cash": 0, "items": items, "heirs": heirs}


def sold_items(seed, thing_count):
    with open("family.json", "w") as file:
        json.dump(family(seed, thing_count), file)
    summary = subprocess.check_output([os.environ["PROGRAM"], "divide", "family.json"], text=True)
    return [line.split()[0] for line in summary.splitlines() if " sold " in line]


if __name__ == "__main__":
    families = [(seed, 40) for seed in range(30)]
    families += [(seed, count) for count in (999, 3000, 10_000, 30_000) for seed in range(2)]
    sales = {each: sold for each in families if (sold := sold_items(*each))}
    assert not sales, f"these were sold without need, by seed and size: {sales}"
