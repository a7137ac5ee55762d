#!/usr/bin/env python3
"""Divides large estates with the built program, and checks the rules against what it prints."""
import json
import os
import random
import re
import subprocess
import time


# Ways that heirs value things, given the sale price and the heir's position.
def by_taste(rng, price, heir):
    return rng.randint(0, 2 * price)


def each_on_their_own_scale(rng, price, heir):
    return price * (20 - heir) // 10


def by_the_same_appraisal(rng, price, heir):
    return price * 3 // 2


def inventory(item_count, heir_count, dollars, value=by_taste):
    rng = random.Random(item_count)
    names = [f"heir{at}" for at in range(heir_count)]
    items = [{"name": f"item{at}", "sale_price": rng.randrange(dollars)} for at in range(item_count)]
    for at in range(0, item_count - 3, 10):
        items[at]["set"] = items[at + 2]["set"] = f"set{at}"
        items[at + 3]["left_to"] = rng.choice(names)

    parts = [rng.randint(1, 4) for _ in names]
    heirs = [
        {
            "name": name,
            "share": f"{part}/{sum(parts)}",
            "cash_limit": rng.randrange(dollars // 10),
            "valuations": {item["name"]: value(rng, item["sale_price"], at) for item in items},
        }
        for at, (name, part) in enumerate(zip(names, parts))
    ]
    return {"cash": dollars // 10, "items": items, "heirs": heirs}


def many_things_wanted_by_one():
    """Forty things could pass to the second heir in countless ways, and 900 are too dear to."""
    rng = random.Random(1)
    wanted_by_both = [(10 * tens, 9 * tens) for tens in rng.sample(range(1000, 2000), 40)]
    figures = wanted_by_both + [(9000, 0)] * 900 + [(1, 1)]
    items = [{"name": f"item{at}", "sale_price": 0} for at in range(len(figures))]
    heirs = [
        {
            "name": f"heir{at}",
            "share": "1/2",
            "cash_limit": limit,
            "valuations": {item["name"]: pair[at] for item, pair in zip(items, figures)},
        }
        for at, limit in enumerate([100_000 + 900 * 2250, 10**9])
    ]
    return {"cash": 0, "items": items, "heirs": heirs}


def with_two_lots_beyond_everyone(estate):
    """The piano's winner isn't short until the cabin is sold, so the estate is searched twice."""
    estate["items"] += [{"name": name, "sale_price": 10**6} for name in ("cabin", "piano")]
    for at, heir in enumerate(estate["heirs"]):
        heir["valuations"]["cabin"] = 10**9 + (at == 0)
        heir["valuations"]["piano"] = 2 * 10**7 + (at == 1)
    return estate


def with_three_cabins_just_beyond_everyone(estate):
    """Each cabin is tried with each heir, who gives up all their other lots before it fails."""
    price = sum(item["sale_price"] for item in estate["items"]) * 6 // 100
    for name in "cabin0", "cabin1", "cabin2":
        estate["items"].append({"name": name, "sale_price": price})
        for at, heir in enumerate(estate["heirs"]):
            heir["valuations"][name] = 4 * price - at
    return estate


def on_credit(estate, yearly_limit, wait_limit):
    estate["terms"] = {"years": 30, "interest": "20%"}
    for heir in estate["heirs"]:
        heir |= {"yearly_limit": yearly_limit, "wait_limit": wait_limit}
    return estate


def run(*arguments):
    # No run should take more than about twenty seconds.
    return subprocess.check_output([os.environ["PROGRAM"], *arguments], text=True, timeout=60)


def cents(text):
    return int(re.sub("[,.]", "", text))


def printed_fates(summary):
    """Returns each item with the heir who gets it, or with "sold"."""
    fates = []
    for line in summary.split("\n\n")[0].splitlines()[1:]:
        first, second = line.split()[:2]
        if first.startswith("set"):
            set_fate = second
        else:
            fates.append((second, set_fate) if first == "-" else (first, second))
    return fates


def printed_cash(statement):
    verb, amount = re.search(r"^You (pay|receive) ([\d,]+\.\d\d)", statement, re.M).groups()
    return -cents(amount) if verb == "pay" else cents(amount)


def summary_cash(summary):
    """Returns what each heir receives, by the column of the cash table that has their figure."""
    heading, *rows = summary.split("\n\n")[1].splitlines()
    paid_in_end = heading.index("Paid in") + len("Paid in")
    return [
        cents(row.split()[-1]) * (-1 if len(row) == paid_in_end else 1)
        for row in rows
        if row.startswith("  heir")
    ]


def statement_items(statement):
    """Returns the items that a statement gives to its own heir, including the members of sets."""
    sections = statement.split("\n\n")
    own = [text for text in sections if text.startswith(("Left to you", "You receive  "))]
    return sorted(re.findall(r"item\d+", "\n".join(own)))


def divide(estate):
    with open("estate.json", "w") as file:
        json.dump(estate, file)

    start = time.monotonic()
    summary = run("divide", "estate.json")
    seconds = time.monotonic() - start
    print(f"{len(estate['items'])} items, {len(estate['heirs'])} heirs: {seconds:.1f} s")
    return summary


def check(estate, is_searched_in_full):
    summary = divide(estate)
    assert ("too many plans" not in summary) == is_searched_in_full

    listed = printed_fates(summary)
    assert sorted(name for name, _ in listed) == sorted(item["name"] for item in estate["items"])
    fates, set_fates, available = dict(listed), {}, estate["cash"]
    for item in estate["items"]:
        fate = fates[item["name"]]
        if "left_to" in item:
            assert fate == item["left_to"], item
        if "set" in item:
            assert fate == set_fates.setdefault(item["set"], fate), item
        if fate == "sold":
            available += item["sale_price"]

    # Each statement comes from a separate run, so this also shows that the runs agree.
    statements = [run("statement", "estate.json", heir["name"]) for heir in estate["heirs"]]
    cash = [printed_cash(statement) for statement in statements]
    assert sum(cash) == available * 100
    assert cash == summary_cash(summary)
    for heir, amount, statement in zip(estate["heirs"], cash, statements):
        assert -amount <= heir["cash_limit"] * 100, heir["name"]
        theirs = sorted(name for name, fate in listed if fate == heir["name"])
        assert statement_items(statement) == theirs, heir["name"]


def printed_schedule(statement):
    """Returns what an heir receives now, and each year's amount and interest. Paying is negative."""
    sign = -1 if "\nYou pay " in statement else 1
    years = re.findall(r"^  Year \d+ +(\S+) +(\S+)$", statement, re.M)
    return printed_cash(statement), [(sign * cents(a), sign * cents(b)) for a, b in years]


def check_instalments(estate):
    summary = divide(estate)
    statements = [run("statement", "estate.json", heir["name"]) for heir in estate["heirs"]]
    schedules = [printed_schedule(statement) for statement in statements]
    for heir, statement, (now, years) in zip(estate["heirs"], statements, schedules):
        later = sum(amount - interest for amount, interest in years)
        assert now + later == cents(re.search(r"^  Balance +(\S+)", statement, re.M)[1])
        assert -now <= heir["cash_limit"] * 100 and later <= heir["wait_limit"] * 100
        assert all(-amount <= heir["yearly_limit"] * 100 for amount, _ in years)

    proceeds = cents(re.search(r"^  Sale proceeds +(\S+)", summary, re.M)[1])
    assert [now for now, _ in schedules] == summary_cash(summary)
    assert sum(now for now, _ in schedules) == estate["cash"] * 100 + proceeds

    deferred = [years for _, years in schedules if years]
    assert len(deferred) > 2
    for year in range(estate["terms"]["years"]):
        assert sum(years[year][0] for years in deferred) == 0, year


def check_marked(estate):
    """Marking items has to give what deleting them and adding their prices to the cash gives."""
    # That's every set, and some single items.
    marked = [item for at, item in enumerate(estate["items"]) if "set" in item or at % 10 == 5]
    for item in marked:
        item |= {"sell": True, "sale_price": item["sale_price"] + 1}
    summary = divide(estate)

    estate["items"] = [item for item in estate["items"] if "sell" not in item]
    for item in marked:
        estate["cash"] += item["sale_price"]
        for heir in estate["heirs"]:
            del heir["valuations"][item["name"]]
    by_hand = divide(estate)

    sold = [(item["name"], "sold") for item in marked]
    assert printed_fates(summary) == printed_fates(by_hand) + sold
    assert summary_cash(summary) == summary_cash(by_hand)
    assert summary.split("\n\n")[2:] == by_hand.split("\n\n")[2:]


if __name__ == "__main__":
    check(inventory(item_count=42, heir_count=5, dollars=2000), is_searched_in_full=True)
    check(inventory(item_count=42, heir_count=5, dollars=10**13), is_searched_in_full=True)
    check(inventory(item_count=5000, heir_count=4, dollars=2000), is_searched_in_full=False)
    check(many_things_wanted_by_one(), is_searched_in_full=False)

    check_instalments(on_credit(inventory(42, 5, 10**13), 10**12, 10**15))
    check_instalments(on_credit(inventory(5000, 4, 2000), 20_000, 10**9))

    check_marked(inventory(42, 5, 10**13))
    check_marked(on_credit(inventory(10_000, 4, 2000), 20_000, 10**9))

    # However the heirs value things, the answer comes in time: at the most lots that get a full
    # search, and far beyond that.
    for value in by_taste, each_on_their_own_scale, by_the_same_appraisal:
        for item_count in 1200, 10_000:
            divide(inventory(item_count, 10, 2000, value))

    # So it does when the largest lots get every second chance.
    scaled = inventory(10_000, 10, 2000, each_on_their_own_scale)
    divide(with_three_cabins_just_beyond_everyone(scaled))

    # With credit and nobody to wait for it, the estate is divided twice.
    assert "Instalments weren't used" in divide(on_credit(inventory(10_000, 10, 2000), 1000, 0))

    slowest = with_two_lots_beyond_everyone(inventory(10_000, 10, 2000, each_on_their_own_scale))
    assert "No plan was found that avoids selling" in divide(slowest)
