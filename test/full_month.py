#!/usr/bin/env python3
"""Gives the built server a month of 300,050 entries, and reads every one of them in its Log."""
import time
from collections import Counter
from concurrent.futures import ThreadPoolExecutor

from built_server import call, last_two_months, run

DELIVERIES, TAKES = 50, 6_000


def fill_month():
    """Returns the ids of the newest take's entries."""
    food = call("foods/add", naming={"name": "Rice", "unit": "kg"})
    picks = []
    for number in range(DELIVERIES):
        details = {"quantity": 100_000, "use_by": "9999-12-31", "source": f"Van {number}"}
        delivery = call("deliveries/record", food={"known": food}, details=details)
        picks.append({"delivery_id": delivery, "quantity": 1})

    with ThreadPoolExecutor(8) as cooks:
        list(cooks.map(lambda _: call("shelves/take_food", picks=picks), range(TAKES - 1)))
    return call("shelves/take_food", picks=picks)


def parts_of(month):
    first = call("log/for_month", wanted=month)
    assert len(first["entries"]) == min(first["entry_count"], 10_000)
    yield first
    for part in range(2, first["part_count"] + 1):
        yield call("log/for_month", wanted=month, part=part)


def totals():
    sums = Counter()
    for month in last_two_months():
        for food in call("log/for_month", wanted=month)["totals"]:
            sums.update(delivered=food["delivered"], taken=food["taken"])
    return sums["delivered"], sums["taken"]


def check():
    newest_take = fill_month()
    started = time.monotonic()
    assert totals() == (5_000_000, 300_000)
    print(f"Opened the log in {time.monotonic() - started:.2f} s.")

    entries = [
        (entry["id"], entry["note"], entry["may_undo"])
        for month in last_two_months()
        for part in parts_of(month)
        for entry in part["entries"]
    ]
    assert len(entries) == len(set(entries)) == DELIVERIES + DELIVERIES * TAKES
    assert entries[-1][1] == "Van 0"
    assert entries[:DELIVERIES] == [(entry_id, "", True) for entry_id in reversed(newest_take)]

    for entry_id in newest_take:
        call("log/undo", id=entry_id)
    assert totals() == (5_000_000, 299_950)


run(check)
