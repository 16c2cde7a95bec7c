#!/usr/bin/env python3
"""Gives the built server a busy month of 100 foods and 3,000 entries, and reads it all back."""
import datetime
import time
from concurrent.futures import ThreadPoolExecutor

from built_server import call, last_two_months, run

FOODS, DELIVERIES = 100, 15


def stock(number):
    """The food is never needed, so all that isn't taken is left over, whatever today is."""
    food = call("foods/add", naming={"name": f"Food {number}", "unit": "kg"})
    call("foods/set_weekly_need", id=food, change={"was": None, "now": 0})
    for year in range(DELIVERIES):
        details = {"quantity": 100_000, "use_by": f"{datetime.MAXYEAR - year}-12-31", "source": ""}
        delivery = call("deliveries/record", food={"known": food}, details=details)
        call("shelves/take_food", picks=[{"delivery_id": delivery, "quantity": 1}])


def check():
    with ThreadPoolExecutor(8) as cooks:
        list(cooks.map(stock, range(FOODS)))

    started = time.monotonic()
    stocks = call("pantry/all")
    logs = [call("log/for_month", wanted=month) for month in last_two_months()]
    print(f"Read the pantry and the log in {time.monotonic() - started:.2f} s.")
    surpluses = [delivery["surplus"] for each in stocks for delivery in each["deliveries"]]
    assert surpluses == [99_999] * FOODS * DELIVERIES
    assert sum(len(log["entries"]) for log in logs) == FOODS * DELIVERIES * 2


run(check)
