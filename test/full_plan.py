#!/usr/bin/env python3
"""Gives the built server a year of the largest meals, with skips, closed dates and takes."""
import datetime
import time
import urllib.error
from concurrent.futures import ThreadPoolExecutor

from built_server import call, run

FOODS, DELIVERIES, MEALS_A_DAY, WEEKLY_MEALS, AMOUNT = 20, 15, 3, 70, 100_000
TAKES_A_MEAL = 10


def add_meal(foods, day, is_weekly=False, amount=AMOUNT, name="é" * 60):
    lines = [{"id": food, "food_id": food, "amount": amount} for food in foods]
    details = {"name": name, "date": str(day), "is_weekly": is_weekly, "lines": lines}
    return call("meals/add", details=details, shown_units={food: "kg" for food in foods})


def is_refused(*arguments, **options):
    try:
        add_meal(*arguments, **options)
    except urllib.error.HTTPError as refusal:
        return refusal.code == 400
    return False


def timed(export, **arguments):
    started = time.monotonic()
    reply = call(export, **arguments)
    print(f"{export} took {time.monotonic() - started:.2f} s.")
    return reply


def check():
    *foods, extra = [call("foods/add", naming={"name": f"Food {n}"}) for n in range(FOODS + 1)]
    for food in foods * DELIVERIES:
        details = {"quantity": AMOUNT, "use_by": "9999-12-31"}
        call("deliveries/record", food={"known": food}, details=details)

    # These start tomorrow, since midnight may pass during the run.
    today = datetime.date.fromisoformat(call("pantry/kitchen")["today"])
    days = [today + datetime.timedelta(days=ahead) for ahead in range(1, 366)]

    # A scene can't send these, which don't fit the types.
    assert is_refused([], days[0]) and is_refused(foods + [extra], days[0])
    assert all(is_refused(foods, days[0], amount=amount) for amount in [0, AMOUNT + 1])
    assert all(is_refused(foods, days[0], name=name) for name in [" ", "é" * 61])

    def add_weekly(number):
        meal = add_meal(foods, days[number % 7], is_weekly=True)
        for day in days[number % 7 :: 14]:
            call("meals/skip", id=meal, date=str(day))

    with ThreadPoolExecutor(8) as managers:
        list(managers.map(lambda day: add_meal(foods, day), days * MEALS_A_DAY))
        list(managers.map(add_weekly, range(WEEKLY_MEALS)))
    timed("closed_dates/close", first=str(days[14]), last=str(days[-1]))

    for first, meals_short in [
        (days[0], 7 * MEALS_A_DAY - DELIVERIES),
        (days[7], 7 * MEALS_A_DAY + WEEKLY_MEALS),
        ("9999-12-25", WEEKLY_MEALS),
    ]:
        short_foods = timed("plan/week", wanted=str(first))["short_foods"]
        assert [food["total"] for food in short_foods] == [meals_short * AMOUNT] * FOODS
    assert call("plan/week", wanted=str(days[21]))["short_foods"] == []
    first_short_days = [each.get("first_short_day") for each in timed("pantry/all")]
    assert first_short_days.count(str(days[5])) == FOODS
    meals = timed("pantry/one", food_id=foods[0])["plan"]["meals"]
    assert len(meals) == len(days) * MEALS_A_DAY + WEEKLY_MEALS
    take_for_meals(foods, days)


def take_for_meals(foods, days):
    """Logs 60,000 entries, for each food of each meal of the second and third days."""
    takes = [
        (stock["deliveries"][0]["id"], meal["day"])
        for stock in call("pantry/all")
        for meal in stock["offered_meals"]
        if meal["day"]["date"] in [str(day) for day in days[1:3]]
    ]
    assert len(takes) == len(foods) * 2 * MEALS_A_DAY

    def take(delivery, meal):
        picks = [{"delivery_id": delivery, "quantity": 1}] * 50
        call("shelves/take_food", picks=picks, for_meal=meal, shown_unit="kg")

    with ThreadPoolExecutor(8) as cooks:
        list(cooks.map(lambda each: take(*each), takes * TAKES_A_MEAL))

    week = timed("plan/week", wanted=str(days[0]))
    taken = [each["quantity"] for food in week["foods"] for each in food["takes"]]
    assert taken == [50 * TAKES_A_MEAL] * len(takes)
    short = (7 * MEALS_A_DAY - DELIVERIES) * AMOUNT
    assert [food["total"] for food in week["short_foods"]] == [short] * FOODS
    needs = [meal["needed"] for each in timed("pantry/all") for meal in each["offered_meals"]]
    assert needs.count(AMOUNT - 50 * TAKES_A_MEAL) == len(takes)
    correct_dates({delivery for delivery, _ in takes}, days, len(takes))


def correct_dates(deliveries, days, take_count):
    """What was taken for the third day's meals then doesn't last, which is half of it."""
    was = {"quantity": AMOUNT, "use_by": "9999-12-31", "source": ""}
    for delivery in deliveries:
        change = {"was": was, "now": was | {"use_by": str(days[1])}}
        call("deliveries/correct", id=delivery, change=change, shown_unit="kg")

    week = timed("plan/week", wanted=str(days[0]))
    takes = [each for food in week["foods"] for each in food["takes"]]
    assert len(takes) == take_count
    for each in takes:
        lasting = 50 * TAKES_A_MEAL if each["date"] == str(days[1]) else 0
        assert (each["quantity"], each["not_lasting"]) == (lasting, 50 * TAKES_A_MEAL - lasting)


run(check)
