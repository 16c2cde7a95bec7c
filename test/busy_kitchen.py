#!/usr/bin/env python3
"""Gives the built server a busy month of 100 foods and 3,000 entries, and reads it all back."""
import datetime
import json
import os
import subprocess
import time
import urllib.request
import uuid
from concurrent.futures import ThreadPoolExecutor

URL = os.environ["URL"]
MANAGER = {"email": "manager@example.com", "password": "a-long-password"}
FOODS, DELIVERIES = 100, 15
browser = urllib.request.build_opener(urllib.request.HTTPCookieProcessor())


def call(export, **arguments):
    headers = {"content-type": "application/json", "idempotency-key": str(uuid.uuid4())}
    body = json.dumps(arguments).encode()
    with browser.open(urllib.request.Request(f"{URL}/_calls/{export}", body, headers)) as reply:
        return json.loads(reply.read() or "null")


def wait_for_server():
    for _ in range(300):
        try:
            return browser.open(f"{URL}/healthz").close()
        except OSError:
            time.sleep(0.1)
    raise SystemExit("The server didn't start.")


def stock(number):
    """The food is never needed, so all that isn't taken is left over, whatever today is."""
    food = call("foods/add", naming={"name": f"Food {number}", "unit": "kg"})
    call("foods/set_weekly_need", id=food, change={"was": None, "now": 0})
    for year in range(DELIVERIES):
        details = {"quantity": 100_000, "use_by": f"{datetime.MAXYEAR - year}-12-31", "source": ""}
        delivery = call("deliveries/record", food={"known": food}, details=details)
        call("shelves/take_food", picks=[{"delivery_id": delivery, "quantity": 1}])


def check():
    call("account/sign_in", **MANAGER)
    with ThreadPoolExecutor(8) as cooks:
        list(cooks.map(stock, range(FOODS)))

    started = time.monotonic()
    stocks, log = call("pantry/all"), call("log/for_month", wanted=None)
    print(f"Read the pantry and the log in {time.monotonic() - started:.2f} s.")
    surpluses = [delivery["surplus"] for each in stocks for delivery in each["deliveries"]]
    assert surpluses == [99_999] * FOODS * DELIVERIES

    # The month may have ended during the run.
    last_month = datetime.date.fromisoformat(f"{log['month']}-01") - datetime.timedelta(days=1)
    earlier = call("log/for_month", wanted=f"{last_month:%Y-%m}")
    assert len(log["entries"] + earlier["entries"]) == FOODS * DELIVERIES * 2


settings = {"ADMIN_EMAIL": MANAGER["email"], "ADMIN_PASSWORD": MANAGER["password"]}
with subprocess.Popen([os.environ["PROGRAM"]], env=os.environ | settings) as server:
    try:
        wait_for_server()
        check()
    finally:
        server.terminate()
