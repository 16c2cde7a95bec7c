"""Starts the built server for a script, and calls it as the first manager."""
import datetime
import json
import os
import subprocess
import time
import urllib.request
import uuid

URL = os.environ["URL"]
MANAGER = {"email": "manager@example.com", "password": "a-long-password"}
browser = urllib.request.build_opener(urllib.request.HTTPCookieProcessor())


def call(export, **arguments):
    headers = {"content-type": "application/json", "idempotency-key": str(uuid.uuid4())}
    body = json.dumps(arguments).encode()
    with browser.open(urllib.request.Request(f"{URL}/_calls/{export}", body, headers)) as reply:
        return json.loads(reply.read() or "null")


def wait_for_server():
    for _ in range(300):
        try:
            return browser.open(f"{URL}/healthz").close()
        except OSError:
            time.sleep(0.1)
    raise SystemExit("The server didn't start.")


def last_two_months():
    """The newer comes first. A month may have ended during the run."""
    today = datetime.date.fromisoformat(call("pantry/kitchen")["today"])
    return [f"{day:%Y-%m}" for day in [today, today - datetime.timedelta(days=today.day)]]


def run(check):
    settings = {"ADMIN_EMAIL": MANAGER["email"], "ADMIN_PASSWORD": MANAGER["password"]}
    with subprocess.Popen([os.environ["PROGRAM"]], env=os.environ | settings) as server:
        try:
            wait_for_server()
            call("account/sign_in", **MANAGER)
            check()
        finally:
            server.terminate()
