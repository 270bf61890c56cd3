#!/usr/bin/env python3
"""Runs the built server with a full produce list, and has a team of cashiers practice at once."""
import http.cookiejar
import json
import os
import re
import subprocess
import time
import urllib.error
import urllib.request
import uuid
from concurrent.futures import ThreadPoolExecutor

ITEMS = 2000
CASHIERS = 12
ROUNDS = 4  # A round is three items, each answered twice.
URL = os.environ["URL"]


class Client:
    def __init__(self):
        cookies = urllib.request.HTTPCookieProcessor(http.cookiejar.CookieJar())
        self.opener = urllib.request.build_opener(cookies, urllib.request.ProxyHandler({}))

    def call(self, export, **arguments):
        headers = {"content-type": "application/json", "idempotency-key": str(uuid.uuid4())}
        request = urllib.request.Request(f"{URL}/_calls/{export}", json.dumps(arguments).encode(), headers)
        try:
            return json.load(self.opener.open(request, timeout=60))
        except urllib.error.HTTPError as refusal:
            raise SystemExit(f"{export} got {refusal.code}: {refusal.read()}")


def wait_for_log(pattern, count=1):
    for _ in range(600):
        with open("server.log") as log:
            found = re.findall(pattern, log.read())
        if len(found) >= count:
            return found[-1]
        time.sleep(0.05)
    raise SystemExit(f"the server never logged {pattern}")


def signed_in(email):
    client = Client()
    client.call("account/sign_in", email=email, password="a-password")
    return client


def hire(admin, number):
    email = f"cashier{number}@example.com"
    admin.call("people/invite", name=f"Cashier {number}", email=email, role="cashier")
    code = wait_for_log(r"/reset#([\w.-]+)", count=number + 1)
    Client().call("reset/set_password", code=code, password="a-password")
    return signed_in(email)


def practice(cashier, codes):
    for _ in range(6 * ROUNDS):
        prompt = cashier.call("drill/current")["prompt"]
        for is_repeat in [False, True]:
            feedback = cashier.call("drill/answer", prompt=prompt, typed=codes[prompt["name"]])
            assert feedback["is_repeat"] == is_repeat


def timed(label, work):
    start = time.monotonic()
    result = work()
    print(f"{label}: {time.monotonic() - start:.3f} s")
    return result


def check_full_store():
    admin = signed_in("admin@example.com")
    rows = [
        {"name": f"Item {i} ".ljust(60, "é"), "code": f"{i:08}", "weekly_sales": 1_000_000 - i}
        for i in range(ITEMS)
    ]
    timed("the import", lambda: admin.call("produce/import_rows", seen=[], rows=rows))

    # This is the largest request, since it has the whole list twice, and changes every code.
    items = admin.call("produce/list")
    rows = [row | {"code": "9" + row["code"][1:]} for row in rows]
    confirmed = [{"item_id": it["id"], "was": it["code"], "now": row["code"]} for it, row in zip(items, rows)]
    timed("new codes", lambda: admin.call("produce/import_rows", seen=items, rows=rows, confirmed=confirmed))

    cashiers = [hire(admin, number) for number in range(CASHIERS)]
    codes = {row["name"]: row["code"] for row in rows}
    with ThreadPoolExecutor(CASHIERS) as pool:
        timed("all the practice", lambda: list(pool.map(lambda it: practice(it, codes), cashiers)))

    timed("one prompt", lambda: cashiers[0].call("drill/current"))
    team = timed("the team", lambda: admin.call("team/overview"))
    best_sellers = sum(row["weekly_sales"] for row in rows[: 3 * ROUNDS])
    assert [it["known_sales"] for it in team["cashiers"]] == [best_sellers] * CASHIERS


def with_server(check):
    settings = {"ADMIN_EMAIL": "admin@example.com", "ADMIN_PASSWORD": "a-password", "SMTP": "log"}
    with open("server.log", "w") as output:
        server = subprocess.Popen([os.environ["PROGRAM"]], env=os.environ | settings, stdout=output, stderr=output)
    try:
        wait_for_log(r"ready \d+")
        check()
    finally:
        server.terminate()
        server.wait()


if __name__ == "__main__":
    with_server(check_full_store)
