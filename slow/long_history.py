#!/usr/bin/env python3
"""Times Practice and Team for 30 cashiers with 10,000 answers each, on 300 items.

Saving the answers takes about 20 minutes. Run it in an empty folder, with PROGRAM, PORT and URL set
as for a script in test/.
"""
import os
import sys
import time
from concurrent.futures import ThreadPoolExecutor

sys.path.insert(0, os.path.join(os.path.dirname(os.path.abspath(__file__)), "..", "test"))
from full_store import hire, signed_in, with_server

ITEMS = 300
CASHIERS = 30
ANSWERS = 10_000


def practice(cashier, items):
    """Every answer is right, so the items are learned in threes and then reviewed in turn."""
    learning = [item for first in range(0, ITEMS, 3) for item in items[first : first + 3] * 2]
    for done in range(ANSWERS):
        item = learning[done] if done < len(learning) else items[done % ITEMS]
        prompt = {"number": done + 1, "item_id": item["id"], "name": item["name"]}
        cashier.call("drill/answer", prompt=prompt, typed=item["code"])


def seconds(work):
    start = time.monotonic()
    work()
    return time.monotonic() - start


def check_long_history():
    admin = signed_in("admin@example.com")
    rows = [{"name": f"Item {i}", "code": f"{4000 + i}", "weekly_sales": 5000 - i} for i in range(ITEMS)]
    admin.call("produce/import_rows", seen=[], rows=rows)
    items = admin.call("produce/list")
    codes = {item["name"]: item["code"] for item in items}
    cashiers = [hire(admin, number) for number in range(CASHIERS)]
    with ThreadPoolExecutor(CASHIERS) as pool:
        list(pool.map(lambda it: practice(it, items), cashiers))

    def answer_one():
        prompt = cashiers[0].call("drill/current")["prompt"]
        cashiers[0].call("drill/answer", prompt=prompt, typed=codes[prompt["name"]])

    # The cashier practices while Team is being opened, since one mustn't hold up the other.
    with ThreadPoolExecutor(1) as pool:
        openings = [pool.submit(seconds, lambda: admin.call("team/overview")) for _ in range(10)]
        answers = []
        while not openings[-1].done():
            answers.append(seconds(answer_one))

    team = max(opening.result() for opening in openings)
    print(f"the slowest Team: {team:.3f} s, and the slowest prompt and answer: {max(answers):.3f} s")
    assert team < 1 and max(answers) < 0.1


with_server(check_long_history)
