#!/usr/bin/env python3
"""Runs a book of 2,000 orders and 2,000 birds through the built server.

It asks for more room, confirms the birds and closes the holiday. A second book of that size has 500
orders with a first range.
"""
import datetime
import http.client
import json
import os
import random
import subprocess
import tempfile
import time
import uuid

SIZE = 2000
LOGIN = {"email": "owner@example.com", "password": "a-long-test-password"}
headers = {"Content-Type": "application/json", "Origin": os.environ["URL"]}


def call(export, **arguments):
    connection = http.client.HTTPConnection("127.0.0.1", int(os.environ["PORT"]), timeout=60)
    keyed = {**headers, "Idempotency-Key": str(uuid.uuid4())}
    connection.request("POST", f"/_calls/{export}", json.dumps(arguments), keyed)
    reply = connection.getresponse()
    body = reply.read()
    assert reply.status == 200, (export, reply.status, body)
    if reply.getheader("Set-Cookie"):
        headers["Cookie"] = reply.getheader("Set-Cookie").split(";")[0]
    return json.loads(body or "null")


def sign_in_once_started():
    for _ in range(300):
        try:
            return call("account/sign_in", **LOGIN)
        except ConnectionRefusedError:
            time.sleep(0.1)
    raise SystemExit("The server didn't start.")


def fill_book(ranges, weights):
    day = str(datetime.date.today() + datetime.timedelta(days=7))
    shop = {"name": "Big", "price_per_pound": 4.25, "pickup": {"first": day, "last": day}}
    call("shop/save", change={"now": shop})
    for lightest, heaviest in ranges:
        wanted = {"lightest": lightest, "heaviest": heaviest}
        details = {"range": wanted, "pickup_day": day, "name": "Ann", "phone": "555-0100"}
        call("orders/write_in", details=details)
    deliver(weights)


def deliver(weights):
    birds = [{"tag": f"T{i}", "weight": weight} for i, weight in enumerate(weights)]
    for start in range(0, SIZE, 500):
        call("birds/receive", arrivals=birds[start : start + 500])


def most_that_can_be_filled(ranges, weights):
    """Uses the textbook rule, in which the order with the lowest limit takes the lightest bird."""
    free = sorted(weights)
    for lightest, heaviest in sorted(ranges, key=lambda wanted: wanted[1]):
        weight = next((it for it in free if lightest <= it <= heaviest), None)
        if weight:
            free.remove(weight)
    return len(weights) - len(free)


def ask_for_room(room, weights):
    """Sends the list, says yes for everyone on it, and returns the proposal that follows."""
    started = time.monotonic()
    plan = call("asking/preview", room=room)["plan"]
    seconds = time.monotonic() - started
    print(f"Listed {len(plan['asks'])} orders to ask in {seconds:.2f} s.")
    assert plan["asks"] and seconds < 2

    call("asking/send", seen=plan)
    for ask in plan["asks"]:
        call("asking/answer", order_id=ask["order_id"], is_yes=True)
    proposed = call("board/current")["proposed"]
    ranges = {it["id"]: ends_of(it["details"]["range"]) for it in call("orders/book")}
    assert len(proposed) == SIZE - plan["left_over_after"]
    assert len(proposed) == most_that_can_be_filled(ranges.values(), weights)
    for ask in plan["asks"][::50]:
        after_no = {**ranges, ask["order_id"]: ends_of(ask["range"])}
        assert most_that_can_be_filled(after_no.values(), weights) < len(proposed)
    return proposed


def ends_of(wanted):
    return float(wanted["lightest"]), float(wanted["heaviest"])


def check_holiday():
    draw = random.Random(1)
    ranges = [(low, low + draw.randint(1, 6)) for low in draw.choices(range(8, 22), k=SIZE)]
    weights = [draw.randint(1000, 2800) / 100 for _ in range(SIZE)]
    sign_in_once_started()
    fill_book(ranges, weights)

    started = time.monotonic()
    proposed = call("board/current")["proposed"]
    print(f"Proposed {len(proposed)} birds in {time.monotonic() - started:.2f} s.")
    assert len(proposed) == most_that_can_be_filled(ranges, weights)
    proposed = ask_for_room({"direction": "heavier", "amount": 2}, weights)

    pairings = [{"order_id": it["order"]["id"], "offer": it["offer"]} for it in proposed]
    call("sales/confirm", seen=pairings)
    tags = {order["ticket"]["tag"] for order in call("orders/book") if order.get("ticket")}
    assert len(tags) == len(proposed)

    for order in call("orders/book"):
        if order.get("ticket"):
            call("counter/collect", seen=order)
    figures = call("closing/figures")
    assert (figures["sale_count"], figures["unconfirmed_count"]) == (len(tags), SIZE - len(tags))
    started = time.monotonic()
    call("closing/close", seen=figures, removes_unconfirmed=True)
    print(f"Closed {len(tags)} sales in {time.monotonic() - started:.2f} s.")
    deliver(weights)
    assert {it["ticket"]["tag"] for it in call("orders/book") if it["stage"] == "past_sale"} == tags


def check_first_ranges():
    draw = random.Random(2)
    ranges = [(low, low + draw.randint(1, 6)) for low in draw.choices(range(12, 22), k=SIZE)]
    weights = sorted(draw.randint(800, 2200) / 100 for _ in range(SIZE))
    sign_in_once_started()
    fill_book(ranges, weights)
    plan = call("asking/preview", room={"direction": "lighter", "amount": 4})["plan"]
    call("asking/send", seen=plan)
    firsts = {ask["order_id"]: ends_of(ask["range"]) for ask in plan["asks"][: SIZE // 4]}
    assert len(firsts) == SIZE // 4
    for order_id in firsts:
        call("asking/answer", order_id=order_id, is_yes=True)

    # Some of the light birds turn out to be heavier, so not every yes is needed any more.
    for bird in call("birds/list"):
        number = int(bird["tag"][1:])
        if number < SIZE // 4 and number % 2 == 0:
            weights[number] = draw.randint(1200, 2600) / 100
            change = {"was": bird["weight"], "now": weights[number]}
            call("birds/reweigh", tag=bird["tag"], delivery_id=bird["delivery_id"], weight=change)

    started = time.monotonic()
    proposed = call("board/current")["proposed"]
    seconds = time.monotonic() - started
    print(f"Proposed {len(proposed)} birds after {len(firsts)} yeses in {seconds:.2f} s.")
    assert seconds < 1

    ranges = [ends_of(it["details"]["range"]) for it in call("orders/book")]
    assert len(proposed) == most_that_can_be_filled(ranges, weights)
    spare = [float(it["weight"]) for it in call("birds/list") if it["status"] == "spare"]
    given = {it["order"]["id"]: float(it["offer"]["weight"]) for it in proposed}
    missed = [(low, high) for key, (low, high) in firsts.items() if given.get(key, low) < low]
    print(f"{len(missed)} are in their extra room, and {len(spare)} birds are spare.")
    assert 0 < len(missed) < len(firsts) and spare
    assert not any(low <= weight <= high for low, high in missed for weight in spare)


for check in [check_holiday, check_first_ranges]:
    with tempfile.TemporaryDirectory() as data:
        settings = {"DATA": data, "ADMIN_EMAIL": LOGIN["email"], "ADMIN_PASSWORD": LOGIN["password"]}
        server = subprocess.Popen([os.environ["PROGRAM"]], env={**os.environ, **settings})
        try:
            check()
        finally:
            server.kill()
            server.wait()
