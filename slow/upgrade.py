#!/usr/bin/env python3
"""Starts today's server on what the first version left, and reads the mail that follows.

Run it from the project's top. It builds both, the first from git's history, which takes minutes.
"""
import contextlib
import datetime
import email
import email.policy
import http.client
import json
import os
import socket
import socketserver
import subprocess
import tempfile
import threading
import time
import uuid

FIRST_VERSION = "bc6905c"
PASSWORD = "a-long-test-password"
DAY = str(datetime.date.today() + datetime.timedelta(days=7))


class Relay(socketserver.StreamRequestHandler):
    is_putting_off = False
    is_down = False
    mails = []  # each one's recipient and first line

    def handle(self):
        if Relay.is_down:
            return
        self.say("220 relay")
        for command in self.rfile:
            if command.startswith(b"RCPT") and Relay.is_putting_off:
                self.say("451 try again later")
            elif command.startswith(b"DATA"):
                self.say("354 go ahead")
                self.take_mail()
            else:
                self.say("250 ok")

    def take_mail(self):
        raw = b""
        for line in self.rfile:
            if line == b".\r\n":
                mail = email.message_from_bytes(raw, policy=email.policy.default)
                Relay.mails.append((mail["To"].split("@")[0], mail.get_content().splitlines()[0]))
                return self.say("250 taken")
            raw += line

    def say(self, answer):
        with contextlib.suppress(ConnectionError):
            self.wfile.write(f"{answer}\r\n".encode())


class Person:
    def __init__(self, name):
        self.login = {"email": f"{name}@example.com", "password": PASSWORD}
        self.headers = {"Content-Type": "application/json", "Origin": f"http://127.0.0.1:{port}"}

    def call(self, export, **arguments):
        connection = http.client.HTTPConnection("127.0.0.1", port, timeout=60)
        keyed = {**self.headers, "Idempotency-Key": str(uuid.uuid4())}
        connection.request("POST", f"/_calls/{export}", json.dumps(arguments), keyed)
        reply = connection.getresponse()
        body = reply.read()
        assert reply.status == 200, (export, reply.status, body)
        if reply.getheader("Set-Cookie"):
            self.headers["Cookie"] = reply.getheader("Set-Cookie").split(";")[0]
        return json.loads(body or "null")


@contextlib.contextmanager
def serving(program, data):
    """Runs the program until the block ends, and gives its owner."""
    owner = Person("owner")
    settings = {
        "PORT": str(port),
        "DATA": data,
        "ADMIN_EMAIL": owner.login["email"],
        "ADMIN_PASSWORD": PASSWORD,
        "SMTP": f"127.0.0.1:{relay.server_address[1]}",
        "MAIL_FROM": "shop@example.com",
        "SITE_URL": "https://shop.example",
    }
    server = subprocess.Popen([program], env={**os.environ, **settings}, stderr=subprocess.DEVNULL)
    try:
        for _ in range(300):
            with contextlib.suppress(ConnectionRefusedError):
                owner.call("account/sign_in", **owner.login)
                break
            time.sleep(0.1)
        yield owner
    finally:
        server.terminate()
        server.wait()


def new_mail(seconds=2):
    time.sleep(seconds)
    mails, Relay.mails = sorted(Relay.mails), []
    return mails


def join_and_reserve(name, lightest, heaviest):
    customer = Person(name)
    customer.call("account/join", name=name, **customer.login)
    [(_, code)] = new_mail()
    customer.call("account/join", name=name, code=code, **customer.login)
    wanted = {"lightest": lightest, "heaviest": heaviest}
    details = {"range": wanted, "pickup_day": DAY, "name": name, "phone": "555-0100"}
    customer.call("orders/reserve", details=details)


def confirm(owner, **weights):
    owner.call("birds/receive", arrivals=[{"tag": tag, "weight": it} for tag, it in weights.items()])
    proposed = owner.call("board/current")["proposed"]
    pairings = [{"order_id": it["order"]["id"], "offer": it["offer"]} for it in proposed]
    owner.call("sales/confirm", seen=pairings)


def release(owner, name, reason):
    [order] = [it for it in owner.call("orders/book") if it["details"]["name"] == name]
    owner.call("counter/release", seen=order, reason=reason)


def leave_a_release_unsent(first, data):
    """Bo is told that he has lost B, but the relay puts off Al's mail about A."""
    with serving(first, data) as owner:
        shop = {"name": "Shop", "price_per_pound": 4.25, "pickup": {"first": DAY, "last": DAY}}
        owner.call("shop/save", change={"now": shop})
        join_and_reserve("al", 10, 14)
        join_and_reserve("bo", 15, 20)
        confirm(owner, A=12, B=16)
        assert len(new_mail()) == 2
        release(owner, "bo", "unfit")
        assert new_mail() == [("bo", unfit("B"))]
        Relay.is_putting_off = True
        release(owner, "al", "unfit")
        assert new_mail() == []
    Relay.is_putting_off = False


def unfit(tag):
    return f"We're sorry, but bird {tag} wasn't fit to sell. You keep your place in the queue."


def check_release_is_mailed_once(first, today, data):
    leave_a_release_unsent(first, data)
    for owed in [[("al", unfit("A"))], []]:
        with serving(today, data):
            mails = new_mail(20)
            assert mails == owed, mails


def check_release_outlasts_the_next(first, today, data):
    leave_a_release_unsent(first, data)
    Relay.is_down = True  # A mail that's put off isn't tried again for five minutes.
    with serving(today, data) as owner:
        confirm(owner, C=13)
        release(owner, "al", "unfit")
        Relay.is_down = False
        mails = new_mail(20)
        assert mails == [("al", unfit("A")), ("al", unfit("C"))], mails


def build(folder):
    subprocess.run(["stet", "build"], cwd=folder, check=True)
    return os.path.abspath(f"{folder}/tmp/main")


with socket.create_server(("127.0.0.1", 0)) as probe:
    port = probe.getsockname()[1]

relay = socketserver.ThreadingTCPServer(("127.0.0.1", 0), Relay)
relay.daemon_threads = True
threading.Thread(target=relay.serve_forever, daemon=True).start()

with tempfile.TemporaryDirectory() as source:
    subprocess.run(f"git archive {FIRST_VERSION} | tar -x -C {source}", shell=True, check=True)
    programs = build(source), build(".")
    for check in [check_release_is_mailed_once, check_release_outlasts_the_next]:
        with tempfile.TemporaryDirectory() as data:
            check(*programs, data)
        print(f"Passed {check.__name__}.")
