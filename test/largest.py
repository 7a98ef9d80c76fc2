#!/usr/bin/env python3
"""Runs the built server at its limits, on real sockets and files.

REPLACEMENTS can be raised for a longer run, as slow/largest.sh does.
"""
import http.client
import json
import os
import subprocess
import time

MAX_ALIASES = 10_000
MAX_PINS = 100
REPLACEMENTS = int(os.environ.get("REPLACEMENTS", 100))
MAIL_TOKEN = "the-mail-server-s-long-token"
PASSWORD = "a long password"
SETTINGS = {
    "ALIAS_DOMAIN": "alias.example",
    "MAIL_TOKEN": MAIL_TOKEN,
    "ADMIN_NAME": "admin",
    "ADMIN_PASSWORD": PASSWORD,
}


def start():
    global server, connection
    server = subprocess.Popen(
        [os.environ["PROGRAM"]], env=os.environ | SETTINGS,
        stdout=subprocess.PIPE, stderr=open("server.log", "a"))
    assert server.stdout.readline(), open("server.log").read()
    connection = http.client.HTTPConnection("127.0.0.1", int(os.environ["PORT"]), timeout=60)


def call(token, method, path, body=None, status=200):
    headers = {"content-type": "application/json"}
    if token:
        headers["authorization"] = f"Bearer {token}"
    connection.request(method, path, None if body is None else json.dumps(body), headers)
    response = connection.getresponse()
    text = response.read()
    assert response.status == status, (method, path, response.status, text)
    return json.loads(text) if text else None


def log_in(name):
    return call(None, "POST", "/login", {"name": name, "password": PASSWORD})["token"]


def check(sender, name):
    envelope = {"sender": sender, "recipient": f"{name}@alias.example"}
    return call(MAIL_TOKEN, "POST", "/check", envelope)


def create(token, name, forward_to, status=201):
    alias = {"name": name, "shop": "shop.example", "forward_to": forward_to}
    return call(token, "POST", "/aliases", alias, status)


def longest_domain(number):
    return f"{number:061}" + ("." + "d" * 63) * 3


def make_line_of_replacements(token):
    """Fills an alias, replaces it again and again, and returns the last one's name."""
    name = create(token, "first", "ann@home.example")["name"]
    for i in range(MAX_PINS):
        call(token, "POST", "/aliases/first/pin", {"sender": f"{'p' * 256}@{longest_domain(i)}"})
    for i in range(9):
        assert check(f"a@{longest_domain(i)}", name)["reason"] == "learned"
    for _ in range(REPLACEMENTS):
        call(token, "POST", f"/aliases/{name}/confine")
        name = call(token, "POST", f"/aliases/{name}/replace", status=201)["name"]
    return name


def run():
    admin = log_in("admin")
    call(admin, "POST", "/members", {"name": "ann", "password": PASSWORD}, 201)
    ann = log_in("ann")

    newest = make_line_of_replacements(ann)
    assert check(f"a@{longest_domain(0)}", newest)["reason"] == "known"
    assert len(call(ann, "GET", "/aliases?limit=200")["aliases"]) > 0
    assert check("a" * 60_000 + "@" + "a." * 126 + "a", newest)["accept"]

    # The rest of the quota goes on one chain of forwards. Each new link is checked for a loop by
    # following the chain, so it's built from its head, where that takes one hop.
    links = [f"link{i}" for i in range(MAX_ALIASES - REPLACEMENTS - 1)] + [newest]
    for name in links[:-1]:
        create(ann, name, "ann@work.example")
    for name, next_name in zip(links, links[1:]):
        call(ann, "PUT", f"/aliases/{name}/forward", {"forward_to": f"{next_name}@alias.example"})
    loop = {"forward_to": f"{links[0]}@alias.example"}
    assert call(ann, "PUT", f"/aliases/{newest}/forward", loop, 409)["error"] == "would_loop"
    assert create(ann, "extra", "ann@home.example", 409)["error"] == "too_many_aliases"

    server.kill()
    server.wait()
    start()
    assert check("a@shop.example", links[0])["deliver_to"] == "ann@home.example"

    call(admin, "DELETE", "/members/ann", status=204)
    deadline = time.monotonic() + 30
    while any(check("a@shop.example", name)["accept"] for name in ["first", links[0], newest]):
        assert time.monotonic() < deadline, "a removed member's aliases still take mail"
        time.sleep(0.1)
    assert create(admin, "first", "admin@home.example", 409)["error"] == "name_taken"

    server.terminate()
    assert server.wait(30) == 0


start()
try:
    run()
finally:
    server.kill()
