#!/usr/bin/env python3
"""Runs the built server on data that an earlier release wrote.

old_data.tar.gz is the data folder of the build at 4a88d1c. Its admin has `boots`, which is confined
and has the pin *@bank.example, and `hats`, which closed before its shop had written.
"""
import json
import os
import subprocess
import urllib.error
import urllib.request

MAIL_TOKEN = "the-mail-server-s-long-token"
SETTINGS = {"ALIAS_DOMAIN": "alias.example", "MAIL_TOKEN": MAIL_TOKEN, "DATA": "data"}
DIRECT = urllib.request.build_opener(urllib.request.ProxyHandler({}))


def call(token, path, body=None, status=200):
    """A call with a body is a POST."""
    headers = {"content-type": "application/json"}
    if token:
        headers["authorization"] = f"Bearer {token}"
    data = None if body is None else json.dumps(body).encode()
    request = urllib.request.Request(os.environ["URL"] + path, data, headers)
    try:
        response = DIRECT.open(request, timeout=60)
    except urllib.error.HTTPError as refusal:
        response = refusal
    assert response.status == status, (path, response.status, response.read())
    return json.load(response)


def reason(sender, name):
    envelope = {"sender": sender, "recipient": f"{name}@alias.example"}
    return call(MAIL_TOKEN, "/check", envelope)["reason"]


def keep_a_pin_that_is_now_refused(admin):
    pin = {"sender": "*@bank.example"}
    assert call(admin, "/aliases/boots")["pins"] == ["*@bank.example"]
    assert reason("*@bank.example", "boots") == "pinned"
    assert reason("x@bank.example", "boots") == "confined"
    assert call(admin, "/aliases/boots/replace", {}, 201)["pins"] == ["*@bank.example"]
    assert call(admin, "/aliases/boots/unpin", pin)["pins"] == []
    call(admin, "/aliases/boots/pin", pin, 400)


def write_to_an_alias_that_had_closed(admin):
    assert reason("orders@hats.example", "hats") == "closed"
    known = call(admin, "/aliases/hats/reopen", {})["known"]
    assert [entry["habit"] for entry in known] == ["writes_here", "writes_here"]


os.mkdir("data", 0o700)
archive = os.path.join(os.path.dirname(os.path.abspath(__file__)), "old_data.tar.gz")
subprocess.run(["tar", "-xzf", archive, "-C", "data"], check=True)
server = subprocess.Popen(
    [os.environ["PROGRAM"]], env=os.environ | SETTINGS,
    stdout=subprocess.PIPE, stderr=open("server.log", "a"))
try:
    assert server.stdout.readline(), open("server.log").read()
    token = call(None, "/login", {"name": "admin", "password": "a long password"})["token"]
    keep_a_pin_that_is_now_refused(token)
    write_to_an_alias_that_had_closed(token)
finally:
    server.kill()
