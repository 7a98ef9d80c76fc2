#!/usr/bin/env python3
"""Runs the built server on data that earlier releases wrote.

old_data.tar.gz is the data folder of the build at 4a88d1c. Its admin has `boots`, which is confined
and has the pin *@bank.example, and `hats`, which closed before its shop had written.

old_moves.tar.gz is that of the build at 4f9093d, and old_moves.json has what it then answered.
Ann's `boots` was replaced twice. The second alias has closed, and its known domains are stored as
`moved`, `went_straight` and `came_late`.
"""
import json
import os
import subprocess

import server
from server import MAIL_TOKEN, call, check, log_in

HERE = os.path.dirname(os.path.abspath(__file__))


def start_on(archive):
    folder = archive.removesuffix(".tar.gz")
    os.mkdir(folder, 0o700)
    subprocess.run(["tar", "-xzf", os.path.join(HERE, archive), "-C", folder], check=True)
    server.start(DATA=folder)


def keep_a_pin_that_is_now_refused(admin):
    pin = {"sender": "*@bank.example"}
    assert call(admin, "GET", "/aliases/boots")["pins"] == ["*@bank.example"]
    assert check("*@bank.example", "boots")["reason"] == "pinned"
    assert check("x@bank.example", "boots")["reason"] == "confined"
    assert call(admin, "POST", "/aliases/boots/replace", {}, 201)["pins"] == ["*@bank.example"]
    assert call(admin, "POST", "/aliases/boots/unpin", pin)["pins"] == []
    call(admin, "POST", "/aliases/boots/pin", pin, 400)


def write_to_an_alias_that_had_closed(admin):
    assert check("orders@hats.example", "hats")["reason"] == "closed"
    known = call(admin, "POST", "/aliases/hats/reopen", {})["known"]
    assert [entry["habit"] for entry in known] == ["writes_here", "writes_here"]


def answer_as_before(ann):
    with open(os.path.join(HERE, "old_moves.json")) as file:
        bodies = json.load(file)
    for token, path in [(ann, "/aliases"), (ann, "/notices"), (MAIL_TOKEN, "/outbox")]:
        assert json.dumps(call(token, "GET", path)) == json.dumps(bodies[path]), path


def reopen_the_second_alias(ann):
    second = call(ann, "GET", "/aliases/boots")["replaced_by"].split("@")[0]
    known = call(ann, "POST", f"/aliases/{second}/reopen")["known"]
    assert {entry["domain"]: entry["habit"] for entry in known} == {
        "boots.example": "writes_here",
        "a.example": "writes_here",
        "b.example": "writes_here",
        "c.example": "expected",
    }


start_on("old_data.tar.gz")
admin = log_in("admin")
keep_a_pin_that_is_now_refused(admin)
write_to_an_alias_that_had_closed(admin)
server.stop()

start_on("old_moves.tar.gz")
ann = log_in("ann")
answer_as_before(ann)
reopen_the_second_alias(ann)
server.stop()
