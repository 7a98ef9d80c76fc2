#!/usr/bin/env python3
"""Runs the built server on data that an earlier release wrote.

old_data.tar.gz is the data folder of the build at 4a88d1c. Its admin has `boots`, which is confined
and has the pin *@bank.example, and `hats`, which closed before its shop had written.
"""
import os
import subprocess

import server
from server import call, check, log_in


def start_on(archive):
    folder = archive.removesuffix(".tar.gz")
    os.mkdir(folder, 0o700)
    path = os.path.join(os.path.dirname(os.path.abspath(__file__)), archive)
    subprocess.run(["tar", "-xzf", path, "-C", folder], check=True)
    server.start(DATA=folder)


def keep_a_pin_that_is_now_refused(admin):
    pin = {"sender": "*@bank.example"}
    assert call(admin, "GET", "/aliases/boots")["pins"] == ["*@bank.example"]
    assert check("*@bank.example", "boots")["reason"] == "pinned"
    assert check("x@bank.example", "boots")["reason"] == "confined"
    assert call(admin, "POST", "/aliases/boots/replace", {}, 201)["pins"] == ["*@bank.example"]
    assert call(admin, "POST", "/aliases/boots/unpin", pin)["pins"] == []
    call(admin, "POST", "/aliases/boots/pin", pin, 400)


def write_to_an_alias_that_had_closed(admin):
    assert check("orders@hats.example", "hats")["reason"] == "closed"
    known = call(admin, "POST", "/aliases/hats/reopen", {})["known"]
    assert [entry["habit"] for entry in known] == ["writes_here", "writes_here"]


start_on("old_data.tar.gz")
admin = log_in("admin")
keep_a_pin_that_is_now_refused(admin)
write_to_an_alias_that_had_closed(admin)
server.stop()
