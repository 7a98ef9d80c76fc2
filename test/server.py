"""Starts and calls the built server, for the scripts beside this one."""
import atexit
import http.client
import json
import os
import subprocess

MAIL_TOKEN = "the-mail-server-s-long-token"
PASSWORD = "a long password"
SETTINGS = {"ALIAS_DOMAIN": "alias.example", "MAIL_TOKEN": MAIL_TOKEN}


class Full(Exception):
    """The server has no room for a change."""


def start(**settings):
    """One server runs at a time, and it's killed if the script ends first."""
    global process, connection
    process = subprocess.Popen(
        [os.environ["PROGRAM"]], env=os.environ | SETTINGS | settings,
        stdout=subprocess.PIPE, stderr=open("server.log", "a"))
    atexit.register(process.kill)
    assert process.stdout.readline(), open("server.log").read()
    connection = http.client.HTTPConnection("127.0.0.1", int(os.environ["PORT"]), timeout=60)


def stop():
    process.terminate()
    assert process.wait(30) == 0


def kill():
    process.kill()
    process.wait()


def call(token, method, path, body=None, status=200):
    headers = {"content-type": "application/json"}
    if token:
        headers["authorization"] = f"Bearer {token}"
    connection.request(method, path, None if body is None else json.dumps(body), headers)
    response = connection.getresponse()
    text = response.read()
    if response.status == 507:
        raise Full(method, path, text)
    assert response.status == status, (method, path, response.status, text)
    return json.loads(text) if text else None


def log_in(name):
    return call(None, "POST", "/login", {"name": name, "password": PASSWORD})["token"]


def check(sender, name):
    envelope = {"sender": sender, "recipient": f"{name}@alias.example"}
    return call(MAIL_TOKEN, "POST", "/check", envelope)
