#!/usr/bin/env python3
"""Runs the built server at its limits, on real sockets and files.

REPLACEMENTS and LEAKS can be raised for a longer run, as slow/largest.sh does.
"""
import contextlib
import os
import time

import server
from server import MAIL_TOKEN, PASSWORD, Full, call, check, log_in

MAX_ALIASES = 10_000
MAX_PINS = 100
MAX_BLOCKS = 1000
REPLACEMENTS = int(os.environ.get("REPLACEMENTS", 100))
LEAKS = int(os.environ.get("LEAKS", 500))


def start(**settings):
    server.start(ADMIN_NAME="admin", ADMIN_PASSWORD=PASSWORD, **settings)


def create(token, name, forward_to, status=201):
    alias = {"name": name, "shop": "shop.example", "forward_to": forward_to}
    return call(token, "POST", "/aliases", alias, status)


def longest_domain(number):
    """Each has a base of its own, of two full labels."""
    return ".".join(["d" * 61, "d" * 63, f"{number:063}", "d" * 63])


def join(admin, name):
    call(admin, "POST", "/members", {"name": name, "password": PASSWORD}, 201)
    return log_in(name)


def make_line_of_replacements(token, name="first", pins=MAX_PINS, replacements=REPLACEMENTS):
    """Fills an alias, replaces it again and again, and returns the last one's name."""
    create(token, name, "ann@home.example")
    for i in range(pins):
        call(token, "POST", f"/aliases/{name}/pin", {"sender": f"{'p' * 256}@{longest_domain(i)}"})
    for i in range(9):
        assert check(f"a@{longest_domain(i)}", name)["reason"] == "learned"
    for _ in range(replacements):
        call(token, "POST", f"/aliases/{name}/confine")
        name = call(token, "POST", f"/aliases/{name}/replace", status=201)["name"]
    return name


def leak(name):
    for ending in ["co.uk", "org.uk", "com.au"]:  # These are strangers even to a new alias.
        check(f"a@{ending}", name)


def outbox():
    return call(MAIL_TOKEN, "GET", "/outbox")["notices"]


def are_retired(names):
    return all(check("a@shop.example", name)["reason"] == "retired" for name in names)


def wait_until(condition, problem):
    deadline = time.monotonic() + 30
    while True:
        with contextlib.suppress(Full):
            if condition():
                return
        assert time.monotonic() < deadline, problem
        time.sleep(0.1)


def run_at_the_limits():
    start()
    admin = log_in("admin")
    ann = join(admin, "ann")

    newest = make_line_of_replacements(ann)
    assert check(f"a@{longest_domain(0)}", newest)["reason"] == "known"
    assert len(call(ann, "GET", "/aliases?limit=200")["aliases"]) > 0
    assert check("a" * 60_000 + "@" + "a." * 126 + "a", newest)["accept"]

    # The rest of the quota goes on one chain of forwards. Each new link is checked for a loop by
    # following the chain, so it's built from its head, where that takes one hop.
    links = [f"link{i}" for i in range(MAX_ALIASES - REPLACEMENTS - 1)] + [newest]
    for name in links[:-1]:
        create(ann, name, "ann@work.example")
    for name, next_name in zip(links, links[1:]):
        call(ann, "PUT", f"/aliases/{name}/forward", {"forward_to": f"{next_name}@alias.example"})
    loop = {"forward_to": f"{links[0]}@alias.example"}
    assert call(ann, "PUT", f"/aliases/{newest}/forward", loop, 409)["error"] == "would_loop"
    assert create(ann, "extra", "ann@home.example", 409)["error"] == "too_many_aliases"

    # Each of these aliases' notices has nearly all of that chain to follow.
    for name in links[:-1][:101]:
        leak(name)

    server.kill()
    start()
    assert check("a@shop.example", links[0])["deliver_to"] == "ann@home.example"

    # The first mail to the newest alias closed the 20 before it.
    kinds = (["closed"] * 20 + ["leaked"] * (len(links) - 1))[:100]
    assert [(notice["kind"], notice["deliver_to"]) for notice in outbox()] == [
        (kind, "ann@home.example") for kind in kinds]

    call(admin, "DELETE", "/members/ann", status=204)
    wait_until(lambda: are_retired(["first", links[0], newest]),
               "a removed member's aliases still take mail")
    wait_until(lambda: not outbox(), "a removed member's notices are still in the outbox")
    assert create(admin, "first", "admin@home.example", 409)["error"] == "name_taken"

    server.stop()


def seconds_per_check(sender, name):
    """The fastest of many, over half a second.

    A shared machine has spells in which waking any process is several times as slow. Most are
    shorter than this. One may not be, so read again before blaming the server.
    """
    times = []
    until = time.monotonic() + 0.5
    while len(times) < 300 or time.monotonic() < until:
        began = time.perf_counter()
        check(sender, name)
        times.append(time.perf_counter() - began)
    return min(times)


FIRMS = [f"a@{longest_domain(i)}" for i in range(11)]


def make_firms(token):
    """Returns the name of an alias that knows the last of them."""
    for shop in ["a.example", "b.example", "c.example"]:
        for some_firms in [FIRMS[:9], FIRMS[9:]]:
            alias = {"shop": shop, "forward_to": "me@home.example"}
            name = call(token, "POST", "/aliases", alias, 201)["name"]
            for firm in some_firms:
                assert check(firm, name)["reason"] == "learned"
    return name


def make_notices(token, aliases):
    """Each alias gets `leaked`, and ten of `turned_away`."""
    for i in range(aliases):
        create(token, f"a{i}", "ann@home.example")
        leak(f"a{i}")
        for firm in FIRMS:
            check(firm, f"a{i}")


def run_with_a_long_outbox():
    start(DATA="long-outbox")
    admin = log_in("admin")
    ann = join(admin, "ann")
    name = make_firms(admin)
    before = seconds_per_check(FIRMS[-1], name)
    make_notices(ann, LEAKS)
    wait_until(lambda: seconds_per_check(FIRMS[-1], name) < 3 * before,
               "a long outbox slows /check")

    assert len(outbox()) == 100
    count, cursor = 0, ""
    while cursor is not None:
        page = call(ann, "GET", f"/notices?limit=200&from={cursor}")
        count, cursor = count + len(page["notices"]), page["next"]
    assert count == 11 * LEAKS

    call(admin, "DELETE", "/members/ann", status=204)
    wait_until(lambda: not outbox(), "a removed member's notices are still in the outbox")
    server.stop()


def run_with_the_most_strangers():
    """All that an alias keeps are recent, and each has to be looked up, and found to be a firm."""
    start(DATA="strangers")
    admin = log_in("admin")
    create(admin, "boots", "me@home.example")
    for i in range(9):
        assert check(f"a@{longest_domain(100 + i)}", "boots")["reason"] == "learned"
    for i in range(20):
        assert check(f"a@{longest_domain(i)}", "boots")["reason"] == "stranger"
        for shop in ["a.example", "b.example", "c.example"]:
            alias = {"shop": shop, "forward_to": "me@home.example"}
            check(f"a@{longest_domain(i)}", call(admin, "POST", "/aliases", alias, 201)["name"])
    spammers = ["s1.example", "s2.example", "s3.example"]
    reasons = [check(f"a@{spammer}", "boots")["reason"] for spammer in spammers]
    assert reasons == ["stranger", "stranger", "confined"]
    assert [notice["domains"] for notice in outbox()] == [spammers]

    for local, status in [("*" * 254, 200), ("*" * 65_000, 400)]:
        call(admin, "POST", "/aliases/boots/pin", {"sender": f'"{local}"@h.example'}, status)
    server.stop()


def run_with_a_full_block_list():
    start(DATA="blocks")
    admin = log_in("admin")
    create(admin, "boots", "me@home.example")

    # The last has as many parents to look up as a domain can.
    senders = ["a@shop.example", f"a@{longest_domain(MAX_BLOCKS)}", "a@" + "d." * 126 + "d"]
    before = [seconds_per_check(sender, "boots") for sender in senders]
    blocked = [longest_domain(i) for i in range(MAX_BLOCKS)]
    for domain in reversed(blocked):
        call(admin, "POST", "/blocks", {"domain": domain}, 204)
    for sender, seconds in zip(senders, before):
        wait_until(lambda: seconds_per_check(sender, "boots") < 2 * seconds,
                   "a full list of blocks slows /check")
    extra = {"domain": "spam.example"}
    assert call(admin, "POST", "/blocks", extra, 409)["error"] == "too_many_blocks"

    server.kill()
    start(DATA="blocks")
    assert call(admin, "GET", "/blocks")["domains"] == blocked
    for domain in blocked:
        assert check(f"a@{domain}", "boots")["reason"] == "blocked"
        call(admin, "DELETE", f"/blocks/{domain}", status=204)
    assert call(admin, "GET", "/blocks")["domains"] == []
    server.stop()


def fill_memory(token, name, pins):
    with contextlib.suppress(Full):
        make_line_of_replacements(token, name, pins, MAX_ALIASES - 1)
        raise AssertionError("the server never filled up")


def remove_members_from_a_full_server(memory, pins):
    """However little room is left, a removal stops the member's mail and frees what they used."""
    start(STET_MEMORY=memory, DATA=f"full-{memory}-{pins}")
    admin = log_in("admin")
    ann, bo = join(admin, "ann"), join(admin, "bo")
    newest = make_line_of_replacements(bo, "small", pins=0, replacements=2000)
    make_firms(admin)
    make_notices(bo, 30)
    fill_memory(ann, "large", pins)
    call(admin, "POST", "/blocks", {"domain": "spam.example"}, 204)
    assert check("a@spam.example", "large")["reason"] == "blocked"
    call(admin, "DELETE", "/blocks/spam.example", status=204)
    for notice in outbox():
        call(MAIL_TOKEN, "POST", f"/outbox/{notice['id']}/sent", status=204)
    assert outbox()[0]["address"] == "a9@alias.example"
    for member, names in [("bo", ["small", newest]), ("ann", ["large"])]:
        call(admin, "DELETE", f"/members/{member}", status=204)
        wait_until(lambda: are_retired(names), "a removed member's aliases still take mail")
    wait_until(lambda: not outbox(), "a removed member's notices are still in the outbox")
    wait_until(lambda: make_line_of_replacements(admin, f"t{time.time_ns()}", replacements=50),
               "the server is still full")
    server.stop()


run_at_the_limits()
run_with_a_long_outbox()
run_with_the_most_strangers()
run_with_a_full_block_list()
for memory, pins in [("64M", 20), ("64M", MAX_PINS), ("128M", MAX_PINS)]:
    remove_members_from_a_full_server(memory, pins)
