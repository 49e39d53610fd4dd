#!/usr/bin/env -S python3 -B
# Runs the built program against the demo's firewall, over a real socket and at a large size. After
# every change it tests the samples with a matcher of its own.
import email.utils
import ipaddress
import random
import time
import unittest.mock

from harness import Handler, arrange, handled_by, overlapping_rules, reorder, server

rng = random.Random(1)


def make_rule(number):
    low = rng.randrange(1, 1000)
    return {
        "name": f"rule-{number}",
        "action": rng.choice(["allow", "deny"]),
        "protocol": rng.choice(["tcp", "udp", "any"]),
        "source": rng.choice(["any", f"192.168.{rng.randrange(4)}.0/24"]),
        "destination": f"10.0.{rng.randrange(8)}.0/24",
        "ports": f"{low}-{low + rng.randrange(1, 100)}",
    }


def make_sample(number):
    return {
        "name": f"sample-{number}",
        "protocol": rng.choice(["tcp", "udp"]),
        "source": f"192.168.{rng.randrange(4)}.1",
        "destination": f"10.0.{rng.randrange(8)}.1",
        "port": rng.randrange(1, 1100),
    }


def edited(rules, count):
    """Moves `count` rules, edits as many, and replaces as many with new ones."""
    rules = list(rules)
    for number in range(count):
        rules.insert(rng.randrange(len(rules)), rules.pop(rng.randrange(len(rules))))
        at = rng.randrange(len(rules))
        rules[at] = {**make_rule(0), "name": rules[at]["name"]}
        rules[rng.randrange(len(rules))] = make_rule(f"new-{number}")
    return rules


def matches(rule, sample):
    low, high = map(int, rule["ports"].split("-"))
    return (
        low <= sample["port"] <= high
        and rule["protocol"] in ("any", sample["protocol"])
        and all(
            rule[end] == "any" or ipaddress.ip_address(sample[end]) in ipaddress.ip_network(rule[end])
            for end in ("source", "destination")
        )
    )


def treatment(rules, sample):
    return next((rule["action"] for rule in rules if matches(rule, sample)), "deny")


def test_live(title, max_rules):
    old = [make_rule(number) for number in range(200)]
    new = edited(old, 15)
    samples = [make_sample(number) for number in range(150)]
    kept = [(s, treatment(old, s)) for s in samples if treatment(old, s) == treatment(new, s)]
    harmed = []

    def watch():
        harmed.extend(sample for sample, action in kept if treatment(server.listing["rules"], sample) != action)
        return server.version % 7 != 0  # Every seventh reply is lost, on a connection that's reused.

    arrange(old, new, samples, max_rules)
    with unittest.mock.patch.object(server, "after_change", watch):
        run = reorder(title)
    assert run.returncode == 0 and len(run.steps) == server.version
    assert server.listing["rules"] == new and harmed == []


def test_large():
    old = [make_rule(number) for number in range(5000)]
    samples = [make_sample(number) for number in range(5000)]

    def count_steps(title, new, max_rules):
        arrange(old, new, samples, max_rules)
        run = reorder(title, "--dry-run")
        assert run.returncode == 0
        return len(run.steps)

    assert count_steps("5,000 reversed", old[::-1], None) == 4 * 4999
    count_steps("5,000 reversed, nearly full", old[::-1], 5001)
    count_steps("5,000 edited, nearly full", edited(old, 300), 5001)


def expect_no_plan(title):
    run = reorder(title)
    assert run.returncode == 1 and run.steps == [] and server.version == 0
    return run


def test_over_the_limit():
    # The file has one rule more than the firewall can hold, so it's refused with no search.
    old = [make_rule(number) for number in range(1000)]
    new = edited(old, 100) + [make_rule("one-too-many")]
    arrange(old, new, [make_sample(number) for number in range(1000)], max_rules=1000)
    expect_no_plan("over the limit")


def test_over_the_limit_promptly(held, order):
    # These rules all match every sample, so a search would be slow.
    old, new = (overlapping_rules(count, 2000, ["deny", "allow"]) for count in (held, 1001))
    order(new)
    samples = [{**make_sample(port), "protocol": "tcp", "port": port} for port in range(1, 1001)]
    arrange(old, new, samples, max_rules=1000)
    assert expect_no_plan(f"one too many, from {held:,} rules, by {order.__name__}").seconds < 5


class BusyHandler(Handler):
    """Turns away the second call with one method, in a reply whose body breaks off."""

    def parse_request(self):
        if not super().parse_request():
            return False
        server.calls.append((self.command, time.monotonic()))
        if self.command != server.busy_method or [m for m, _ in server.calls].count(self.command) != 2:
            return True
        server.refused_call = len(server.calls) - 1
        self.send_response(429)
        self.send_header("Retry-After", server.retry_after())
        self.send_header("Content-Length", "100")
        self.end_headers()
        self.close_connection = True
        return False


def test_retry_after(method, form, retry_after):
    old = [make_rule(number) for number in range(3)]
    arrange(old, old[:1])
    server.calls, server.busy_method, server.retry_after = [], method, retry_after
    with handled_by(BusyHandler):
        assert reorder(f"a {method} gets Retry-After as {form}", "--settle", "1s").returncode == 0
    (_, refused), (_, resumed) = server.calls[server.refused_call:][:2]
    assert resumed - refused >= 2 and server.listing["rules"] == old[:1]


def test_full_disk():
    old = [make_rule(number) for number in range(3)]
    arrange(old, old[::-1])
    with open("/dev/full", "w") as full:
        run = reorder("no room for the output", stdout=full)
    assert server.version == 0 and run.returncode == 3


test_live("with room", None)
test_live("one free place", 201)
test_large()
test_over_the_limit()
for held in (0, 500, 999, 1000, 1200):
    test_over_the_limit_promptly(held, list.reverse)
    test_over_the_limit_promptly(held, rng.shuffle)
for method in ("GET", "DELETE"):
    test_retry_after(method, "seconds", lambda: "2")
    test_retry_after(method, "a date", lambda: email.utils.formatdate(time.time() + 3, usegmt=True))
test_full_disk()
