#!/usr/bin/env python3
# Runs the built program against the demo's firewall, over a real socket and at a large size. After
# every change it tests the samples with a matcher of its own.
import email.utils
import ipaddress
import json
import os
import pathlib
import random
import subprocess
import sys
import threading
import time

sys.dont_write_bytecode = True
sys.path.insert(0, str(pathlib.Path(__file__).resolve().parent.parent / "demo"))
from firewall import Firewall, Handler

rng = random.Random(1)


def make_rule(number):
    low = rng.randrange(1, 1000)
    return {
        "name": f"rule-{number}",
        "action": rng.choice(["allow", "deny"]),
        "protocol": rng.choice(["tcp", "udp", "any"]),
        "source": rng.choice(["any", f"192.168.{rng.randrange(4)}.0/24"]),
        "destination": f"10.0.{rng.randrange(8)}.0/24",
        "ports": f"{low}-{low + rng.randrange(1, 100)}",
    }


def make_sample(number):
    return {
        "name": f"sample-{number}",
        "protocol": rng.choice(["tcp", "udp"]),
        "source": f"192.168.{rng.randrange(4)}.1",
        "destination": f"10.0.{rng.randrange(8)}.1",
        "port": rng.randrange(1, 1100),
    }


def edited(rules, count):
    """Moves `count` rules, edits as many, and replaces as many with new ones."""
    rules = list(rules)
    for number in range(count):
        rules.insert(rng.randrange(len(rules)), rules.pop(rng.randrange(len(rules))))
        at = rng.randrange(len(rules))
        rules[at] = {**make_rule(0), "name": rules[at]["name"]}
        rules[rng.randrange(len(rules))] = make_rule(f"new-{number}")
    return rules


def matches(rule, sample):
    low, high = map(int, rule["ports"].split("-"))
    return (
        low <= sample["port"] <= high
        and rule["protocol"] in ("any", sample["protocol"])
        and all(
            rule[end] == "any" or ipaddress.ip_address(sample[end]) in ipaddress.ip_network(rule[end])
            for end in ("source", "destination")
        )
    )


def treatment(rules, sample):
    return next((rule["action"] for rule in rules if matches(rule, sample)), "deny")


class WatchedFirewall(Firewall):
    def after_change(self):
        rules = self.listing["rules"]
        self.harmed += [sample for sample, action in self.kept if treatment(rules, sample) != action]
        return self.version % 7 != 0  # Every seventh reply is lost, on a connection that's reused.


server = WatchedFirewall(int(os.environ["PORT"]), {})
threading.Thread(target=server.serve_forever, daemon=True).start()


def reorder(title, old, new, samples, max_rules, *options, stdout=subprocess.PIPE):
    server.listing = {"default": "deny", "rules": list(old), "max_rules": max_rules}
    server.version = 0
    pathlib.Path("rules.json").write_text(json.dumps(new))
    pathlib.Path("samples.json").write_text(json.dumps(samples))
    settings = {"FIREWALL_URL": os.environ["URL"], "FIREWALL_TOKEN": "placeholder-token"}
    began = time.monotonic()
    run = subprocess.run(
        [os.environ["PROGRAM"], "rules.json", "samples.json", *options],
        env={**os.environ, **settings}, stdout=stdout, stderr=subprocess.PIPE, text=True, timeout=120,
    )
    steps = [line for line in (run.stdout or "").splitlines() if line.startswith(("insert ", "remove "))]
    print(f"{title}: exit {run.returncode}, {len(steps)} steps, {time.monotonic() - began:.1f} s")
    return run.returncode, len(steps)


def test_live(title, max_rules):
    old = [make_rule(number) for number in range(200)]
    new = edited(old, 15)
    samples = [make_sample(number) for number in range(150)]
    server.kept = [(s, treatment(old, s)) for s in samples if treatment(old, s) == treatment(new, s)]
    server.harmed = []
    assert reorder(title, old, new, samples, max_rules) == (0, server.version)
    assert server.listing["rules"] == new and server.harmed == []


def test_large():
    old = [make_rule(number) for number in range(5000)]
    samples = [make_sample(number) for number in range(5000)]
    assert reorder("5,000 reversed", old, old[::-1], samples, None, "--dry-run") == (0, 4 * 4999)
    assert reorder("5,000 reversed, nearly full", old, old[::-1], samples, 5001, "--dry-run")[0] == 0
    assert reorder("5,000 edited, nearly full", old, edited(old, 300), samples, 5001, "--dry-run")[0] == 0


def test_hopeless():
    # Hundreds of rules can change in almost any order, but the last one never fits.
    old = [make_rule(number) for number in range(1000)]
    new = edited(old, 100) + [make_rule("one-too-many")]
    samples = [make_sample(number) for number in range(1000)]
    assert reorder("over the limit", old, new, samples, 1000) == (1, 0)
    assert server.version == 0


def overlapping(count):
    """Rules that alternately deny and allow, and that all match ports 1 to 2000."""
    anywhere = {"protocol": "tcp", "source": "any", "destination": "any"}
    return [
        {**anywhere, "name": f"rule-{n}", "action": ["deny", "allow"][n % 2], "ports": f"1-{2000 + n}"}
        for n in range(count)
    ]


def test_too_long(held, order):
    new = overlapping(1001)
    order(new)
    title = f"one too many, from {held:,} rules, by {order.__name__}"
    samples = [{**make_sample(port), "protocol": "tcp", "port": port} for port in range(1, 1001)]
    began = time.monotonic()
    assert reorder(title, overlapping(held), new, samples, 1000) == (1, 0)
    assert time.monotonic() - began < 5 and server.version == 0


class BusyHandler(Handler):
    """Turns away the second call with one method, in a reply whose body breaks off."""

    def parse_request(self):
        if not super().parse_request():
            return False
        server.calls.append((self.command, time.monotonic()))
        if self.command != server.busy_method or [m for m, _ in server.calls].count(self.command) != 2:
            return True
        server.refused_call = len(server.calls) - 1
        self.send_response(429)
        self.send_header("Retry-After", server.retry_after())
        self.send_header("Content-Length", "100")
        self.end_headers()
        self.close_connection = True
        return False


def test_retry_after(method, form, retry_after):
    old = [make_rule(number) for number in range(3)]
    server.RequestHandlerClass = BusyHandler
    server.kept, server.calls, server.busy_method, server.retry_after = [], [], method, retry_after
    title = f"a {method} gets Retry-After as {form}"
    assert reorder(title, old, old[:1], [], None, "--settle", "1s")[0] == 0
    (_, refused), (_, resumed) = server.calls[server.refused_call:][:2]
    assert resumed - refused >= 2 and server.listing["rules"] == old[:1]
    server.RequestHandlerClass = Handler


def test_full_disk():
    old = [make_rule(number) for number in range(3)]
    with open("/dev/full", "w") as full:
        exit_code, _ = reorder("no room for the output", old, old[::-1], [], None, stdout=full)
    assert server.version == 0 and exit_code == 3


test_live("with room", None)
test_live("one free place", 201)
test_large()
test_hopeless()
for held in (0, 500, 999, 1000, 1200):
    test_too_long(held, list.reverse)
    test_too_long(held, rng.shuffle)
for method in ("GET", "DELETE"):
    test_retry_after(method, "seconds", lambda: "2")
    test_retry_after(method, "a date", lambda: email.utils.formatdate(time.time() + 3, usegmt=True))
test_full_disk()
