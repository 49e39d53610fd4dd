#!/usr/bin/env python3
# Times the built program's plans for 1,000 rules that overlap heavily, in a firewall that's short of
# room. Each should take a few seconds.
import itertools
import json
import os
import pathlib
import random
import subprocess
import sys
import threading
import time

sys.dont_write_bytecode = True
sys.path.insert(0, str(pathlib.Path(__file__).resolve().parent.parent / "demo"))
from firewall import Firewall

COUNT = 1000
samples = [
    {"name": f"sample-{port}", "protocol": "tcp", "source": "10.1.2.3", "destination": "10.0.0.9", "port": port}
    for port in range(1, COUNT + 1)
]
pathlib.Path("samples.json").write_text(json.dumps(samples))

server = Firewall(int(os.environ["PORT"]), {})
threading.Thread(target=server.serve_forever, daemon=True).start()


def rules(first_end, actions):
    """Rule rN is for ports 1 to first_end + N."""
    return [
        {"name": f"r{n}", "action": actions[n % len(actions)], "protocol": "tcp", "source": "any",
         "destination": "any", "ports": f"1-{first_end + n}"}
        for n in range(COUNT)
    ]


def narrowed(old):
    return [{**rule, "source": "10.0.0.0/8"} for rule in old]


def inverted(old):
    return [{**rule, "action": "deny" if rule["action"] == "allow" else "allow"} for rule in old]


def renamed(old):
    return [{**rule, "name": f"new-{rule['name']}"} for rule in old]


def shuffled(old):
    return random.Random(1).sample(old, len(old))


def plan(title, old, new, free_places):
    server.listing = {"default": "deny", "rules": old, "max_rules": COUNT + free_places}
    pathlib.Path("rules.json").write_text(json.dumps(new))
    began = time.monotonic()
    run = subprocess.run(
        [os.environ["PROGRAM"], "rules.json", "samples.json", "--dry-run"],
        env={**os.environ, "FIREWALL_URL": os.environ["URL"], "FIREWALL_TOKEN": "placeholder-token"},
        capture_output=True, text=True, timeout=40,
    )
    print(f"{title}, {free_places} free: exit {run.returncode}, {time.monotonic() - began:.1f} s", flush=True)
    return run.returncode


def test_edit_in_full_firewall():
    old = rules(2000, ["allow"])
    assert plan("every source narrowed", old, narrowed(old), 0) == 0


def test_each_kind_of_change():
    # Either every rule matches every sample, or each matches one more than the rule above it.
    shapes = itertools.product((2000, 1), (["allow"], ["allow", "deny"]), (narrowed, inverted, renamed, shuffled))
    for first_end, actions, change in shapes:
        old = rules(first_end, actions)
        title = f"{' and '.join(actions)} from port {first_end}, {change.__name__}"
        # Here every rule is needed against the one below it. The search may give up, but promptly.
        may_give_up = first_end == 1 and len(actions) == 2 and change in (narrowed, renamed)
        assert plan(title, old, change(old), 100) in ((0, 1) if may_give_up else (0,))


test_edit_in_full_firewall()
test_each_kind_of_change()
