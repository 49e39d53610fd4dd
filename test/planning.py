#!/usr/bin/env -S python3 -B
# Times the built program's plans for 1,000 rules that overlap heavily, in a firewall that's short of
# room. Each should take a few seconds.
import itertools
import random

from harness import arrange, overlapping_rules, port_samples, reorder

COUNT = 1000


def narrowed(old):
    return [{**rule, "source": "10.0.0.0/8"} for rule in old]


def inverted(old):
    return [{**rule, "action": "deny" if rule["action"] == "allow" else "allow"} for rule in old]


def renamed(old):
    return [{**rule, "name": f"new-{rule['name']}"} for rule in old]


def shuffled(old):
    return random.Random(1).sample(old, len(old))


def plan(title, old, new, free_places):
    arrange(old, new, port_samples(COUNT), COUNT + free_places)
    return reorder(f"{title}, {free_places} free", "--dry-run", timeout=40).returncode


def test_edit_in_full_firewall():
    old = overlapping_rules(COUNT, 2000, ["allow"])
    assert plan("every source narrowed", old, narrowed(old), 0) == 0


def test_each_kind_of_change():
    # Either every rule matches every sample, or each matches one more than the rule above it.
    shapes = itertools.product((2000, 1), (["allow"], ["allow", "deny"]), (narrowed, inverted, renamed, shuffled))
    for first_end, actions, change in shapes:
        old = overlapping_rules(COUNT, first_end, actions)
        title = f"{' and '.join(actions)} from port {first_end}, {change.__name__}"
        # Here every rule is needed against the one below it. The search may give up, but promptly.
        may_give_up = first_end == 1 and len(actions) == 2 and change in (narrowed, renamed)
        assert plan(title, old, change(old), 100) in ((0, 1) if may_give_up else (0,))


test_edit_in_full_firewall()
test_each_kind_of_change()
