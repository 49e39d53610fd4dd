#!/usr/bin/env -S python3 -B
# Takes the built program through a whole change of 5,000 rules that's tied to an export, against
# the demo's firewall.
import json
import pathlib

from harness import arrange, port_rules, port_samples, reorder, server

old = port_rules(5000)
new = old[::-1]


def reorder_from_base(title, held, *options):
    arrange(held, new, port_samples(5000))
    return reorder(title, "--base", "base.json", *options)


def after(steps):
    """Replays the lines of a dry run on the old list."""
    rules = list(old)
    for step in steps:
        kind, position, name = step.split(":")[0].split()
        if kind == "remove":
            del rules[int(position) - 1]
        else:
            rules.insert(int(position) - 1, {**old[0], "name": name, "ports": step.split(" port ")[1].split()[0]})
    return rules


arrange(old, new)
run = reorder("export", "--export", files=())
assert run.returncode == 0 and [json.loads(line.rstrip(",")) for line in run.lines[1:-1]] == old
pathlib.Path("base.json").write_text(run.stdout)

run = reorder_from_base("dry run", old, "--dry-run")
assert run.returncode == 0 and run.lines[0] == "Planned 19,996 steps."
steps = run.lines[1:-1]

run = reorder_from_base("three steps left", after(steps[:-3]))
assert run.returncode == 0 and run.lines[:-1] == ["Planned 3 steps."] + steps[-3:]
assert server.listing["rules"] == new and server.version == 3

run = reorder_from_base("off the plan", new[:2500])
assert run.returncode == 5 and server.version == 0
assert [line.split(":")[0] for line in run.lines[:-1]] == [f"Removed {rule['name']}" for rule in old[:2500]]
assert run.lines[-1] == "The order of the rules has changed."
