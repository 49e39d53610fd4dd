#!/usr/bin/env python3
# Takes the built program through a whole change of 5,000 rules that's tied to an export, against
# the demo's firewall.
import json
import os
import pathlib
import subprocess
import sys
import threading
import time

sys.dont_write_bytecode = True
sys.path.insert(0, str(pathlib.Path(__file__).resolve().parent.parent / "demo"))
from firewall import Firewall

old = [
    {"name": f"rule-{port}", "action": "allow", "protocol": "tcp", "source": "any",
     "destination": "10.0.0.0/24", "ports": str(port)}
    for port in range(1, 5001)
]
new = old[::-1]
samples = [
    {"name": f"sample-{port}", "protocol": "tcp", "source": "192.0.2.1", "destination": "10.0.0.5", "port": port}
    for port in range(1, 5001)
]
pathlib.Path("rules.json").write_text(json.dumps(new))
pathlib.Path("samples.json").write_text(json.dumps(samples))
change = ["rules.json", "samples.json", "--base", "base.json"]

server = Firewall(int(os.environ["PORT"]), {})
threading.Thread(target=server.serve_forever, daemon=True).start()


def reorder(title, held, *arguments):
    server.listing, server.version = {"default": "deny", "rules": list(held)}, 0
    settings = {"FIREWALL_URL": os.environ["URL"], "FIREWALL_TOKEN": "placeholder-token"}
    began = time.monotonic()
    run = subprocess.run(
        [os.environ["PROGRAM"], *arguments],
        env={**os.environ, **settings}, capture_output=True, text=True, timeout=120,
    )
    print(f"{title}: exit {run.returncode}, {time.monotonic() - began:.1f} s")
    return run.returncode, run.stdout.splitlines()


def after(steps):
    """Replays the lines of a dry run on the old list."""
    rules = list(old)
    for step in steps:
        kind, position, name = step.split(":")[0].split()
        if kind == "remove":
            del rules[int(position) - 1]
        else:
            rules.insert(int(position) - 1, {**old[0], "name": name, "ports": step.split(" port ")[1].split()[0]})
    return rules


exit_code, lines = reorder("export", old, "--export")
assert exit_code == 0 and [json.loads(line.rstrip(",")) for line in lines[1:-1]] == old
pathlib.Path("base.json").write_text("\n".join(lines))

exit_code, lines = reorder("dry run", old, *change, "--dry-run")
assert exit_code == 0 and lines[0] == "Planned 19,996 steps."
steps = lines[1:-1]

exit_code, lines = reorder("three steps left", after(steps[:-3]), *change)
assert exit_code == 0 and lines[:-1] == ["Planned 3 steps."] + steps[-3:]
assert server.listing["rules"] == new and server.version == 3

exit_code, lines = reorder("off the plan", new[:2500], *change)
assert exit_code == 5 and server.version == 0
assert [line.split(":")[0] for line in lines[:-1]] == [f"Removed {rule['name']}" for rule in old[:2500]]
assert lines[-1] == "The order of the rules has changed."
