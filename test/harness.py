"""What the scripts here share. Importing it starts the demo's firewall, as `server`."""
import contextlib
import json
import os
import pathlib
import subprocess
import sys
import threading
import time

sys.path.insert(0, str(pathlib.Path(__file__).resolve().parent.parent / "demo"))
from firewall import Firewall, Handler

FILES = ("rules.json", "samples.json")

server = Firewall(int(os.environ["PORT"]), {})
threading.Thread(target=server.serve_forever, daemon=True).start()


def port_rules(count):
    """Rule N allows just port N."""
    return [
        {"name": f"rule-{port}", "action": "allow", "protocol": "tcp", "source": "any",
         "destination": "10.0.0.0/24", "ports": str(port)}
        for port in range(1, count + 1)
    ]


def overlapping_rules(count, first_end, actions):
    """Rule N is for ports 1 to first_end + N, and the rules take the actions in turn."""
    return [
        {"name": f"rule-{n}", "action": actions[n % len(actions)], "protocol": "tcp", "source": "any",
         "destination": "any", "ports": f"1-{first_end + n}"}
        for n in range(count)
    ]


def port_samples(count):
    """Sample N goes to port N, between addresses that both kinds of rule above match."""
    return [
        {"name": f"sample-{port}", "protocol": "tcp", "source": "10.1.2.3", "destination": "10.0.0.9", "port": port}
        for port in range(1, count + 1)
    ]


def arrange(old, new, samples=(), max_rules=None):
    """Gives the firewall the old list and writes FILES. `server.version` then counts the changes."""
    server.listing = {"default": "deny", "rules": list(old), "max_rules": max_rules}
    server.version = 0
    for name, items in zip(FILES, (new, samples)):
        pathlib.Path(name).write_text(json.dumps(list(items)))


@contextlib.contextmanager
def handled_by(handler):
    """Has a subclass of Handler answer the firewall's calls for a while."""
    server.RequestHandlerClass = handler
    yield
    server.RequestHandlerClass = Handler


def reorder(title, *options, files=FILES, stdout=subprocess.PIPE, url=os.environ["URL"], timeout=120):
    """Runs the built program. The result also has `seconds`, and the printed `lines` and `steps`."""
    began = time.monotonic()
    run = subprocess.run(
        [os.environ["PROGRAM"], *files, *options],
        env={**os.environ, "FIREWALL_URL": url, "FIREWALL_TOKEN": "placeholder-token"},
        stdout=stdout, stderr=subprocess.PIPE, text=True, timeout=timeout,
    )
    run.seconds = time.monotonic() - began
    run.lines = (run.stdout or "").splitlines()
    run.steps = [line for line in run.lines if line.startswith(("insert ", "remove "))]
    summary = f"exit {run.returncode}, {len(run.steps)} steps, {run.seconds:.1f} s"
    print(f"{title}: {summary} {run.stderr.strip()}", flush=True)
    return run
