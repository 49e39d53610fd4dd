#!/usr/bin/env -S python3 -B
# Runs the built program with --time-limit against what the simulation lacks: real time, slow
# planning, a connection that's slow to open, and pipes that block.
import fcntl
import json
import os
import socket
import threading

from harness import Handler, arrange, handled_by, port_rules, port_samples, reorder, server


def stopped_on_time(run, exit_code):
    """For a run whose limit is 2s."""
    return run.returncode == exit_code and "--time-limit" in run.stderr and 2 <= run.seconds < 3.5


def pipe_with_room(room):
    """A pipe that nobody reads, and that takes only `room` more bytes."""
    reader, writer = os.pipe()
    size = fcntl.fcntl(writer, fcntl.F_SETPIPE_SZ, 1)
    os.write(writer, b"." * (size - room))
    return reader, writer


def test_no_answer():
    arrange([], port_rules(1))
    with socket.create_server(("127.0.0.1", 0)) as silent:
        run = reorder("no answer", "--time-limit", "2s", url=f"http://127.0.0.1:{silent.getsockname()[1]}")
    assert stopped_on_time(run, 3) and run.stdout == ""


def test_slow_connection():
    # After the first read, the listener's queue is kept full, so the step's connection can't open.
    arrange([], port_rules(1))
    with socket.create_server(("127.0.0.1", 0), backlog=0) as listener, socket.socket() as filler:
        def answer_once():
            connection, _ = listener.accept()
            with connection:
                connection.recv(65536)
                filler.connect(listener.getsockname())
                body = json.dumps(server.listing)
                head = f'HTTP/1.1 200 OK\r\nETag: "0"\r\nConnection: close\r\nContent-Length: {len(body)}'
                connection.sendall(f"{head}\r\n\r\n{body}".encode())

        threading.Thread(target=answer_once, daemon=True).start()
        url = f"http://127.0.0.1:{listener.getsockname()[1]}"
        run = reorder("slow connection", "--time-limit", "2s", url=url)
    assert stopped_on_time(run, 3) and "1 step to go. Nothing was changed" in run.stderr


class SlowHandler(Handler):
    """Sends no strong ETag, and takes 5 s over a removal."""

    def etag(self):
        return "W/0"

    def do_DELETE(self):
        threading.Timer(5, self.server.listing["rules"].pop, [0]).start()
        self.rfile.read()  # This ends when the call is cut off.
        self.close_connection = True


def test_cut_off_step():
    arrange(port_rules(2), port_rules(2)[1:])
    with handled_by(SlowHandler):
        run = reorder("a step that's cut off", "--allow-no-etag", "--settle", "2s", "--time-limit", "1s")
    assert run.returncode == 0 and server.listing["rules"] == port_rules(2)[1:]


def test_blocked_output():
    for room, options, exit_code in ((0, [], 3), (30, [], 3), (300, [], 4), (300, ["--dry-run"], 3)):
        arrange([], port_rules(20))
        reader, writer = pipe_with_room(room)
        run = reorder(f"room for {room} bytes", "--time-limit", "2s", *options, stdout=writer)
        os.close(writer)
        with open(reader) as printed:
            assert "--dry-run" in options or printed.read().count("insert") == server.version
        assert stopped_on_time(run, exit_code) and f"{20 - server.version} steps to go" in run.stderr


def test_blocked_last_line():
    arrange([], port_rules(1))
    reader, writer = pipe_with_room(100)
    run = reorder("no room for the last line", "--time-limit", "2s", stdout=writer)
    assert run.returncode == 0 and 2 <= run.seconds < 3.5 and server.version == 1
    os.close(reader)
    os.close(writer)


def test_blocked_file():
    os.mkfifo("unwritten")
    run = reorder("a file that never comes", "--time-limit", "2s", files=("unwritten", "samples.json"))
    assert stopped_on_time(run, 3)


def test_slow_planning():
    old = port_rules(5000)
    for options in ([], ["--dry-run"]):
        arrange(old, old[::-1], port_samples(5000), max_rules=5001)
        run = reorder("slow planning", "--time-limit", "1s", *options)
        assert run.returncode == 3 and "steps to go" in run.stderr and server.version == 0


test_no_answer()
test_slow_connection()
test_cut_off_step()
test_blocked_output()
test_blocked_last_line()
test_blocked_file()
test_slow_planning()
