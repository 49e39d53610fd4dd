"""A firewall to try the command on. It keeps its list in memory, and accepts any token.

    python3 demo/firewall.py PORT LISTING.json
"""
import http.server
import json
import sys


class Firewall(http.server.HTTPServer):
    def __init__(self, port, listing):
        super().__init__(("127.0.0.1", port), Handler)
        self.listing = listing
        self.version = 0

    def after_change(self):
        """Returns whether to reply. Tests override this."""
        return True


class Handler(http.server.BaseHTTPRequestHandler):
    protocol_version = "HTTP/1.1"
    disable_nagle_algorithm = True

    def do_GET(self):
        self.reply(200, json.dumps(self.server.listing))

    def do_POST(self):
        self.change(json.loads(self.rfile.read(int(self.headers["Content-Length"]))))

    def do_DELETE(self):
        self.change(None)

    def change(self, added):
        rules = self.server.listing["rules"]
        at = int(self.path.removeprefix("/rules/")) - 1
        if self.headers.get("If-Match", self.etag()) != self.etag():
            return self.reply(412, "the list has changed")
        if not 0 <= at < len(rules) + bool(added):
            return self.reply(409, "no such position")

        if not added:
            del rules[at]
        elif len(rules) == self.server.listing.get("max_rules"):
            return self.reply(409, "the list is full")
        elif any(rule["name"] == added["name"] for rule in rules):
            return self.reply(409, "the name is taken")
        else:
            rules.insert(at, added)

        self.server.version += 1
        if self.server.after_change():
            self.reply(200, "{}")
        else:
            self.close_connection = True

    def etag(self):
        return f'"{self.server.version}"'

    def reply(self, status, text):
        body = text.encode()
        self.send_response(status)
        self.send_header("ETag", self.etag())
        self.send_header("Content-Length", str(len(body)))
        self.end_headers()
        self.wfile.write(body)

    def log_message(self, *_):
        pass


if __name__ == "__main__":
    with open(sys.argv[2]) as file:
        Firewall(int(sys.argv[1]), json.load(file)).serve_forever()
