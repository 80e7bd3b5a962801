"""Stands in for the agenda service and the document host, for one meeting, on the loopback address.

The scripts import this. To try the tool by hand, run `python3 test/services.py PORT`, which serves
for ten minutes. A POST to /agenda/reclassify/ITEM makes an item confidential.
"""
import hashlib
import http.server
import json
import sys
import threading
import time
import urllib.parse

MAX_KEPT_BYTES = 16 << 20  # Only the hash of a larger file is kept.


class Services(http.server.ThreadingHTTPServer):
    request_queue_size = 128

    def __init__(self, port, items):
        super().__init__(("127.0.0.1", port), Handler)
        self.classifications = {item: "public" for item in items}
        self.agenda_calls = 0
        self.listings = 0
        self.files = {}
        self.during_upload = lambda name, received: None
        self.before_store = lambda name: None
        self.refuses_removals = False
        self.refuses_listings = False
        self.calls_per_second = None
        self.accepted = []
        self.lock = threading.Lock()
        threading.Thread(target=self.serve_forever, daemon=True).start()

    def is_over_limit(self):
        if self.calls_per_second is None:
            return False

        time.sleep(0.02)
        with self.lock:
            now = time.monotonic()
            self.accepted = [at for at in self.accepted if now - at < 1]
            if len(self.accepted) >= self.calls_per_second:
                return True
            self.accepted.append(now)
            return False

    def handle_error(self, request, address):
        # The tool hangs up when it cancels a call.
        if not isinstance(sys.exc_info()[1], ConnectionError):
            super().handle_error(request, address)


class Handler(http.server.BaseHTTPRequestHandler):
    protocol_version = "HTTP/1.1"
    disable_nagle_algorithm = True

    def dispatch(self):
        services = self.server
        route = [urllib.parse.unquote(part) for part in self.path.split("/")[1:]]
        match [self.command, *route]:
            case ["GET", "agenda", "meetings", _, "items"]:
                services.agenda_calls += 1
                items = services.classifications.items()
                self.reply_json(items=[{"id": item, "classification": value} for item, value in items])
            case ["POST", "agenda", "reclassify", item]:
                services.classifications[item] = "confidential"
                self.reply(204)
            case [_, "documents", *_] if services.is_over_limit():
                self.rfile.read(int(self.headers["Content-Length"] or 0))
                self.reply(429, headers={"Retry-After": 1})
            case ["GET", "documents", "meetings", _] if services.refuses_listings:
                self.reply(500)
            case ["GET", "documents", "meetings", _]:
                services.listings += 1
                files = services.files.copy().items()
                self.reply_json(files=[{"name": name, "items": file["items"]} for name, file in files])
            case ["PUT", "documents", "meetings", _, name]:
                self.store(name)
            case ["DELETE", "documents", "meetings", _, _] if services.refuses_removals:
                self.reply(500)
            case ["DELETE", "documents", "meetings", _, name]:
                self.reply(204 if services.files.pop(name, None) else 404)
            case ["GET" | "HEAD", "documents", "meetings", _, name] if file := services.files.get(name):
                self.reply(200, file["body"], {"ETag": f'"{file["hash"]}"', "Content-Type": file["type"]})
            case _:
                self.reply(404)

    do_GET = do_HEAD = do_PUT = do_POST = do_DELETE = dispatch

    def store(self, name):
        size = left = int(self.headers["Content-Length"])
        digest, body = hashlib.sha256(), b""
        while left:
            chunk = self.rfile.read(min(left, 1 << 20))
            if not chunk:
                raise ConnectionError("the upload broke off")
            digest.update(chunk)
            left -= len(chunk)
            self.server.during_upload(name, size - left)
            if size <= MAX_KEPT_BYTES:
                body += chunk

        self.server.before_store(name)
        self.server.files[name] = {
            "items": [item for item in self.headers["X-Items"].split(",") if item],
            "type": self.headers["Content-Type"],
            "hash": digest.hexdigest(),
            "body": body,
        }
        self.reply(201)

    def reply_json(self, **fields):
        self.reply(200, json.dumps(fields).encode())

    def reply(self, status, body=b"", headers={}):
        self.send_response(status)
        for name, value in {"Content-Length": len(body), **headers}.items():
            self.send_header(name, value)
        self.end_headers()
        if self.command != "HEAD":
            self.wfile.write(body)

    def log_message(self, *_):
        pass


if __name__ == "__main__":
    Services(int(sys.argv[1]), ["1", "2"])
    time.sleep(600)
