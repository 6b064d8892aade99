"""A collector to try the shipper with. It listens on the port that it's given, and prints each line
that it's sent, after its tenant's name."""
import http.server
import sys
import threading

stored_keys = set()
lock = threading.Lock()


class Handler(http.server.BaseHTTPRequestHandler):
    def do_POST(self):
        size = int(self.headers["content-length"])
        body = self.rfile.read(size)
        if len(body) < size:  # The shipper was killed as it wrote, and will send it again.
            return
        tenant, key = self.headers["x-tenant"].encode(), self.headers["idempotency-key"]
        with lock:
            if key not in stored_keys:  # A repeat is confirmed, but isn't stored again.
                stored_keys.add(key)
                for line in body.split(b"\n")[:-1]:
                    sys.stdout.buffer.write(b"%s %s\n" % (tenant, line))
                sys.stdout.flush()
        self.send_response(204)
        self.end_headers()

    def log_message(self, *_):
        pass


http.server.ThreadingHTTPServer(("127.0.0.1", int(sys.argv[1])), Handler).serve_forever()
