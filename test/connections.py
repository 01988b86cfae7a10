#!/usr/bin/env python3
"""Runs the built program, $PROGRAM, against servers that leave their connections open."""
import os
import socketserver
import subprocess
import threading
import time

ENV = {**os.environ, "LIMITS_URL": os.environ["URL"]}
HEADING = "set merged\nrevision base 1\nrevision product 1\nrevision temperature 1\n"


class Handler(socketserver.StreamRequestHandler):
    def handle(self):
        try:
            for line in self.rfile:
                if line.startswith(b"GET "):
                    path = line.split()[1].decode()
                elif line == b"\r\n":
                    self.respond(path)
        except ConnectionError:
            pass  # The program hangs up once it has a file.

    def respond(self, path):
        body = self.server.files[path]
        response = f"HTTP/1.1 200 OK\r\nETag: 1\r\nContent-Length: {len(body)}\r\n\r\n{body}".encode()
        self.wfile.write(response)
        if self.server.repeats_product and path == "/products/p.limits":
            time.sleep(0.05)
            self.wfile.write(response)


class Server(socketserver.ThreadingTCPServer):
    allow_reuse_address = daemon_threads = True

    def __init__(self, oven, band="", repeats_product=False):
        super().__init__(("127.0.0.1", int(os.environ["PORT"])), Handler)
        self.repeats_product = repeats_product
        self.files = {
            "/base.limits": "units: C bar\noven C 150.25 219.75\nfeed bar 1.59 4\n",
            "/products/p.limits": f"oven C {oven}\nfeed bar 2 3\n",
            "/temperature/t.limits": band,
        }
        threading.Thread(target=self.serve_forever, daemon=True).start()

    def stop_listening(self):
        """It goes on answering on any connection that's open."""
        self.shutdown()
        self.server_close()


def answer(oven):
    return f"{HEADING}limit oven C {oven}\nlimit feed bar 2 3 product\nend\n"


def ask(console):
    print("p t", file=console.stdin, flush=True)
    printed = ""
    for line in console.stdout:
        printed += line
        if line == "end\n":
            break
    return printed


def check(actual, expected):
    assert actual == expected, actual


with subprocess.Popen(
    [os.environ["PROGRAM"]], env=ENV, stdin=subprocess.PIPE, stdout=subprocess.PIPE, text=True
) as console:
    for oven in ["160 200", "160 170"]:
        server = Server(oven)
        check(ask(console), answer(f"{oven} product"))
        server.stop_listening()

    error, end = ask(console).splitlines()
    assert error.startswith("error: can't fetch the base layer:") and end == "end", error

    Server("160 200", band="high: oven C 170\n", repeats_product=True)
    merged = answer("160 170 product/temperature")
    check([ask(console) for _ in range(20)], [merged] + [merged.replace("merged", "cached")] * 19)

for _ in range(20):
    run = subprocess.run(
        [os.environ["PROGRAM"], "p", "t"], env=ENV, capture_output=True, text=True, timeout=60
    )
    check((run.returncode, run.stdout, run.stderr), (0, merged, ""))
