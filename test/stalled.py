#!/usr/bin/env python3
"""Runs the built program, $PROGRAM, against a server that stalls, with the real clock."""
import os
import socketserver
import subprocess
import threading
import time

# What the server sends before it stalls, for each folder.
STARTS = {
    "silent": b"",
    "first-byte": b"HTTP/1.1 200 OK\r\nETag: 1\r\nContent-Length: 9\r\n\r\nu",
}
calls = []


class Handler(socketserver.StreamRequestHandler):
    def handle(self):
        folder = self.rfile.readline().decode().split("/")[1]
        calls.append(folder)
        self.wfile.write(STARTS[folder])
        try:
            self.rfile.read()  # This waits until the program hangs up.
        except ConnectionError:
            pass


class Server(socketserver.ThreadingTCPServer):
    allow_reuse_address = daemon_threads = True


server = Server(("127.0.0.1", int(os.environ["PORT"])), Handler)
threading.Thread(target=server.serve_forever, daemon=True).start()

started = time.monotonic()
runs = {
    folder: subprocess.Popen(
        [os.environ["PROGRAM"], "p", "t"],
        env={**os.environ, "LIMITS_URL": f"{os.environ['URL']}/{folder}"},
        stdout=subprocess.PIPE,
        stderr=subprocess.PIPE,
        text=True,
    )
    for folder in STARTS
}
outputs = {folder: run.communicate(timeout=60) for folder, run in runs.items()}

error = "error: can't fetch the base layer: the file didn't arrive within 5 s\n"
for folder, run in runs.items():
    outcome = (run.returncode, outputs[folder], calls.count(folder))
    assert outcome == (3, ("", error), 3), (folder, outcome)
assert time.monotonic() - started >= 15
