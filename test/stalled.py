#!/usr/bin/env python3
"""Runs the built program, $PROGRAM, against a server that stalls, with the real clock."""
import time

from harness import Server, check, file_response, finish, start

# What the server sends before it stalls, for each folder.
STARTS = {
    "silent": b"",
    "first-byte": file_response(b"units: C\n").removesuffix(b"nits: C\n"),
}
calls = []


def respond(path, send):
    folder = path.split("/")[1]
    calls.append(folder)
    send(STARTS[folder])


Server(respond)
started = time.monotonic()
programs = {folder: start("p", "t", folder=f"/{folder}") for folder in STARTS}

error = "error: can't fetch the base layer: the file didn't arrive within 5 s\n"
for folder, program in programs.items():
    check((folder, finish(program), calls.count(folder)), (folder, (3, "", error), 3))
assert time.monotonic() - started >= 15
