#!/usr/bin/env python3
"""Runs the built program, $PROGRAM, against servers that leave their connections open."""
import time

from harness import Server, check, file_response, finish, start

HEADING = "set merged\nrevision base 1\nrevision product 1\nrevision temperature 1\n"


def serve(oven, band="", repeats_product=False):
    files = {
        "/base.limits": "units: C bar\noven C 150.25 219.75\nfeed bar 1.59 4\n",
        "/products/p.limits": f"oven C {oven}\nfeed bar 2 3\n",
        "/temperature/t.limits": band,
    }

    def respond(path, send):
        response = file_response(files[path].encode())
        send(response)
        if repeats_product and path == "/products/p.limits":
            time.sleep(0.05)
            send(response)

    return Server(respond)


def answer(oven):
    return f"{HEADING}limit oven C {oven}\nlimit feed bar 2 3 product\nend\n"


def ask(console):
    print("p t", file=console.stdin, flush=True)
    printed = ""
    for line in console.stdout:
        printed += line
        if line == "end\n":
            break
    return printed


with start() as console:
    for oven in ["160 200", "160 170"]:
        server = serve(oven)
        check(ask(console), answer(f"{oven} product"))
        server.stop_listening()

    error, end = ask(console).splitlines()
    assert error.startswith("error: can't fetch the base layer:") and end == "end", error

    serve("160 200", band="high: oven C 170\n", repeats_product=True)
    merged = answer("160 170 product/temperature")
    check([ask(console) for _ in range(20)], [merged] + [merged.replace("merged", "cached")] * 19)

for _ in range(20):
    check(finish(start("p", "t")), (0, merged, ""))
