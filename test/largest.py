#!/usr/bin/env python3
"""Runs the built program, $PROGRAM, on three layers of the largest size that it fetches."""
from harness import Server, check, file_response, finish, start

MAX_FILE_BYTES = 16 << 20


def padded(text):
    return text.ljust(MAX_FILE_BYTES - 1, "#").encode() + b"\n"


def full_file(head, tags, high):
    return padded(head + "".join(f"t{tag:06} C 1 {high}\n" for tag in tags))


def full_of_changes(line):
    return padded("".join(line.format(tag) for tag in range(CHANGES)))


# Each layer overrides half of the tags of the one below it.
TAGS = 1_000_000
CHANGES = 750_000
FILES = {
    "/base.limits": full_file("units: C\n", range(TAGS), 900),
    "/products/big.limits": full_file("", range(TAGS // 2), 800),
    "/temperature/hot.limits": full_file("", range(TAGS // 4), 700),
    "/products/plain.limits": full_file("", [], 0),
    "/products/capitals.limits": full_file("", range(TAGS), 800).upper(),
    "/products/shifted.limits": full_of_changes("shift: t{:06} C 2 -5\n"),
    "/temperature/capped.limits": full_of_changes("high: t{:06} C 700.5\n"),
    "/products/misspelled.limits": full_of_changes("low: u{:06} C 2.125\n"),
    "/products/narrow.limits": full_of_changes("t{:06} C 1.25 1.75\n"),
    "/products/too-big.limits": b"#" * (MAX_FILE_BYTES + 1),
}


def answers(requests, *options):
    """Returns a console's answers, each without its last line."""
    exit_code, output, errors = finish(start(*options), requests, seconds=120)
    *printed, rest = output.split("end\n")
    check((exit_code, errors, rest), (0, "", ""))
    return printed


Server(lambda path, send: send(file_response(FILES[path], etag='"1"')))
first, too_big, again, plain, dropped, capitals, shifted, misspelled = answers(
    "big hot\ntoo-big hot\nbig hot\nplain hot\nbig hot\ncapitals hot\n"
    "shifted capped\nmisspelled capped\n"
)


def winner(tag):
    return "700 temperature" if tag < TAGS // 4 else "800 product" if tag < TAGS // 2 else "900 base"


revisions = "".join(f'revision {layer} "1"\n' for layer in ["base", "product", "temperature"])
expected = revisions + "".join(f"limit t{tag:06} C 1 {winner(tag)}\n" for tag in range(TAGS))
assert first == "set merged\n" + expected, first[:500]
assert too_big == "error: can't fetch the product layer: the file is larger than 16 MiB\n"
assert again == "set cached\n" + expected, again[:500]

# Two sets of this size are from more than 64 MiB of files, so the second pushes the first out.
assert plain.startswith("set merged\n") and " product\n" not in plain, plain[:500]
assert dropped == first, dropped[:500]


def winning_location(tag):
    return f"temperature line {tag + 1}" if tag < TAGS // 4 else f"base line {tag + 2}"


assert capitals == "".join(
    f"error: T{tag:06}: spelling (product line {tag + 1}) differs only in letter case"
    f" from t{tag:06} ({winning_location(tag)})\n"
    for tag in range(TAGS)
), capitals[:500]

assert shifted == "set merged\n" + revisions + "".join(
    f"limit t{tag:06} C {'3 700.5 base+product/temperature' if tag < CHANGES else '1 900 base'}\n"
    for tag in range(TAGS)
), shifted[:500]
assert misspelled == "".join(
    f"error: u{tag:06}: product line {tag + 1} changes a limit that no layer below sets\n"
    for tag in range(CHANGES)
), misspelled[:500]

rounded, narrow = answers("shifted capped\nnarrow hot\n", "--places", "0")
assert rounded == shifted.replace(" 700.5 ", " 700 "), rounded[:500]
assert narrow == "".join(
    f"error: t{tag:06}: low 1.25 (product line {tag + 1}) would be above"
    f" high 1.75 (product line {tag + 1}) if rounded to 0 decimal places\n"
    for tag in range(TAGS // 4, CHANGES)
), narrow[:500]
