# Reviews

## 2027-01-07, of commit 70a3130
I found no bug that gives a wrong limit, and one trivial bug in an exit code.

### What I tried
All of it was run against the built program.
- **Answers.** 20,000 random requests to consoles with each `--places` and with none matched a separate model in exact integers, errors included. They had all four kinds of line, numbers at the ends of the range, and files that changed under one `ETag`.
- **Files.** Byte-order marks, Unicode spaces and units, NULs, mistyped keywords, numbers of a million digits, a file joined to itself, one layer's content as another's, and a link.
- **The server.** About 60 odd, cut, slow or failing responses, HTTPS, a restart, a connection that's silently dropped, and four consoles at once while a file was renamed into place every 40 ms. No answer was older than its request.
- **The console.** Odd command lines, URLs and input, its own output piped back in, full and closed streams, and 28,000 requests to one process, which leaked no memory or connections.
- **Size.** Files of 16 MiB that are full of blank lines, units, spellings of one tag, or shifts to round each took 4 s or less. A console that went through 14 sets of 1.2 million tags peaked at 860 MB.

### Bugs
1. **Help that can't be written exits with 101 (trivial).** The input is `limits --help > /dev/full`. README.md gives exit code 4 "if its own input or output fails", which `limits p t > /dev/full` does get. The program printed `The program couldn't write its standard output.` and exited with 101.

### Gaps for the owner to decide
I saw each of these, and README.md or NOTES.md allows it. The base is `units: C bar / oven C 150.25 219.75 / feed bar 1.59 4`, where a `/` separates lines.

Not yet decided by any ticket:
1. **One narrow pair leaves a station with no limits.** With `--places 1`, the product `door C 1.25 1.25` gets the whole set refused, with exit code 1. Stations with more places are served, so whoever edits the file may not notice. This is the open question in NOTES.md.
2. **A proxy that admits to a stale copy without `Age` is believed.** A response with `Warning: 110 - "Response is Stale"`, `X-Cache: HIT` and `Cache-Status: x; hit; ttl=-400` was served, with exit code 0. Only `Age` counts as saying that it's a stored copy.
3. **A limit that's joined to the units line is still lost if it's also mistyped.** The base `units: C oven C 150,5 220,5 / feed C 1 2` is served with no oven, and exit code 0. So is one whose joined limit has no-break spaces between its fields.
4. **A unit may hold a no-break space, which is printed.** A console that splits a line at any Unicode space would find seven fields in that limit.
5. **An error can say 5 s when the file got less.** After a 503 with `Retry-After: 18`, a file that takes 3 s is cut off by the 20 s limit, and the error says that it "didn't arrive within 5 s".

Accepted in earlier tickets, and still able to give the wrong alarms with exit code 0:

6. **A file that's saved in place can lose limits.** With the product's `oven C 160 171` emptied, the oven went back to 150.25 to 219.75. With the base cut after its oven line, the feed had no alarm.
7. **A misspelled override is served as a new tag.** With the product `ovn C 160 200`, the oven keeps the base's limit.
8. **A change after a file's last check is missed.** The base's high was changed to 180 while the product was being fetched for the second time, and 219.75 was printed.
