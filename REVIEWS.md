# Reviews

## 2027-01-07, of commit 70a3130
I found no bug that gives a wrong limit, and one trivial bug in an exit code.

### What I tried
All of it was run against the built program.
- **Answers.** 20,000 random requests to consoles with each `--places` and with none matched a separate model in exact integers, errors included. They had all four kinds of line, numbers at the ends of the range, and files that changed under one `ETag`.
- **Files.** Byte-order marks, Unicode spaces and units, NULs, mistyped keywords, numbers of a million digits, a file joined to itself, one layer's content as another's, and a link.
- **The server.** About 60 odd, cut, slow or failing responses, HTTPS, a restart, a connection that's silently dropped, and four consoles at once while a file was renamed into place every 40 ms. No answer was older than its request.
- **The console.** Odd command lines, URLs and input, its own output piped back in, full and closed streams, and 28,000 requests to one process, which leaked no memory or connections.
- **Size.** Files of 16 MiB that are full of blank lines, units, spellings of one tag, or shifts to round each took 4 s or less. A console that went through 14 sets of 1.2 million tags peaked at 860 MB.

### Bugs
1. **Help that can't be written exits with 101 (trivial).** The input is `limits --help > /dev/full`. README.md gives exit code 4 "if its own input or output fails", which `limits p t > /dev/full` does get. The program printed `The program couldn't write its standard output.` and exited with 101.

### Gaps for the owner to decide
I saw each of these, and README.md or NOTES.md allows it. The base is `units: C bar / oven C 150.25 219.75 / feed bar 1.59 4`, where a `/` separates lines.

Not yet decided by any ticket:
1. **One narrow pair leaves a station with no limits.** With `--places 1`, the product `door C 1.25 1.25` gets the whole set refused, with exit code 1. Stations with more places are served, so whoever edits the file may not notice. This is the open question in NOTES.md.
2. **A proxy that admits to a stale copy without `Age` is believed.** A response with `Warning: 110 - "Response is Stale"`, `X-Cache: HIT` and `Cache-Status: x; hit; ttl=-400` was served, with exit code 0. Only `Age` counts as saying that it's a stored copy.
3. **A limit that's joined to the units line is still lost if it's also mistyped.** The base `units: C oven C 150,5 220,5 / feed C 1 2` is served with no oven, and exit code 0. So is one whose joined limit has no-break spaces between its fields.
4. **A unit may hold a no-break space, which is printed.** A console that splits a line at any Unicode space would find seven fields in that limit.
5. **An error can say 5 s when the file got less.** After a 503 with `Retry-After: 18`, a file that takes 3 s is cut off by the 20 s limit, and the error says that it "didn't arrive within 5 s".

Accepted in earlier tickets, and still able to give the wrong alarms with exit code 0:

6. **A file that's saved in place can lose limits.** With the product's `oven C 160 171` emptied, the oven went back to 150.25 to 219.75. With the base cut after its oven line, the feed had no alarm.
7. **A misspelled override is served as a new tag.** With the product `ovn C 160 200`, the oven keeps the base's limit.
8. **A change after a file's last check is missed.** The base's high was changed to 180 while the product was being fetched for the second time, and 219.75 was printed.

## 2027-01-07, a second review, of commit 8e844b8
The code is the same as above, so I looked mostly at a console that stays up, and at the connections that it keeps. I found no bug that gives a wrong limit from a server that works properly, and one minor bug in the retries. The bug in `--help` is still there.

### What I tried
All of it was run against the built program.
- **A console over time.** Outages, a replaced server, a 408 or a close on a kept connection, its TLS helper killed or deleted, signals, input that comes a byte at a time, and output that isn't read for 40 s. Which of 3,000 requests for 80 products were cached matched a model.
- **Responses.** One with a length and one in chunks, cut at every byte, over plain HTTP and two versions of TLS: all 531 exited with 3. Also gzip, wrong lengths, repeated responses, `Age` in odd places, endless 1xx responses or trailers, odd `Retry-After` values, and files of exactly 16 MiB and a byte more.
- **Where it connects.** Untrusted and misnamed certificates, IPv6, proxy variables and a `.env` file.
- **Text.** Products named `none`, `help` or `007`, about 25 ways to write `--places`, tags and units that look like keywords, and a request line of 200 MB. A refusal with two million conflicts took 5 s, and the time grew about in step with the size.

### Bugs
1. **A busy console stops retrying, and fails requests that a second try would answer (minor).** The server speaks HTTP/1.1, answers every call that it reads correctly, and closes the connection 5 ms later without a `Connection: close`. A console asks `p t` every 2 s. NOTES.md says that a lost call "is tried up to three times, within 20 s", so each request should get its limits, as 20 runs of `limits p t` in a row did. The first 11 did, and then 8 of the next 15 failed. The first of those gave up after 0.4 s, with `error: can't fetch the product layer: the server may have handled the request, but the connection was closed or reset without a response`. With 5 s between requests, none failed in a minute. A 503 does the same: after 26 s of asking twice a second during an outage, calls got one try. No wrong limit is served.

### Gaps for the owner to decide
I saw each of these. The first three give the wrong alarms with exit code 0, but each needs a server that's faulty or out of date. The base is as above, and the product is `oven C 160 200 / feed bar 2 3`.
1. **A console stays with a server that's been replaced.** The old server stopped listening but kept its open connections, and a new one took its address, with the product `oven C 160 170`. A console that asked every 30 s still got `set cached` and 160 to 200 after 90 s, while `limits p t` got 160 to 170. One that was idle for 62 s moved to the new server.
2. **A response that's sent twice is taken for the next layer's file.** The server repeated each response for the product 50 ms later, and the band was `high: oven C 170`. All 20 runs printed `limit oven C 160 200 temperature`, where the files give 160 to 170.
3. **A response that shows it's only part of a file is believed.** With a `Content-Length` that ended after the product's first line, and the second line sent right behind it, the feed kept the base's limit. A server that counts characters for bytes can do that. So did a 200 with only the first line and `Content-Range: bytes 0-14/28`. NOTES.md allows a cut that leaves whole lines, as one that "can't be seen".
4. **Two servers behind one address can leave every station with no limits.** If they take calls in turn, and give the same files different `ETag`s, a request fails with "the base layer kept changing while it was being read, so ask again", though no file has changed.
