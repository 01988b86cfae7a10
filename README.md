# Layered Limit Fetcher

`limits` fetches a machine's base, product and temperature limit files over HTTP, and merges them so that the most specific layer wins. It prints each limit with the layers that it came from, or an error that names the conflicting entries.

## Running it
`stet build -o tmp/limits` builds it, along with a TLS helper that has to stay in the same folder. Any static file server will do for the layers. To try the files in example/, leave `python3 -m http.server 8000 --bind 127.0.0.1 --directory example` running:

    $ export LIMITS_URL=http://127.0.0.1:8000
    $ tmp/limits widget hot
    set merged
    revision base Thu, 07 Jan 2027 09:00:00 GMT
    revision product Thu, 07 Jan 2027 09:00:00 GMT
    revision temperature Thu, 07 Jan 2027 09:00:00 GMT
    limit oven.temp C 160 200 product
    limit feed.pressure bar 1.5 4 base
    limit coolant.temp C 2 12.5 temperature
    end
    $ tmp/limits gadget hot
    error: oven.temp: low 210 (product line 1) is above high 190 (product line 1)

It exits with 1 for a bad line, a conflict, a set with no limits or a pair that's too narrow to round, 2 for a wrong command line or `LIMITS_URL`, 3 if a layer can't be fetched, is a proxy's stored copy, is only part of its file or keeps changing, and 4 if its own input or output fails. Errors go to standard error.

**To use the cache,** a console starts `limits` with no arguments, keeps it running, and writes a line for each request:

    printf 'widget hot\ngadget hot\nwidget hot\n' | tmp/limits

Each line gets one answer on standard output, which is the limits or some `error:` lines, and then `end`. The third answer here begins `set cached`. It exits with 0 when the input ends, whatever the answers were.

Every request downloads all three files at least twice, until two readings in a row agree in revision and content. So the cache saves reading and merging the lines, but never a check. Each download opens a new connection, so it goes to the server that's at the address now.

If four readings have no two in a row that agree, the request fails, unless all four have the same contents, as when two servers behind one address give the same files different `ETag`s. It then goes on with those contents, under the fourth reading's revisions.

**If a station's controller holds few decimal places,** give it `--places N`, with N from 0 to 9:

    limits --places N PRODUCT BAND
    limits --places N

Each low is rounded up to N places and each high down, so that no alarm comes later than the files say. Up is toward the greater number: with one place, -1.25 to -0.25 becomes -1.2 to -0.3. Only an end's final value is rounded, after all of its shifts, and its source stays the same. In the second form, the option applies to every request, cached or not. Files that are refused without it get the same errors with it.

A pair is too narrow if no number of N places is at or between its ends. Rounding would put its low above its high, so that station is refused the whole set until the files change:

    error: feed: low 1.21 (base line 3) would be above high 1.29 (product line 1) if rounded to 1 decimal place

## The files
| Layer | Path below `LIMITS_URL` |
|-|-|
| base | `base.limits` |
| product | `products/PRODUCT.limits` |
| temperature | `temperature/BAND.limits` |

A limit line is `TAG UNIT LOW HIGH`. Every line needs its line ending, even the last. Blank lines and lines that begin with `#` are skipped. The base file declares the units for all three, before its first limit, and none of them may be a number:

    units: C bar rpm
    oven.temp C 150 220

A limit line in an override may add a tag. One that differs from another only in letter case, such as `Oven.temp`, is refused. Any other misspelling can't be told from a new tag, so it's served as one, and the real tag keeps its limit from the layer below.

**To change part of a limit,** a product or a band has three more kinds of line:

    low: TAG UNIT VALUE
    high: TAG UNIT VALUE
    shift: TAG UNIT LOW HIGH

`low:` and `high:` set that end, and leave the other alone. `shift:` adds its two signed amounts to the pair that the layers below give, and an amount of zero leaves that end alone. Layers apply from the base up, so two shifts add up, and a line that sets an end discards the shifts of that end below it. Only the final pair has to be in order. A tag has at most one line in a file, and no line can change its unit.

So a band with `shift: oven.temp C 0 -5` lowers each product's own high by 5. For a product that has `oven.temp C 160 170`, it prints:

    limit oven.temp C 160 165 product/product+temperature

An end's source is the layer that set it, and then `+LAYER` for each layer that shifted it. If the two ends' sources differ, the last field is the low's, a `/`, and the high's.

These lines never add a tag, so **a tag that a band changes has to be in the base, or in every product.** A line with no limit line below it for the very same tag is a conflict, even if a more specific layer overrides it. So is a shift that takes an end beyond about 9.2 billion either way:

    error: ovn.temp: temperature line 1 changes a limit that no layer below sets

The server has to send each file with an `ETag` or a `Last-Modified`, which is its revision. Publish a file by renaming it into place, since one that's only partly saved looks whole if it's empty or stops at a line's end.

If a file comes with a `Content-Range`, each one has to be exactly `bytes 0-M/N`, where N is the number of bytes in its body and M is N minus 1. Any other value fails the request, cached set or not, and isn't retried. But **a `Content-Length` that's too short, and ends at a line's end, can't be told from a whole file,** so the limits after it are lost. NOTES.md has the finer rules.

## What's proved, and what's tested
The proofs cover which limits an answer has, and that each gets a line. **What that line says is only tested, including its numbers.** So is the HTTP exchange itself, since the proofs start from the responses that it hands over. They also don't rule out a crash, such as running out of memory.

Proved:
- **Fetching.** Every request downloads all three files until it gets the same revisions and contents twice in a row, or the same contents all four times, and uses the last download. Each file and its revision come from one 200 response for that layer, which marked where the file ends. No limits are served if a response had an `Age` other than 0, or if any of the request's files came with a `Content-Range` other than a whole file's. Fetching fails only if a file can't be fetched, or if four downloads have no two in a row that agree, and don't all have the same contents.
- **Reading.** Each layer has just what the lines of its own file say, and only blank lines and comments are skipped. A limit line is accepted exactly when it's a tag, a declared unit and two decimal numbers that fit. So are the fields after `shift:`, and with one number, those after `low:` or `high:`. No valid line is ever read as units. Reading fails exactly when the units aren't properly declared, a line is bad or has no ending, or a tag has two lines in one file. The refusal is for the first such line.
- **Merging.** A set has exactly the tags that have a limit line. Each end is the value from the most specific layer that sets it, plus the shifts above that layer, and its source is just those layers. A `low:`, `high:` or `shift:` line never moves an end that it leaves alone.
- **Conflicts.** A merge is refused exactly when the set would be empty, a low is above its high, two tags differ only in letter case, the layers give a tag different units, or a line has no limit below it or shifts one out of range. The refusal has every conflict and no other, each with the lines that clash. For a low above its high, those are all the lines behind each end.
- **Rounding.** With `--places N`, no limit has more than N decimal places, cached or not. Each low goes up and each high down, no further than it has to, so no alarm comes later than the files say. Tags, units and sources stay the same, and no low ends up above its high. Rounding refuses a set exactly when it has pairs that are too narrow, and the refusal has just those, with all the lines behind each end. Other refusals stay as they are, and without the option, nothing is rounded.
- **The cache.** Cached or not, an answer has the set that this same request's three files give, unless two different files have the same SHA-256 hash.
- **Printing.** An answer has one line for each revision and each limit, and a refusal has one for each conflict. A request that fails prints no limits. Apart from the help, standard output gets only the answer that was made in that request, or lines that begin with `error: ` and then `end`.

Only tested:
- **What a printed line says:** a limit's tag, unit, numbers and sources, that a rounded number is written with no more than N places, and an error's reason, layers and line numbers. Whole sessions are compared, to the letter, with a model that has no cache, with and without `--places`. So is every stack of three lines for a tag, from a few dozen of all kinds.
- **The HTTP exchange:** that each layer is asked for at the right path below `LIMITS_URL`, that each file is the response to that very call, from the server that's at the address then, that no `Age` or `Content-Range` header is lost on the way, that a download which breaks off is noticed, which calls are retried, that each gets its three tries whatever earlier calls met, and the 5 s and 16 MiB that a file gets. The tests also change a layer, fail a call, replace the server or send stray bytes, partway through a request.
- **Exit codes.** A single request is proved to choose 0 exactly when it printed an answer, 1 when it was refused, and 3 when the files couldn't be had. That the process exits with that code is only tested, as are codes 2 and 4.
- Reading the command line, including which values `--places` takes, and that every line of input is answered.
- The order of the limits and of the conflicts, that no conflict is listed twice, and which of two spellings in one file counts as the first.
- That the cache does get reused, how much it holds, and which set it drops.
- Three files of the largest size, with a million tags, which take about a second and 450 MB, and files of that size that are full of the other three kinds of line, or of limits to round. In runs by hand, 4.3 million different tags took 1.5 GB, a refusal with 3.7 million conflicts of spelling took 2.4 GB, and one with 3.6 million lines that can't be applied, or 3.1 million pairs that are too narrow, took 1.7 GB.

A change that's made after a file's last check is only seen by the next request. If the server is slow, that check can be 40 s before the answer. A response with any `Age` other than 0 is refused as a proxy's stored copy. But a proxy that ignores `Cache-Control: no-cache` and sends no `Age` can still hide a change, for as long as it keeps its copy.
