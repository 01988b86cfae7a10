# Layered Limit Fetcher

`limits` fetches a machine's base, product and temperature limit files over HTTP, and merges them so that the most specific layer wins. It prints each limit with the layers that it came from, or an error that names the conflicting entries.

## Running it
`stet build -o tmp/limits` builds it, along with a TLS helper that has to stay in the same folder. Any static file server will do for the layers. To try the files in example/, leave `python3 -m http.server 8000 --bind 127.0.0.1 --directory example` running:

    $ export LIMITS_URL=http://127.0.0.1:8000
    $ tmp/limits widget hot
    set merged
    revision base Thu, 07 Jan 2027 09:00:00 GMT
    revision product Thu, 07 Jan 2027 09:00:00 GMT
    revision temperature Thu, 07 Jan 2027 09:00:00 GMT
    limit oven.temp C 160 200 product
    limit feed.pressure bar 1.5 4 base
    limit coolant.temp C 2 12.5 temperature
    end
    $ tmp/limits gadget hot
    error: oven.temp: low 210 (product line 1) is above high 190 (product line 1)

It exits with 1 for a bad line, a conflict, a set with no limits or a pair that's too narrow to round, 2 for a wrong command line or `LIMITS_URL`, 3 if a layer can't be fetched, is a proxy's stored copy or keeps changing, and 4 if its own input or output fails. Errors go to standard error.

**To use the cache,** a console starts `limits` with no arguments, keeps it running, and writes a line for each request:

    printf 'widget hot\ngadget hot\nwidget hot\n' | tmp/limits

Each line gets one answer on standard output, which is the limits or some `error:` lines, and then `end`. The third answer here begins `set cached`. It exits with 0 when the input ends, whatever the answers were.

Every request downloads all three files at least twice, until two readings in a row agree in revision and content. So the cache saves reading and merging the lines, but never a check.

**If a station's controller holds few decimal places,** give it `--places N`, with N from 0 to 9:

    limits --places N PRODUCT BAND
    limits --places N

Each low is rounded up to N places and each high down, so that no alarm comes later than the files say. Up is toward the greater number: with one place, -1.25 to -0.25 becomes -1.2 to -0.3. Only an end's final value is rounded, after all of its shifts, and its source stays the same. In the second form, the option applies to every request, cached or not. Files that are refused without it get the same errors with it.

A pair is too narrow if no number of N places is at or between its ends. Rounding would put its low above its high, so that station is refused the whole set until the files change:

    error: feed: low 1.21 (base line 3) would be above high 1.29 (product line 1) if rounded to 1 decimal place

## The files
| Layer | Path below `LIMITS_URL` |
|-|-|
| base | `base.limits` |
| product | `products/PRODUCT.limits` |
| temperature | `temperature/BAND.limits` |

A limit line is `TAG UNIT LOW HIGH`. Every line needs its line ending, even the last. Blank lines and lines that begin with `#` are skipped. The base file declares the units for all three, before its first limit, and none of them may be a number:

    units: C bar rpm
    oven.temp C 150 220

A limit line in an override may add a tag. One that differs from another only in letter case, such as `Oven.temp`, is refused. Any other misspelling can't be told from a new tag, so it's served as one, and the real tag keeps its limit from the layer below.

**To change part of a limit,** a product or a band has three more kinds of line:

    low: TAG UNIT VALUE
    high: TAG UNIT VALUE
    shift: TAG UNIT LOW HIGH

`low:` and `high:` set that end, and leave the other alone. `shift:` adds its two signed amounts to the pair that the layers below give, and an amount of zero leaves that end alone. Layers apply from the base up, so two shifts add up, and a line that sets an end discards the shifts of that end below it. Only the final pair has to be in order. A tag has at most one line in a file, and no line can change its unit.

So a band with `shift: oven.temp C 0 -5` lowers each product's own high by 5. For a product that has `oven.temp C 160 170`, it prints:

    limit oven.temp C 160 165 product/product+temperature

An end's source is the layer that set it, and then `+LAYER` for each layer that shifted it. If the two ends' sources differ, the last field is the low's, a `/`, and the high's.

These lines never add a tag, so **a tag that a band changes has to be in the base, or in every product.** A line with no limit line below it for the very same tag is a conflict, even if a more specific layer overrides it. So is a shift that takes an end beyond about 9.2 billion either way:

    error: ovn.temp: temperature line 1 changes a limit that no layer below sets

The server has to send each file with an `ETag` or a `Last-Modified`, which is its revision. Publish a file by renaming it into place, since one that's only partly saved looks whole if it's empty or stops at a line's end. NOTES.md has the finer rules.

## What's proved, and what's tested
Proved, from the server's responses to what's printed:
- **Fetching.** A request's files are its last reading, and the reading before it found the same revisions and contents. Each file is the body of a 200 response whose end was marked, to a call for that layer's path, and has that response's revision. No response that the client returned in that request had an `Age` other than 0. Fetching fails only if a file can't be fetched, or if four readings have no two in a row that agree.
- **Reading.** Each layer's limits are just what the lines of its own file say, and only blank lines and comments are skipped. A limit line is accepted exactly when it's a plain name, a declared unit and two decimal numbers that fit. The same goes for the fields after `shift:`, and with one number, for those after `low:` or `high:`. No line of any of those kinds is read as units, since a unit can't be a number. Files are refused exactly when the units aren't properly declared, a line is bad or has no ending, or a tag has two lines in one file, and the refusal gives the first such line.
- **Merging.** A merged set has exactly the tags that have a limit line. Each end is exactly the value from the most specific layer that sets that end, plus the shifts above that layer, and its source is just those layers. A `low:`, `high:` or `shift:` line never moves an end that it leaves alone. A set is never empty, and never has a low above its high, or two tags that differ only in letter case. A merge is refused exactly when it would break one of those rules, when the layers give a tag different units, or when a line has no limit below it or shifts one out of range. A refusal for conflicts has every one of them and no other, each with the lines that clash. For a low above its high, those are all the lines behind each end. A line that can't be applied is part of no other conflict.
- **Rounding.** With `--places N`, no limit in any answer's set has more than N decimal places, cached or not. Each low becomes the least such number that isn't below it, and each high the greatest that isn't above it, and the tags, units and sources stay the same. So no alarm comes later than the files say, and none comes for a reading of N places that the files allow. A rounded set has no low above its high either. A set that merges is refused exactly when it has a pair that's too narrow, and the refusal has just those pairs, with all the lines behind each end. What the merge itself refuses gets the same refusal, and without the option, the merged set is served as it is.
- **The cache.** Cached or not, an answer's set is what merging the three files of that same request gives, with any rounding, unless two different files have the same SHA-256 hash.
- **Printing.** An answer has one line for each revision and each limit of its set, and no other limit. Apart from its help, standard output gets only an answer that was made in the same request, or lines that begin with `error: ` and then `end`. A request that fails prints no limits, and a refusal has a line for each conflict.
- **Exit codes.** Unless its output is lost, a single request's code is 0 exactly when it printed an answer, 1 when it was refused, and 3 when the files couldn't be had.

The proofs start at the responses that Stet's HTTP client returns. Below that, src/tries.stet makes each try, where only the test of `Age` and the joining of a body's pieces are proved. The proofs are about calls that finish. They don't rule out a crash, such as running out of memory.

Only tested:
- How the three paths are spelled below `LIMITS_URL`, the retries, the 5 s that a file gets, that a stored copy isn't retried, and that a body which breaks off is noticed. The tests also change a layer, or fail a call, partway through a request.
- The words within a printed line: the order of a limit's fields, that its numbers read back exactly and are spelled with no more than N places, how its ends' sources are spelled out, and an error's reason, layers and line numbers. Whole sessions are compared, to the letter, with a model that has no cache, with and without `--places`. So is every stack of three lines for a tag, from a few dozen of all kinds.
- The order of the limits and of the conflicts, that no conflict is listed twice, and which of two spellings in one file counts as the first.
- Reading the command line, including which values `--places` takes, that every line of input is answered, that the process exits with its request's code, and exit codes 2 and 4.
- That the cache does get reused, its two limits, and which set it drops.
- Three files of the largest size, with a million tags, which take about a second and 450 MB, and files of that size that are full of the other three kinds of line, or of limits to round. In runs by hand, 4.3 million different tags took 1.5 GB, a refusal with 3.7 million conflicts of spelling took 2.4 GB, and one with 3.6 million lines that can't be applied, or 3.1 million pairs that are too narrow, took 1.7 GB.

A change that's made after a file's last check is only seen by the next request. If the server is slow, that check can be 40 s before the answer. A response with any `Age` other than 0 is refused as a proxy's stored copy. But a proxy that ignores `Cache-Control: no-cache` and sends no `Age` can still hide a change, for as long as it keeps its copy.
