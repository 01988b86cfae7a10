# Layered Limit Fetcher

`limits` tells a machine on a production line which alarm limits to use. A limit is a low and a high value for a *tag*, which names a measurement, such as `oven.temp`.

Engineers keep the limits on a web server, in three layers of files. The *base* is for the whole plant. Each *product* has its overrides, and so does each *band*, which is a range of ambient temperature, such as `hot`. The program fetches one file from each layer and merges them, so that the band wins over the product, and the product over the base. It prints each limit with the layers that it came from, or else names the lines that conflict.

A *station* is one machine on the line, and its *console* is the operator's program, which asks for limits before each shift and whenever the product or the band changes.

## Try it
From the top of the project, build the program and serve the files in example/:

    stet build -o tmp/limits
    python3 -m http.server 8000 --bind 127.0.0.1 --directory example

In a second terminal, ask for the product `widget` in the band `hot`. Your revision dates will differ, since they say when the files were last modified.

    $ export LIMITS_URL=http://127.0.0.1:8000
    $ tmp/limits widget hot
    set merged
    revision base Thu, 07 Jan 2027 09:00:00 GMT
    revision product Thu, 07 Jan 2027 09:00:00 GMT
    revision temperature Thu, 07 Jan 2027 09:00:00 GMT
    limit oven.temp C 160 200 product
    limit feed.pressure bar 1.5 4 base
    limit coolant.temp C 2 12.5 temperature
    end
    $ tmp/limits gadget hot
    error: oven.temp: low 210 (product line 1) is above high 190 (product line 1)

Errors go to standard error, and the exit code says what kind they are:

| Code | Meaning |
|-|-|
| 1 | The files were refused, for a bad line, a conflict, having no limits, or a pair that's too narrow to round. |
| 2 | The command line or `LIMITS_URL` is wrong. |
| 3 | A file couldn't be fetched, was a proxy's stored copy, came only in part or kept changing. |
| 4 | The program's own input or output failed. But help that can't be written exits with 101. |

For an internal HTTPS server, set `SSL_CERT_FILE` to a file of the certificates to trust. The build puts a TLS helper beside the program, and the two have to stay in the same folder.

## Writing the files
The files are `base.limits`, `products/PRODUCT.limits` and `temperature/BAND.limits`, below `LIMITS_URL`. The base begins by declaring the units for all three, and a *limit line* is `TAG UNIT LOW HIGH`:

    units: C bar rpm
    oven.temp C 150 220

Blank lines and lines that begin with `#` are skipped. Every line needs its line ending, even the last. A tag has at most one line in a file, and no line can change its unit.

In a product or a band, a limit line replaces a tag's limit or adds a tag. Three more kinds of line change a limit from the layers below:

    low: TAG UNIT VALUE
    high: TAG UNIT VALUE
    shift: TAG UNIT LOW HIGH

`low:` and `high:` set one end, and `shift:` adds a signed amount to each end. Only the final pair has to be in order. These lines never add a tag, so **a tag that a band changes has to be in the base, or in every product.**

If a product has `oven.temp C 160 170`, and the band has `shift: oven.temp C 0 -5`, the program prints:

    limit oven.temp C 160 165 product/product+temperature

An end's source is the layer that set it, and then `+LAYER` for each layer that shifted it. If the two ends' sources differ, the low's comes before the `/`, and the high's after it.

## Using it from a console
A console starts `limits` with no product or band, keeps it running, and writes a line for each request:

    printf 'widget hot\ngadget hot\nwidget hot\n' | tmp/limits

Each line gets one answer on standard output, which is the limits or some `error:` lines, and then `end`. The program exits with 0 when the input ends, whatever the answers were. A unit may hold a Unicode space, so **split an answer's lines only at plain spaces.**

The third answer here begins `set cached`, since the program has merged those same files before. The cache never saves a download: every request fetches all three files at least twice, to see that they didn't change meanwhile.

## Rounding
If a station's controller holds few decimal places, add `--places N`, with N from 0 to 9, for a single request or for all of a console's. Each low is rounded up and each high down, so that no alarm comes later than the files say. With one place, a limit of -1.25 to -0.25 becomes -1.2 to -0.3. One of 1.21 to 1.29 is too narrow to round, so that station is refused the whole set until the files change.

## What it can't detect
Any static file server will do, if it sends an `ETag` or a `Last-Modified` as each file's revision. But these mistakes can give a station the wrong limits, with no error:
- **A misspelled tag** in a limit line is served as a new tag, and the real one keeps its limit from the layer below. It's only refused if the two differ just in letter case.
- **A limit that's joined to the units line** is lost if none of its words is a number, as in `units: C oven C 150,5 220,5`.
- **A file that's only partly saved** looks whole if it's empty or stops at a line's end, so publish a file by renaming it into place.
- **A `Content-Length` that's too short,** and ends at a line's end, loses the limits after it.
- **A proxy's stored copy** is only recognized by an `Age` other than 0, and not by `Warning` or `X-Cache`. A proxy that ignores `Cache-Control: no-cache` and sends no `Age` can hide a change for as long as it keeps its copy.
- **A change after a file's last download** is only seen by the next request. If the server is slow, that download can be 40 s before the answer.

One error can mislead, too. A download gets up to three tries of 5 s, within 20 s in all. A try that the 20 s limit cuts short still says that the file didn't arrive "within 5 s".

## What's proved, and what's only tested
The proofs show that an answer has the right limits for the responses that the HTTP client handed over:
- **The files are fresh.** They come from this request's last download, which matched the one before it in content. No limits are served if a file's response said that it was a stored copy or only a part. Fetching fails only if a file can't be had, or the contents keep changing.
- **No line is misread.** Only blank lines and comments are skipped, and no valid line is taken for units. Reading fails exactly when a line breaks the format's rules, and the first such line is the reason.
- **The most specific layer wins.** Each end is the value from the most specific layer that sets it, plus the shifts above that layer. No tag is lost or made up, and no low is above its high.
- **A refusal is deserved.** A merge is refused only if it has conflicts or no limits, and the refusal has every conflict, with the lines that clash.
- **Rounding never delays an alarm.** Each end moves inward just far enough to fit, and a set is refused for it only if a pair is too narrow.
- **The cache doesn't change the limits,** unless two different files have the same SHA-256 hash.
- **Nothing is left out of an answer.** Each limit or conflict gets one line, and a request that fails prints no limits.

**What a printed line says is only tested, including its numbers.** So is the order of the lines. The tests compare whole sessions, to the letter, with a simple model that has no cache.

The HTTP exchange is only tested too. That includes asking for the right path, using a new connection for each try, passing on the headers, noticing a download that breaks off, retrying, and the limits on time and size. The same goes for reading the command line, answering every line of input, the code that the process exits with, and whether the cache gets reused.

Nothing rules out a crash, such as running out of memory. A test runs three files of the largest size, with a million tags, which take a second or two and about 500 MB. In runs by hand, 4.3 million different tags took 1.5 GB, and a refusal with 3.7 million conflicts took 2.4 GB.

## Working on it
`stet prove --thorough` checks the proofs, and `stet test --thorough --scripts` runs all the tests.

Start reading at `Station.answer`, in src/station.stet, which fetches the files, asks the cache for their merged set and words the answer. A module's own tests are beside it. Tests of the whole command are in src/end_to_end/, by topic, where plant.tests shows how to write another. The model is in src/model.tests, and the scripts in test/ run the built program.
