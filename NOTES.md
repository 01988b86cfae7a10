# Notes

## Open questions about the spec
None.

## Rules that must always hold
1. Each end of a limit is exactly the value from the most specific layer that sets that end, plus the shifts above that layer, and I'm told just those layers. Temperature is over product, and product over base. No limit is lost or made up.
2. I never get stale limits. A set, cached or not, is served only after all three layers' revisions were checked in that same request, and a cached one only if all three content hashes still match. Each file comes from the server that's at the address when it's asked for, in the response to that very call, and never from a response that says it's a stored copy.
3. I never get a pair whose low is above its high, whichever layers the ends came from, rounded or not. The refusal names every line behind each end.
4. A limit line is a tag, a declared unit and two decimal numbers. A `shift:` line has the same after its keyword, and a `low:` or `high:` line has one number. Anything else is refused, and never skipped or guessed at. No valid line is ever read as units.
5. If a layer is missing or cut short, its `Content-Range` says that it's only part of a file, or its content keeps changing, I get an error, and not limits from the other layers or from earlier. The one cut that can't be seen is one that leaves only whole lines.
6. I never get a set that's empty, or that has two tags which differ only in letter case.
7. A `low:`, `high:` or `shift:` line never adds a tag, never moves an end that it leaves alone, and is never silently dropped for want of a limit to change.
8. Only `--places N` rounds an end, once, after all of its shifts, and then no limit that I get has more than N decimal places, cached or not. Rounding never lowers a low, raises a high or moves an end further than it has to. A pair with no number of N places at or between its ends is too narrow, and refuses the whole request. It's never widened or left out.
9. A call that's lost, runs out of time or finds the server busy is tried up to three times, within 20 s. Earlier failures never cost a call its tries.

## Other rules
### Reading
- A tag, a product or a band is ASCII letters, digits, `.`, `_` and `-`, and begins with a letter or a digit. A unit is any word that has no `#` and doesn't have the form of a number, however large or long. So `1/min` and `m3` are units, and `1` isn't. Letter case matters in all of them, so `mV` and `MV` are two units.
- A number is digits, with an optional sign and an optional point that has digits on both sides. One that needs more than 9 decimal places, or is outside -9,223,372,036.854775808 to 9,223,372,036.854775807, is refused and never rounded.
- A file is UTF-8, and its lines end with LF or CR LF. Any other line break (a lone CR, VT, FF, U+0085, U+2028 or U+2029) is refused, even in a comment.
- A comment can't follow a limit, or the units, on the same line. A `units:` line is refused for its `#`, or if it has none, for its first number.
- A keyword is a line's whole first word, in lower case and with its colon. So `low` is a tag, and `Low:` is a bad one. A wrong count of fields gives that keyword's form, and the keyword counts as a field.
- `--places` may be given only once.

### Merging
- A tag's unit is that of its most specific line, of whatever kind, even one that changes no number. Each of its other lines that has another unit is a conflict, from the base up.
- A shift of zero, however it's written, isn't part of that end's source. Two shifts that cancel out both are.
- A `low:`, `high:` or `shift:` line can't be applied unless a less specific layer has a limit line for the very same tag. Nor can a shift that takes either end outside the range of numbers. Each such line is a conflict, even if a more specific layer overrides it. The rest of the merge takes the whole line as a comment, so its other end, its unit and its spelling count for nothing.
- Of tags that differ only in letter case, in one file or two, each later spelling gets one error, against the spelling that appears first from the base up, with the lines that win for each.
- A set with no limits is refused for its lines that can't be applied, if it has any. One limit in any layer is enough.
- Low may equal high, also after rounding. Rounding doesn't change an end's source.
- A pair with an end that would round to beyond the range of numbers is too narrow.

### Printing
- Limits are printed in the order that their tags first appear, from the base up. Numbers have no trailing zeros, and control characters from the server are replaced.
- A refusal names the first bad line, or if there's none, every conflict. The lines that can't be applied come first, by layer from the base up and then by line. The rest come in the order of their tags, and a tag's spelling comes before its other conflicts. Only if there's no conflict either does it name the pairs that are too narrow: all of them, in the order of their tags, with their numbers unrounded.

### Fetching and caching
- A product or a band with no overrides still needs a file, which may be empty. A missing one is an error, so that a misspelled product doesn't get the base limits.
- A file counts only with status 200 and a length or chunks. Redirects aren't followed.
- Each `Content-Range`, as a header or a trailer, has to be exactly `bytes 0-M/N`, where N is the number of bytes in the body and M is N minus 1. So an empty file's could only be `bytes 0--1/0`. Any other value fails the request, cached set or not, and isn't retried. It's looked at last: a response that has another fault gets that error, and one whose body breaks off is a lost call, which is retried.
- A revision is the response's `ETag`, or else its `Last-Modified`. If it changes and the content doesn't, the cached set is served, under the new revision.
- A response is a proxy's stored copy if any of its `Age` headers is other than exactly `0`, even an empty or unreadable one. Whatever its status, it isn't retried, and the request fails, cached set or not. The HTTP client hides the headers of a redirect whose body breaks off, so that counts as a lost call.
- A file may have up to 16 MiB. A try's 5 s run from connecting to the last byte, so the largest file needs 3.4 MB/s. If the last try runs out of time, that's the error, whatever the earlier ones met.
- A request reads all three files until two readings in a row agree in revision and content, up to four times. If none do, but all four have the same contents, as when two servers behind one address give the same files different `ETag`s, it goes on under the fourth reading's revisions. Otherwise it fails, and the error names the first layer whose revision or content differed between the last two readings. That needn't be the one whose content changed.
- The cache holds up to 64 sets, from up to 64 MiB of files, and drops the one that was used longest ago. It ends with the process.
