# Notes

## Open questions about the spec
None.

## Rules that must always hold
1. Each end of a limit is exactly the value from the most specific layer that sets that end, plus the shifts above that layer, and I'm told just those layers. Only `--places` rounds it, once, after all of its shifts. Temperature is over product, and product over base. No limit is lost or made up.
2. I never get stale limits. A set, cached or not, is served only after all three layers' revisions were checked in that same request, and a cached one only if all three content hashes still match.
3. I never get a pair whose low is above its high, whichever layers the ends came from, rounded or not. The refusal names every line behind each end.
4. A limit line is a tag, a declared unit and two decimal numbers. A `shift:` line has the same after its keyword, and a `low:` or `high:` line has one number. Anything else is refused, and never skipped or guessed at.
5. If a layer is missing or cut short, or its content keeps changing, I get an error, and not limits from the other layers or from earlier. The one cut that can't be seen is one that leaves only whole lines.
6. I never get limits from a response that says it's a stored copy.
7. I never get a set that's empty, or that has two tags which differ only in letter case.
8. No limit is ever read as units.
9. A `low:`, `high:` or `shift:` line never adds a tag, never moves an end that it leaves alone, and is never silently dropped for want of a limit to change.
10. With `--places N`, no limit that I get has more than N decimal places, cached or not.
11. Rounding never lowers a low or raises a high, and never moves an end further than it has to.
12. A pair that's too narrow to round refuses the whole request. It's never widened or left out.
13. Earlier failures never cost a call its tries.
14. Each file comes from the server that's at the address when it's asked for, in the response to that very call.
15. I never get limits from a response whose `Content-Range` says that it's only part of a file.

## Other rules
- A tag, a product or a band is ASCII letters, digits, `.`, `_` and `-`, and begins with a letter or a digit. A unit is any word that has no `#` and doesn't have the form of a number, however large or long. So `1/min` and `m3` are units, and `1` isn't. Letter case matters in all of them, so `mV` and `MV` are two units.
- A number is digits, with an optional sign and an optional point that has digits on both sides. One that needs more than 9 decimal places, or is outside -9,223,372,036.854775808 to 9,223,372,036.854775807, is refused and never rounded. It's printed without trailing zeros.
- A file is UTF-8, of at most 16 MiB, and its lines end with LF or CR LF. So does the last, since a file that stops within a line may be only partly saved. Any other line break (a lone CR, VT, FF, U+0085, U+2028 or U+2029) is refused, even in a comment. A comment can't follow a limit, or the units, on the same line.
- A file needs no end mark, and is published by renaming it into place. One that the server has only part of looks whole if it's empty or stops at a line's end.
- The base file declares the units for all three layers. An override can't change a tag's unit, even if it changes no number. The tag's most specific line wins, of whatever kind, and each of its other lines that has another unit is a conflict, from the base up.
- A keyword is a line's whole first word, in lower case and with its colon. So `low` is a tag, and `Low:` is a bad one. A wrong count of fields gives that keyword's form, and the keyword counts as a field.
- A shift of zero, however it's written, isn't part of that end's source. Two shifts that cancel out both are.
- A `low:`, `high:` or `shift:` line can't be applied unless a less specific layer has a limit line for the very same tag. Nor can a shift that takes either end outside the range of numbers. Each such line is a conflict, even if a more specific layer overrides it. The rest of the merge takes the whole line as a comment, so its other end, its unit and its spelling count for nothing.
- A tag has at most one line in a file, of whatever kind. A product or a band may add a tag that the base doesn't have, by a limit line.
- Two tags that differ only in letter case are a conflict, in one file or two. Each later spelling gets one line, against the spelling that appears first from the base up, with the lines that win for each.
- A product or a band with no overrides still needs a file, which may be empty. A missing one is an error, so that a misspelled product doesn't get the base limits.
- A set with no limits is refused, for its lines that can't be applied if it has any. One limit in any layer is enough.
- Low may equal high, also after rounding. Only the final pair has to be in order.
- A pair is too narrow if no number of N places is at or between its ends. That includes one with an end that would round to beyond the range of numbers. Such pairs are only named if nothing else refuses the files, and then all of them are, in the order of their tags, with their numbers unrounded.
- `--places` may be given only once.
- A `units:` line is refused for its `#`, or if it has none, for its first number.
- A refusal names the first bad line, or if there's none, every conflict. The lines that can't be applied come first, by layer from the base up and then by line. The rest come in the order of their tags, and a tag's spelling comes before its other conflicts.
- Limits are printed in the order that their tags first appear, from the base up. Control characters from the server are replaced.
- A file counts only with status 200 and a length or chunks. Redirects aren't followed.
- A `Content-Range` counts as a trailer too, and its value has to match to the letter, so an empty file's could only be `bytes 0--1/0`. It's looked at last: a response that has another fault gets that error, and one whose body breaks off is a lost call, which is retried.
- A revision is the response's `ETag`, or else its `Last-Modified`. If it changes and the content doesn't, the cached set is served, under the new revision.
- A check that's made in the same request is recent enough, however slow the request.
- A response is a proxy's stored copy if any of its `Age` headers is other than exactly `0`, even an empty or unreadable one. Whatever its status, it isn't retried, and the request fails, cached set or not. The HTTP client hides the headers of a redirect whose body breaks off, so that counts as a lost call.
- A file gets 5 s, from connecting to its last byte, so one of 16 MiB needs 3.4 MB/s. If the last try runs out of time, the error says that the file didn't arrive within 5 s.
- A call that's lost, runs out of time or finds the server busy is tried up to three times, within 20 s.
- If a request fails because the files kept changing, the error names the first layer whose revision or content differed between the last two readings. That needn't be the one whose content changed.
- The cache holds up to 64 sets, from up to 64 MiB of files, and drops the one that was used longest ago. It ends with the process.
