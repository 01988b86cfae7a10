# Notes

## Open questions about the spec
- **Can a layer set just one end of a pair?** A refusal has to name "the layers that set each end", which hints that they can differ. But a limit line has to have two decimal numbers, so one layer always sets both. The rule about lines is followed: there's no mark for "keep the end from below", and a refusal names the same layer for each end.
- **Where is the list of units declared?** The spec doesn't say. Here it's the first line of the base file, so engineers can add a unit without a new build.
- **What is a revision?** Here it's the response's `ETag`, or its `Last-Modified` if it has none. If a revision changes and the content doesn't, the hashes still match, so the cached set is served, under the new revision.
- **Does the cache have to outlive the process?** Here it doesn't. A console that wants it keeps the tool running, and sends it a line for each request.
- **May an override change a tag's unit?** The spec only says that the more specific layer wins. Here it's refused as a conflict, since an alarm that compares bar with psi would be wrong without anyone noticing.

## Rules that must always hold
1. Each limit comes from the most specific layer that defines it, and says which: temperature over product, and product over base. No limit is lost or made up.
2. I never get stale limits. A set, cached or not, is served only after all three layers' revisions were checked in that same request, and a cached one only if all three content hashes still match.
3. I never get a pair whose low is above its high. The refusal names the layer that set each end.
4. A limit line is a tag, a declared unit and two decimal numbers. Anything else is refused, and never skipped or guessed at.
5. If a layer is missing, cut short or changing, I get an error, and not limits from the other layers or from earlier.
