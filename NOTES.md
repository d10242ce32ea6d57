# Notes

## Rules that must always hold
Comments in the code cite these by number.

1. I can follow every trace from its location, left to right, through all of its hops in their recorded order.
2. Two hops are drawn as one only if they're the same router.
3. Silent stretches merge only when they have the same length and the same known ends.
4. A gap is never drawn as a direct link, and it shows how many hops were silent.
5. A link is highlighted exactly when a slow trace uses it and no healthy one does.
6. A router is drawn in its owner's band and in no other, and nothing hides it.
7. The text and the picture give the same findings, and neither depends on the order in which files or destinations are named.
8. Once any trace has arrived, one that didn't arrive never clears a link.
9. An unlisted private address on the way out of one location, before any public or listed router, is never merged with another location's, unless it's the destination.
10. No leg adds less than 0, and a trace's legs up to any hop never total more than a later answer, or than its destination's time.
11. Delay across silent hops is never put on a direct link.
12. A location that I name with `--healthy` is never shown as slow, or listed under a stretch or a delay, and naming it changes how no other location is judged.
13. Nothing after a prompt adds a hop, a router or a time to the trace before it.
14. The order of the routers in an mtr row changes no trace's health, and no listed stretch or delay.
15. Every sentence in the picture shows its names and figures from left to right in their written order, in whatever script, and each name reads properly in itself.

## Other rules
These are the ones that neither SPEC.md nor README.md gives.

### The command line
- `--networks`, `--slow-over`, `--delays` and `--out` may each be given only once, in either spelling, even with the same value. A repeat is refused with exit code 2.
- A name in `--slow` or `--healthy` that isn't a location is refused, and so is one that's in both. So is an `--out` that's one of the inputs, and a file of traces that's given twice, by any path or link.
- A location's name is its file's, without the folder or the extension. Files that would share a name go by their paths as given.
- With `--text` and `--out`, the picture is saved first. If that fails, no findings are printed.

### Reading traces
- A heading begins a new trace in a file, and so does a traceroute line that goes back to hop 1. A trace that has only a heading is refused.
- Blank lines, `#` comments and traceroute's warnings are skipped. Any other line that isn't understood is an error.
- A `$` prompt ends the trace above it. Until another trace begins, any line that isn't skipped is refused. That includes a number alone, such as the `1` from `echo $?`.
- An address alone on an unindented line is refused. So is a file whose very last characters are an address without parentheses, since it may be cut off, unless that line is a prompt or is skipped.
- A hop whose line is missing is silent. So is an mtr row with 100% loss, or whose Rcv or Drop says that no probe came back, whatever addresses or times it shows. A hop at which any probe was answered isn't.

### Routers and owners
- An IPv4-mapped address or network is read as IPv4, and a zone such as `%eth0` is ignored. That goes for traces, the table and `--destination`.
- The table may leave out `router` or `owner`, or have unknown columns, but not both. That looks like a misspelling, so it's refused, and the unknown columns are named. A column with a blank heading, as in `address,owner,`, counts as an unknown one.
- A router's owner is the one on a row that names the router, or else that of the range of its first alias that has one. That may be a range as wide as 0.0.0.0/0. A table that contradicts itself is refused.
- A private address is *listed* if the table names its router, or has a row for it within its private range. The dummy address 192.0.0.8, of routers that have no IPv4 address, is a private range of one address. An unlisted private address has no owner, even under a row for 0.0.0.0/0, unless it's the trace's destination. Even then, no later hop goes by it.

### Arriving
- A guessed destination is every router of the last hop. There's none if that hop is silent, reported an error such as `!H`, or is in a loop: its address answered earlier, and then only others did.
- An mtr row's time is always its hop's time. If the row has a destination and some other router, the trace has still arrived, but has no time from that row. If different routers share a row, each one's tooltip says "not timed".
- An unmeasured trace is gray, and accuses no link. For rule 8, an arrival at any destination counts, even a guessed one.

### Delays
- A hop's time is its quickest answer, from any router, so it has one if any of its routers gave one. The location's is 0.
- Legs are the same when they have exactly the same routers at each end, and as many silent hops. Aliases and private addresses count as in the picture, so two lines may name different legs in the same words. A trace that loops may pass a leg several times, and each time counts.
- Delays with the most locations come first, then those with the greatest top of their range, then by their text. The routers at one end are sorted as they're written, with their owners. All text sorts by code point. Figures are exact, and a range with equal ends is one figure.
- With `--delays`, the picture always has the list, after the shared stretches, and the tags' entry in the legend. An empty list is "None."
- A listed leg has one tag, even if it's drawn twice. The tag is at the start of one of its links, which leaves its gap if it has one. Of several links, it takes the one with the fewest traces. The columns move apart to make room, so a tag hides no card, no stretch's number and no other tag.

### The picture and the text
- A router is drawn more than once, and says so, if a trace loops or traces pass routers in conflicting orders. Highlights treat its cards as one router. The list of parallel paths doesn't, so two listed paths may pass the very same routers.
- For highlighting, a gap is a link. One that only slow traces cross is highlighted, even if a healthy trace joins the same two routers some other way.
- Silence at the end of a trace isn't joined to the destination.
- An owner may have several bands, as when a route leaves its network and comes back.
- A stretch isn't listed or numbered if all of its links are in the stretches above it, as when a trace loops. It's still deep yellow wherever it's drawn.
- A stretch's number is at the middle of its first link's curve, or as near as it can be without covering another. In a very dense mesh, some may still overlap.
- Branches of a split that have rejoined count as one from there on. If they meet at several cards, only one of the first is listed.
- In the picture, a name with right-to-left characters or direction marks is put between Unicode's invisible isolate marks, on cards and in tooltips too. It's never split across lines, and a tab or a line break in it is a space. Sorting ignores the added marks, and `--text` has none.
- `--text` always has the part on stretches, even with no slow trace, and never the parallel paths. A control character in a name is replaced, so each finding is one line.
