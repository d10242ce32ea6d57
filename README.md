# pathmerge

Merges saved route traces from many locations into one SVG diagram, to show what the slow locations have in common. Build it with `stet release -o out/pathmerge`, and try the example incident:

    out/pathmerge example/*.txt --networks example/networks.csv --slow-over 100 -o incident.svg
    out/pathmerge example/*.txt --networks example/networks.csv --slow warsaw,krakow,vienna,prague > incident.svg
    out/pathmerge example/*.txt --networks example/networks.csv --slow-over 100 --delays 30 --text -o incident.svg

## What it reads
- **Traces.** Each file is one location, and is named after it. It holds one or more runs of Linux or BSD `traceroute`, or of `mtr --report -w` with `-n` or `-b`, so that it has whole addresses. IPv4 and IPv6 both work. A `$` prompt ends the trace above it, and another command's output is refused. So is an address alone on an unindented line, and a trace that ends its file in a bare address with no newline, since it may be cut off.
- **`--networks`** is optional CSV with the columns `address,router,owner`. An address may be a network such as `192.0.2.0/24`, and the narrowest row wins. Addresses with the same `router` are aliases, and are drawn as one. Either `router` or `owner` may be blank, and a blank owner is filled in from a wider row. You can leave out one of those two columns, or add others for remarks, but not both: that looks like a misspelling, so it's refused, and the unknown columns are named.
- **`--destination`** gives the servers' IP addresses, with commas between them, and may be repeated. It's for mtr and BSD traces, and any others with no heading that names their destination. Such a trace has then arrived only if one of these addresses, or an alias of one, answered, and only those answers give its time. An mtr row has one time for all of its routers, so that only counts if they're all destinations or their aliases. Without the option its destination is guessed from its last hop, so **a trace that was cut short looks as if it arrived**, and may count as healthy and clear the guilty links.
- **`--slow`** names the slow locations, and **`--slow-over`** makes a trace slow if its quickest answer from the destination took more than that many milliseconds. You can use both. A trace that didn't arrive, and that `--slow` doesn't name, is *unmeasured* and clears no link. The exception is when no limit applies to it and no trace arrived at all: the server probably ignores probes, so it's healthy.
- **`--healthy`** names the locations that you know are fine, such as distant ones: `--slow-over 100 --healthy sydney,perth`. Like `--slow`, it takes commas and may be repeated. The limit doesn't apply to their traces, which count as healthy and so clear the links that they use. Their cards still show their real times. **A trace that didn't arrive, when another did, stays unmeasured**, since the fault may be what cut it off. A name that isn't a location is refused, and so is one that `--slow` has too.

`--networks`, `--slow-over`, `--delays` and `--out` may each be given only once.

It exits with 1 for a mistake in a file, 2 for a wrong option or a file that can't be read, and 3 if the picture can't be saved or the text can't be printed.

## What it draws
Each trace is a line of its own, from its location on the left to the destination on the right, through a band for each network's owner. Slow traces have warm colors and healthy ones cool. In a browser, point at a line to pick it out, or at a card to see each trace's hop number and time. Different routers that share an mtr row have no time of their own. Sentences run from left to right, even with names in Hebrew or Arabic.

- A **dashed card** is a stretch of silent hops, with their number. Lines to and from it are dashed too.
- A **yellow** link is used by a slow trace and by no healthy one. It's deep yellow if several slow locations use it. Those stretches are numbered and listed below the diagram, the most widely shared first.
- **Split** and **rejoin** tags mark parallel paths, which are listed too.
- A **thin line** joins two hops that were each answered by several routers, so that link may not exist.

A private address that the table doesn't list, such as 10.200.0.1, may be a different router in every network. It's drawn as one router wherever it follows the same public or listed routers, with no silent hop between. Otherwise it belongs to its location alone, unless it's the destination. **That's a guess**, which a row in the table overrides: a listed address is one router everywhere. The same guess applies to 192.0.0.8, the dummy address of routers that have no IPv4 address. A row for exactly that address lists it, and a wider row that only gives an owner doesn't.

## Where the delay begins
**`--delays MS`** lists each *leg* that adds more than that many milliseconds to a slow trace. A leg goes from the location, or a hop that answered, to the next hop that answered, across any silence. In the picture, the list follows the shared stretches, and each listed leg has a tag such as **+110 ms** with the least of its listed delays.

**`--text`** prints the findings in place of the picture, ready to send to a carrier. With `--out`, the picture is saved too. The third command above prints:

    Routes from 9 locations to origin
    9 traces: 4 slow, 4 healthy, 1 unmeasured.

    Stretches that slow locations have in common
    1. nw-frankfurt → nw-amsterdam, used by 4 of 4 slow locations: krakow, prague, vienna, warsaw
    2. nw-amsterdam → 2 silent hops → nw-london, used by 3 of 4 slow locations: krakow, vienna, warsaw
    3. 192.0.2.2 → nw-frankfurt, used by 2 of 4 slow locations: krakow, warsaw
    4. border-1 → spine-2, used by 2 of 4 slow locations: krakow, prague

    Where the delay begins
    nw-frankfurt (Northwind Transit) → nw-amsterdam (Northwind Transit) adds 110 to 114 ms for krakow, prague, vienna, warsaw

If healthy traces have the same leg, its line ends with what it adds to them, as in `(healthy: 79.5 to 80 ms)`, which tells an ocean crossing from a fault.

The text adds no direction marks to names, so **a viewer may reorder right-to-left names**, such as Hebrew ones, and show a link backward. The picture keeps their order.

Busy routers answer late, so a hop's time only counts as far as it lasts: it's the least of its own quickest answer, every later hop's and the destination's. No leg starts or ends at a hop that has no time, and if the destination gave none, no leg ends at the last timed hop either.

**Times are round trips, so the delay may be on the way back**, along a path that the traces don't show.

## What's proved, and what isn't
The proofs cover the steps between reading the files and drawing the picture. They hold for the runs that finish, and don't rule out a panic.
- **Hops.** Every trace keeps each of its hops, once and in order, with just the routers that answered. Each silent stretch is one gap, with its true length and the routers at its ends. Silence at the end of a trace is never shared with another trace.
- **Routers.** Two different addresses are one router exactly when the table gives them the same router name. One address is the same router everywhere, unless it's private and unlisted.
- **Unlisted private addresses.** Such an address goes by the last public or listed routers before it. If there are none, or a silent hop lies between, it goes by its location. Two hops with that address are one router exactly when they go by the same routers, or the same location. A destination is the exception: it's one router in all the traces that are headed for it.
- **Merging.** Two hops share a card only if they're the same router, and two gaps only if they have the same length and the same known ends. The same router or gap gets a second card only where one card couldn't keep every trace running from left to right.
- **Links.** A trace's links join each of its hops or gaps to the next, and nothing else. So two routers are linked directly only if they answered two hops in a row of some trace. A link is marked for dashes exactly when one of its ends is a gap.
- **Arriving.** An answer counts as the destination's exactly when it's from one of the trace's destinations, or an alias of one. A named destination is never replaced by a guess. A trace's time is the quickest of those answers, leaving out any mtr row that also has a router that isn't a destination.
- **Slow traces.** A trace is slow exactly when `--slow` names its location or its quickest answer from the destination is over the limit, unless `--healthy` names the location. A location that `--healthy` names is never listed under a stretch or a delay.
- **Healthy traces.** Any other trace is healthy, except in two cases, where it's unmeasured. One is that it didn't arrive and another trace did, even if `--healthy` names it. The other is that there's a limit, it has no time from its destination, and `--healthy` doesn't name it.
- **Highlights.** A link is marked for yellow exactly when a slow trace uses it and no healthy trace does, and for deep yellow exactly when those slow traces come from several locations.
- **Bands.** A router is assigned to a band of its owner, or to none if it has no owner. A gap is only assigned to a band whose owner has all of its ends.
- **Legs.** A leg adds the difference between the times at its ends, counted as in "Where the delay begins", and is measured exactly when both ends have such a time. No leg adds less than 0. A trace's legs up to any hop never total more than an answer from that hop, a later one or the destination. A leg across silence has its true number of silent hops, so it's never taken for a direct one.
- **Delays.** A leg is listed, once, exactly when it adds more than `--delays` to a slow trace. Its range and its locations cover just those cases, and its healthy range covers just the healthy traces that have the leg. Its tag is assigned to a link into the leg's end: from a gap of the right length if it crosses silence, and otherwise from its start.

**A trace counts as using every link from the routers of one hop to those of the next.** Where both hops have several routers, a link that doesn't exist may be highlighted, or may clear a real one. The proofs don't rule that out.

**The rules above rely on these steps, which are only tested:**
- Reading the files and options, and collecting each answer's router, hop and time. That includes ending a trace at a prompt, and marking an mtr row's time as shared by its routers.
- Finding an address's router name and owner in the table, and telling whether it's private.
- Giving a trace the addresses from `--destination`, or guessing its destination.
- Treating a hop's routers alike in whatever order they answered, so that equal gaps, private addresses and legs do merge, and the order of an mtr row changes no finding.

That the links form no cycle is checked on every run, and that each runs from left to right is checked whenever a picture is drawn.

**What you finally see is only tested too:** which stretches and parallel paths are listed, where cards, bands and tags are drawn, the SVG, and the wording and order of the text. Generated incidents mix all three formats, aliases, private and IPv6 addresses, named destinations, loops, unmeasured traces, locations that are named healthy and locations with several traces. Tests read each one's finished SVG by its shapes and words, and compare its lines, gaps, highlights, bands and stretches with a plain model. They also check that nothing hides a card or a stretch's number, and check the parallel paths by a slow search. Incidents with late and missing times compare the delays and their tags with a plain model, check that a tag hides no card, number or other tag, and check that the text and the picture agree, whatever the order of the files. All of the traces were written or generated for the tests, and none is a real capture.

If Chromium is installed, a script measures where it puts each character of pictures with right-to-left names. It sets their tooltips as ordinary text, since it can't measure a real one.

A script runs 500 locations, with and without `--delays`. 3,000 take about two seconds, though the picture is then too tall to be of much use.
