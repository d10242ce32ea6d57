# pathmerge

Merges saved route traces from many locations into one SVG diagram, to show what the slow locations have in common. Build it with `stet release -o out/pathmerge`, and try the example incident:

    out/pathmerge example/*.txt --networks example/networks.csv --slow-over 100 -o incident.svg
    out/pathmerge example/*.txt --networks example/networks.csv --slow warsaw,krakow,vienna,prague > incident.svg
    out/pathmerge example/*.txt --networks example/networks.csv --slow-over 100 --delays 30 --text -o incident.svg

## What it reads
- **Traces.** Each file is one location, and is named after it. It holds one or more runs of Linux or BSD `traceroute`, or of `mtr --report -w` with `-n` or `-b`, so that it has whole addresses. IPv4 and IPv6 both work.
- **`--networks`** is optional CSV with the columns `address,router,owner`. An address may be a network such as `192.0.2.0/24`, and the narrowest row wins. Addresses with the same `router` are aliases, and are drawn as one. Either `router` or `owner` may be blank, and a blank owner is filled in from a wider row. You can leave out one of those two columns, or add others for remarks, but not both: that looks like a misspelling, so it's refused, and the unknown columns are named.
- **`--destination`** gives the servers' IP addresses, with commas between them, and may be repeated. It's for mtr and BSD traces, and any others with no heading that names their destination. Such a trace has then arrived only if one of these addresses, or an alias of one, answered, and only those answers give its time. Without the option its destination is guessed from its last hop, so **a trace that was cut short looks as if it arrived**, and may count as healthy and clear the guilty links.
- **`--slow`** names the slow locations, and **`--slow-over`** makes a trace slow if its quickest answer from the destination took more than that many milliseconds. You can use both. A trace that didn't arrive, and that `--slow` doesn't name, is *unmeasured* and clears no link. The exception is when no limit applies to it and no trace arrived at all: the server probably ignores probes, so it's healthy.
- **`--healthy`** names the locations that you know are fine, such as distant ones: `--slow-over 100 --healthy sydney,perth`. Like `--slow`, it takes commas and may be repeated. The limit doesn't apply to their traces, which count as healthy and so clear the links that they use. Their cards still show their real times. **A trace that didn't arrive, when another did, stays unmeasured**, since the fault may be what cut it off. A name that isn't a location is refused, and so is one that `--slow` has too.

It exits with 1 for a mistake in a file, 2 for a wrong option or a file that can't be read, and 3 if the picture can't be saved or the text can't be printed.

## What it draws
Each trace is a line of its own, from its location on the left to the destination on the right, through a band for each network's owner. Slow traces have warm colors and healthy ones cool. In a browser, point at a line to pick it out, or at a card to see each trace's hop number and time.

- A **dashed card** is a stretch of silent hops, with their number. Lines to and from it are dashed too.
- A **yellow** link is used by a slow trace and by no healthy one. It's deep yellow if several slow locations use it. Those stretches are numbered and listed below the diagram, the most widely shared first.
- **Split** and **rejoin** tags mark parallel paths, which are listed too.
- A **thin line** joins two hops that were each answered by several routers, so that link may not exist.

A private address that the table doesn't list, such as 10.200.0.1, may be a different router in every network. It's drawn as one router wherever it follows the same public or listed routers, with no silent hop between. Otherwise it belongs to its location alone, unless it's the destination. **That's a guess**, which a row in the table overrides: a listed address is one router everywhere.

## Where the delay begins
**`--delays MS`** lists each *leg* that adds more than that many milliseconds to a slow trace. A leg goes from the location, or a hop that answered, to the next hop that answered, across any silence. In the picture, the list follows the shared stretches, and each listed leg has a tag such as **+110 ms** with the least of its listed delays.

**`--text`** prints the findings in place of the picture, ready to send to a carrier. With `--out`, the picture is saved too. The third command above prints:

    Routes from 9 locations to origin
    9 traces: 4 slow, 4 healthy, 1 unmeasured.

    Stretches that slow locations have in common
    1. nw-frankfurt → nw-amsterdam, used by 4 of 4 slow locations: krakow, prague, vienna, warsaw
    2. nw-amsterdam → 2 silent hops → nw-london, used by 3 of 4 slow locations: krakow, vienna, warsaw
    3. 192.0.2.2 → nw-frankfurt, used by 2 of 4 slow locations: krakow, warsaw
    4. border-1 → spine-2, used by 2 of 4 slow locations: krakow, prague

    Where the delay begins
    nw-frankfurt (Northwind Transit) → nw-amsterdam (Northwind Transit) adds 110 to 114 ms for krakow, prague, vienna, warsaw

If healthy traces have the same leg, its line ends with what it adds to them, as in `(healthy: 79.5 to 80 ms)`, which tells an ocean crossing from a fault.

Busy routers answer late, so a hop's time only counts as far as it lasts: it's the least of its own quickest answer, every later hop's and the destination's. No leg starts or ends at a hop that has no time, and if the destination gave none, no leg ends at the last timed hop either.

**Times are round trips, so the delay may be on the way back**, along a path that the traces don't show.

## What's proved, and what isn't
The proofs begin with the traces and the table as they were read, and end at the model that the picture is drawn from. They cover the runs that finish, and don't rule out a panic.
- **Hops.** Every trace has a route, whose steps cover each of its hops once, in order, with just the routers that answered. Each silent stretch is one gap, with its true length and the routers at its ends, and one that never ends belongs to that trace alone.
- **Routers.** Two different addresses are one router exactly when the table gives them the same router name. An address is the same router everywhere, unless it's private and unlisted. Then it goes by the public and listed routers of the last hop that had any, or by its location if there's none or a silent hop lies between, and two that go by different ones are never one router. It's one more router in the traces whose destination it is, so a destination is the same router from every location. Destinations apart, an unlisted private address before any public or listed router is never on another location's route. Looking an address up in the table, telling whether it's private, and guessing the destination of a trace that doesn't name it, are only tested.
- **Merging.** Only equal places share a node, so gaps merge only when they have the same length and the same known ends. Equal places do share one, unless the links put one of them to the right of the other. That a gap's ends, and the routers that a private address goes by, are equal in whatever order they answered is only tested.
- **Links.** They join just the consecutive steps of each route, and carry just the routes that pass them. Two routers are linked directly only if they answered two hops in a row of some trace. A link is given the silent style exactly when one of its ends is a gap.
- **Slow traces.** A trace is slow exactly when `--healthy` doesn't name its location, and either `--slow` does or its quickest answer from the destination is over the limit. With a limit, one that has no time is never healthy, unless `--healthy` names it. Once any trace has arrived, one that didn't is never healthy, even if `--healthy` names it, so it clears no link. All the others are healthy. A location that `--healthy` names is never among the locations of a stretch or a delay. An answer counts as the destination's exactly when it's from one of the trace's destinations or an alias of one, and a destination that's named is never replaced by a guess. Collecting a trace's answers, and giving it the addresses from `--destination`, are only tested.
- **Highlights.** A link is marked exactly when a slow trace goes straight from one of its ends to the other and no healthy trace does. It's marked for deep yellow exactly when those slow traces come from several locations.
- **Bands.** A router is assigned to a band of the owner that's looked up for it, or to none if it has none. A gap is only assigned to a band whose owner has all of its ends. Where bands and cards are drawn is only tested.
- **Legs.** A leg is measured exactly when both of its ends have a lasting time, as described above, and adds their difference. No leg adds less than 0, and a trace's legs up to any hop never total more than an answer from that hop or a later one, or than its destination's time. A leg across silence has the true number of silent hops, so it's never the same as a direct one. Collecting a trace's answers, with their hops and times, is only tested.
- **Delays.** A leg is listed, once, exactly when it adds more than the limit to a slow trace. Its range and its locations are those of just these times, and its healthy range is that of just the healthy traces that have it. Its tag is assigned to a link that leads to the leg's end, from a gap of its length if it crosses silence, and otherwise from its start. The wording and the order of the lines, and where a tag is drawn, are only tested.

That the network has no cycle, and that every link runs from left to right, are checked on every run.

The rest is only tested: reading the files and options, which stretches and parallel paths are listed, the layout, the SVG and the text. Generated incidents mix all three formats, aliases, private and IPv6 addresses, named destinations, loops, unmeasured traces, locations that are named healthy and locations with several traces. Tests read each one's finished SVG by its shapes and words, and compare its lines, gaps, highlights, bands and stretches with a plain model. They also check that nothing hides a card or a stretch's number, and check the parallel paths by a slow search. Incidents with late and missing times compare the delays and their tags with a plain model, check that a tag hides no card, number or other tag, and check that the text and the picture agree, whatever the order of the files. All of the traces were written or generated for the tests, and none is a real capture.

A script runs 500 locations, with and without `--delays`. 3,000 take about two seconds, though the picture is then too tall to be of much use.
