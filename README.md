# pathmerge

When several of your locations slow down together, pathmerge shows what their routes have in common. It merges their saved route traces into one SVG picture, highlights the links that slow traces use and healthy ones don't, and says where the delay begins.

## Find the slow link
**1. Save a trace from each location to your server.** Include healthy locations, since they clear the links that aren't at fault. Name each file after its location, and use either of these commands:

    traceroute origin.example > warsaw.txt
    mtr --report -w -n origin.example > vienna.txt

Linux and BSD `traceroute` both work, and so do IPv4 and IPv6. mtr needs `-w`, and `-n` or `-b`, so that it prints whole addresses. A file may hold several runs.

**2. Build the program, and run it on the files.** The folder example/ has traces from nine locations, and a table that names their routers. Run these commands from the top of the project:

    stet release -o out/pathmerge
    out/pathmerge example/*.txt --networks example/networks.csv --slow-over 100 --delays 30 --text -o incident.svg

This counts a trace as slow if it took over 100 ms, and lists each step that adds over 30 ms. If your own traces come from mtr or BSD, also give your server's address with `--destination`, since they don't record it.

**3. Read the answer.** The command saves the picture as incident.svg, and prints these findings:

    Routes from 9 locations to origin
    9 traces: 4 slow, 4 healthy, 1 unmeasured.

    Stretches that slow locations have in common
    1. nw-frankfurt → nw-amsterdam, used by 4 of 4 slow locations: krakow, prague, vienna, warsaw
    2. nw-amsterdam → 2 silent hops → nw-london, used by 3 of 4 slow locations: krakow, vienna, warsaw
    3. 192.0.2.2 → nw-frankfurt, used by 2 of 4 slow locations: krakow, warsaw
    4. border-1 → spine-2, used by 2 of 4 slow locations: krakow, prague

    Where the delay begins
    nw-frankfurt (Northwind Transit) → nw-amsterdam (Northwind Transit) adds 110 to 114 ms for krakow, prague, vienna, warsaw

A *stretch* is a run of links that several slow locations use and no healthy trace does, and the most widely shared comes first. Here all four slow locations cross from Frankfurt to Amsterdam, and that link adds about 110 ms to each, so Northwind Transit is the carrier to call. One trace didn't reach the server, so it's *unmeasured* and clears no link. Read the [limits](#limits) before you send the findings on.

## What the picture shows
Open the picture in a browser. Each trace is a line of its own, from its location on the left to the destination on the right. It passes a card for each router, inside a band for that router's owner. Slow traces have warm colors, and healthy ones have cool colors. Point at a line to pick it out, or at a card to see each trace's hop number and time.

- A **yellow** link is used by a slow trace and by no healthy one. It's deep yellow if several slow locations use it. Those stretches are numbered, and listed below the diagram.
- A tag such as **+110 ms** marks a listed delay, and gives the bottom of its range.
- A **dashed card** is a gap of silent hops, and gives their number. The lines to and from it are dashed too.
- **Split** and **rejoin** tags mark parallel paths, which are also listed.
- A **thin line** joins two hops that were each answered by several routers, so that link may not exist.

## Options
- **`--slow-over MS`** makes a trace slow if its quickest answer from the destination took longer than that. There's no built-in limit, which would blame distant locations.
- **`--slow NAMES`** names the slow locations, as in `--slow warsaw,krakow`. You can use it with `--slow-over`. With neither option, nothing is highlighted.
- **`--healthy NAMES`** names the locations that you know are fine, such as distant ones. The limit doesn't apply to their traces, which clear the links that they use. Their cards still show their real times. A trace that didn't arrive, when another did, stays unmeasured, since the fault may be what cut it off.
- **`--destination ADDRESSES`** gives your servers' IP addresses, for the traces that have no heading to name theirs. Such a trace has then arrived only if one of these addresses, or an alias of one, answered. Without this option, its destination is guessed from its last hop.
- **`--networks CSV`**, or `-n`, gives a table with the columns `address,router,owner`, such as example/networks.csv. An address may be a network such as `192.0.2.0/24`, and the narrowest row wins. Addresses with the same `router` are aliases, and are drawn as one. Either `router` or `owner` may be blank, and a blank owner is filled in from a wider row. Further columns may hold remarks.
- **`--delays MS`** lists where a slow trace loses more than that, as the next section explains.
- **`--out SVG`**, or `-o`, saves the picture, which is otherwise printed.
- **`--text`** prints the findings in place of the picture. With `--out`, the picture is saved too.

`--slow`, `--healthy` and `--destination` take lists with commas, and may be repeated.

The program exits with 1 for a mistake in a file, 2 for a wrong option or a file that can't be read, and 3 if the picture can't be saved or the text can't be printed. [NOTES.md](NOTES.md) has the rules for odd input.

## Where the delay begins
A *leg* goes from the location, or a hop that answered, to the next hop that answered, across any silence. `--delays` lists each leg that adds more than its limit to a slow trace. If healthy traces have the same leg, its line ends with what it adds to them, as in `(healthy: 79.5 to 80 ms)`, which tells an ocean crossing from a fault.

Busy routers answer late, so a hop's time only counts as far as it lasts: it's the least of its own quickest answer, every later hop's and the destination's. No leg starts or ends at a hop that has no time, and if the destination gave none, no leg ends at the last timed hop either.

## Limits
**These can hide the guilty link,** since one healthy trace clears every link that it uses:
- One quick answer makes a trace healthy, as with 141, 99 and 400 ms under `--slow-over 100`. Loss doesn't count, even at 90%.
- If a file also has a quick run from before the incident, that run clears its path for every location.
- Without `--destination`, an mtr or BSD trace that was cut short looks as if it arrived, and may be healthy. So does one that loops between a router and a silent hop.
- If one `--destination` lies on the way to another, as a gateway at 10.0.0.1 may, the nearer one gives the trace its time.
- If Best is an mtr report's last column, a file that's cut off inside that figure gives a shorter time.
- `--healthy` on a location that does cross the fault clears it for everyone, though `--delays` still lists the leg. If no trace arrived and there's no `--slow-over`, so does any location that `--slow` doesn't name, since the server is taken to ignore probes.
- A trace counts as using every link from the routers of one hop to those of the next. Where both hops have several, a link that doesn't exist can clear a real one.
- Which private addresses are one router is a guess. After a silent hop, a location's traces share an address such as 10.1.1.1 even if they're in different carriers' networks, and the table can't tell them apart.

**These can put the blame in the wrong place:**
- Times are round trips, so the delay may be on the way back, along a path that the traces don't show.
- A router that answers late just before a real delay takes part of the blame. Hops at 1, 65 and 99 ms are listed as adding 64 and 34 ms, though the second may truly be 5 ms away. A destination that's slow to answer puts the blame on the last leg.
- A link that may not exist can be highlighted. The picture draws it thin, but the text states it as a fact.
- A listed private address is one router everywhere. So a row that only gives an owner to 10.0.0.0/8 merges every location's 10.0.0.1, and shows a shared link that isn't there. 0.0.0.0, ::1 and fec0::/10 count as public addresses, and merge in the same way.
- A stretch that forks is named by its ends alone, as in "Paths from A to D", which may describe a healthy path too.
- A viewer may reorder right-to-left names in the text, such as Hebrew ones, and show a link backward. The picture keeps their order.

**These are smaller:**
- The heading leaves out a server that no trace reached.
- `--slow` and `--healthy` can't name a location that has a comma in its name.
- Only a prompt that begins with `$` as a word of its own is understood. One such as `me@host:~$` is refused, and one that begins with `#` is skipped as a comment, so it doesn't end a trace.
- 3,000 locations take about two seconds, but the picture is then too tall to be of much use.

## What's proved, and what's only tested
The proofs cover the steps between reading the files and drawing the picture. They hold for the runs that finish, and don't rule out a panic. They show that the rules are followed, so the limits above still apply.
- **Hops.** Every trace keeps each of its hops, once and in order, with just the routers that answered. Each silent stretch is one gap, with its true length and the routers at its ends. Silence at the end of a trace is never shared with another trace.
- **Routers.** Two different addresses are one router exactly when the table gives them the same router name. One address is the same router everywhere, unless it's private and unlisted.
- **Unlisted private addresses.** Such an address goes by the last public or listed routers before it. If there are none, or a silent hop lies between, it goes by its location. Two hops with that address are one router exactly when they go by the same routers, or the same location. A destination is the exception: it's one router in all the traces that are headed for it.
- **Merging.** Two hops share a card only if they're the same router, and two gaps only if they have the same length and the same known ends. The same router or gap gets a second card only where one card couldn't keep every trace running from left to right.
- **Links.** A trace's links join each of its hops or gaps to the next, and nothing else. So two routers are linked directly only if they answered two hops in a row of some trace. A link is marked for dashes exactly when one of its ends is a gap.
- **Arriving.** A trace has arrived exactly when one of its destinations, or an alias of one, answered. A named destination is never replaced by a guess. A trace's time is the quickest of those answers, leaving out any mtr row that also has a router that isn't a destination.
- **Slow traces.** A trace is slow exactly when `--slow` names its location or its quickest answer from the destination is over the limit, unless `--healthy` names the location. A location that `--healthy` names is never listed under a stretch or a delay.
- **Healthy traces.** Any other trace is healthy, except in two cases, where it's unmeasured. One is that it didn't arrive and another trace did, even if `--healthy` names it. The other is that there's a limit, it has no time from its destination, and `--healthy` doesn't name it.
- **Highlights.** A link is marked for yellow exactly when a slow trace uses it and no healthy trace does, and for deep yellow exactly when those slow traces come from several locations.
- **Bands.** A router is assigned to a band of its owner, or to none if it has no owner. A gap is only assigned to a band whose owner has all of its ends.
- **Legs.** A leg adds the difference between the times at its ends, counted as in "Where the delay begins", and is measured exactly when both ends have such a time. No leg adds less than 0. A trace's legs up to any hop never total more than an answer from that hop, a later one or the destination. A leg across silence has its true number of silent hops, so it's never taken for a direct one.
- **Delays.** A leg is listed, once, exactly when it adds more than `--delays` to a slow trace. Its range and its locations cover just those cases, and its healthy range covers just the healthy traces that have the leg. Its tag is assigned to a link into the leg's end: from a gap of the right length if it crosses silence, and otherwise from its start.

**The rules above rely on these steps, which are only tested:**
- The program reads the files and options, and collects each answer's router, hop and time. That includes ending a trace at a prompt, and marking an mtr row's time as shared by its routers.
- It finds an address's router name and owner in the table, and tells whether it's private.
- It gives a trace the addresses from `--destination`, or guesses its destination.
- It treats a hop's routers alike in whatever order they answered, so that equal gaps, private addresses and legs do merge, and the order of an mtr row changes no finding.

That the links form no cycle is checked on every run, and that each runs from left to right is checked whenever a picture is drawn.

**What you finally see is only tested too:** which stretches and parallel paths are listed, where cards, bands and tags are drawn, the SVG, and the wording and order of the text. Generated incidents mix all three formats, aliases, private and IPv6 addresses, named destinations, loops, unmeasured traces, locations that are named healthy and locations with several traces. Tests read each one's finished SVG by its shapes and words, and compare its lines, gaps, highlights, bands and stretches with a plain model. They also check that nothing hides a card or a stretch's number, and check the parallel paths by a slow search. Incidents with late and missing times compare the delays and their tags with a plain model, check that a tag hides no card, number or other tag, and check that the text and the picture agree, whatever the order of the files. All of the traces were written or generated for the tests, and none is a real capture.

If Chromium is installed, a script measures where it puts each character of pictures with right-to-left names. It sets their tooltips as ordinary text, since it can't measure a real one.

A script runs 500 locations, with and without `--delays`.

To check all of this, run `stet prove --thorough` and then `stet test --thorough --scripts`.
