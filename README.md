# pathmerge

Merges saved route traces from many locations into one SVG diagram, to show what the slow locations have in common. Build it with `stet release -o out/pathmerge`, and try the example incident:

    out/pathmerge example/*.txt --networks example/networks.csv --slow-over 100 -o incident.svg
    out/pathmerge example/*.txt --networks example/networks.csv --slow warsaw,krakow,vienna,prague > incident.svg

## What it reads
- **Traces.** Each file is one location, and is named after it. It holds one or more runs of Linux or BSD `traceroute`, or of `mtr --report` with `-n` or `-b -w`, so that it has addresses. IPv4 and IPv6 both work.
- **`--networks`** is optional CSV with the columns `address,router,owner`. An address may be a network such as `192.0.2.0/24`, and the narrowest row wins. Addresses with the same `router` are aliases, and are drawn as one. Either `router` or `owner` may be blank.
- **`--slow`** names the slow locations, and **`--slow-over`** makes a trace slow if its quickest answer from the destination took more than that many milliseconds. You can use both.

It exits with 1 for a mistake in a file, 2 for a wrong option or a file that can't be read, and 3 if the picture can't be saved.

## What it draws
Each trace is a line of its own, from its location on the left to the destination on the right, through a band for each network's owner. Slow traces have warm colors and healthy ones cool. In a browser, point at a line to pick it out, or at a card to see each trace's hop number and time.

- A **dashed card** is a stretch of silent hops, with their number. Lines to and from it are dashed too.
- A **yellow** link is used by a slow trace and by no healthy one. It's deep yellow if several slow locations use it. Those stretches are numbered and listed below the diagram, the most widely shared first.
- **Split** and **rejoin** tags mark parallel paths, which are listed too.
- A **thin line** joins two hops that were each answered by several routers, so that link may not exist.

## What's proved, and what isn't
These are proved of the model that the picture is drawn from:
- A trace's steps cover each of its hops once, in order. Each silent stretch is one gap, with its true length and the routers at its ends, and one that never ends belongs to that trace alone.
- Merging keeps every trace's steps in order, and only equal places share a node. So gaps merge only when they have the same length and the same known ends.
- A link is given the silent style exactly when one of its ends is a gap.
- A link is marked for highlighting exactly when a slow trace goes straight from one of its ends to the other and no healthy trace does.

That every link runs from left to right is checked on every run.

The rest is only tested: reading the files, deciding which addresses are one router and which traces are slow, joining the nodes with links, finding shared stretches and parallel paths, the layout and the SVG. One test follows generated traces through the finished SVG by its shapes alone, and checks their order, gaps and highlights. A script runs 500 locations. 3,000 take about two seconds, though the picture is then too tall to be of much use.
