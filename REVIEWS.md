# Reviews

## 2027-01-09, of bc3d9c7
Two bugs, both seen in the built program. The inputs are written by hand: I had no mtr or traceroute, so what I say of their behavior is from memory.

### Bug 1: another router's time in an mtr row counts as the destination's, and hides the fault
An mtr row has one set of figures for all of its routers. Here one probe in ten from c took a longer path that avoids the fault, so a transit router answered it at hop 3, in 7 ms. The destination took 151 ms.

a.txt, and b.txt, which is a copy of it:

    HOST: edge            Loss%  Snt   Last    Avg   Best   Wrst  StDev
      1.|-- 198.51.100.1   0.0%   10    5.0    5.0    5.0    5.0    0.0
      2.|-- 198.51.100.9   0.0%   10  150.0  150.0  150.0  150.0    0.0
      3.|-- 203.0.113.80   0.0%   10  151.0  151.0  151.0  151.0    0.0

c.txt:

    HOST: edge            Loss%  Snt   Last    Avg   Best   Wrst  StDev
      1.|-- 198.51.100.1   0.0%   10    5.0    5.0    5.0    5.0    0.0
      2.|-- 198.51.100.9   0.0%   10  150.0  135.6    6.0  150.0   45.5
            198.51.100.5
      3.|-- 203.0.113.80   0.0%   10  151.0  136.6    7.0  151.0   45.5
            198.51.100.6

Run `pathmerge a.txt b.txt c.txt --destination 203.0.113.80 --slow-over 100 --text -o out.svg`.

- **Right:** c isn't healthy, and `198.51.100.1 → 198.51.100.9 → 203.0.113.80` is listed for a and b. README.md says that only the destination's answers give a trace its time, and the row doesn't say that 7 ms was one of them. If row 3's two addresses are swapped, the program does give this answer, with c unmeasured.
- **Seen:** "2 slow, 1 healthy", and "None." under the stretches, with no warning. c's card says "healthy, 7 ms", and the destination's tooltip says "c, hop 3: 203.0.113.80, 7 ms".

### Bug 2: every router that answers as 192.0.0.8 is drawn as one
192.0.0.8 is the dummy address of RFC 7600. A router that has no IPv4 address answers from it, as Linux does where IPv4 is routed over IPv6 next hops, so it's a different router in each network.

a.txt, and b.txt, which is a copy of it:

    traceroute to origin (203.0.113.80), 30 hops max
     1  192.0.0.8  1 ms
     2  198.51.100.1  140 ms
     3  203.0.113.80  141 ms

Run `pathmerge a.txt b.txt --slow-over 100 --text`.

- **Right:** the stretch is `198.51.100.1 → 203.0.113.80`, as it is with 10.0.0.1 at hop 1. By rule 2 in NOTES.md, two hops are one only if they're the same router, and these are two locations' own gateways.
- **Seen:** the stretch is `192.0.0.8 → 198.51.100.1 → 203.0.113.80`, which blames a shared link that doesn't exist. If b's times are 10 and 11 ms instead, b is healthy and clears a's link from its gateway, which is where a loses its 139 ms.

### For the owner to decide
These follow README.md or NOTES.md, but each could mislead. I saw each one.
1. **A link that may not exist can clear a real one.** Two slow traces go A → D. A healthy one has A and B at one hop, and C and D at the next. It may only have gone A → C and B → D, yet A → D isn't highlighted or listed. Should only a certain link clear?
2. **The text states such a link as a fact.** If two slow traces have those double hops, and healthy ones go A → C and B → D, the only findings are `A → D` and `B → C`. The picture draws them thin, but the text, which is meant for a carrier, has no caution.
3. **Without `--destination`, an mtr report that's cut short counts as arrived.** One that stops after a hop of 90 ms is healthy under `--slow-over 100`, and clears the link that added 85 of them. The heading's "2 destinations" and that router's bold card are the only hints.
4. **One quick answer makes a trace healthy.** With 141, 99 and 400 ms from its destination, it's healthy under `--slow-over 100`, and clears the stretch that the slow ones share.
5. **`--healthy` on a location that does cross the fault clears it for everyone.** The stretches are then "None.", though `--delays` still lists the leg. The same happens to an unnamed location under `--slow` when no trace arrived at all.
6. **A location's private addresses after a silent hop are merged, whatever network they're in.** Two of its traces leave by different carriers, and each goes `*`, 10.1.1.1, 10.1.1.2. They share those cards, so the healthy one clears the slow one's link. A table row can't tell them apart.
7. **A destination that's slow to answer puts the blame on the last leg.** Hops of 1 and 2 ms and then a server at 141 ms give "adds 139 ms" for the last link.
8. **A trace that didn't arrive stays unmeasured under `--healthy`.** That departs from the ticket, and is the open question in NOTES.md.
9. **`--slow` and `--healthy` can't name a location with a comma,** such as `Portland, OR.txt`. It's refused with exit code 2.

### What else I tried, and found nothing in
- 3,000 random incidents with loops, conflicting orders, gaps, several routers at a hop and `--healthy`. A separate model checked each trace's health, its line through the SVG, the bands, overlapping cards and the list of delays. Shuffling the files changed no byte.
- Times at the limit, 0.001 ms over it and huge; mtr's `1102.`, `-z` and MPLS lines; `!H` and `!X`; IPv6 zones; and a trace that begins at hop 5.
- Tables with a byte order mark, nested and mapped networks, and ragged, repeated or blank columns and rows. Names with markup and control characters. Pipes as inputs, and an `--out` that's a link to an input.
- Size: 20 locations with 1,440 traces each took 5 s. 3,000 locations with 16 routers to choose from at most hops, on paths of unequal length, took 12 s.

## 2027-01-09, second review, of 8076e3a
Two more bugs, both seen in the built program, on inputs written by hand. They're numbered on from those above, since README.md refers to those by number.

### Bug 3: an address that another command printed is read as an answer, and hides the fault
A trace doesn't arrive, so the engineer looks up the server's address, and saves the whole terminal session.

a.txt, and b.txt, which is a copy of it:

    traceroute to origin (203.0.113.80), 30 hops max
     1  198.51.100.1  5 ms
     2  198.51.100.9  150 ms
     3  * * *
     4  203.0.113.80  151 ms

c.txt:

    traceroute to origin (203.0.113.80), 4 hops max
     1  198.51.100.1  5 ms
     2  198.51.100.9  150 ms
     3  * * *
     4  * * *

    $ dig +short origin.example
    203.0.113.80

Run `pathmerge a.txt b.txt c.txt --slow a,b --text -o out.svg`.

- **Right:** c.txt is refused at line 8, which is no part of a trace. NOTES.md says that prompts are skipped, and that any other line that isn't understood is an error. At the least, c is unmeasured and clears no link, by rule 8. Without its last three lines it is, and `198.51.100.1 → 198.51.100.9 → 1 silent hop → 203.0.113.80` is listed for a and b.
- **Seen:** "2 slow, 1 healthy", and "None." under the stretches, with no warning. c's two silent hops are drawn as one, which is joined to the destination, against rule 4. The tooltip says "c, hop 4: 203.0.113.80, not timed".
- **It happens after an mtr report too.** With `$ hostname -i` and `192.0.2.77` below one, the location's own address becomes a second destination, and `--delays 0` lists `198.51.100.9 → 192.0.2.77 or 203.0.113.80`.
- **A file that's cut off inside an address also gains a router.** One that ends in ` 3  203.0.113.8`, with no time and no newline, is drawn through 203.0.113.8.

### Bug 4: with routers named in Hebrew, the picture's lists show the links backward
This one is minor, since the diagram itself is right. Take a.txt and b.txt from above, but without the silent hop, so that the destination is hop 3. In networks.csv, name 198.51.100.1 Haifa and 198.51.100.9 Eilat, in Hebrew:

    address,router
    198.51.100.1,חיפה
    198.51.100.9,אילת

Run `pathmerge a.txt b.txt -n networks.csv --slow a,b --delays 30 -o out.svg`, and open out.svg in Chromium.

- **Right:** the arrows lead from Haifa to Eilat to 203.0.113.80, as the traces and the diagram do.
- **Seen:** from left to right, the stretch reads `203.0.113.80 → Eilat → Haifa`, and the delay reads `Eilat → Haifa adds 145 ms`, with every arrow pointing right. So the lists blame the opposite direction. The characters in the file are in the right order, so it only shows once they're displayed.

### For the owner to decide
None of these breaks README.md or NOTES.md, but each could mislead. I saw each one.

10. **A second `--networks` replaces the first, with no warning.** With aliases in one file and owners in another, the first is ignored, though `--slow`, `--healthy` and `--destination` all add up. A second `--slow-over` replaces the first too.
11. **One `--destination` on the way to another gives the trace its time.** With `--destination 203.0.113.80,10.0.0.1`, a 151 ms mtr report to the first, from a location whose own gateway is 10.0.0.1, is healthy and clears the stretch.
12. **Without `--destination`, a loop with a silent router counts as arriving.** An mtr report that alternates between one router and `???` up to hop 30 is healthy by that router's time, and clears the links before it.
13. **A location's earlier, quick run clears its own slow one.** If a file has runs from before and during the incident, on the same path, the stretches are "None." for every location on that path.
14. **Loss doesn't count.** An mtr report that lost 90% at its destination is healthy if its best time is quick, and clears the stretch.
15. **A row that only gives an owner to 10.0.0.0/8 merges every location's 10.0.0.1.** A shared link from that gateway is then listed.
16. **A stretch that forks is named by its ends alone.** If slow traces go from A to D through B or C, and a healthy one through E, the text says just "Paths from A to D". That describes the healthy path too, and names neither B nor C.
17. **The heading leaves out a server that no trace reached.** With one trace to each of two servers, of which one is down, it says "Routes from 2 locations to" the other.

### What else I tried, and found nothing in
- 6,000 example traces with words swapped, lines cut, added or dropped, and odd rows in the table. Each was refused with exit code 1, or gave well-formed XML. Each example cut off at every byte was refused or accepted without a panic.
- The example picture, by eye in Chromium. Names with U+FFFE, U+FFFF and `]]>`.
- `--out` as a link, a folder, /dev/stdout and the file behind /dev/stdin. The program's own SVG and the table given as traces. Limits such as `1e2`, `1,000` and `100ms`. Tables with stray quotes or bare CRs.
- Size: a table of 1.2 million rows with 5,000 traces took 1.3 s. On a backbone that's crossed in both directions, to several servers, 5,000 traces took 0.8 s and 40,000 took 34 s. Such pictures grow quickly, though: 120 traces to 4 servers were 14,000 pixels wide.

## Since then
Bugs 1 to 4 are fixed, and so is point 10. The owner has settled point 8: that trace stays unmeasured.
