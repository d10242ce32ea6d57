# Reviews

## 2027-01-09, of bc3d9c7
Two bugs, both seen in the built program. The inputs are written by hand: I had no mtr or traceroute, so what I say of their behavior is from memory.

### Bug 1: another router's time in an mtr row counts as the destination's, and hides the fault
An mtr row has one set of figures for all of its routers. Here one probe in ten from c took a longer path that avoids the fault, so a transit router answered it at hop 3, in 7 ms. The destination took 151 ms.

a.txt, and b.txt, which is a copy of it:

    HOST: edge            Loss%  Snt   Last    Avg   Best   Wrst  StDev
      1.|-- 198.51.100.1   0.0%   10    5.0    5.0    5.0    5.0    0.0
      2.|-- 198.51.100.9   0.0%   10  150.0  150.0  150.0  150.0    0.0
      3.|-- 203.0.113.80   0.0%   10  151.0  151.0  151.0  151.0    0.0

c.txt:

    HOST: edge            Loss%  Snt   Last    Avg   Best   Wrst  StDev
      1.|-- 198.51.100.1   0.0%   10    5.0    5.0    5.0    5.0    0.0
      2.|-- 198.51.100.9   0.0%   10  150.0  135.6    6.0  150.0   45.5
            198.51.100.5
      3.|-- 203.0.113.80   0.0%   10  151.0  136.6    7.0  151.0   45.5
            198.51.100.6

Run `pathmerge a.txt b.txt c.txt --destination 203.0.113.80 --slow-over 100 --text -o out.svg`.

- **Right:** c isn't healthy, and `198.51.100.1 → 198.51.100.9 → 203.0.113.80` is listed for a and b. README.md says that only the destination's answers give a trace its time, and the row doesn't say that 7 ms was one of them. If row 3's two addresses are swapped, the program does give this answer, with c unmeasured.
- **Seen:** "2 slow, 1 healthy", and "None." under the stretches, with no warning. c's card says "healthy, 7 ms", and the destination's tooltip says "c, hop 3: 203.0.113.80, 7 ms".

### Bug 2: every router that answers as 192.0.0.8 is drawn as one
192.0.0.8 is the dummy address of RFC 7600. A router that has no IPv4 address answers from it, as Linux does where IPv4 is routed over IPv6 next hops, so it's a different router in each network.

a.txt, and b.txt, which is a copy of it:

    traceroute to origin (203.0.113.80), 30 hops max
     1  192.0.0.8  1 ms
     2  198.51.100.1  140 ms
     3  203.0.113.80  141 ms

Run `pathmerge a.txt b.txt --slow-over 100 --text`.

- **Right:** the stretch is `198.51.100.1 → 203.0.113.80`, as it is with 10.0.0.1 at hop 1. By rule 2 in NOTES.md, two hops are one only if they're the same router, and these are two locations' own gateways.
- **Seen:** the stretch is `192.0.0.8 → 198.51.100.1 → 203.0.113.80`, which blames a shared link that doesn't exist. If b's times are 10 and 11 ms instead, b is healthy and clears a's link from its gateway, which is where a loses its 139 ms.

### For the owner to decide
These follow README.md or NOTES.md, but each could mislead. I saw each one.
1. **A link that may not exist can clear a real one.** Two slow traces go A → D. A healthy one has A and B at one hop, and C and D at the next. It may only have gone A → C and B → D, yet A → D isn't highlighted or listed. Should only a certain link clear?
2. **The text states such a link as a fact.** If two slow traces have those double hops, and healthy ones go A → C and B → D, the only findings are `A → D` and `B → C`. The picture draws them thin, but the text, which is meant for a carrier, has no caution.
3. **Without `--destination`, an mtr report that's cut short counts as arrived.** One that stops after a hop of 90 ms is healthy under `--slow-over 100`, and clears the link that added 85 of them. The heading's "2 destinations" and that router's bold card are the only hints.
4. **One quick answer makes a trace healthy.** With 141, 99 and 400 ms from its destination, it's healthy under `--slow-over 100`, and clears the stretch that the slow ones share.
5. **`--healthy` on a location that does cross the fault clears it for everyone.** The stretches are then "None.", though `--delays` still lists the leg. The same happens to an unnamed location under `--slow` when no trace arrived at all.
6. **A location's private addresses after a silent hop are merged, whatever network they're in.** Two of its traces leave by different carriers, and each goes `*`, 10.1.1.1, 10.1.1.2. They share those cards, so the healthy one clears the slow one's link. A table row can't tell them apart.
7. **A destination that's slow to answer puts the blame on the last leg.** Hops of 1 and 2 ms and then a server at 141 ms give "adds 139 ms" for the last link.
8. **A trace that didn't arrive stays unmeasured under `--healthy`.** That departs from the ticket, and is the open question in NOTES.md.
9. **`--slow` and `--healthy` can't name a location with a comma,** such as `Portland, OR.txt`. It's refused with exit code 2.

### What else I tried, and found nothing in
- 3,000 random incidents with loops, conflicting orders, gaps, several routers at a hop and `--healthy`. A separate model checked each trace's health, its line through the SVG, the bands, overlapping cards and the list of delays. Shuffling the files changed no byte.
- Times at the limit, 0.001 ms over it and huge; mtr's `1102.`, `-z` and MPLS lines; `!H` and `!X`; IPv6 zones; and a trace that begins at hop 5.
- Tables with a byte order mark, nested and mapped networks, and ragged, repeated or blank columns and rows. Names with markup and control characters. Pipes as inputs, and an `--out` that's a link to an input.
- Size: 20 locations with 1,440 traces each took 5 s. 3,000 locations with 16 routers to choose from at most hops, on paths of unequal length, took 12 s.
