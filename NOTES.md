# Notes

## Open questions about the spec
- **What makes a trace slow?** The spec doesn't say, and a fixed limit would blame distant locations. So the user names the slow locations, gives a time limit, or both. With neither, nothing is highlighted.
- **Which links did a trace use when several routers answered one hop?** A trace doesn't record that. It's drawn through all of them, and joined to every router of the next hop. If that hop has several too, some of those links may not exist, so they're drawn thinner. They still count as used.
- **Is a gap a link?** For highlighting it is. A gap that only slow traces cross is highlighted, even if a healthy trace joins the same two routers some other way.

## Rules that must always hold
1. I can follow every trace from its location, left to right, through all of its hops in their recorded order.
2. Two hops are drawn as one only if they're the same router.
3. Silent stretches merge only when they have the same length and the same known ends.
4. A gap is never drawn as a direct link, and it shows how many hops were silent.
5. A link is highlighted exactly when a slow trace uses it and no healthy one does.
6. A router is drawn in its owner's band and in no other, and nothing hides it.

## Other rules
