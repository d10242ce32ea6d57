#!/usr/bin/env python3
# Runs the built program, $PROGRAM, on a large and messy incident, and reads the result as XML.
# An argument sets the number of locations, which may be from a few hundred to 12,000.
import os
import random
import subprocess
import sys
import xml.etree.ElementTree as ElementTree

location_count = int(sys.argv[1]) if len(sys.argv) > 1 else 500
rng = random.Random(1)
transit_count = 3 + location_count // 50
assert transit_count <= 256, "each carrier's number has to fit in a byte of its addresses"
access_count = 1 + location_count // 3
owners = {"203.0.113.0/24": "Origin"}


def route(location):
    """Returns the addresses that answer each hop."""
    access = rng.randrange(access_count)
    transit = access % transit_count
    access_prefix = f"20.{access // 256}.{access % 256}"
    owners[f"{access_prefix}.0/24"] = f"Access {access}"
    hops = [["10.0.0.1"], [f"{access_prefix}.{10 + location % 200}"], [f"{access_prefix}.1"]]
    for carrier in [transit, 0] if transit % 3 == 2 else [transit]:
        owners[f"30.{carrier}.0.0/16"] = f"Transit {carrier}"
        for depth in range(rng.randrange(2), 4):
            width = rng.choice([1] * 9 + [2])
            hops.append([f"30.{carrier}.{depth}.{n}" for n in rng.sample([1, 2], width)])
    hops.append([f"203.0.113.{1 + transit % 2}"])
    hops = [[] if rng.random() < 0.06 else hop for hop in hops]
    if rng.random() < 0.02:  # a routing loop
        return hops[:4] + hops[2:4] * 3
    if rng.random() < 0.04:
        return hops[:5] + [[]] * 25
    return hops + [["203.0.113.80"]]


def legs(location, hops):
    """Returns each pair of hops that answered in turn, with the distance between them."""
    # The first hop's address is private, so it's a different router at each location.
    places = [{location}] + [{(location, "gateway")} if hop == ["10.0.0.1"] else hop for hop in hops]
    answered = [(number, frozenset(place)) for number, place in enumerate(places) if place]
    return {(start, end, to - at) for (at, start), (to, end) in zip(answered, answered[1:])}


slow_legs = set()
files = [f"edge{location}.txt" for location in range(location_count)]
for location, name in enumerate(files):
    hops = route(location)
    time = 150 if any(address.startswith("30.1.") for hop in hops for address in hop) else 20
    if time == 150 and hops[-1] == ["203.0.113.80"]:
        slow_legs |= legs(location, hops)
    with open(name, "w") as file:
        print("traceroute to origin (203.0.113.80), 30 hops max", file=file)
        for number, hop in enumerate(hops, 1):
            taken = f"{time * number / len(hops):.3f}"
            print(number, " ".join(f"{address} {taken} ms" for address in hop) or "* * *", file=file)

with open("networks.csv", "w") as file:
    print("address,owner", *(f"{net},{owner}" for net, owner in owners.items()), sep="\n", file=file)

options = ["-n", "networks.csv", "--slow-over", "100", "-o", "out.svg"]
assert subprocess.run([os.environ["PROGRAM"], *files, *options], timeout=60).returncode == 0
picture = ElementTree.parse("out.svg").getroot()
classes = [element.get("class") for element in picture.iter()]
assert classes.count("trace") == location_count
assert classes.count("card destination") == 1
assert "suspect shared" in classes

# The layout mustn't drift apart as it grows.
assert int(picture.get("height")) < 1000 + 200 * location_count, picture.get("height")

# Times rise at every hop, so with a limit of 0, each leg of a slow trace is listed and tagged.
command = [os.environ["PROGRAM"], *files, *options, "--delays", "0", "--text"]
text = subprocess.run(command, timeout=60, check=True, capture_output=True, encoding="utf-8").stdout
listed = text.split("Where the delay begins\n")[1].splitlines()
picture = ElementTree.parse("out.svg").getroot()
tags = [element for element in picture.iter() if element.get("class") == "delay"]
assert len(listed) == len(slow_legs) > 0, (len(listed), len(slow_legs))
assert len(tags) == len(listed) + 1  # The legend has one too.
assert " ".join(listed) in " ".join(" ".join(picture.itertext()).split())
