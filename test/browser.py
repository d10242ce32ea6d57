#!/usr/bin/env python3
# Opens pictures from the built program, $PROGRAM, in Chromium, and measures where it puts the
# characters of each line. Right-to-left names can only be seen out of order once they're displayed.
import html
import json
import os
import random
import re
import shutil
import subprocess
import sys
import unicodedata

chromium = shutil.which("chromium") or shutil.which("chromium-browser")
if not chromium:
    with open(os.environ["SKIP_FILE"], "w") as file:
        print("Chromium isn't installed", file=file)
    sys.exit()

# Reports each line, with the middle of each character. A tooltip can't be measured where it's
# shown, so each of its lines is set in a block that takes its direction from the text.
measure = """
const middles = (text, middle) => [...text.matchAll(/./gsu)].map(char => middle(char.index));
function inBlock(text) {
  const block = document.body.appendChild(document.createElement("pre")), range = new Range();
  block.dir = "auto";
  block.textContent = text;
  return [text, middles(text, at => {
    range.setStart(block.firstChild, at);
    range.setEnd(block.firstChild, at + 1);
    const box = range.getBoundingClientRect();
    return box.x + box.width / 2;
  })];
}
function inPicture(element) {
  return [element.textContent, middles(element.textContent, at => {
    const box = element.getExtentOfChar(at);
    return box.x + box.width / 2;
  })];
}
const all = selector => [...document.querySelectorAll(selector)];
const lines = all("svg text").map(inPicture)
  .concat(all("svg title").flatMap(title => title.textContent.split("\\n").map(inBlock)));
document.body.textContent = JSON.stringify([lines, names.map(inBlock)]);
"""


def visible(text, middles):
    """Returns the text without its invisible marks, and where each character that's left is."""
    kept = [at for at, char in enumerate(text) if unicodedata.category(char) != "Cf"]
    return "".join(text[at] for at in kept), [middles[at] for at in kept]


def from_left(text, middles):
    return "".join(char for _, char in sorted(zip(middles, text), key=lambda pair: pair[0]))


def check(arguments, names):
    """Each line has to run from left to right, except that a name looks as it would by itself."""
    subprocess.run([os.environ["PROGRAM"], *arguments, "-o", "out.svg"], timeout=60, check=True)
    with open("out.svg", encoding="utf-8") as svg, open("page.html", "w", encoding="utf-8") as page:
        page.write(f"<meta charset=utf-8><body>{svg.read()}")
        page.write(f"<script>const names = {json.dumps(names)};{measure}</script>")

    # Chromium's own sandbox can't start as root, and this page is our own.
    flags = ["--headless", "--no-sandbox", "--disable-background-networking", "--dump-dom"]
    command = [chromium, *flags, "--user-data-dir=profile", os.path.abspath("page.html")]
    dom = subprocess.run(command, timeout=120, check=True, capture_output=True, encoding="utf-8")
    lines, alone = json.loads(html.unescape(re.search("<body>(.*)</body>", dom.stdout)[1]))
    looks = {visible(*name)[0]: from_left(*visible(*name)) for name in alone}
    any_name = "|".join(map(re.escape, sorted(looks, key=len, reverse=True)))
    lines = [visible(*line) for line in lines]
    for text, middles in lines:
        expected = re.sub(any_name, lambda name: looks[name[0]], text)
        assert from_left(text, middles) == expected, (text, from_left(text, middles))
    return [text for text, _ in lines]


def write(name, lines):
    with open(name, "w", encoding="utf-8") as file:
        print(*lines, sep="\n", file=file)


heading = "traceroute to origin.example (203.0.113.80), 30 hops max, 60 byte packets"
haifa, eilat = "חיפה", "אילת"
for name in ["a.txt", "b.txt"]:
    write(name, [heading, "1 198.51.100.1 5 ms", "2 198.51.100.9 150 ms", "3 203.0.113.80 151 ms"])
write("t.csv", ["address,router", f"198.51.100.1,{haifa}", f"198.51.100.9,{eilat}"])
shown = check(["a.txt", "b.txt", "-n", "t.csv", "--slow", "a,b", "--delays", "30"], [haifa, eilat])
assert f"{haifa} → {eilat} → 203.0.113.80, used by 2 of 2 slow locations: a, b" in shown
assert f"{haifa} → {eilat} adds 145 ms for a, b" in shown

# Names in several scripts, with spaces, digits, punctuation and Latin letters at either end. Some
# have direction marks of their own, which they may leave open or close too often.
shapes = [
    "חיפה {}", "{} אילת", "תל אביב PoP {}", "PoP {} דרום", "בזק {} (צפון)", "רשת {} בע״מ.", "دبي {}",
    "شبكة {} مصر!", "١٢{}٣", "ދިވެހި{}", "ߒߞߏ{}", "𞤀𞤣𞤤{}", "Zürich {}", "東京{}", "\u200f{} edge",
    "\u202ecore{}", "\u202bעכו {}", "\u2067יפו {}", "גן{}\u2069 לוד", "\u2067DC {} צפת\u2069",
]
for seed in range(3):
    rng = random.Random(seed)
    names = [shape.format(f"{seed}{number:02}") for number, shape in enumerate(shapes * 4)]
    rng.shuffle(names)
    locations, routers, owners = names[:45], names[45:65], names[65:]
    rows = [f"198.51.100.{at},{name},{rng.choice(owners)}" for at, name in enumerate(routers)]
    write("t.csv", ["address,router,owner", *rows, f"203.0.113.80,{owners[0]},"])

    # Every trace passes the same first routers and then forks, so the long sentences wrap.
    host = "נתב-ראשי.example.co.il"
    for location in locations:
        lines = []
        for _ in range(rng.choice([1, 2])):
            hops = [[at] for at in range(8)] + [rng.sample(range(8, 19), rng.choice([1, 2])), [19]]
            lines += [heading, f"1 {host} (192.0.2.1) 1 ms"]
            for number, hop in enumerate(hops, 2):
                lines.append(f"{number} " + " ".join(f"198.51.100.{at} {number * 9} ms" for at in hop))
            lines.append("13 203.0.113.80 151 ms")
        write(f"{location}.txt", lines)

    files = [f"{location}.txt" for location in locations]
    options = ["-n", "t.csv", "--slow-over", "100", "--healthy", locations[0], "--delays", "0"]
    for given in [[*files, *options], [*files[1:], "-n", "t.csv", "--slow-over", "100"]]:
        shown = check(given, [*names, host, host[:17] + "…"])
        assert any("paths split at" in line for line in shown)
        assert any("used by" in line and "slow locations:" in line for line in shown)
        assert any(line.endswith(",") for line in shown), "no list of locations wrapped"
