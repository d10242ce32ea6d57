import graph
import ./incidents { Incident, Recipe, Site }
import ./journeys { Stop }
import ./readings { Area, Reading, SeenLink, SeenMark }
import ./sketches { sketch_survey }
import ./timings { Leg }
import ./traces { Milliseconds }

test "a shared stretch has its number in the diagram and in the findings" {
  text = svg(sketch_survey(["a b z", "a b z", "b z"], slow: [0, 1]))
  expect text.count(`class="badge"`) == 2 and text.contains("used by 2 of 2 slow locations")
}

test "it says so when slow locations share nothing" {
  expect svg(sketch_survey(["a z", "b z"], slow: [0, 1])).contains("None. No two slow locations")
  expect not svg(sketch_survey(["a z"])).contains("have in common")
}

test "the cards at which paths split and rejoin are tagged" {
  text = svg(sketch_survey(["a b|c d e|f z"]))
  expect [">split<", ">rejoin, split<", ">rejoin<"].all(tag => text.count(tag) == 1)
  expect text.count("2 paths split at") == 2
}

test "a long list runs on into further columns" {
  var page = Page { width: min_width }
  page.add_list(List.filled(12, "item"))
  expect page.parts.size == 12 and page.y == min_list_rows * line_height and page.width == min_width
}

// A node's number is its card's position in the file.
fn listed_stretches(known: Survey) -> List<List<SeenLink>> {
  ends = known.network.links.map(link => (link.from, link.to))
  known.suspects.stretches.map(stretch => stretch.links.map(link => ends[link]))
}

test "the stretches are whole, ranked, and have all that slow locations share" (recipe: Recipe) {
  known = recipe.incident().survey()
  expected = journeys.of(recipe.incident())
  seen = Reading(svg(known))
  stops = seen.follow(expected)
  links = seen.links()
  accusers =
    Map.of(links, link => (link, journeys.accusers(expected, stops[link.0], stops[link.1])))

  var covered = Set<(Stop, Stop)>(), ranks = List<(Int, Int)>()
  for stretch in listed_stretches(known) {
    sites = accusers[stretch[0]]
    whole = graph.reachable(
      [stretch[0]],
      link => links.filter(
        other => accusers[other] == sites
          and [other.0, other.1].any(card => card == link.0 or card == link.1)
      ),
    )
    expect sites.size >= 2 and stretch.sorted() == whole.keys().sorted()
    ranks.push((-sites.size, -stretch.size))

    crossings = Set.of(stretch.map(((from, to)) => (stops[from], stops[to])))
    expect not covered.has_all(crossings)
    covered.add_all(crossings)
  }

  expect ranks.is_sorted()
  for (from, to), sites in accusers {
    expect covered.has((stops[from], stops[to])) == (sites.size >= 2)
  }
}

test "each stretch's sentence has its course and locations, and its badge is on it" (
  recipe: Recipe,
) {
  known = recipe.incident().survey()
  expected = journeys.of(recipe.incident())
  seen = Reading(svg(known))
  check_badges(known, seen)
  stops = seen.follow(expected)
  slow_sites = Set.of(expected.filter(one => one.health == "slow").map(one => one.site))
  stretches = listed_stretches(known)
  expect seen.stretches.size == stretches.size and seen.badges.size == stretches.size

  for at, links in stretches {
    sites = journeys.accusers(expected, stops[links[0].0], stops[links[0].1])
    (course, users) = seen.stretches[at].cut_text(", used by ")
    expect users == "{sites.size} of {slow_sites.size} slow locations: {sites.join(", ")}"
    check_course(course.strip_prefix("{at + 1} ") else panic("it's misnumbered"), links, stops)
  }
}

// Each stretch's number is just above its first link, and clear of the other numbers and the cards.
fn check_badges(known: Survey, seen: Reading) {
  for at, links in listed_stretches(known) {
    mark = seen.badges[at]
    just_below = Area { ..mark.area, bottom: mark.area.bottom + 8 }
    strokes = seen.traces.flat_map(trace => trace.strokes).filter(stroke => stroke.link == links[0])
    expect mark.text == "{at + 1}"
    expect strokes.any(stroke => stroke.passes(just_below))
    expect not seen.cards.any(card => card.area.overlaps(mark.area))
    for other in seen.badges[..at] {
      (across, down) = (mark.area.left - other.area.left, mark.area.top - other.area.top)
      diameter = mark.area.right - mark.area.left
      expect across * across + down * down >= diameter * diameter
    }
  }
}

fn check_course(course: Str, links: [SeenLink], stops: [Stop]) {
  forks = links.any(link => links.count(other => other.0 == link.0 or other.1 == link.1) > 1)
  if not forks {
    expect every at in 1..links.size { links[at - 1].1 == links[at].0 }
    expect course
      == stops[links[0].0].title + links.map(link => " → {stops[link.1].title}").join("")
    return
  }

  sources = Set.of(links.map(link => link.0))
  targets = Set.of(links.map(link => link.1))
  (starts, some(ends)) =
    course.trim_prefix("Paths from ").cut_text(" to ") else panic("it has no ends")
  for (named, wanted) in [
    (starts, sources.difference(targets)),
    (ends, targets.difference(sources)),
  ] {
    expect named.split_text(" or ").map(name => "{name}").sorted()
      == wanted.map(card => stops[card].title).sorted()
  }
}

test "a stretch that a trace loops through is listed once, and is deep yellow each time" {
  seen = Reading(svg(sketch_survey(["a b a b a b", "a b z"], slow: [0, 1])))
  expect seen.stretches == ["1 192.0.2.97 → 192.0.2.98, used by 2 of 2 slow locations: 0, 1"]
  expect seen.deep_highlights.size == 3
}

test "each parallel is listed by its ends, and just those cards are tagged" (recipe: Recipe) {
  known = recipe.incident().survey()
  seen = Reading(svg(known))
  expect seen.parallels == known.parallels.map(
    found => "{found.ways} paths split at {seen.cards[found.split].title} and rejoin at {seen.cards[found.rejoin].title}"
  )

  for node, card in seen.cards {
    var words = List<Text>()
    if known.parallels.any(found => found.rejoin == node) { words.push("rejoin") }
    if known.parallels.any(found => found.split == node) { words.push("split") }
    tags = seen.tags.filter(tag => tag.area.overlaps(card.area))
    expect tags.map(tag => tag.text).join("/") == words.join(", ")
  }
}

// Two slow locations take each link from one of some routers to one of the next.
fn crossing_stretches(
  left_count: Int,
  right_count: Int,
  delay_limit: Milliseconds? = none,
) -> Survey {
  var sketches = List<Text>()
  for from in "efghij".bytes[..left_count] {
    for to in "klmnop".bytes[..right_count] { sketches.grow_by(2, "{Char(from)} {Char(to)} z") }
  }

  sketch_survey(
    sketches.map(sketch => sketch[..]),
    slow: List.filled_by(sketches.size, at => at),
    delay_limit: delay_limit,
  )
}

test "stretches that cross don't hide each other's numbers" {
  known = crossing_stretches(each(1..7), each(1..7))
  check_badges(known, Reading(svg(known)))
}

test "with --delays the list is always shown, between the stretches and the parallel paths" {
  for (slow, first_line) in [([0, 1], "192.0.2.97 (Access) → "), ([2, 2], "None.")] {
    known = sketch_survey(["a b|c z", "a b|c z"], slow, delay_limit: 0)
    expect Reading(svg(known)).delays[0].starts_with(first_line)
    expect not Reading(svg(known)).parallels.is_empty()
    expect not svg(sketch_survey(["a b|c z", "a b|c z"], slow)).contains("delay")
  }
}

test "a delay that's too long for the page runs on in indented lines" {
  long = sketch_survey(List<Str>.filled(60, "a z"), List.filled_by(60, at => at), delay_limit: 0)
  expect Reading(svg(long)).delays == summary.delay_lines(long, :text)
  expect svg(long).contains("adds 1 ms for 0, 1, 10, ")
  expect not svg(long).lines().any(line => line.contains(" adds ") and line.contains(", 59, "))
}

// The one link that a tag lies on.
fn link_under(seen: Reading, tag: SeenMark) -> SeenLink {
  strokes = seen.traces.flat_map(trace => trace.strokes).filter(stroke => stroke.passes(tag.area))
  [link] = Set.of(strokes.map(stroke => stroke.link)).keys()
    else panic("{tag.text} isn't on just one link")
  link
}

// Whether a link is part of the leg. A direct link is never part of one that crosses silence.
fn is_part_of(leg: Leg, link: SeenLink, stops: [Stop], all: [SeenLink]) -> Bool {
  (from, to) = (stops[link.0], stops[link.1])
  if leg.silent_hops == 0 { return leg.from.has(from) and leg.to.has(to) }
  from.is_gap
    and from.title.starts_with("{leg.silent_hops} silent")
    and Set.of(all.filter(other => other.1 == link.0).map(other => stops[other.0]))
      == Set.of(leg.from)
    and Set.of(all.filter(other => other.0 == link.0).map(other => stops[other.1]))
      == Set.of(leg.to)
}

test "each listed leg has one tag with its least delay, on one of its links" (seed: u32) {
  incident = incidents.timed(seed)
  seen = Reading(svg(incident.survey()))
  stops = seen.follow(journeys.of(incident))
  links = seen.links()
  findings = timings.findings(incident)
  expect seen.delay_tags.map(tag => tag.text).sorted() == findings.map(one => one.tag).sorted()

  placed = seen.delay_tags.map(tag => (tag.text, link_under(seen, tag)))
  for one in findings {
    expect placed.any(((text, link)) => text == one.tag and is_part_of(one.leg, link, stops, links))
  }

  for (text, link) in placed {
    expect findings.any(one => text == one.tag and is_part_of(one.leg, link, stops, links))
  }
}

// Each delay's tag is on the page, and clear of the cards, the owners' names and the other marks.
fn check_delay_tags(seen: Reading) {
  for at, tag in seen.delay_tags {
    expect seen.page.holds(tag.area) and tag.area.right - tag.area.left >= 6 * tag.text.size
    expect not seen.cards.any(card => card.area.overlaps(tag.area))
    expect not seen.bands.any(band => band.label.overlaps(tag.area))
    for other in seen.badges + seen.tags + seen.delay_tags[..at] {
      expect not other.area.overlaps(tag.area)
    }
  }
}

test "a delay's tag hides nothing, and the highlights and stretches stay as they were" (seed: u32) {
  incident = incidents.timed(seed)
  seen = Reading(svg(incident.survey()))
  check_delay_tags(seen)

  plain = Reading(svg(Incident { ..incident, delay_limit: none }.survey()))
  expect seen.tally == plain.tally and seen.stretches == plain.stretches
  expect seen.highlights == plain.highlights and seen.deep_highlights == plain.deep_highlights
}

test "even where many stretches cross, a delay's tag hides nothing" {
  known = crossing_stretches(each(1, 3, 6), each(1, 3, 6), delay_limit: 0)
  seen = Reading(svg(known))
  expect seen.delay_tags.size == seen.delays.size
  check_delay_tags(seen)
  check_badges(known, seen)
}

test "of a leg's links, its tag takes the one with the fewest traces" {
  seen = Reading(svg(sketch_survey(["a b|c z", "a b z"], slow: [0], delay_limit: 0)))
  tagged = seen.delay_tags.map(tag => link_under(seen, tag))
  expect tagged.count(link => seen.cards[link.1].title == "192.0.2.99") == 1
}

test "the legend explains the tags" {
  legend = svg(sketch_survey(["a z"], delay_limit: 0)).cut_text(`<g class="card `).0
  expect legend.contains(">+ms<") and legend.contains("delay added here")
}

// test/browser.py checks that a browser then shows each line in its written order.
test "a right-to-left name is always set apart, whole, and the findings are still the text's" (
  seed: u32,
) {
  var incident = incidents.timed(seed), listed: Text = incidents.networks, names = List<Text>()
  for (latin, name) in [("core", "תל אביב"), ("server", "شبكة 2"), ("Bridge", "גשר (A)")] {
    listed = listed.replace(latin, name)
    names.push(name)
  }

  for at, edit site in incident.sites {
    if at % 2 == 0 { continue }
    site.name = "אתר-{at}"
    names.push(site.name)
  }

  known = incident.survey(listed)
  drawn = svg(known)
  var rest = copy drawn
  for name in names { rest = rest.replace("\u{2068}{name}\u{2069}", "") }
  expect rest.chars.all(c => Int(c) < 128 or c is '→' | '○' | '…')

  seen = Reading(drawn.replace("\u{2068}", "").replace("\u{2069}", ""))
  report = summary.report(known)
  expect report.starts_with("{seen.heading}\n")
  expect report.ends_with("\nWhere the delay begins\n{seen.delays.join("\n")}\n")
  for line in seen.stretches { expect report.contains(". {line.cut(' ').1 else ""}\n") }
}
