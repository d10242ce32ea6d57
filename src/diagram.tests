// These tests compare what can be seen in the finished SVG with the plain model in journeys.tests.
import graph
import ./incidents { Incident, Recipe }
import ./journeys { Journey, Stop }
import ./picture
import ./readings { Area, Reading }

// Returns the picture, the journeys that it should show, and the stop that each card stands for.
fn look_at(incident: Incident) -> (Reading, List<Journey>, List<Stop>) {
  seen = Reading(picture.svg(incident.survey()))
  expected = journeys.of(incident)
  (seen, expected, seen.follow(expected))
}

test "each trace is an unbroken line, left to right through its hops in order" (recipe: Recipe) {
  (seen, expected, _) = look_at(recipe.incident())
  for at, trace in seen.traces {
    for (from, to) in trace.links() {
      expect seen.cards[from].area.right < seen.cards[to].area.left
    }

    // It has one beginning, and only stops on the cards of its last step.
    starts = Set.of(trace.strokes.map(stroke => stroke.start))
    expect starts.difference(Set.of(trace.strokes.map(stroke => stroke.end))).size == 1
    for stroke in trace.strokes {
      expect starts.has(stroke.end) or not trace.links().any(link => link.0 == stroke.link.1)
    }

    expect trace.tooltip.starts_with("{expected[at].name}: {expected[at].health}, ")
    (red, green, blue) = (trace.color[..2], trace.color[2..4], trace.color[4..])
    expect (red > green and red > blue) == (expected[at].health == "slow")
  }
}

test "lines are dashed just at gaps, and thin just between hops with several routers" (
  recipe: Recipe,
) {
  (seen, _, stops) = look_at(recipe.incident())
  for trace in seen.traces {
    links = trace.links()
    for stroke in trace.strokes {
      (from, to) = stroke.link
      has_rivals = from != to
        and links.count(link => link.0 == from) > 1
        and links.count(link => link.1 == to) > 1
      expect stroke.class
        == if stops[from].is_gap or stops[to].is_gap {
          "silent"
        } else if has_rivals {
          "possible"
        } else {
          "direct"
        }
    }
  }
}

// The other tests go by a shape's class.
test "the style sheet dashes gaps, thins possible links and makes highlights yellow" {
  lines = picture.svg(Incident(0).survey()).lines().map(line => "{line}")
  (selector, setting) = each(
    (".trace .silent,", "stroke-dasharray: 4 4"),
    (".card.gap rect ", "stroke-dasharray: 4 3"),
    (".trace .possible,", "stroke-width: 1 "),
    (".suspect ", "fill: #ffeba3"),
    (".suspect.shared ", "fill: #ffc400"),
  )
  expect lines.any(line => line.starts_with(selector) and line.contains(setting))
  expect lines.count(line => line.contains("dasharray")) == 2
}

test "a stop has several cards only if each leads to the next, and they say so" (recipe: Recipe) {
  (seen, _, stops) = look_at(recipe.incident())
  links = seen.links()
  for card, stop in stops {
    copies = stops.count(other => other == stop)
    expect (seen.cards[card].detail == "drawn {copies} times") == (copies > 1)
    earlier = stops[..card].find_last_where(other => other == stop) else continue
    expect graph
      .reachable([earlier], from => links.filter(link => link.0 == from).map(link => link.1))
      .has(card)
  }
}

test "just the gaps and the destinations that were reached look like them" (recipe: Recipe) {
  (seen, expected, stops) = look_at(recipe.incident())
  for at, card in seen.cards {
    expect (card.kind == "gap") == stops[at].is_gap
    expect (card.kind == "destination")
      == expected.any(journey => journey.destinations.has(stops[at]))
  }
}

test "a link is yellow if only slow locations use it, and deep yellow if several do" (
  recipe: Recipe,
) {
  (seen, expected, stops) = look_at(recipe.incident())
  expect seen.highlights.sorted() == seen.links()
    .filter(((from, to)) => journeys.accusers(expected, stops[from], stops[to]).size >= 1)
  expect seen.deep_highlights.sorted() == seen.links()
    .filter(((from, to)) => journeys.accusers(expected, stops[from], stops[to]).size >= 2)
}

test "a card is in its owner's band and in no other" (recipe: Recipe) {
  (seen, _, stops) = look_at(recipe.incident())
  for at, card in seen.cards {
    around = seen.bands.filter(band => band.area.overlaps(card.area))
    if stops[at].owner is some(owner) {
      expect around is [band] and band.owner == owner and band.area.holds(card.area)
    } else {
      expect around.is_empty()
    }
  }

  for at, band in seen.bands {
    expect seen.page.holds(band.area) and band.area.holds(band.label)
    expect seen.cards.any(card => band.area.holds(card.area))
    expect not seen.cards.any(card => card.area.overlaps(band.label))
    expect not seen.bands[..at].any(other => other.area.overlaps(band.area))
  }
}

test "nothing hides a card or its words" (recipe: Recipe) {
  svg = picture.svg(recipe.incident().survey())
  seen = Reading(svg)
  for at, card in seen.cards {
    expect seen.page.holds(card.area)
    expect not seen.cards[..at].any(other => other.area.overlaps(card.area))
    for label in card.labels {
      expect card.area.holds(label)
      expect not (seen.badges + seen.tags).any(mark => mark.area.overlaps(label))
    }

    for stroke in seen.traces.flat_map(trace => trace.strokes) {
      clear: List<Area> = if at == stroke.link.0 or at == stroke.link.1 {
        card.labels
      } else {
        [card.area]
      }

      expect not stroke.pieces.any(piece => clear.any(area => area.overlaps(piece)))
    }
  }

  // Later shapes are painted over earlier ones.
  painted_later = svg.cut_text(`<g class="card `).1 else panic("there's a card")
  expect not painted_later.contains(`class="band"`) and not painted_later.contains(`class="suspect`)
}
