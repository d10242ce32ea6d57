import ./sketches { letter, sketch_routes }

fn spell(merged: Network, links: [Int]) -> Text {
  links
    .map(number => merged.links[number])
    .map(link => letter(merged.places[link.from]) + letter(merged.places[link.to]))
    .join(" ")
}

fn analyze(sketches: [Str], healths: [Health]) -> (Network, Suspects) {
  all = sketch_routes(sketches)
  merged = network.merge(all)
  (merged, find(merged, all, healths))
}

fn suspect_links(sketches: [Str], healths: [Health]) -> Text {
  (merged, found) = analyze(sketches, healths)
  spell(
    merged,
    List.filled_by(merged.links.size, link => link).filter(link => found.is_suspect[link]),
  )
}

fn stretches(sketches: [Str], healths: [Health]) -> List<Text> {
  (merged, found) = analyze(sketches, healths)
  found.stretches.map(stretch => "{spell(merged, stretch.links)} by {stretch.locations.join(",")}")
}

test "a trace is slow by name, or by its time at the destination" {
  all = sketch_routes(["a z", "a b z", "a b c *", "z"])
  expect Criteria {}.judge_all(all) == [:healthy, :healthy, :unmeasured, :healthy]
  expect Criteria { slow_locations: ["2"] }.judge_all(all) == [:healthy, :healthy, :slow, :healthy]
  expect Criteria { slow_locations: ["3"], limit: 2 }.judge_all(all)
    == [:healthy, :slow, :unmeasured, :slow]
}

test "a location that's named healthy is exempt from the limit, and the others aren't" {
  all = sketch_routes(["a b z", "a b z", "z"])
  expect Criteria { healthy_locations: ["0", "2"], limit: 2 }.judge_all(all)
    == [:healthy, :slow, :healthy]
}

test "a trace that's named healthy but didn't arrive is only healthy if none did" {
  criteria = Criteria { healthy_locations: ["0"], limit: 2 }
  expect criteria.judge_all(sketch_routes(["a b *", "a b z"])) == [:unmeasured, :slow]
  expect criteria.judge_all(sketch_routes(["a b *", "a b *"])) == [:healthy, :unmeasured]
}

test "one healthy trace clears a link, and an unmeasured one doesn't" {
  expect suspect_links(["a b z", "b z"], [:slow, :healthy]) == "0a ab"
  expect suspect_links(["a b z", "b z"], [:slow, :unmeasured]) == "0a ab bz"
}

test "a link is cleared only in the same direction, and not by a gap" {
  expect suspect_links(["a b", "b a"], [:slow, :healthy]) == "0a ab"
  expect suspect_links(["a b", "a * b"], [:slow, :healthy]) == "0a ab"
}

test "a link is cleared wherever its routers are drawn" {
  expect suspect_links(["a b a b z", "a b z"], [:slow, :healthy]) == "0a ba"
}

test "shared stretches are listed by how many slow locations use them" {
  expect stretches(
    ["a * c d e z", "a * c d e z", "c d e z", "e z"],
    [:slow, :slow, :slow, :healthy],
  ) == ["cd de by 0,1,2", "a* *c by 0,1"]
}

test "a healthy link divides a stretch, and parallel paths don't" {
  expect stretches(["a b c z", "a b c z", "b c"], [:slow, :slow, :healthy])
    == ["ab by 0,1", "cz by 0,1"]
  expect stretches(["a b|c z", "a b|c z"], [:slow, :slow]) == ["ab ac bz cz by 0,1"]
}
