import ./sketches { sketch_survey }

test "the heading names the destination, if anything reached it" {
  expect heading(sketch_survey(["a z", "*"]), :text) == "Routes from 2 locations to 192.0.2.122"
  expect heading(sketch_survey(["a *"]), :text) == "Routes from 1 location, none of which arrived"
}

test "the tally warns when there's nothing to compare" {
  expect tally(sketch_survey(["z", "z", "z"], slow: [1])) == "3 traces: 1 slow, 2 healthy."
  expect tally(sketch_survey(["z"]))
    == "1 trace: 1 healthy. With no slow trace, nothing is highlighted."
  expect tally(sketch_survey(["z"], slow: [0])).contains("no healthy trace to compare")
}

test "a stretch is spelled out with its gaps, and a parallel is named by its ends" {
  known = sketch_survey(["a * c z", "a * c z", "z", "a c z"], slow: [0, 1, 2])
  expect known.suspects.stretches.map(found => stretch(known, found, :text))
    == ["192.0.2.97 → 1 silent hop → 192.0.2.99, used by 2 of 3 slow locations: 0, 1"]
  expect known.parallels.map(found => parallel(known, found))
    == ["2 paths split at 192.0.2.97 and rejoin at 192.0.2.99"]
}

test "a stretch that forks is named by its ends" {
  known = sketch_survey(["a b|c z", "a b|c z"], slow: [0, 1])
  expect stretch(known, known.suspects.stretches[0], :text)
    .starts_with("Paths from 192.0.2.97 to 192.0.2.122, ")
}
