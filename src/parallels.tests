import ./sketches { letter, sketch_routes }

fn parallels_of(sketches: [Str]) -> List<Text> {
  merged = network.merge(sketch_routes(sketches))
  find(merged).map(
    found => "{letter(merged.places[found.split])}-{letter(merged.places[found.rejoin])} x{found.ways}"
  )
}

test "paths split and rejoin across traces, or within one" {
  expect parallels_of(["a b d z", "a c e d z"]) == ["a-d x2"]
  expect parallels_of(["a b|c|d z"]) == ["a-z x3"]
}

test "paths that only converge, or never meet again, aren't parallel" {
  expect parallels_of(["a z", "b z"]).is_empty()
  expect parallels_of(["a b z", "a c *"]).is_empty()
}

test "a gap is parallel to a direct link, and to a gap of another length" {
  expect parallels_of(["a z", "a * z", "a * * z"]) == ["a-z x3"]
}

test "each branch is reported where it first rejoins" {
  expect parallels_of(["a b e z", "a c e z", "a d z"]) == ["a-e x2", "a-z x2"]
  expect parallels_of(["a b|c d e|f z"]) == ["a-d x2", "d-z x2"]
}
