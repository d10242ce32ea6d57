import ./sketches { Samples, letter, sample_owners, sample_routes, sketch_routes }

// Each node with its column, and then each band with its columns.
fn outline(sketches: [Str]) -> Text {
  all = sketch_routes(sketches)
  merged = network.merge(all)
  columns = assign(merged, all, directory.parse(sample_owners))
  nodes = List.filled_by(
    merged.places.size,
    node => "{letter(merged.places[node])}:{columns.of_node[node]}",
  )
  bands = columns.bands.map(band => "{band.owner}:{band.first_column}-{band.last_column}")
  (nodes + bands).join(" ")
}

test "owners at the same distance from the destination share their columns" {
  expect outline(["a b c z", "d z"])
    == "0:0 a:1 b:2 c:3 z:4 1:0 d:3 Access:1-1 Bridge:2-3 Origin:4-4 Detour:2-3"
}

test "a gap is in a band only if both of its ends are" {
  expect outline(["b * c * z"]) == "0:0 b:1 *:2 c:3 *:4 z:5 Bridge:1-3 Origin:5-5"
}

test "an owner that a route leaves and comes back to has two bands" {
  expect outline(["b d c z"]) == "0:0 b:1 d:2 c:3 z:4 Bridge:1-1 Detour:2-2 Bridge:3-3 Origin:4-4"
}

test "a band stays whole when one of its routers also takes a detour" {
  expect outline(["b c z", "b d z"]) == "0:0 b:1 c:2 z:4 1:0 d:3 Bridge:1-2 Origin:4-4 Detour:3-3"
}

test "a dead end stays near its start" {
  expect outline(["e f g z", "h *"]) == "0:0 e:1 f:2 g:3 z:4 1:0 h:1 *?:2 Origin:4-4"
}

test "locations alone have the first column, and a node is within its band" (samples: Samples) {
  all = sample_routes(samples)
  merged = network.merge(all)
  columns = assign(merged, all, directory.parse(sample_owners))
  for node, column in columns.of_node {
    expect (column == 0) == (merged.places[node] is :known(:location(_))) and column < columns.count
    band = columns.bands[columns.band_of_node[node] else continue]
    expect band.first_column <= column <= band.last_column
  }
}
