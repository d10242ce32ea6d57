import ./directory
import ./routes { Route }
import ./sketches { Samples, sample_owners, sample_routes, sketch_routes }

fn lay_routes(all: [Route]) -> (Network, Columns, Tracks) {
  merged = network.merge(all)
  grid = columns.assign(merged, all, directory.parse(sample_owners))
  (merged, grid, lay(merged, grid))
}

// The locations' numbers, from top to bottom.
fn location_order(sketches: [Str]) -> Text {
  (merged, grid, tracks) = lay_routes(sketch_routes(sketches))
  tracks.untangle(merged, grid)
    .filter(track => tracks.all[track].first_column == 0)
    .map(track => "{tracks.all[track].routes[0]}")
    .join("")
}

test "a track ends at a fork, a merge or the edge of a band" {
  (_, _, tracks) = lay_routes(sketch_routes(["e f g|h i j b c"]))
  expect tracks.all.map(track => (track.first_column, track.last_column))
    == [(0, 2), (3, 3), (3, 3), (4, 5), (6, 7)]
}

test "routes that share a hop become neighbors" {
  expect location_order(["e z", "f z", "e z", "f z"]) == "0213"
}

test "a route that bridges two others goes between them" {
  expect location_order(["e g z", "f h z", "e h z"]) is "021" | "120"
}

test "a link is on a track in each column, and in no band but those of its ends" (
  samples: Samples,
) {
  (merged, grid, tracks) = lay_routes(sample_routes(samples))
  expect tracks.untangle(merged, grid).sorted() == List.filled_by(tracks.all.size, track => track)
  for number, link in merged.links {
    via = tracks.of_link[number]
    expect via.size == grid.of_node[link.to] - grid.of_node[link.from] + 1
    expect via.first() == tracks.of_node[link.from] and via.last() == tracks.of_node[link.to]
    for at, track in via.map(track => tracks.all[track]) {
      expect track.first_column <= grid.of_node[link.from] + at <= track.last_column
      expect track.group >= grid.bands.size
        or [link.from, link.to].any(node => grid.band_of_node[node] == track.group)
    }
  }
}

test "aligning the locations undoes a needless crossing" {
  (_, _, tracks) = lay_routes(sketch_routes(["a z", "d z"]))
  [first, second] = [0, 1].map(
    route => tracks.all.find_where(track => track.first_column == 0 and track.routes == [route])
      else panic("it has a start")
  ) else panic("there are two")
  gutters: List<List<Passage>> = [
    tracks.of_link
      .filter(via => via[0] == first or via[0] == second)
      .map(via => Passage { from: via[0], to: via[1], strands: 1 }),
  ]
  var crossed = tracks.order_by([0, 1])
  ranks = ranks_of(crossed)
  crossed.swap(ranks[first], ranks[second])
  expect count_crossings(gutters, crossed) == 1
  expect count_crossings(gutters, tracks.align_locations(gutters, crossed)) == 0
}
