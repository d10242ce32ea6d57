import ./columns
import ./directory
import ./routes { Route }
import ./sketches { Samples, sample_owners, sample_routes, sketch_routes }

const extent = Extent { above: 30, below: 7 }

fn place_routes(all: [Route]) -> (Tracks, Rows) {
  merged = network.merge(all)
  grid = columns.assign(merged, all, directory.parse(sample_owners))
  laid = tracks.lay(merged, grid)
  extents = List.filled(laid.all.size, extent)
  (laid, place(merged, laid, laid.untangle(merged, grid), extents))
}

test "a lone route is level" {
  (_, rows) = place_routes(sketch_routes(["a b * c d z"]))
  expect (rows.of_track.max() else 0) - (rows.of_track.min() else 0) <= 4
}

test "two routes meet halfway" {
  (laid, rows) = place_routes(sketch_routes(["e g", "f g"]))
  [first, shared, second] =
    [0, 2, 3].map(node => rows.of_track[laid.of_node[node]]) else panic("there are three")
  expect second - first == 30 + 7 + spacing and (first + second - 2 * shared).abs() <= 4
}

test "tracks stay inside their groups, and neither overlap" (samples: Samples) {
  (laid, rows) = place_routes(sample_routes(samples))
  for at, track in laid.all {
    (top, bottom) = rows.of_group[track.group]
    expect 0 <= top <= rows.of_track[at] - 30 and rows.of_track[at] + 7 <= bottom
    for earlier, other in laid.all[..at] {
      if other.last_column < track.first_column or track.last_column < other.first_column {
        continue
      }

      expect (rows.of_track[at] - rows.of_track[earlier]).abs() > 30 + 7
    }
  }

  for at, group in laid.groups {
    for earlier, other in laid.groups[..at] {
      if other.last_column < group.first_column or group.last_column < other.first_column {
        continue
      }

      expect rows.of_group[at].1 < rows.of_group[earlier].0
        or rows.of_group[earlier].1 < rows.of_group[at].0
    }
  }
}
