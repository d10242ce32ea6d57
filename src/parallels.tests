import ./incidents { Recipe }
import ./sketches { letter, sketch_routes }

fn parallels_of(sketches: [Str]) -> List<Text> {
  merged = network.merge(sketch_routes(sketches))
  find(merged).map(
    found => "{letter(merged.places[found.split])}-{letter(merged.places[found.rejoin])} x{found.ways}"
  )
}

test "paths split and rejoin across traces, or within one" {
  expect parallels_of(["a b d z", "a c e d z"]) == ["a-d x2"]
  expect parallels_of(["a b|c|d z"]) == ["a-z x3"]
}

test "paths that only converge, or never meet again, aren't parallel" {
  expect parallels_of(["a z", "b z"]).is_empty()
  expect parallels_of(["a b z", "a c *"]).is_empty()
}

test "a gap is parallel to a direct link, and to a gap of another length" {
  expect parallels_of(["a z", "a * z", "a * * z"]) == ["a-z x3"]
}

test "each branch is reported where it first rejoins" {
  expect parallels_of(["a b e z", "a c e z", "a d z"]) == ["a-e x2", "a-z x2"]
  expect parallels_of(["a b|c d e|f z"]) == ["a-d x2", "d-z x2"]
}

fn next_nodes(merged: Network, node: Int) -> List<Int> {
  merged.links.filter(link => link.from == node).map(link => link.to)
}

// Whether `ways` paths that share no node and avoid `blocked` lead from `starts` to `end`. By
// Menger's theorem, they do if there's still a path however `ways - 1` more nodes are blocked.
fn has_separate_paths(merged: Network, starts: [Int], end: Int, ways: Int, blocked: [Int]) -> Bool {
  if ways == 0 { return true }
  reached = graph.reachable(
    starts.filter(node => not blocked.has(node)),
    node => next_nodes(merged, node).filter(next => node != end and not blocked.has(next)),
  )
  reached.has(end)
    and reached.all(
      node => node == end
        or blocked.any(other => other > node)
        or has_separate_paths(merged, starts, end, ways - 1, blocked + [node])
    )
}

test "as many paths as are reported do exist, and share nothing in between" (recipe: Recipe) {
  merged = recipe.incident().survey().network
  for found in find(merged) {
    branches = next_nodes(merged, found.split)
    starts = branches.filter(node => node != found.rejoin)
    indirect_ways = found.ways - branches.count(node => node == found.rejoin)
    expect found.ways >= 2 and has_separate_paths(merged, starts, found.rejoin, indirect_ways, [])
  }
}

// How many of a split's branches haven't met, if only the nodes in `within` are looked at.
fn count_apart(merged: Network, split: Int, within: [Int]) -> Int {
  var groups = List<Set<Int>>()
  for start in next_nodes(merged, split).filter(node => within.has(node)) {
    var group =
      graph.reachable([start], node => next_nodes(merged, node).filter(next => within.has(next)))
    for other in groups {
      if other.has_any(group) { group.add_all(other) }
    }

    groups.retain(other => not other.has_any(group))
    groups.push(group)
  }

  groups.size
}

test "a rejoin is reported wherever branches that were still apart meet" (recipe: Recipe) {
  merged = recipe.incident().survey().network
  var expected = List<Parallel>()
  for start, split in merged.order {
    branches = next_nodes(merged, split)
    if branches.size < 2 { continue }
    var apart = 0
    for end in start + 1..merged.order.size {
      rejoin = merged.order[end]
      before = apart + branches.count(node => node == rejoin)
      apart = count_apart(merged, split, merged.order[..end + 1])
      if apart < before {
        expected.push(Parallel { split, rejoin, ways: before - apart + 1 })
      }
    }
  }

  expect find(merged) == expected
}
