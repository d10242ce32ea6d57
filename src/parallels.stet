// Finds paths that split and rejoin.
import graph
import ./network { Network }

// `ways` paths that share nothing in between lead from the node `split` to the node `rejoin`.
pub data Parallel { split: Int, rejoin: Int, ways: Int }

// Branches that have met count as one from there on, so each meeting is reported once.
pub fn find(merged: Network) -> List<Parallel> {
  var found = List<Parallel>()
  for at, split in merged.order {
    if merged.outgoing[split].size > 1 {
      found.append(rejoins(merged, split, merged.order[at + 1..]))
    }
  }

  found
}

fn rejoins(merged: Network, split: Int, later: [Int]) -> List<Parallel> {
  // Each link that the split leads to is put in just one branch, so two branches never overlap.
  var branch_of_link = List<Int?>.filled(merged.links.size, none)
  for branch, link in merged.outgoing[split] { branch_of_link[link] = branch }

  var found = List<Parallel>(), met = graph.UnionFind.new(), apart = merged.outgoing[split].size
  for node in later {
    branches = merged.incoming[node].filter_map(link => branch_of_link[link])
    first = branches.first() else continue
    for link in merged.outgoing[node] { branch_of_link[link] = first }

    var ways = 1
    for branch in branches {
      if met.union(first, branch) { ways += 1 }
    }

    if ways > 1 { found.push(Parallel { split, rejoin: node, ways }) }
    apart -= ways - 1
    if apart == 1 { break }
  }

  found
}
