// Gives each node a column, so that links run to the right and each owner's routers form a band.
//
// The columns are divided into stages, which are numbered from the right. An odd stage holds bands,
// one above another, and an even one holds the nodes that have no owner. An empty one has no width.
import ./directory { Directory }
import ./gaps { Place }
import ./network { Network }
import ./owners { belongs, place_owner }
import ./routes { Route }

pub data Band { owner: Text, first_column: Int, last_column: Int }

pub data Columns { count: Int, of_node: List<Int>, bands: List<Band>, band_of_node: List<Int?> }

spec fn is_banded_rightly(place: Place, band: Int?, bands: [Band], listed: Directory) -> Bool {
  number = band else return belongs(place, none, listed)
  0 <= number < bands.size and belongs(place, bands[number].owner, listed)
}

pub fn assign(merged: Network, all: [Route], listed: Directory) -> Columns {
  claim every link in merged.links { result.of_node[link.from] < result.of_node[link.to] }
  claim result.band_of_node.size == merged.places.size
  claim every node, place in merged.places {
    is_banded_rightly(place, result.band_of_node[node], result.bands, listed)
  }

  owners = merged.places.map(place => place_owner(place, listed))
  is_dead_end = find_dead_ends(merged, all)
  stages = assign_stages(merged, owners, is_dead_end)
  depths = depths_in_stage(merged, stages)

  var widths = List.filled((stages.max() else 0) + 1, 0)
  for node, stage in stages { widths[stage] = max(widths[stage], depths[node] + 1) }
  starts = List.filled_by(widths.size, stage => widths[stage + 1..].sum())

  // Nodes keep to the right, so that routes meet late, but for those that belong near their start.
  var of_node = List.filled(stages.size, 0)
  for node in merged.order {
    stage = stages[node]
    previous = merged.predecessors(node).map(other => of_node[other]).max() else continue
    of_node[node] = if is_dead_end[node] or merged.places[node] is :known(:private(_, _)) {
      max(starts[stage], previous + 1)
    } else {
      starts[stage] + widths[stage] - 1 - depths[node]
    }
  }

  var bands = List<Band>(), band_of_node = List<Int?>.filled(stages.size, none)
  for node, stage in stages {
    invariant every done in 0..node {
      if band_of_node[done] is some(number) {
        0 <= number < bands.size and owners[done] == bands[number].owner
      } else {
        owners[done] is none
      }
    }

    owner = owners[node] else continue
    band = Band {
      owner,
      first_column: starts[stage],
      last_column: starts[stage] + widths[stage] - 1,
    }

    bands.push_unique(band)
    band_of_node[node] = bands.find(band)
  }

  if merged.links.any(link => of_node[link.from] >= of_node[link.to]) {
    panic("a link runs backward")
  }

  Columns { count: widths.sum(), of_node, bands, band_of_node }
}

// The nodes from which no destination can be reached.
fn find_dead_ends(merged: Network, all: [Route]) -> List<Bool> {
  destinations = routes.destinations(all)
  var is_dead_end = merged.places.map(place => not destinations.has(place))
  for node in reverse merged.order {
    if merged.successors(node).any(next => not is_dead_end[next]) { is_dead_end[node] = false }
  }

  is_dead_end
}

fn assign_stages(merged: Network, owners: [Text?], is_dead_end: [Bool]) -> List<Int> {
  var stages = owners.map(owner => if owner is none { 0 } else { 1 })
  for node in reverse merged.order {
    for next in merged.successors(node) {
      stages[node] = max(stages[node], stages[next] + stages_between(owners[node], owners[next]))
    }
  }

  // Each node is now as far right as it can be. Move it back to rejoin its owner's earlier routers,
  // or so that a dead end doesn't seem to get near the destination.
  leftmost = stages.max() else 0
  for node in merged.order {
    previous = merged.predecessors(node)
    if is_dead_end[node]
        or previous.is_empty()
        or previous.any(other => owners[other] == owners[node]) {
      stages[node] = previous
          .map(other => stages[other] - stages_between(owners[other], owners[node]))
          .min()
        else leftmost
    }
  }

  stages
}

fn stages_between(owner: Text?, next_owner: Text?) -> Int {
  if owner == next_owner { 0 } else if owner is none or next_owner is none { 1 } else { 2 }
}

// For each node, the most links that can be followed from it without leaving its stage.
fn depths_in_stage(merged: Network, stages: [Int]) -> List<Int> {
  var depths = List.filled(stages.size, 0)
  for node in reverse merged.order {
    for next in merged.successors(node) {
      if stages[next] == stages[node] { depths[node] = max(depths[node], depths[next] + 1) }
    }
  }

  depths
}
