// Gives each step of a route its nodes, reusing those that wouldn't close a cycle.
part of network

// For each node, the nodes that lead straight to it.
type Predecessors = Map<Int, Set<Int>>

type Nodes {
  places: List<Place> = [],
  by_place: Map<Place, List<Int>> = Map(),
  predecessors: Predecessors = Map(),
}
  claim every place, nodes in @by_place {
    every node in nodes { 0 <= node < @places.size and @places[node] == place }
  }
  claim every node, place in @places { @by_place.get(place) is some(nodes) and nodes.has(node) }

spec fn leads(predecessors: Predecessors, from: Int, to: Int) -> Bool {
  predecessors.get(to) is some(earlier) and earlier.has(from)
}

spec fn leads_rightward(predecessors: Predecessors, columns: [Int]) -> Bool {
  every from: Int, to: Int {
    if leads(predecessors, from, to) { column_of(columns, from) < column_of(columns, to) }
  }
}

spec fn needs_its_copies(places: [Place], predecessors: Predecessors) -> Bool {
  every columns: List<Int> {
    if leads_rightward(predecessors, columns) { keeps_copies_apart(places, columns) }
  }
}

spec fn is_no_further(node: Int, front: [Int], columns: [Int]) -> Bool {
  any ahead in front { column_of(columns, node) <= column_of(columns, ahead) }
}

// Whether no left-to-right picture could put one of the nodes beyond all of `front`.
spec fn are_behind(nodes: Set<Int>, front: [Int], predecessors: Predecessors) -> Bool {
  every columns: List<Int>, node: Int {
    if leads_rightward(predecessors, columns) and nodes.has(node) {
      is_no_further(node, front, columns)
    }
  }
}

fn Nodes.add_route(edit self, steps: [Step]) -> NodePath {
  proved require needs_its_copies(@places, @predecessors)
  claim needs_its_copies(@places, @predecessors)
  claim retraces(result, steps, @places)
  claim @places.size >= (old @places).size and @places[..(old @places).size] == old @places
  claim every from: Int, to: Int {
    if leads(@predecessors, from, to) {
      leads(old @predecessors, from, to) or joins(result, from, to)
    }
  }

  // `behind` has every node that leads to where the route has got. Using one would close a cycle.
  var path = List<List<Int>>(), behind = Set<Int>()
  for at, step in steps {
    invariant path.size == at
      and every done in 0..at { stands_for(path[done], steps[done], @places) }
    invariant are_behind(behind, path.last() else [], @predecessors)

    here = @add_step(step, path.last() else [], behind)
    mark_behind(edit behind, here, @predecessors)
    path.push(here)
  }

  path
}

// Returns a node for each of the step's places, which the `previous` nodes now lead to.
fn Nodes.add_step(edit self, step: Step, previous: [Int], behind: Set<Int>) -> List<Int> {
  proved require needs_its_copies(@places, @predecessors)
  proved require are_behind(behind, previous, @predecessors)
  claim needs_its_copies(@places, @predecessors)
  claim are_behind(behind, result, @predecessors)
  claim stands_for(result, step, @places)
  claim @places.size >= (old @places).size and @places[..(old @places).size] == old @places
  claim every from: Int, to: Int {
    leads(@predecessors, from, to)
      == (leads(old @predecessors, from, to) or (previous.has(from) and result.has(to)))
  }

  var here = List<Int>()
  for place in step.places {
    invariant every added in (old @places).size..@places.size {
      here.has(added) and every earlier in 0..added {
        if @places[earlier] == @places[added] { behind.has(earlier) }
      }
    }

    here.push(@node_for(place, behind))
  }

  lead_to(edit @predecessors, previous, here)

  // A new node's earlier copies are all behind `previous`, which now leads to it.
  prove every columns: List<Int> {
    if leads_rightward(@predecessors, columns) {
      keeps_copies_apart(@places, columns) and every node: Int {
        if behind.has(node) { is_no_further(node, here, columns) }
      }
    }
  } by {
    prove leads_rightward(old @predecessors, columns)
    prove every node: Int, next: Int {
      if behind.has(node) and here.has(next) { column_of(columns, node) < column_of(columns, next) }
    }

    prove here.has(here[0])
  }

  here
}

fn Nodes.node_for(edit self, place: Place, behind: Set<Int>) -> Int {
  if @by_place.get(place)?.first_where(node => not behind.has(node)) is some(node) { return node }
  node = @places.size
  @places.push(place)
  @by_place.get_or_insert(place, []).push(node)
  node
}

fn lead_to(edit predecessors: Predecessors, starts: [Int], ends: [Int]) {
  claim every from: Int, to: Int {
    leads(predecessors, from, to)
      == (leads(old predecessors, from, to) or (starts.has(from) and ends.has(to)))
  }

  for end in ends { predecessors.get_or_insert(end, Set()).extend(starts) }
}

fn mark_behind(edit behind: Set<Int>, nodes: [Int], predecessors: Predecessors) {
  proved require are_behind(behind, nodes, predecessors)
  claim are_behind(behind, nodes, predecessors)

  var waiting = copy nodes
  while waiting.pop() is some(node) {
    invariant are_behind(behind, nodes, predecessors)
    invariant every columns: List<Int> {
      if leads_rightward(predecessors, columns) {
        every next in waiting { is_no_further(next, nodes, columns) }
      }
    }

    if behind.add(node) and predecessors.get(node) is some(earlier) {
      for other in earlier {
        prove leads(predecessors, other, node)
        waiting.push(other)
      }
    }
  }
}
