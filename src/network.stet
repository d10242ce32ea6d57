// Merges routes into one network that has no cycles, so that it can be drawn from left to right.
import graph
import ./routes { Place, Route, Step }

// `routes` has the numbers of the routes that use the link, in order.
pub data Link { from: Int, to: Int, routes: List<Int> }

// For each step of a route, the node of each of its places.
pub type NodePath = List<List<Int>>

pub data Network {
  // The place of each node. A place has several nodes if the routes pass it in conflicting orders.
  places: List<Place>,
  paths: List<NodePath>,
  links: List<Link>,
  // For each node, the numbers of its links.
  incoming: List<List<Int>>,
  outgoing: List<List<Int>>,
  // Every node, each before the nodes that it leads to.
  order: List<Int>,
}

spec fn stands_for(nodes: [Int], step: Step, places: [Place]) -> Bool {
  nodes.size == step.places.size and every at in 0..nodes.size {
    0 <= nodes[at] < places.size and places[nodes[at]] == step.places[at]
  }
}

spec fn retraces(path: [List<Int>], steps: [Step], places: [Place]) -> Bool {
  path.size == steps.size and every at in 0..path.size { stands_for(path[at], steps[at], places) }
}

// Whether the route goes straight from one node to the other.
pub spec fn passes(paths: [NodePath], route: Int, from: Int, to: Int) -> Bool {
  0 <= route < paths.size and any at in 1..paths[route].size {
    paths[route][at - 1].has(from) and paths[route][at].has(to)
  }
}

// Whether there's one link wherever a route passes and none elsewhere, each with just its routes.
pub spec fn are_links_of(links: [Link], paths: [NodePath]) -> Bool {
  (every link in links {
    not link.routes.is_empty() and every route: Int {
      link.routes.has(route) == passes(paths, route, link.from, link.to)
    }
  })
    and (every route: Int, from: Int, to: Int {
      if passes(paths, route, from, to) {
        any link in links { link.from == from and link.to == to }
      }
    })
    and every at, link in links {
      every other in links[..at] { other.from != link.from or other.to != link.to }
    }
}

pub fn merge(all: [Route]) -> Network {
  // Each route's nodes are its own places, in its own order. So only equal places share a node.
  claim result.paths.size == all.size
  claim every at in 0..all.size { retraces(result.paths[at], all[at].steps, result.places) }

  // Links join just the consecutive steps of each route, so none of its links skips a gap.
  claim are_links_of(result.links, result.paths)
  claim result.incoming.size == result.places.size and result.outgoing.size == result.places.size
  claim every node in 0..result.places.size {
    every number: Int {
      result.incoming[node].has(number) == (result.links.get(number)?.to == node)
        and result.outgoing[node].has(number) == (result.links.get(number)?.from == node)
    }
  }

  var nodes = Nodes {}, paths = List<NodePath>()
  for route in all { paths.push(nodes.add_route(route.steps)) }

  links = link_paths(paths)
  count = nodes.places.size
  Network {
    places: nodes.places,
    paths,
    incoming: links_by_node(count, links, link => link.to),
    outgoing: links_by_node(count, links, link => link.from),
    order: forward_order(count, links),
    links,
  }
}

pub fn Network.predecessors(self, node: Int) -> List<Int> {
  @incoming[node].map(link => @links[link].from)
}

pub fn Network.successors(self, node: Int) -> List<Int> {
  @outgoing[node].map(link => @links[link].to)
}

pub fn Network.routes_through(self, node: Int) -> List<Int> {
  var found = (@incoming[node] + @outgoing[node]).flat_map(link => @links[link].routes).sorted()
  found.dedup()
  found
}

type Nodes {
  places: List<Place> = [],
  by_place: Map<Place, List<Int>> = Map(),
  predecessors: Map<Int, Set<Int>> = Map(),
}
  claim every place, nodes in @by_place {
    every node in nodes { 0 <= node < @places.size and @places[node] == place }
  }

fn Nodes.add_route(edit self, steps: [Step]) -> NodePath {
  claim retraces(result, steps, @places)
  claim @places.size >= (old @places).size and @places[..(old @places).size] == old @places

  // `behind` has every node that leads to where the route has got. Using one would close a cycle.
  var path = List<List<Int>>(), behind = Set<Int>()
  for step in steps {
    var here = List<Int>()
    for place in step.places { here.push(@node_for(place, behind)) }
    if path.last() is some(previous) {
      for node in here { @predecessors.get_or_insert(node, Set()).extend(previous) }
    }

    mark_behind(edit behind, here, @predecessors)
    path.push(here)
  }

  path
}

fn Nodes.node_for(edit self, place: Place, behind: Set<Int>) -> Int {
  if @by_place.get(place)?.first_where(node => not behind.has(node)) is some(node) { return node }
  node = @places.size
  @places.push(place)
  @by_place.get_or_insert(place, []).push(node)
  node
}

fn mark_behind(edit behind: Set<Int>, nodes: [Int], predecessors: Map<Int, Set<Int>>) {
  var waiting = copy nodes
  while waiting.pop() is some(node) {
    if behind.add(node) and predecessors.get(node) is some(earlier) {
      for other in earlier { waiting.push(other) }
    }
  }
}

// A trace doesn't say which of a hop's routers led to which of the next, so all are linked.
fn link_paths(paths: [NodePath]) -> List<Link> {
  claim are_links_of(result, paths)

  var users: Users = Map()
  for route, path in paths {
    invariant every _, routes in users { not routes.is_empty() }
    invariant every user: Int, from: Int, to: Int {
      has_user(users, user, from, to) == (user < route and passes(paths, user, from, to))
    }

    spec before = users
    for at in 1..path.size {
      invariant every _, routes in users { not routes.is_empty() }
      invariant every user: Int, from: Int, to: Int {
        has_user(users, user, from, to)
          == (has_user(before, user, from, to)
            or (user == route
              and any step in 1..at { path[step - 1].has(from) and path[step].has(to) }))
      }

      add_user(edit users, route, path[at - 1], path[at])
    }
  }

  users.map(((from, to), routes) => Link { from, to, routes })
}

// The routes that go from one node to another.
type Users = Map<(Int, Int), List<Int>>

spec fn has_user(users: Users, route: Int, from: Int, to: Int) -> Bool {
  users.get((from, to)) is some(routes) and routes.has(route)
}

fn add_user(edit users: Users, route: Int, starts: [Int], ends: [Int]) {
  proved require every _, routes in users { not routes.is_empty() }
  claim every _, routes in users { not routes.is_empty() }
  claim every user: Int, from: Int, to: Int {
    has_user(users, user, from, to)
      == (has_user(old users, user, from, to)
        or (user == route and starts.has(from) and ends.has(to)))
  }

  for row, start in starts {
    invariant every user: Int, from: Int, to: Int {
      has_user(users, user, from, to)
        == (has_user(old users, user, from, to)
          or (user == route and starts[..row].has(from) and ends.has(to)))
    }

    spec before = users
    for column, end in ends {
      invariant every user: Int, from: Int, to: Int {
        has_user(users, user, from, to)
          == (has_user(before, user, from, to)
            or (user == route and from == start and ends[..column].has(to)))
      }

      users.get_or_insert((start, end), []).push(route)
    }
  }
}

fn links_by_node(count: Size, links: [Link], end: fn(Link) -> Int) -> List<List<Int>> {
  claim result.size == count
  claim every node in 0..count {
    every number: Int {
      result[node].has(number) == (0 <= number < links.size and end(links[number]) == node)
    }
  }

  var by_node = List.filled(count, List<Int>())
  for number, link in links { by_node[end(link)].push(number) }
  by_node
}

fn forward_order(count: Size, links: [Link]) -> List<Int> {
  backward = graph.Graph.from_edges(count, links.map(link => (link.to, link.from)))
    else panic("a link joins two nodes")
  order = backward.reverse_toposort() catch _ { panic("no route closes a cycle") }
  order.map(node => Int(node))
}
