// Merges routes into one network that has no cycles, so that it can be drawn from left to right.
part nodes

import graph
import ./gaps { Place, Step, crosses }
import ./routes { Route }

// `routes` has the numbers of the routes that use the link, in order.
pub data Link { from: Int, to: Int, routes: List<Int> }

// For each step of a route, the node of each of its places.
pub type NodePath = List<List<Int>>

pub data Network {
  // The place of each node. A place has several nodes if the routes pass it in conflicting orders.
  places: List<Place>,
  paths: List<NodePath>,
  links: List<Link>,
  // For each node, the numbers of its links.
  incoming: List<List<Int>>,
  outgoing: List<List<Int>>,
  // Every node, each before the nodes that it leads to.
  order: List<Int>,
}

spec fn stands_for(nodes: [Int], step: Step, places: [Place]) -> Bool {
  nodes.size == step.places.size and every at in 0..nodes.size {
    0 <= nodes[at] < places.size and places[nodes[at]] == step.places[at]
  }
}

spec fn retraces(path: [List<Int>], steps: [Step], places: [Place]) -> Bool {
  path.size == steps.size and every at in 0..path.size { stands_for(path[at], steps[at], places) }
}

// Whether the path goes straight from one node to the other.
spec fn joins(path: [List<Int>], from: Int, to: Int) -> Bool {
  any at in 1..path.size { path[at - 1].has(from) and path[at].has(to) }
}

spec fn passes(paths: [NodePath], route: Int, from: Int, to: Int) -> Bool {
  0 <= route < paths.size and joins(paths[route], from, to)
}

// Whether there's one link wherever a route passes and none elsewhere, each with just its routes.
spec fn are_links_of(links: [Link], paths: [NodePath]) -> Bool {
  (every link in links {
    not link.routes.is_empty() and every route: Int {
      link.routes.has(route) == passes(paths, route, link.from, link.to)
    }
  })
    and (every route: Int, from: Int, to: Int {
      if passes(paths, route, from, to) {
        any link in links { link.from == from and link.to == to }
      }
    })
    and every at, link in links {
      every other in links[..at] { other.from != link.from or other.to != link.to }
    }
}

pub spec fn is_true_of_its_routes(link: Link, all: [Route], places: [Place]) -> Bool {
  0 <= link.from < places.size
    and 0 <= link.to < places.size
    and not link.routes.is_empty()
    and every route in link.routes {
      0 <= route < all.size and crosses(all[route].steps, places[link.from], places[link.to])
    }
}

// What a caller needs in order to find a route's links from its steps.
pub spec fn is_network_of(merged: Network, all: [Route]) -> Bool {
  opaque
  merged.paths.size == all.size
    and (every at in 0..all.size { retraces(merged.paths[at], all[at].steps, merged.places) })
    and every node, numbers in merged.outgoing {
      every number in numbers { merged.links.get(number)?.from == node }
    }
}

spec fn column_of(columns: [Int], node: Int) -> Int { columns.get(node) else 0 }

// Whether every route would run from left to right if the nodes were put in these columns.
spec fn runs_rightward(paths: [NodePath], columns: [Int]) -> Bool {
  every route: Int, from: Int, to: Int {
    if passes(paths, route, from, to) { column_of(columns, from) < column_of(columns, to) }
  }
}

// Whether each further node of a place is to the right of its earlier ones.
spec fn keeps_copies_apart(places: [Place], columns: [Int]) -> Bool {
  every later in 0..places.size {
    every earlier in 0..later {
      if places[earlier] == places[later] {
        column_of(columns, earlier) < column_of(columns, later)
      }
    }
  }
}

pub fn merge(all: [Route]) -> Network {
  // Each route's nodes are its own places, in its own order. So only equal places share a node.
  claim result.paths.size == all.size
  claim every at in 0..all.size { retraces(result.paths[at], all[at].steps, result.places) }

  // Equal places do merge. Two stay apart only if no left-to-right picture could put them together.
  claim every columns: List<Int> {
    if runs_rightward(result.paths, columns) { keeps_copies_apart(result.places, columns) }
  }

  // Links join just the consecutive steps of each route, so none of its links skips a gap.
  claim are_links_of(result.links, result.paths)
  claim every link in result.links { is_true_of_its_routes(link, all, result.places) }
  claim result.incoming.size == result.places.size and result.outgoing.size == result.places.size
  claim every node in 0..result.places.size {
    every number: Int {
      result.incoming[node].has(number) == (result.links.get(number)?.to == node)
        and result.outgoing[node].has(number) == (result.links.get(number)?.from == node)
    }
  }

  var nodes = Nodes {}, paths = List<NodePath>()
  for route in all { paths.push(nodes.add_route(route.steps)) }

  prove every columns: List<Int> {
    if runs_rightward(paths, columns) { leads_rightward(nodes.predecessors, columns) }
  }

  links = link_paths(paths)
  prove every link in links { is_true_of_its_routes(link, all, nodes.places) } by {
    prove every route in link.routes {
      0 <= route < all.size
        and 0 <= link.from < nodes.places.size
        and 0 <= link.to < nodes.places.size
        and crosses(all[route].steps, nodes.places[link.from], nodes.places[link.to])
    } by {
      prove passes(paths, route, link.from, link.to)
      joined_nodes_are_crossed(paths[route], all[route].steps, nodes.places, link.from, link.to)
    }

    prove link.routes.has(link.routes[0])
  }

  count = nodes.places.size
  Network {
    places: nodes.places,
    paths,
    incoming: links_by_node(count, links, link => link.to),
    outgoing: links_by_node(count, links, link => link.from),
    order: forward_order(count, links),
    links,
  }
}

proof fn joined_nodes_are_crossed(
  path: [List<Int>],
  steps: [Step],
  places: [Place],
  from: Int,
  to: Int,
) {
  require retraces(path, steps, places), joins(path, from, to)
  claim 0 <= from < places.size
    and 0 <= to < places.size
    and crosses(steps, places[from], places[to])
}

pub fn Network.predecessors(self, node: Int) -> List<Int> {
  @incoming[node].map(link => @links[link].from)
}

pub fn Network.successors(self, node: Int) -> List<Int> {
  @outgoing[node].map(link => @links[link].to)
}

pub fn Network.routes_through(self, node: Int) -> List<Int> {
  var found = (@incoming[node] + @outgoing[node]).flat_map(link => @links[link].routes).sorted()
  found.dedup()
  found
}

// A trace doesn't say which of a hop's routers led to which of the next, so all are linked.
fn link_paths(paths: [NodePath]) -> List<Link> {
  claim are_links_of(result, paths)

  var users: Users = Map()
  for route, path in paths {
    invariant every _, routes in users { not routes.is_empty() }
    invariant every user: Int, from: Int, to: Int {
      has_user(users, user, from, to) == (user < route and passes(paths, user, from, to))
    }

    spec before = users
    for at in 1..path.size {
      invariant every _, routes in users { not routes.is_empty() }
      invariant every user: Int, from: Int, to: Int {
        has_user(users, user, from, to)
          == (has_user(before, user, from, to)
            or (user == route
              and any step in 1..at { path[step - 1].has(from) and path[step].has(to) }))
      }

      add_user(edit users, route, path[at - 1], path[at])
    }
  }

  users.map(((from, to), routes) => Link { from, to, routes })
}

// The routes that go from one node to another.
type Users = Map<(Int, Int), List<Int>>

spec fn has_user(users: Users, route: Int, from: Int, to: Int) -> Bool {
  users.get((from, to)) is some(routes) and routes.has(route)
}

fn add_user(edit users: Users, route: Int, starts: [Int], ends: [Int]) {
  proved require every _, routes in users { not routes.is_empty() }
  claim every _, routes in users { not routes.is_empty() }
  claim every user: Int, from: Int, to: Int {
    has_user(users, user, from, to)
      == (has_user(old users, user, from, to)
        or (user == route and starts.has(from) and ends.has(to)))
  }

  for row, start in starts {
    invariant every user: Int, from: Int, to: Int {
      has_user(users, user, from, to)
        == (has_user(old users, user, from, to)
          or (user == route and starts[..row].has(from) and ends.has(to)))
    }

    spec before = users
    for column, end in ends {
      invariant every user: Int, from: Int, to: Int {
        has_user(users, user, from, to)
          == (has_user(before, user, from, to)
            or (user == route and from == start and ends[..column].has(to)))
      }

      users.get_or_insert((start, end), []).push(route)
    }
  }
}

fn links_by_node(count: Size, links: [Link], end: fn(Link) -> Int) -> List<List<Int>> {
  claim result.size == count
  claim every node in 0..count {
    every number: Int {
      result[node].has(number) == (0 <= number < links.size and end(links[number]) == node)
    }
  }

  var by_node = List.filled(count, List<Int>())
  for number, link in links { by_node[end(link)].push(number) }
  by_node
}

fn forward_order(count: Size, links: [Link]) -> List<Int> {
  backward = graph.Graph.from_edges(count, links.map(link => (link.to, link.from)))
    else panic("a link joins two nodes")
  order = backward.reverse_toposort() catch _ { panic("no route closes a cycle") }
  order.map(node => Int(node))
}
