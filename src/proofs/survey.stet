// Carries what's proved of each route and of the network back to the traces.
part of survey

proof fn link_is_honest(
  link: Link,
  places: [Place],
  all: [Route],
  locations: [Location],
  listed: Directory,
) {
  require are_routes_of(all, locations, listed), network.is_true_of_its_routes(link, all, places)
  claim is_honest(link, places, locations, listed)

  if places[link.from] is :known(from) and places[link.to] is :known(to) {
    route = link.routes[0]
    prove every location in locations {
      every trace in location.traces {
        if is_route_of(all[route], route, location.name, trace, listed) {
          was_recorded(from, to, locations, listed)
        }
      }
    } by {
      crossed_points_are_in_a_row(
        all[route].steps,
        route,
        points_by_hop(location.name, trace, listed),
        from,
        to,
      )
    }
  }
}

proof fn crossed_points_are_in_a_row(
  steps: [Step],
  route: Int,
  hops: [List<Point>],
  from: Point,
  to: Point,
) {
  require covers(steps, route, hops), crosses(steps, :known(from), :known(to))
  claim are_in_a_row(from, to, hops)
}
