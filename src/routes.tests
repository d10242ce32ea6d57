import ./sketches { letter, sketch_routes }

fn outline(route: Route) -> Text {
  route.steps.map(step => step.places.map(letter).join("|")).join(" ")
}

fn route_from(location: Str, text: Str, listed: Str = "address,router") -> Route {
  Route(0, location, traces.parse(text)[0], directory.parse(listed))
}

test "each silent stretch becomes one measured step" {
  expect sketch_routes(["* a * * c|b z", "a * * *", "* *"]).map(outline)
    == ["0 * a ** b|c z", "1 a ***?", "2 **?"]
}

test "a gap's ends don't depend on which router answered first" {
  [one, other] = sketch_routes(["a|b * z", "b|a * z"]) else panic("there are two")
  expect one.steps[2] == other.steps[2]
}

test "a router's aliases are one point" {
  listed = "address,router\n192.0.2.1,core\n10.0.0.1,core"
  expect outline(route_from("ams", "1 192.0.2.1 1 ms 10.0.0.1 2 ms", listed)) == "ams core"
}

test "a private address on the way out is each location's own, unless it's the destination" {
  text = "traceroute to x (10.0.0.9)\n1 10.0.0.1 1 ms\n2 10.0.0.9 2 ms"
  ams = route_from("ams", text)
  fra = route_from("fra", text)
  expect ams.steps[1] != fra.steps[1] and ams.steps[2] == fra.steps[2]
  expect ams.steps[1] == route_from("ams", text).steps[1]
}

// Whether 10.0.0.1 is one router when it follows these hops from two locations.
fn is_one_router_after(one: Str, other: Str) -> Bool {
  listed = "address,router,owner\n192.0.2.8/31,core,\n10.9.0.0/16,,Us"
  [ams, fra] = [("ams", one), ("fra", other)].map(((location, hops)) => {
    route_from(location, "traceroute to x (10.0.0.9)\n{hops}\n3 10.0.0.1\n", listed).steps
  }) else panic("there are two")

  ams[ams.size - 1].places == fra[fra.size - 1].places
}

test "a private address goes by the last public or listed routers before it" {
  expect is_one_router_after("1 192.0.2.1\n2 192.0.2.3", "1 192.0.2.2\n2 192.0.2.3")
  expect is_one_router_after("1 192.0.2.1\n2 10.0.0.2", "2 192.0.2.1 10.0.0.3")
  expect is_one_router_after("2 192.0.2.1 192.0.2.8", "2 192.0.2.9 192.0.2.8 192.0.2.1")
  expect is_one_router_after("2 10.9.0.1", "2 10.9.0.1")
  expect not is_one_router_after("2 192.0.2.1", each("2 192.0.2.2", "2 192.0.2.1 192.0.2.2"))
}

test "after silence, or only private addresses, it's not shared, even if one is the destination" {
  hops = each("1 192.0.2.1\n2 *", "1 *\n2 10.0.0.2", "1 10.0.0.3\n2 10.0.0.9")
  expect not is_one_router_after(hops, hops)
}

test "a trace arrives when its destination answers, by any alias" {
  expect sketch_routes(["a b z", "a b", "a *"]).map(route => route.time() else 0) == [3, 0, 0]
  listed = "address,router\n192.0.2.0/30,origin"
  expect route_from("ams", "traceroute to x (192.0.2.1)\n1 192.0.2.2 7 ms", listed).time() == 7
}

test "with no heading, a trace arrives if its last hop answered without an error" {
  expect route_from("ams", "1 192.0.2.1 7 ms").time() == 7
  expect route_from("ams", each("1 192.0.2.1 7 ms !H", "1 192.0.2.1 7 ms\n2 *")).arrival is none
}

test "a destination that answers two hops has its quickest time, with a heading or without" {
  heading = each("traceroute to x (192.0.2.9)\n", "")
  hops = "1 192.0.2.1 2 ms 192.0.2.9 7 ms\n2 192.0.2.9 300 ms"
  expect route_from("ams", "{heading}{hops}").time() == 7
}

test "with no heading, a trace that's caught in a loop hasn't arrived" {
  text = "1 192.0.2.1 1 ms\n2 192.0.2.2 2 ms\n3 192.0.2.1 2 ms\n4 192.0.2.2 3 ms"
  expect route_from("ams", text).arrival is none
}

test "a private destination is one server, with a heading or without" {
  hops = "1 10.0.0.1 1 ms\n2 10.0.0.9 2 ms"
  ams = route_from("ams", "traceroute to x (10.0.0.9)\n{hops}")
  fra = route_from("fra", hops)
  expect ams.steps[1] != fra.steps[1] and ams.steps[2] == fra.steps[2]
}

test "a given destination counts by any alias, and doesn't replace the one in a heading" {
  listed = directory.parse("address,router\n192.0.2.2/31,origin")
  hops = "1 192.0.2.1 1 ms\n2 192.0.2.2 7 ms\n3 192.0.2.9 9 ms\n"
  given = ["198.51.100.1", "192.0.2.3"].filter_map(traces.parse_address)
  found = traces.parse("{hops}traceroute to x (192.0.2.9)\n{hops}", given)
  expect found.map(trace => Route(0, "ams", trace, listed).time() else 0) == [7, 9]
}
