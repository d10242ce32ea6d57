import ./directory
import ./incidents
import ./journeys
import ./sketches { sketch_survey }
import ./survey { Location }
import ./suspects { Criteria }
import ./traces

fn faces(known: Survey) -> List<Text> {
  describe(known).map(card => "{card.kind.name}/{card.title.text}/{card.detail.text}")
}

test "cards measure gaps, and say how each trace ended" {
  expect faces(sketch_survey(["* * z", "*"], slow: [1])) == [
    "healthy_location/0/healthy, 3 ms",
    "gap/2 silent hops/○ ○",
    "destination/192.0.2.122/",
    "slow_location/1/slow, didn't arrive",
    "gap/1 silent hop/no known end",
  ]
}

test "a router that's drawn twice says so, and each card has its own hop" {
  cards = describe(sketch_survey(["a b a z"]))
  expect cards[1].detail.text == "drawn 2 times" and cards[3].detail.text == "drawn 2 times"
  expect cards[3].tooltip == "0, hop 3: 192.0.2.97, 3 ms"
}

test "cards sum up a location's traces and a router's aliases" {
  first = traces.parse("1 a-very-long-name.isp.example (10.0.0.1) 1 ms\n2 192.0.2.1 20.50 ms")
  second = traces.parse("1 10.0.0.1 1 ms\n2 192.0.2.2 200 ms")
  listed = directory.parse("address,router\n192.0.2.1,origin\n192.0.2.2,origin")
  known = Survey([Location { name: "ams", traces: first + second }], listed, Criteria { limit: 99 })
  expect faces(known) == [
    "slow_location/ams/2 traces, 1 slow",
    "router/10.0.0.1/a-very-long-name.…",
    "destination/origin/2 addresses",
  ]
  expect describe(known)[0].tooltip == "ams #1: healthy, 20.5 ms\nams #2: slow, 200 ms"
}

test "a location that couldn't be timed doesn't look healthy" {
  known = Survey(
    [Location { name: "ams", traces: traces.parse("1 *") }],
    directory.Directory(),
    Criteria { limit: 99 },
  )
  expect faces(known)[0] == "unmeasured_location/ams/unmeasured, didn't arrive"
}

test "a router's tooltip has an mtr row's time just if no other router is in the row" (seed: u32) {
  incident = incidents.timed(seed)
  lines = describe(incident.survey()).flat_map(card => card.tooltip.lines().map(line => "{line}"))
  runs = incident.sites.flat_map(site => site.runs)
  for at, journey in journeys.of(incident) {
    if runs[at].tool is not :mtr { continue }
    for hop in 1..journey.hops.size {
      best = journey.times[hop] else continue
      time = if journey.hops[hop].size == 1 { "{F64(best) / 1000.0} ms" } else { "not timed" }
      shown = lines.filter(line => line.starts_with("{journey.name}, hop {hop}: "))
      expect not shown.is_empty() and shown.all(line => line.ends_with(", {time}"))
    }
  }
}
