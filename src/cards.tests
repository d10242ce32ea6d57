import ./directory
import ./sketches { sketch_survey }
import ./survey { Location }
import ./suspects { Criteria }

fn faces(known: Survey) -> List<Text> {
  describe(known).map(card => "{card.kind.name}/{card.title}/{card.detail}")
}

test "cards measure gaps, and say how each trace ended" {
  expect faces(sketch_survey(["* * z", "*"], slow: [1])) == [
    "healthy_location/0/healthy, 3 ms",
    "gap/2 silent hops/○ ○",
    "destination/192.0.2.122/",
    "slow_location/1/slow, didn't arrive",
    "gap/1 silent hop/no known end",
  ]
}

test "a router that's drawn twice says so, and each card has its own hop" {
  cards = describe(sketch_survey(["a b a z"]))
  expect cards[1].detail == "drawn 2 times" and cards[3].detail == "drawn 2 times"
  expect cards[3].tooltip == "0, hop 3: 192.0.2.97, 3 ms"
}

test "cards sum up a location's traces and a router's aliases" {
  first = traces.parse("1 a-very-long-name.isp.example (10.0.0.1) 1 ms\n2 192.0.2.1 20.50 ms")
  second = traces.parse("1 10.0.0.1 1 ms\n2 192.0.2.2 200 ms")
  listed = directory.parse("address,router\n192.0.2.1,origin\n192.0.2.2,origin")
  known = Survey([Location { name: "ams", traces: first + second }], listed, Criteria { limit: 99 })
  expect faces(known) == [
    "slow_location/ams/2 traces, 1 slow",
    "router/10.0.0.1/a-very-long-name.…",
    "destination/origin/2 addresses",
  ]
  expect describe(known)[0].tooltip == "ams #1: healthy, 20.5 ms\nams #2: slow, 200 ms"
}

test "a location that couldn't be timed doesn't look healthy" {
  known = Survey(
    [Location { name: "ams", traces: traces.parse("1 *") }],
    directory.Directory(),
    Criteria { limit: 99 },
  )
  expect faces(known)[0] == "unmeasured_location/ams/unmeasured, didn't arrive"
}
