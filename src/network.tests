import ./sketches { Samples, letter, sample_routes, sketch_routes }

fn nodes_of(sketches: [Str]) -> Text { merge(sketch_routes(sketches)).places.map(letter).join(" ") }

test "shared hops merge, at whatever hop number" {
  network = merge(sketch_routes(["a c z", "b d c z"]))
  expect network.places.map(letter).join(" ") == "0 a c z 1 b d"
  expect network.links.filter(link => link.routes.size > 1)
    == [Link { from: 2, to: 3, routes: [0, 1] }]
}

test "gaps merge only with the same length and the same ends" {
  expect nodes_of(["a * * z", "a * * z"]) == "0 a ** z 1"
  expect nodes_of(["a * * z", "a * z"]) == "0 a ** z 1 *"
  expect nodes_of(["a * z", "b * z"]) == "0 a * z 1 b *"
  expect nodes_of(["a * z", "a * b"]) == "0 a * z 1 * b"
  expect nodes_of(["a * z", "a|b * z"]) == "0 a * z 1 b *"
  expect nodes_of(["* z", "* z"]) == "0 * z 1 *"
}

test "silence that never ends merges with nothing" {
  expect nodes_of(["a * *", "a * *"]) == "0 a **? 1 **?"
}

test "a router gets another node in a loop, or when traces disagree about the order" {
  expect nodes_of(["a b a a z"]) == "0 a b a a z"
  expect nodes_of(["a b z", "b a z", "b a z"]) == "0 a b z 1 a 2"
  expect nodes_of(["a b", "b c", "c a"]) == "0 a b 1 c 2 a"
}

test "routes that agree about the order share every router" (routers: List<u8>) {
  letters = "abcdefgh"
  texts = routers.map(chosen => {
    hops = List
      .filled_by(8, bit => bit)
      .filter(bit => (Int(chosen) >> bit) % 2 == 1)
      .map(bit => letters[bit..bit + 1])
    "{hops.join(" ")} z"
  })

  places = merge(sketch_routes(texts.map(text => text[..]))).places
  expect Set.of(places).size == places.size
}

test "a link has just the routes that go straight from its start to its end" (samples: Samples) {
  network = merge(sample_routes(samples))
  for from in 0..network.places.size {
    for route, path in network.paths {
      expected = if path.find_where(nodes => nodes.has(from)) is some(at) {
        path.get(at + 1) else []
      } else {
        []
      }

      used = network.outgoing[from]
        .map(link => network.links[link])
        .filter(link => link.routes.has(route))
      expect used.map(link => link.to).sorted() == expected.sorted()
    }
  }

  for link in network.links {
    expect (network.order.find(link.from) else panic("missing"))
      < (network.order.find(link.to) else panic("missing"))
  }
}
