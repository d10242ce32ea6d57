import ./sketches { letter, sketch_routes }

// Each leg comes back as its ends, a star for each silent hop, and what it adds.
fn measured(sketch: Str) -> Text { measure(sketch_routes([sketch])[0]).map(spell).join(", ") }

fn spell(one: Measurement) -> Text {
  from = one.leg.from.map(letter).sorted().join("|")
  to = one.leg.to.map(letter).sorted().join("|")
  "{from}>{"*".repeat(one.leg.silent_hops)}{to} {one.added.text().without_trailing_zeros()}"
}

test "a leg adds the difference between its ends, and the location is at 0" {
  expect measured("a=1 b=21.5 z=30") == "0>a 1, a>b 20.5, b>z 8.5"
}

test "a hop's time counts only as far as the later answers bear it out" {
  expect measured("a=95 b=21 c=131 z=140") == "0>a 21, a>b 0, b>c 110, c>z 9"
  expect measured("a=1 b=250 c=240 z=15") == "0>a 1, a>b 14, b>c 0, c>z 0"
}

test "the destination's time also limits the hops that come after it" {
  expect measured("a=1 z=10 b=90 z=95") == "0>a 1, a>z 9, z>b 0, b>z 0"
}

test "a hop's time is its quickest answer, from any router" {
  expect measured("a=2 c=90|b=52|d=? z=72") == "0>a 2, a>b|c|d 50, b|c|d>z 20"
}

test "a leg crosses silence, but doesn't end in it" {
  expect measured("* a=5 * * b=95 z=99 *") == "0>*a 5, a>**b 90, b>z 4"
  expect measured("* *") == ""
}

test "no leg starts or ends at a hop that has no time, or skips it" {
  expect measured("a=1 b=? c=80 z=90") == "0>a 1, c>z 10"
  expect measured("a=? * b=80 * c=? z=90") == ""
}

test "without the destination's time, no leg ends at the last timed hop" {
  expect measured("a=1 b=61 c=300{each("", " * *", " d=?", " z=?")}") == "0>a 1, a>b 60"
  expect measured("a=1 b=61 c=30 *") == "0>a 1, a>b 29"
  expect measured("a=300") == ""
}
