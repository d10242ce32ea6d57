import ./incidents
import ./summary
import ./timings

test "the delays are those of the plain model, in its words and its order" (seed: u32) {
  incident = incidents.timed(seed)
  expect summary.delay_lines(incident.survey(), :text) == timings.lines(incident)
}

// The tests that take a seed would still pass if the incidents became dull.
test "each kind of delay is in at least a tenth of the timed incidents" {
  all = List.filled_by(
    100,
    seed => incidents.timed(u32(seed)).survey().delays else panic("they were asked for"),
  )
  expect all.count(found => found.is_empty()) >= 10
  expect all.count(found => found.any(delay => delay.locations.size > 1)) >= 10
  expect all.count(found => found.any(delay => delay.added.least < delay.added.most)) >= 10
  expect all.count(found => found.any(delay => delay.healthy is not none)) >= 10
  expect all.count(found => found.any(delay => delay.leg.silent_hops > 0)) >= 10
  expect all.count(found => found.any(delay => delay.leg.to.size > 1)) >= 10
  expect all.count(found => found.any(delay => delay.leg.to[0] is :known(:private(_, _)))) >= 10
  expect all.count(found => Set.of(found.map(delay => delay.added.most)).size < found.size) >= 10
}
