// Puts names and figures into words. Every name that's drawn or printed passes through here, so no
// other module has to isolate one.
import unicode
import ./direction
import ./directory { Directory }
import ./gaps { Place }
import ./owners
import ./survey { Survey }
import ./traces { Milliseconds }

// Where words are going. The text has a name's exact characters, and the picture isolates it.
pub type Medium = text | picture

pub fn Medium.write(self, name: Str) -> Text {
  if self == :picture { direction.isolate(name) } else { name }
}

pub fn Medium.list(self, names: [Text]) -> Text { names.map(name => @write(name)).join(", ") }

pub fn Medium.place(self, place: Place) -> Text { @write(title(place)) }

// Such as "fra (Transit)".
pub fn Medium.place_with_owner(self, place: Place, listed: Directory) -> Text {
  owner = owners.place_owner(place, listed) else return @place(place)
  "{@place(place)} ({@write(owner)})"
}

// A name that stands alone in the picture. `text` is ready to draw, and `width` is that of the
// name as it was given, in characters.
pub data Label { text: Text, width: Int }

pub fn Label.new(name: Str) -> Label {
  Label { text: Medium.picture.write(name), width: unicode.display_width(name) }
}

pub fn place_label(place: Place) -> Label { Label(title(place)) }

fn title(place: Place) -> Text {
  match place {
    :known(:location(name) | :router(name)) => name
    :known(:address(address) | :private(_, address)) => "{address}"
    :gap(gap) => silent_hops(gap.length)
    :lost(_, length) => silent_hops(length)
  }
}

pub fn silent_hops(count: Int) -> Text { count.with_noun("silent hop", "silent hops") }

// What the picture calls each route: its location, with a number if that has several traces.
pub fn route_names(known: Survey) -> List<Text> {
  var totals = Map<Text, Int>(), numbers = Map<Text, Int>(), names = List<Text>()
  for route in known.routes { totals.increment(route.location) }

  for route in known.routes {
    numbers.increment(route.location)
    name = Medium.picture.write(route.location)
    names.push(if totals[route.location] == 1 { name } else { "{name} #{numbers[route.location]}" })
  }

  names
}

// Such as "slow, 120.5 ms".
pub fn outcome(known: Survey, route: Int) -> Text {
  health = known.healths[route].name
  arrival = known.routes[route].arrival else return "{health}, didn't arrive"
  "{health}, {duration(arrival.time)}"
}

pub fn duration(time: Milliseconds?) -> Text {
  if time is some(exact) { "{figure(exact)} ms" } else { "not timed" }
}

pub fn figure(time: Milliseconds) -> Text { time.text().without_trailing_zeros() }
