// Divides the network into level tracks, and orders them from top to bottom with few crossings.
import random
import ./columns { Columns }
import ./network { Network }

// Nodes and parts of links that follow one another with no fork, and are drawn at one height.
pub data Track { first_column: Int, last_column: Int, group: Int, routes: List<Int> }

// The tracks of a band, which stay together, or one track that's in no band.
pub data Group { first_column: Int, last_column: Int, tracks: List<Int> = [] }

pub data Tracks {
  all: List<Track> = [],
  // The first groups are the bands, and have the same numbers.
  groups: List<Group>,
  band_count: Int,
  of_node: List<Int>,
  // For each link, its track in each column from its start to its end.
  of_link: List<List<Int>>,
}

pub fn lay(merged: Network, grid: Columns) -> Tracks {
  var tracks = Tracks {
    groups: grid.bands.map(band => Group {
      first_column: band.first_column,
      last_column: band.last_column,
    }),
    band_count: grid.bands.size,
    of_node: List.filled(merged.places.size, 0),
    of_link: List.filled(merged.links.size, List<Int>()),
  }

  for node in merged.order {
    // A node carries on the track of its only link, unless that link has only just forked off.
    previous = if merged.incoming[node] is [link] { tracks.open_end(merged, link) } else { none }
    track = tracks.occupy(
      previous,
      grid.of_node[node],
      grid.band_of_node[node],
      merged.routes_through(node),
    )
    tracks.of_node[node] = track
    for link in merged.incoming[node] { tracks.of_link[link].push(track) }

    for number in merged.outgoing[node] {
      link = merged.links[number]
      tracks.of_link[number].push(track)
      for column in grid.of_node[node] + 1..grid.of_node[link.to] {
        band = [grid.band_of_node[link.from], grid.band_of_node[link.to]]
          .filter_map(band => band)
          .filter(band => grid.bands[band].first_column <= column <= grid.bands[band].last_column)
          .first()
        lane = tracks.occupy(tracks.open_end(merged, number), column, band, link.routes)
        tracks.of_link[number].push(lane)
      }
    }
  }

  tracks
}

// The track that a link has been laid on so far, if the link has that track to itself.
fn Tracks.open_end(self, merged: Network, link: Int) -> Int? {
  is_fork = @of_link[link].size == 1 and merged.outgoing[merged.links[link].from].size > 1
  if is_fork { none } else { @of_link[link].last() }
}

// Extends the previous track into the column, or starts a new one if the band changes.
fn Tracks.occupy(edit self, previous: Int?, column: Int, band: Int?, routes: [Int]) -> Int {
  if previous is some(track) {
    group = @all[track].group
    if band == group or (band is none and group >= @band_count) {
      @all[track].last_column = column
      @groups[group].last_column = max(@groups[group].last_column, column)
      return track
    }
  }

  if band is none {
    @groups.push(Group { first_column: column, last_column: column })
  }

  group = band else (@groups.size - 1)
  @groups[group].tracks.push(@all.size)
  @all.push(Track { first_column: column, last_column: column, group, routes: copy routes })
  @all.size - 1
}

// A link's passage from one column to the next.
data Passage { from: Int, to: Int, strands: Int }

// These bound the time that's spent on untangling. A large picture gets fewer tries.
const max_tries = 3000
const max_comparisons = 100_000_000

// Returns every track from top to bottom, with each group's tracks together. It searches for a good
// order of the routes, and puts each track at the average rank of the routes on it.
pub fn Tracks.untangle(self, merged: Network, grid: Columns) -> List<Int> {
  var gutters = List.filled(grid.count, List<Passage>())
  for number, link in merged.links {
    via = @of_link[number]
    for at in 1..via.size {
      gutters[grid.of_node[link.from] + at - 1].push(Passage {
        from: via[at - 1],
        to: via[at],
        strands: link.routes.size,
      })
    }
  }

  // Sorting the routes from the destination backward leaves a tree with no crossings at all.
  var best = List.filled_by(merged.paths.size, route => route).sorted_by(route => {
    nodes = merged.paths[route].reversed().map(step => step[0])
    var bands = nodes.filter_map(node => grid.band_of_node[node])
    bands.dedup()
    (bands, nodes)
  })

  var fewest = count_crossings(gutters, @order_by(best)), rng = random.new(1)
  work_per_try = gutters.sum(passages => passages.size * passages.size) + 1
  for _ in 0..min(max_tries, max_comparisons / work_per_try) {
    if fewest == 0 { break }
    candidate = shuffled_a_little(best, edit rng)
    crossings = count_crossings(gutters, @order_by(candidate))
    if crossings <= fewest {
      best = candidate
      fewest = crossings
    }
  }

  order = @order_by(best)
  aligned = @align_locations(gutters, order)
  if count_crossings(gutters, aligned) < fewest { aligned } else { order }
}

// A route may be best placed high at its start and low at its end, which its rank can't say. So
// this moves each location's track to the average position of the tracks that it leads to.
fn Tracks.align_locations(self, gutters: [List<Passage>], order: [Int]) -> List<Int> {
  var positions = ranks_of(order).map(rank => F64(rank))
  for column, passages in gutters {
    leaving = passages.filter(
      passage => @all[passage.from].first_column == 0 and @all[passage.from].last_column == column
    )
    for track, own in leaving.group_by(passage => passage.from) {
      positions[track] = own.sum(passage => positions[passage.to]) / F64(own.size)
    }
  }

  @order_at(positions)
}

// Exchanges two neighboring runs of routes, or reverses one.
fn shuffled_a_little(routes: [Int], edit rng: random.Rng) -> List<Int> {
  cuts = List.filled_by(3, _ => rng.below(routes.size + 1)).sorted()
  var changed = copy routes
  changed[cuts[0]..cuts[1]].reverse()
  if rng.below(2) == 0 {
    changed[cuts[1]..cuts[2]].reverse()
    changed[cuts[0]..cuts[2]].reverse()
  }

  changed
}

fn Tracks.order_by(self, routes: [Int]) -> List<Int> {
  ranks = ranks_of(routes)
  @order_at(
    @all.map(track => F64(track.routes.sum(route => ranks[route])) / F64(track.routes.size))
  )
}

// Sorts the groups by the average position of their tracks, and then the tracks of each.
fn Tracks.order_at(self, positions: [F64]) -> List<Int> {
  @groups
    .sorted_by(group => {
      total = group.tracks.sum(track => positions[track] * F64(@all[track].routes.size))
      total / F64(group.tracks.sum(track => @all[track].routes.size))
    })
    .flat_map(group => group.tracks.sorted_by(track => positions[track]))
}

// Where each number is in `order`.
fn ranks_of(order: [Int]) -> List<Int> {
  var ranks = List.filled(order.size, 0)
  for rank, number in order { ranks[number] = rank }
  ranks
}

fn count_crossings(gutters: [List<Passage>], order: [Int]) -> Int {
  ranks = ranks_of(order)
  var crossings = 0
  for passages in gutters {
    for at, one in passages {
      for other in passages[..at] {
        if (ranks[one.from] - ranks[other.from]) * (ranks[one.to] - ranks[other.to]) < 0 {
          crossings += one.strands * other.strands
        }
      }
    }
  }

  crossings
}
