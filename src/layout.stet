// Works out where each card, band, link and tag goes, in pixels from the diagram's top left.
import unicode
import ./cards { Card }
import ./columns { Columns }
import ./network { Network }
import ./rows { Extent, Rows }
import ./survey { Survey }
import ./tracks { Tracks }
import ./wording { Label }

pub data Box { left: Int, top: Int, right: Int, bottom: Int }

// A level part of a line. A course is a list of these, with a curve from each to the next.
pub data Level { left: Int, right: Int, y: Int }

// Words that are ready to draw, with the left end of their baseline.
pub data Caption { text: Text, x: Int, y: Int }

pub data Band { owner: Text, box: Box, caption: Caption }

pub data DelayTag { text: Text, box: Box }

pub data Layout {
  width: Int,
  height: Int,
  cards: List<Box>,
  bands: List<Band>,
  // For each link, the course of the middle of its bundle, which has a strand for each route.
  courses: List<List<Level>>,
  delay_tags: List<DelayTag>,
}

pub const strand_pitch = 5
pub const text_inset = 8

// A card's words are above its strands.
const text_height = 34
const strand_margin = 5

// This leaves room for a bundle's highlight.
const bundle_spacing = 8
const band_margin = 12
const min_gutter = 48
const max_gutter = 240

// Bundles are further apart than this, so tags on different links can't overlap.
const tag_height = strand_pitch + bundle_spacing - 1
pub const tag_inset = 4

// All measured text is in a monospace font, whose characters are at most 0.61 of its size wide.
fn pixels(characters: Int, font_size: Int) -> Int { (characters * font_size * 61).ceil_div(100) }

pub fn text_width(text: Str, font_size: Int) -> Int {
  pixels(unicode.display_width(text), font_size)
}

pub fn arrange(known: Survey, faces: [Card]) -> Layout {
  merged = known.network
  grid = columns.assign(merged, known.routes, known.directory)
  laid = tracks.lay(merged, grid)
  card_extents = List.filled_by(faces.size, node => card_extent(merged, node))
  placed =
    rows.place(merged, laid, laid.untangle(merged, grid), track_extents(merged, laid, card_extents))
  labels = delay_labels(known)
  lanes = lane_widths(merged, grid, labels)
  spans = column_spans(column_widths(grid, faces), lanes, gutter_widths(merged, grid, laid, placed))
  courses = link_courses(merged, grid, laid, placed, spans, lanes)

  Layout {
    width: spans[spans.size - 1].1 + band_margin,
    height: placed.of_group.map(((_, bottom)) => bottom).max() else 0,
    cards: List.filled_by(faces.size, node => {
      (left, right) = spans[grid.of_node[node]]
      y = placed.of_track[laid.of_node[node]]
      Box { left, right, top: y - card_extents[node].above, bottom: y + card_extents[node].below }
    }),
    bands: List.filled_by(
      grid.bands.size,
      at => place_band(grid.bands[at], placed.of_group[at], spans),
    ),
    delay_tags: delay_tags(labels, courses),
    courses,
  }
}

// The owner's name starts at the band's first column. `column_widths` makes the columns wide enough
// for it, and `rows` leaves it room at the top.
fn place_band(band: columns.Band, heights: (Int, Int), spans: [(Int, Int)]) -> Band {
  (top, bottom) = heights
  (left, right) = (spans[band.first_column].0, spans[band.last_column].1)
  Band {
    owner: band.owner,
    box: Box { left: left - band_margin, right: right + band_margin, top, bottom },
    caption: Caption { text: Label(band.owner).text, x: left, y: top + rows.owner_baseline },
  }
}

// The height of some links' bundles, one above another.
fn thickness(merged: Network, links: [Int]) -> Int {
  links.sum(link => merged.links[link].routes.size * strand_pitch + bundle_spacing) - bundle_spacing
}

fn card_extent(merged: Network, node: Int) -> Extent {
  half = max(thickness(merged, merged.incoming[node]), thickness(merged, merged.outgoing[node]))
    .ceil_div(2)
  Extent { above: half + text_height, below: half + strand_margin }
}

fn track_extents(merged: Network, laid: Tracks, card_extents: [Extent]) -> List<Extent> {
  var extents = List.filled(laid.all.size, Extent {})
  for link, via in laid.of_link {
    half = thickness(merged, [link]).ceil_div(2)
    for track in via { extents[track].cover(Extent { above: half, below: half }) }
  }

  for node, track in laid.of_node { extents[track].cover(card_extents[node]) }
  extents
}

fn column_widths(grid: Columns, faces: [Card]) -> List<Int> {
  var widths = List.filled(grid.count, 0)
  for node, card in faces {
    edit width = widths[grid.of_node[node]]
    width =
      max(width, max(pixels(card.title.width, 12), pixels(card.detail.width, 10)) + 2 * text_inset)
  }

  for band in grid.bands {
    room = widths[band.first_column..band.last_column + 1].sum()
      + (band.last_column - band.first_column) * min_gutter
    widths[band.last_column] += max(pixels(Label(band.owner).width, 12) - room, 0)
  }

  widths
}

// The words of the tags on each link that has any.
type Labels = Map<Int, List<Text>>

fn delay_labels(known: Survey) -> Labels {
  var labels: Labels = Map()
  for delay in known.delays else [] {
    labels.get_or_insert(delay.link, []).push("+{wording.figure(delay.added.least)} ms")
  }

  labels
}

// A tag that's centered on the height `y`.
pub fn delay_tag(text: Str, left: Int, y: Int) -> DelayTag {
  right = left + tag_width(text)
  DelayTag { text, box: Box { left, right, top: y - tag_height / 2, bottom: y + tag_height / 2 } }
}

pub fn tag_width(text: Str) -> Int { text_width(text, 10) + 2 * tag_inset }

// The room for tags just to the right of each column. Links stay level across this lane, and only
// curve in the gutter beyond it, which is where the stretches' numbers go.
fn lane_widths(merged: Network, grid: Columns, labels: Labels) -> List<Int> {
  var widths = List.filled(grid.count, 0)
  for link, texts in labels {
    edit width = widths[grid.of_node[merged.links[link].from]]
    width = max(width, band_margin + texts.sum(text => tag_inset + tag_width(text)))
  }

  widths
}

// A link's tags stand in a row on it, beyond the edge of any band that it leaves.
fn delay_tags(labels: Labels, courses: [List<Level>]) -> List<DelayTag> {
  var tags = List<DelayTag>()
  for link, texts in labels {
    start = courses[link][0]
    var left = start.left + band_margin
    for text in texts {
      tags.push(delay_tag(text, left + tag_inset, start.y))
      left += tag_inset + tag_width(text)
    }
  }

  tags
}

// The space to the right of each lane. A steep link gets more, so that its strands stay apart.
fn gutter_widths(merged: Network, grid: Columns, laid: Tracks, placed: Rows) -> List<Int> {
  var widths = List.filled(grid.count, min_gutter)
  for link, via in laid.of_link {
    for at in 1..via.size {
      rise = (placed.of_track[via[at]] - placed.of_track[via[at - 1]]).abs()
      edit width = widths[grid.of_node[merged.links[link].from] + at - 1]
      width = max(width, min(min_gutter + rise / 4, max_gutter))
    }
  }

  widths
}

// The left and the right of each column.
fn column_spans(widths: [Int], lanes: [Int], gutters: [Int]) -> List<(Int, Int)> {
  var spans = List<(Int, Int)>(), left = 0
  for column, width in widths {
    spans.push((left, left + width))
    left += width + lanes[column] + gutters[column]
  }

  spans
}

fn link_courses(
  merged: Network,
  grid: Columns,
  laid: Tracks,
  placed: Rows,
  spans: [(Int, Int)],
  lanes: [Int],
) -> List<List<Level>> {
  var courses = List.filled_by(merged.links.size, link => {
    via = laid.of_link[link]
    List.filled_by(via.size, at => {
      column = grid.of_node[merged.links[link].from] + at
      (left, right) = spans[column]
      Level {
        left: if at == 0 { right } else { left },
        right: if at == via.size - 1 { left } else { right + lanes[column] },
        y: placed.of_track[via[at]],
      }
    })
  })

  // A card's links fan out along its side, in the order of where they go.
  for node in 0..merged.places.size {
    leaving = merged.outgoing[node].sorted_by(link => placed.of_track[laid.of_link[link][1]])
    for (link, offset) in fan(merged, leaving) { courses[link][0].y += offset }

    arriving = merged.incoming[node].sorted_by(
      link => placed.of_track[laid.of_link[link][laid.of_link[link].size - 2]]
    )
    for (link, offset) in fan(merged, arriving) {
      courses[link][laid.of_link[link].size - 1].y += offset
    }
  }

  courses
}

// Each link, with how far its middle is below the middle of them all.
fn fan(merged: Network, links: [Int]) -> List<(Int, Int)> {
  var offsets = List<(Int, Int)>(), top = -thickness(merged, links) / 2
  for link in links {
    offsets.push((link, top + thickness(merged, [link]) / 2))
    top += thickness(merged, [link]) + bundle_spacing
  }

  offsets
}
